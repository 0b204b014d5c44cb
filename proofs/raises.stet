// Lemmas about what a larger bonus does to a paycheck.

part of rules

proof fn a_bonus_never_lowers_tax(less: Paycheck, more: Paycheck) {
  require less.bonus <= more.bonus, less.regular == more.regular
  require less.taxes == more.taxes, less.periods_per_year == more.periods_per_year
  claim tax_due(less) <= tax_due(more)

  prove every tax in less.taxes { due_from(less, tax) <= due_from(more, tax) } by {
    charge_never_falls(tax, earnings_for(less, tax), earnings_for(more, tax), less.periods_per_year)
  }
}

pub proof fn more_than_ample_is_enough(
  pay: CompletePaycheck,
  promise: Promise,
  promised: Cents,
  ample: Cents,
  larger: Cents,
) {
  require is_ample(pay, promise, promised, ample), ample <= larger <= max_cents - pay.gross()
  claim delivered(promise, calculate(pay), calculate(with_bonus(pay, larger))) >= promised

  more = with_bonus(pay, larger)
  a_larger_bonus_leaves_as_much(with_bonus(pay, ample), more, promise, calculate(more))
}

// Whether two paychecks differ only in that the second has as large a bonus, or a larger one.
spec fn is_raised(less: Paycheck, more: Paycheck) -> Bool {
  less.bonus <= more.bonus
    and less.regular == more.regular
    and less.periods_per_year == more.periods_per_year
    and less.taxes == more.taxes
    and less.deductions == more.deductions
    and less.protection == more.protection
    and less.limits == more.limits
}

proof fn a_larger_bonus_leaves_as_much(
  less: Paycheck,
  more: Paycheck,
  promise: Promise,
  statement: Statement,
) {
  require is_raised(less, more), never_takes_over_all(less, promise)
  require balances(more, statement),
    takes_all_it_may(more, statement),
    carries_shortfalls(more, statement),
    is_no_worse_for_pre_tax(more, statement)

  spec left = if promise is :take_home { statement.take_home } else { after_tax(statement) }
  claim left >= left_without_relief(less, promise) - less.taxes.size - less.deductions.size

  raise = more.bonus - less.bonus
  before = less.regular + less.bonus - tax_due(less)
  after_taxes = whole_rate - less.taxes.sum(tax => rate_on_bonus(tax))
  taxes_follow_top_rates(less, more, less.taxes.size)

  // Only rounding can lower the disposable pay, by a cent for each tax.
  prove statement.disposable >= before - less.taxes.size

  if promise is :take_home and before > 0 {
    takes_home_what_is_left(more, statement)
    deductions_follow_their_rates(less, more, before, statement.disposable, less.deductions.size)
    protected_follows(less, before, statement.disposable)
    a_raise_covers_the_shares(
      raise,
      statement.disposable - before,
      less.taxes.size,
      after_taxes,
      less.deductions.sum(deduction => disposable_rate(deduction)),
      less.deductions.sum(deduction => gross_rate(deduction)),
    )
  }
}

proof fn takes_home_what_is_left(pay: Paycheck, statement: Statement) {
  require balances(pay, statement),
    takes_all_it_may(pay, statement),
    carries_shortfalls(pay, statement)

  spec left = left_from(pay, statement.disposable) + after_tax(statement) - statement.disposable
  claim statement.take_home >= left
  claim if has_none_held(pay) { statement.take_home == left }
}

proof fn taxes_follow_top_rates(less: Paycheck, more: Paycheck, count: Int) {
  require is_raised(less, more), 0 <= count <= less.taxes.size

  spec taxes = less.taxes[..count]
  claim (taxes.sum(tax => due_from(more, tax)) - taxes.sum(tax => due_from(less, tax)) - count)
      * whole_rate
    <= (more.bonus - less.bonus) * taxes.sum(tax => rate_on_bonus(tax))

  if count > 0 {
    taxes_follow_top_rates(less, more, count - 1)
    last = less.taxes[count - 1]
    tax.charge_follows_top_rate(
      last,
      earnings_for(less, last),
      earnings_for(more, last),
      less.periods_per_year,
    )
  }
}

proof fn deductions_follow_their_rates(
  less: Paycheck,
  more: Paycheck,
  before: Int,
  after: Int,
  count: Int,
) {
  require is_raised(less, more), 0 <= count <= less.deductions.size, before >= 0, after >= 0

  spec deductions = less.deductions[..count]
  spec due_before = deductions.sum(each => due_for(each, less.regular + less.bonus, before))
  spec due_after = deductions.sum(each => due_for(each, more.regular + more.bonus, after))
  claim (due_after - due_before - count) * whole_rate
    <= (more.bonus - less.bonus) * deductions.sum(each => gross_rate(each))
      + max(after - before, 0) * deductions.sum(each => disposable_rate(each))

  if count > 0 {
    deductions_follow_their_rates(less, more, before, after, count - 1)
    last = less.deductions[count - 1]
    due_follows_its_rates(last, less.regular + less.bonus, more.regular + more.bonus, before, after)
  }
}

proof fn due_follows_its_rates(
  deduction: Deduction,
  less: Int,
  more: Int,
  before: Int,
  after: Int,
) {
  require 0 <= less <= more, before >= 0, after >= 0

  spec rise =
    (more - less) * gross_rate(deduction) + max(after - before, 0) * disposable_rate(deduction)
  claim (due_for(deduction, more, after) - due_for(deduction, less, before) - 1) * whole_rate
    <= rise

  worth_follows(
    deduction.amount,
    less,
    more,
    before,
    after,
    gross_rate(deduction),
    disposable_rate(deduction),
  )
  if deduction.paycheck_cap is some(cap) {
    worth_follows(cap, less, more, before, after, gross_rate(deduction), disposable_rate(deduction))
  }
}

proof fn worth_follows(
  amount: Amount,
  less: Int,
  more: Int,
  before: Int,
  after: Int,
  of_gross: Int,
  of_disposable: Int,
) {
  require 0 <= less <= more, before >= 0, after >= 0
  require of_gross >= if amount is :of_gross(rate) { rate } else { 0 }
  require of_disposable >= if amount is :of_disposable(rate) { rate } else { 0 }
  claim (worth(amount, more, after) - worth(amount, less, before) - 1) * whole_rate
    <= (more - less) * of_gross + max(after - before, 0) * of_disposable
}

proof fn protected_follows(pay: Paycheck, before: Int, after: Int) {
  require before >= 0, after >= 0
  claim protected(pay, after) >= protected(pay, before) - max(before - after, 0)
}

// `gain` is how much a raise adds to the disposable pay, which rounding lowers by up to `slack`.
proof fn a_raise_covers_the_shares(
  raise: Int,
  gain: Int,
  slack: Int,
  after_taxes: Int,
  of_disposable: Int,
  of_gross: Int,
) {
  require raise >= 0, slack >= 0, after_taxes >= 0, 0 <= of_disposable <= whole_rate
  require after_taxes * (whole_rate - of_disposable) >= of_gross * whole_rate
  require (gain + slack) * whole_rate >= raise * after_taxes
  claim (gain + slack) * whole_rate >= raise * of_gross + max(gain, 0) * of_disposable

  kept = whole_rate - of_disposable
  prove raise * (after_taxes * kept) >= raise * (of_gross * whole_rate)
}

// A cent more can round each tax up, and each share of disposable pay then falls by as much.
pub proof fn a_cent_more_leaves_little_more(less: CompletePaycheck, more: CompletePaycheck) {
  require is_raised(less, more), more.bonus == less.bonus + 1, has_no_pre_tax(less)
  claim after_tax(calculate(more)) <= after_tax(calculate(less)) + 1
  claim if has_none_held(less) {
    calculate(more).take_home
      <= calculate(less).take_home + 1 + less.taxes.size * less.deductions.size
  }

  before = calculate(less)
  after = calculate(more)
  prove before.total_tax == min(before.gross, tax_due(less))
  prove after.total_tax == min(after.gross, tax_due(more))
  a_bonus_never_lowers_tax(less, more)
  a_cent_raises_each_tax_a_cent(less, more, less.taxes.size)
  prove before.disposable - less.taxes.size <= after.disposable <= before.disposable + 1
  takes_home_what_is_left(less, before)
  takes_home_what_is_left(more, after)
  deductions_fall_slowly(
    less, more, before.disposable, after.disposable, less.taxes.size, less.deductions.size,
  )
}

proof fn a_cent_raises_each_tax_a_cent(less: Paycheck, more: Paycheck, count: Int) {
  require is_raised(less, more), more.bonus == less.bonus + 1, 0 <= count <= less.taxes.size

  spec taxes = less.taxes[..count]
  claim taxes.sum(tax => due_from(more, tax)) <= taxes.sum(tax => due_from(less, tax)) + count

  if count > 0 {
    a_cent_raises_each_tax_a_cent(less, more, count - 1)
    last = less.taxes[count - 1]
    charge_rises_slowly(
      last,
      earnings_for(less, last),
      earnings_for(more, last),
      less.periods_per_year,
    )
  }
}

proof fn deductions_fall_slowly(
  less: Paycheck,
  more: Paycheck,
  before: Int,
  after: Int,
  fall: Int,
  count: Int,
) {
  require is_raised(less, more), 0 <= count <= less.deductions.size
  require before >= 0, after >= 0, fall >= 0, after >= before - fall

  spec deductions = less.deductions[..count]
  claim deductions.sum(each => due_for(each, more.regular + more.bonus, after))
    >= deductions.sum(each => due_for(each, less.regular + less.bonus, before)) - fall * count

  if count > 0 {
    deductions_fall_slowly(less, more, before, after, fall, count - 1)
  }
}
