// What the claims about a bonus are stated in. These never run either.

part of rules

// What a bonus does toward a promise, given the paycheck's statements without it and with it.
pub spec fn delivered(promise: Promise, before: Statement, after: Statement) -> Int {
  match promise {
    :more_after_tax => after_tax(after) - after_tax(before)
    :take_home => after.take_home
  }
}

// Whether an answer is `least` rounded up to whole steps, or none if that's too large. Only if that
// sum breaks the promise may it be anything else. It's then a larger one, with a step less breaking
// the promise too, or it's none, and so does the largest round bonus.
pub spec fn is_rounded_up(
  pay: Paycheck,
  promise: Promise,
  promised: Cents,
  step: Step,
  least: Cents,
  answer: Bonus?,
) -> Bool {
  rounded = least.ceil_div(step) * step
  most = max_cents - pay.regular - pay.bonus
  if rounded > most { return answer is none }
  if not falls_short(pay, promise, promised, rounded) {
    return answer is some(found) and found.amount == rounded
  }

  larger = answer else return falls_short(pay, promise, promised, most - most % step)
  larger.amount > rounded and falls_short(pay, promise, promised, larger.amount - step)
}

// Whether this bonus could be paid, but wouldn't keep a promise.
pub spec fn falls_short(pay: Paycheck, promise: Promise, promised: Cents, bonus: Int) -> Bool {
  0 <= bonus <= max_cents - pay.regular - pay.bonus
    and delivered(promise, pay.settle(), with_bonus(pay, bonus).settle()) < promised
}

// Whether this bonus keeps a promise, and so does each larger one up to `reach`.
pub spec fn stays_kept(pay: Paycheck, promise: Promise, promised: Cents, bonus: Cents) -> Bool {
  opaque
  pay.regular + pay.bonus + bonus <= max_cents
    and every amount in bonus..=reach(pay, promised, bonus) {
      delivered(promise, pay.settle(), with_bonus(pay, amount).settle()) >= promised
    }
}

// The bonus and a quarter of it, or the bonus, the gross pay and the promise if that's more.
pub spec fn reach(pay: Paycheck, promised: Cents, bonus: Cents) -> Int {
  gross = pay.regular + pay.bonus
  min(bonus + max(bonus / 4, gross + promised), max_cents - gross)
}

// Whether this bonus would keep a promise with a cent to spare for each tax and deduction, even if
// none were pre-tax or held by a limit, on a paycheck whose rates can't take over 100%.
pub spec fn is_ample(pay: Paycheck, promise: Promise, promised: Cents, bonus: Cents) -> Bool {
  opaque
  pay.regular + pay.bonus + bonus <= max_cents
    and never_takes_over_all(pay, promise)
    and left_without_relief(with_bonus(pay, bonus), promise)
      >= target(promise, pay.settle(), promised) + pay.taxes.size + pay.deductions.size
}

// The pay after tax, or the take-home pay, that a promise asks for.
pub spec fn target(promise: Promise, before: Statement, promised: Int) -> Int {
  match promise {
    :more_after_tax => after_tax(before) + promised
    :take_home => promised
  }
}

// What a paycheck would leave toward that if no deduction were pre-tax.
spec fn left_without_relief(pay: Paycheck, promise: Promise) -> Int {
  disposable = max(pay.regular + pay.bonus - tax_due(pay), 0)
  match promise {
    :more_after_tax => disposable
    :take_home => left_from(pay, disposable)
  }
}

// What the deductions leave of this disposable pay.
spec fn left_from(pay: Paycheck, disposable: Int) -> Int {
  max(disposable - deductions_due(pay, disposable), min(disposable, protected(pay, disposable)))
}

spec fn deductions_due(pay: Paycheck, disposable: Int) -> Int {
  pay.deductions.sum(deduction => due_for(deduction, pay.regular + pay.bonus, disposable))
}

// Whether the top rates take no more than the whole of a bonus, so that only rounding can make a
// larger one leave less. Shares of disposable pay are taken from what the taxes leave.
spec fn never_takes_over_all(pay: Paycheck, promise: Promise) -> Bool {
  after_taxes = whole_rate - pay.taxes.sum(tax => rate_on_bonus(tax))
  after_shares = whole_rate - pay.deductions.sum(deduction => disposable_rate(deduction))
  of_gross = pay.deductions.sum(deduction => gross_rate(deduction))
  after_taxes >= 0
    and if promise is :take_home {
      after_shares >= 0 and after_taxes * after_shares >= of_gross * whole_rate
    }
}

spec fn rate_on_bonus(tax: Tax) -> Int {
  if tax.base is :regular_pay { 0 } else { top_rate(tax.brackets) }
}

// The larger share of gross pay that a deduction's amount or its paycheck cap is.
spec fn gross_rate(deduction: Deduction) -> Int {
  max(
    if deduction.amount is :of_gross(rate) { rate } else { 0 },
    if deduction.paycheck_cap is some(:of_gross(rate)) { rate } else { 0 },
  )
}

spec fn disposable_rate(deduction: Deduction) -> Int {
  max(
    if deduction.amount is :of_disposable(rate) { rate } else { 0 },
    if deduction.paycheck_cap is some(:of_disposable(rate)) { rate } else { 0 },
  )
}

// With no pre-tax deduction, and none held, `is_ample` is about what a bonus really leaves.
pub proof fn no_relief_is_left_out(pay: CompletePaycheck) {
  require has_no_pre_tax(pay)
  claim left_without_relief(pay, :more_after_tax) == after_tax(calculate(pay))
  claim if has_none_held(pay) {
    left_without_relief(pay, :take_home) == calculate(pay).take_home
  }

  takes_home_what_is_left(pay, calculate(pay))
}
