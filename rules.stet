// What has to be true of every statement. These are only used in claims, and never run.

part bonus_rules, limit_rules, proofs/wages, proofs/raises, proofs/limiting

import ./bonus { Bonus, Promise, Step, with_bonus }
import ./deduction { Amount, Deduction }
import ./limit { Cuts, Limit }
import ./money { Cents, max_cents, whole_rate }
import ./netpay { calculate }
import ./paycheck { CompletePaycheck, Paycheck, Statement }
import ./priority { Demand, Line, is_fair_share, is_in_priority_order, is_in_proportion, lost }
import ./tax { Tax, charge_never_falls, charge_on, charge_rises_slowly, top_rate }

pub spec fn total_withheld(lines: [Line]) -> Int { lines.sum(line => line.withheld) }

pub spec fn after_tax(statement: Statement) -> Int {
  statement.gross - total_withheld(statement.taxes)
}

// Each tax and deduction has a line, with its own priority.
pub spec fn has_every_line(pay: Paycheck, statement: Statement) -> Bool {
  statement.taxes.size == pay.taxes.size
    and statement.taxable_wages.size == pay.taxes.size
    and statement.deductions.size == pay.deductions.size
    and (every i, tax in pay.taxes { statement.taxes[i].priority == tax.priority })
    and (every i, deduction in pay.deductions {
      statement.deductions[i].priority == deduction.priority
    })
}

// Take-home pay plus everything withheld is the gross pay.
pub spec fn balances(pay: Paycheck, statement: Statement) -> Bool {
  statement.gross == pay.regular + pay.bonus
    and statement.total_tax == total_withheld(statement.taxes)
    and statement.take_home + total_withheld(statement.taxes) + total_withheld(statement.deductions)
      == statement.gross
}

// No deduction passes its annual cap or its paycheck cap.
pub spec fn keeps_caps(pay: Paycheck, statement: Statement) -> Bool {
  has_every_line(pay, statement) and every i, deduction in pay.deductions {
    withheld = statement.deductions[i].withheld
    (if deduction.annual_cap is some(cap) {
      withheld == 0 or deduction.withheld_to_date + withheld <= cap
    })
      and (if deduction.paycheck_cap is some(cap) {
        withheld <= worth(cap, statement.gross, after_tax(statement))
      })
  }
}

// If anything at all is deducted, the employee still takes home the protected pay.
pub spec fn keeps_protected_pay(pay: Paycheck, statement: Statement) -> Bool {
  if total_withheld(statement.deductions) > 0 {
    statement.take_home >= pay.protection.minimum
      and statement.take_home * whole_rate >= after_tax(statement) * pay.protection.of_disposable
  }
}

// Deductions give way to taxes, and lower priorities to higher. Equal ones share in proportion.
pub spec fn keeps_priorities(statement: Statement) -> Bool {
  is_in_priority_order(statement.taxes)
    and is_in_proportion(statement.taxes)
    and is_in_priority_order(statement.deductions)
    and is_in_proportion(statement.deductions)
    and if total_withheld(statement.deductions) > 0 {
      total_withheld(statement.taxes) == statement.taxes.sum(line => line.due)
    }
}

// Something that's due only goes unpaid when the money for it has run out.
pub spec fn takes_all_it_may(pay: Paycheck, statement: Statement) -> Bool {
  available = max(statement.disposable - statement.protected_pay, 0)

  statement.disposable <= after_tax(statement)
    and statement.protected_pay == protected(pay, statement.disposable)
    and total_withheld(statement.taxes)
      == min(statement.gross, statement.taxes.sum(line => line.due))
    and total_withheld(statement.deductions)
      == min(available, statement.deductions.sum(line => line.due))
}

spec fn protected(pay: Paycheck, disposable: Int) -> Int {
  max(pay.protection.minimum, (disposable * pay.protection.of_disposable).ceil_div(whole_rate))
}

// A tax's wages are lowered by what was really withheld before it, and by no more.
pub spec fn taxes_the_right_wages(pay: Paycheck, statement: Statement) -> Bool {
  every i, wages in statement.taxable_wages { is_right_wages(pay, statement.deductions, i, wages) }
}

pub spec fn is_right_wages(pay: Paycheck, deductions: [Line], at: Int, wages: Int) -> Bool {
  tax = pay.taxes.get(at) else return false
  least = earnings_for(pay, tax) - sheltered(pay, deductions, at, pay.deductions.size)
  least <= wages <= earnings_for(pay, tax) and wages == wages_after(pay, deductions, at)
}

// The wages of the tax at this position, after these deductions.
pub spec fn wages_after(pay: Paycheck, deductions: [Line], at: Int) -> Int {
  tax = pay.taxes.get(at) else return 0
  off_regular = sheltered_regular(pay, deductions, at, pay.deductions.size)
  regular = pay.regular - off_regular
  bonus = pay.bonus - (sheltered(pay, deductions, at, pay.deductions.size) - off_regular)

  // What one kind of pay is too small to cover comes off the other.
  match tax.base {
    :all_pay => regular + bonus
    :regular_pay => max(regular + min(bonus, 0), 0)
    :bonus_pay => max(bonus + min(regular, 0), 0)
  }
}

// If the same deductions come before a tax on regular pay and a tax on bonus pay, each cent of pay
// is either withheld by those deductions or taxed, and only once.
pub spec fn shelters_each_cent_once(pay: Paycheck, statement: Statement) -> Bool {
  has_every_line(pay, statement) and every a in 0..pay.taxes.size {
    every b in 0..pay.taxes.size {
      if are_counterparts(pay, a, b) {
        statement.taxable_wages[a]
            + statement.taxable_wages[b]
            + sheltered(pay, statement.deductions, a, pay.deductions.size)
          == pay.regular + pay.bonus
      }
    }
  }
}

spec fn are_counterparts(pay: Paycheck, on_regular: Int, on_bonus: Int) -> Bool {
  pay.taxes.get(on_regular)?.base == :regular_pay
    and pay.taxes.get(on_bonus)?.base == :bonus_pay
    and every deduction in pay.deductions {
      is_before(deduction, on_regular) == is_before(deduction, on_bonus)
    }
}

spec fn is_before(deduction: Deduction, at: Int) -> Bool {
  deduction.before_taxes.any(each => each == at)
}

pub spec fn earnings_for(pay: Paycheck, tax: Tax) -> Int {
  match tax.base {
    :all_pay => pay.regular + pay.bonus
    :regular_pay => pay.regular
    :bonus_pay => pay.bonus
  }
}

// What the first `count` deductions withheld before the tax at this position.
pub spec fn sheltered(pay: Paycheck, deductions: [Line], at: Int, count: Int) -> Int {
  range_list(0, min(count, min(pay.deductions.size, deductions.size)))
    .sum(i => if is_before(pay.deductions[i], at) { deductions[i].withheld } else { 0 })
}

// As much of that as counts against regular pay.
pub spec fn sheltered_regular(pay: Paycheck, deductions: [Line], at: Int, count: Int) -> Int {
  range_list(0, min(count, min(pay.deductions.size, deductions.size)))
    .sum(i => if is_before(pay.deductions[i], at) {
      from_regular(pay, pay.deductions[i], deductions[i].withheld)
    } else {
      0
    })
}

// All that was withheld, except for what a share of gross pay only took because of the bonus.
spec fn from_regular(pay: Paycheck, deduction: Deduction, withheld: Int) -> Int {
  if deduction.amount is not :of_gross(_) { return withheld }
  min(withheld, deduction.arrears + worth(deduction.amount, pay.regular, 0))
}

pub spec fn has_no_pre_tax(pay: Paycheck) -> Bool {
  every deduction in pay.deductions { deduction.before_taxes.size == 0 }
}

// The arrears and this period's charge are each either withheld or carried forward.
pub spec fn carries_shortfalls(pay: Paycheck, statement: Statement) -> Bool {
  has_every_line(pay, statement)
    and (every i, tax in pay.taxes {
      owed = tax.arrears + charge_on(tax, statement.taxable_wages[i], pay.periods_per_year)
      accounts_for(statement.taxes[i], owed, owed)
    })
    and (every i, deduction in pay.deductions {
      line = statement.deductions[i]
      owed = owed_for(deduction, statement.gross, statement.disposable)
      due = due_for(deduction, statement.gross, statement.disposable)

      // limit_rules.stet says how far a limit lowers these.
      if is_held(pay.limits, deduction) {
        deduction.arrears <= line.owed <= owed
          and line.due <= due
          and accounts_for(line, line.owed, line.due)
      } else {
        accounts_for(line, owed, due)
      }
    })
}

spec fn accounts_for(line: Line, owed: Int, due: Int) -> Bool {
  line.owed == owed
    and line.due == due
    and line.withheld <= due
    and line.withheld + line.shortfall == owed
}

// The arrears, and as much of the new charge as still fits under the annual cap.
spec fn owed_for(deduction: Deduction, gross: Int, disposable: Int) -> Int {
  charge = worth(deduction.amount, gross, disposable)
  cap = deduction.annual_cap else return deduction.arrears + charge
  deduction.arrears + min(charge, max(cap - deduction.withheld_to_date - deduction.arrears, 0))
}

// As much of that as both caps allow.
spec fn due_for(deduction: Deduction, gross: Int, disposable: Int) -> Int {
  owed = owed_for(deduction, gross, disposable)
  this_year = if deduction.annual_cap is some(cap) {
    max(cap - deduction.withheld_to_date, 0)
  } else {
    owed
  }

  this_paycheck = if deduction.paycheck_cap is some(cap) {
    worth(cap, gross, disposable)
  } else {
    owed
  }

  min(owed, min(this_year, this_paycheck))
}

spec fn worth(amount: Amount, gross: Int, disposable: Int) -> Int {
  match amount {
    :fixed(cents) => cents
    :of_gross(rate) => (gross * rate + whole_rate / 2) / whole_rate
    :of_disposable(rate) => disposable * rate / whole_rate
  }
}

// A pre-tax deduction never costs more tax, or leaves less for orders such as child support, than
// if it came after tax.
pub spec fn is_no_worse_for_pre_tax(pay: Paycheck, statement: Statement) -> Bool {
  total_withheld(statement.taxes) <= tax_due(pay)
    and statement.disposable >= statement.gross - tax_due(pay)
}

// Only rounding can set the disposable pay under the pay after tax. That can move up to 3 cents
// from one deduction to another, and each tax can follow them. Limits can pass a cent on, and
// multiply it, so that bound is only for paychecks on which they hold nothing.
pub spec fn has_close_disposable(pay: Paycheck, statement: Statement) -> Bool {
  low_by = after_tax(statement) - statement.disposable
  low_by >= 0 and if has_none_held(pay) { low_by <= pay.taxes.size * (3 * pay.deductions.size) }
}

// All the tax that would be due if no deduction were pre-tax.
pub spec fn tax_due(pay: Paycheck) -> Int { pay.taxes.sum(tax => due_from(pay, tax)) }

spec fn due_from(pay: Paycheck, tax: Tax) -> Int {
  tax.arrears + charge_on(tax, earnings_for(pay, tax), pay.periods_per_year)
}

// All the tax that's due after these deductions.
pub spec fn tax_due_after(pay: Paycheck, deductions: [Line]) -> Int {
  range_list(0, pay.taxes.size).sum(at => due_after(pay, deductions, at))
}

pub spec fn due_after(pay: Paycheck, deductions: [Line], at: Int) -> Int {
  tax = pay.taxes.get(at) else return 0
  tax.arrears + charge_on(tax, wages_after(pay, deductions, at), pay.periods_per_year)
}
