// The samples and helpers that several modules' tests use. Amounts are written as dollars_cents.

import ./bonus { Bonus, Promise, Step, with_bonus }
import ./deduction { Deduction }
import ./limit { Limit }
import ./money { Cents, Rate }
import ./netpay { calculate, find_bonus, find_round_bonus }
import ./paycheck { Paycheck, Protection }
import ./priority { Line, Priority }
import ./tax { Base, Bracket, Tax }

pub fn flat_tax(rate: Rate, base: Base = :all_pay) -> Tax {
  Tax { base, method: :cumulative, brackets: [Bracket { over: 0, rate }] }
}

pub fn fixed(priority: Priority, cents: Cents) -> Deduction {
  Deduction { priority, amount: :fixed(cents) }
}

pub fn pre_tax(deduction: Deduction, before_taxes: [Size] = [0]) -> Deduction {
  Deduction { ..deduction, before_taxes }
}

pub const half = Limit { paycheck_cap: :of_disposable(500_000) }
pub const creditors = Limit { paycheck_cap: :of_disposable(250_000), floor: 435_00 }

pub fn held(deduction: Deduction, by: Size) -> Deduction { Deduction { ..deduction, held_by: by } }

pub fn counted(deduction: Deduction, toward: [Size]) -> Deduction {
  Deduction { ..deduction, counted_toward: toward }
}

// $5,000 that's garnished until it's paid.
pub fn debt(held_by: Size) -> Deduction { Deduction { ..fixed(2, 0), arrears: 5_000_00, held_by } }

// A paycheck with a tax of 20%.
pub fn taxed_a_fifth(
  regular: Cents = 1_000_00,
  deductions: [Deduction] = [],
  limits: [Limit] = [],
  protection: Protection = Protection {},
) -> Paycheck {
  taxes = [flat_tax(200_000)]
  Paycheck { regular, periods_per_year: 26, taxes, deductions, protection, limits }
}

// A paycheck with a tax of 40%, and a pre-tax debt under each of three limits. Once the debts save
// enough tax to lift the disposable pay over the floors, they can all be paid at once.
pub fn with_three_pre_tax_debts(regular: Cents) -> Paycheck {
  Paycheck {
    regular,
    periods_per_year: 26,
    taxes: [flat_tax(400_000)],
    deductions: List.filled_by(3, at => Deduction { ..debt(at), before_taxes: [0] }),
    limits: List.filled(3, Limit { ..creditors, floor: 650_00 }),
  }
}

// As a bonus grows, a pre-tax plan takes the regular wages down through these brackets. The
// take-home pay rises on each row of 40%, and falls on each of 0%. Any limit holds the plan.
pub fn with_falling_wages(regular: Cents, brackets: [Bracket], limit: Limit?) -> Paycheck {
  plan = Deduction { amount: :of_disposable(500_000), before_taxes: [0] }
  Paycheck {
    regular,
    periods_per_year: 26,
    taxes: [
      Tax { base: :regular_pay, method: :cumulative, brackets },
      flat_tax(400_000, :bonus_pay),
    ],
    deductions: [
      if limit is none { plan } else { held(plan, 0) },
      Deduction { amount: :of_gross(340_000) },
    ],
    limits: if limit is some(only) { [only] } else { [] },
  }
}

pub fn owed(lines: [Line]) -> List<Int> { lines.map(line => Int(line.owed)) }

pub fn dues(lines: [Line]) -> List<Int> { lines.map(line => Int(line.due)) }

pub fn withheld(lines: [Line]) -> List<Int> { lines.map(line => Int(line.withheld)) }

pub fn shortfalls(lines: [Line]) -> List<Int> { lines.map(line => Int(line.shortfall)) }

// A count for the searches' tests, which is how many of these bends are below a number.
pub fn passed(n: Int, bends: [Int]) -> Size { bends.count(bend => bend < n) }

pub fn found(pay: Paycheck, promise: Promise, promised: Cents) -> Bonus {
  find_bonus(pay, promise, promised) else panic("there's a bonus that keeps this promise")
}

pub fn found_round(pay: Paycheck, promise: Promise, promised: Cents, step: Step) -> Bonus {
  find_round_bonus(pay, promise, promised, step) else panic("a round bonus keeps this promise")
}

pub fn positions(pay: Paycheck) -> List<Int> { List.filled_by(pay.deductions.size, i => Int(i)) }

pub fn held_by(pay: Paycheck, at: Size) -> List<Int> {
  positions(pay).filter(i => pay.deductions[i].held_by == at)
}

// A cent for each tax and each deduction.
pub fn rounding(pay: Paycheck) -> Int { pay.taxes.size + pay.deductions.size }

// What a bonus does toward a promise.
pub fn plain_delivery(pay: Paycheck, promise: Promise, amount: Cents) -> Int {
  after = calculate(with_bonus(pay, amount))
  match promise {
    :more_after_tax => amount - (after.total_tax - calculate(pay).total_tax)
    :take_home => after.take_home
  }
}
