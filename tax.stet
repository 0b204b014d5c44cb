// Works out a tax from the caller's table.

part proofs/charges

import ./money { Cents, Rate, max_cents, whole_rate }
import ./priority { Priority }

// How many paychecks there are in a year.
pub type Periods = Int where 1 <= it <= 366

// A rate on the part of a year's wages that's above `over`, up to where the next bracket begins.
pub data Bracket { over: Cents, rate: Rate }

// How a table of yearly brackets is applied to one paycheck.
pub type Method =
  // As if every paycheck of the year were like this one, as for income tax.
  | annualized
  // On top of the year's wages so far, as for a tax with a wage base or a threshold.
  | cumulative

// Which earnings a tax is charged on.
pub type Base = all_pay | regular_pay | bonus_pay

pub data Tax {
  // Among the taxes, a smaller number is paid first. Every tax comes before any deduction.
  priority: Priority = 0,
  base: Base = :all_pay,
  method: Method,
  // Wages below the first bracket aren't taxed. A wage base is a last bracket whose rate is 0.
  brackets: List<Bracket>,
  // This tax's wages on the year's earlier paychecks. Only the cumulative method uses them.
  wages_to_date: Cents = 0,
  // The shortfall from the last paycheck.
  arrears: Cents = 0,
}
  where every i in 1..brackets.size { brackets[i - 1].over < brackets[i].over },
    "each of a tax's brackets must begin above the one before it"

// Returns the tax on one paycheck's wages, to the nearest cent.
pub fn Tax.charge(self, wages: Cents, periods: Periods) -> Cents {
  claim result == charge_on(self, wages, periods)
  claim result <= wages

  proof rises_with_wages(@brackets, @wages_to_date, @wages_to_date + wages)

  match @method {
    :annualized => to_cents(@exact(wages * periods), periods)
    // Rounding the year's totals, and not their difference, keeps odd cents from adding up.
    :cumulative => to_cents(@exact(@wages_to_date + wages), 1) - to_cents(@exact(@wages_to_date), 1)
  }
}

pub fn Tax.highest_rate(self) -> Rate { @brackets.max_by(bracket => bracket.rate)?.rate else 0 }

// Returns the tax on a year's wages, in millionths of a cent.
fn Tax.exact(self, wages: Int) -> i128 {
  require wages >= 0
  claim result == tax_on(@brackets, wages)

  var total: i128 = 0, untaxed = wages
  for at, bracket in reverse @brackets {
    invariant 0 <= untaxed <= wages and 0 <= total <= (wages - untaxed) * whole_rate

    // The lower brackets are still to be charged on what's untaxed.
    invariant total + tax_on(@brackets[..at], untaxed) == tax_on(@brackets, wages)

    if untaxed > bracket.over {
      total += i128(untaxed - bracket.over) * bracket.rate
      untaxed = bracket.over
    }
  }

  total
}

// Divides millionths of a cent among some paychecks. Half a cent is rounded up.
fn to_cents(millionths: i128, periods: Periods) -> Int {
  require 0 <= millionths <= i128(366 * max_cents) * whole_rate

  divisor = periods * whole_rate
  Int((millionths + divisor / 2) / divisor)
}

// The tax on one paycheck's wages. Half a cent is rounded up.
pub spec fn charge_on(tax: Tax, wages: Int, periods: Periods) -> Int {
  match tax.method {
    :annualized => nearest(tax_on(tax.brackets, wages * periods), periods * whole_rate)
    :cumulative => nearest(tax_on(tax.brackets, tax.wages_to_date + wages), whole_rate)
      - nearest(tax_on(tax.brackets, tax.wages_to_date), whole_rate)
  }
}

spec fn nearest(amount: Int, divisor: Int) -> Int {
  if divisor > 0 { (amount + divisor / 2) / divisor } else { 0 }
}

// The top bracket's rate on the wages above it, plus the other brackets' tax on the rest.
spec fn tax_on(brackets: [Bracket], wages: Int) -> Int {
  claim 0 <= result <= max(wages, 0) * whole_rate

  top = brackets.last() else return 0
  max(wages - top.over, 0) * top.rate + tax_on(brackets[..brackets.size - 1], min(wages, top.over))
}

// The highest rate in a table.
pub spec fn top_rate(brackets: [Bracket]) -> Int {
  claim 0 <= result <= whole_rate

  last = brackets.last() else return 0
  max(last.rate, top_rate(brackets[..brackets.size - 1]))
}
