// What goes into a paycheck, and what comes out of it. statement.stet works that out.

part statement, proofs/settling

import ./deduction { Deduction }
import ./least_tax
import ./limit { Limit }
import ./money { Cents, Rate, max_cents, share_of, whole_rate }
import ./priority { Demand, Line, share_out }
import ./rules { earnings_for, has_no_pre_tax, is_right_wages, sheltered, tax_due, tax_due_after }
import ./tax { Base, Periods, Tax }

// The pay that deductions have to leave, which is the larger of these two. It doesn't limit taxes.
pub data Protection { minimum: Cents = 0, of_disposable: Rate = 0 }

// All that the library needs to know about one employee for one pay period.
pub data Paycheck {
  regular: Cents = 0,
  // Supplemental earnings, which a tax may treat differently.
  bonus: Cents = 0,
  periods_per_year: Periods,
  taxes: List<Tax> = [],
  deductions: List<Deduction> = [],
  protection: Protection = Protection {},
  limits: List<Limit> = [],
} where regular + bonus <= max_cents, "the gross pay is over max_cents"

// C is shown the whole of a type's `where` when it's refused, so each further rule has a type of
// its own, to tell it from the others.
pub type WithKnownLimits = Paycheck
  where every deduction in it.deductions {
    (if deduction.held_by is some(at) { at < it.limits.size })
      and every at in deduction.counted_toward { at < it.limits.size }
  }, "a deduction names a limit that isn't on the paycheck"

pub type WithCountedFirst = WithKnownLimits
  where limit.counted_come_first(it.limits, it.deductions),
    "a counted deduction must come before every deduction that its limit holds"

// What the exports accept.
pub type CompletePaycheck = WithCountedFirst
  where every deduction in it.deductions {
    every at in deduction.before_taxes { at < it.taxes.size }
  }, "a deduction comes before a tax that isn't on the paycheck"

// Where a paycheck's money goes. The lists are in the same order as the paycheck's.
pub data Statement {
  gross: Cents,
  // What each tax was charged on. Add it to that tax's `wages_to_date`.
  taxable_wages: List<Cents>,
  taxes: List<Line>,
  total_tax: Cents,
  // The pay after tax, which protected pay and shares of disposable pay were worked out from. With
  // pre-tax deductions, rounding can leave it a few cents under the gross pay less the taxes,
  // or more where a chain of limits multiplies it.
  disposable: Cents,
  protected_pay: Cents,
  deductions: List<Line>,
  take_home: Cents,
  // What each limit's held deductions withheld. Add it to that limit's `withheld_to_date`.
  limit_totals: List<Cents>,
}

pub fn Paycheck.gross(self) -> Cents { @regular + @bonus }

// Returns the top rates of the taxes on one kind of pay, added up.
pub fn Paycheck.highest_tax_on(self, base: Base) -> i128 {
  @taxes.sum(
    tax => i128(if tax.base == base or tax.base is :all_pay { tax.highest_rate() } else { 0 })
  )
}
