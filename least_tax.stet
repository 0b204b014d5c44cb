// Finds the least tax that fits a paycheck.
//
// Deductions depend on the pay after tax, and taxes depend on the pre-tax deductions. So this looks
// for the least sum to set aside for taxes that covers them once the deductions have had the rest.

import ./money { Cents, whole_rate }
import ./paycheck { Paycheck }
import ./rules { tax_due, tax_due_after }
import ./search/bends { close_at_bend }
import ./search/gaps { close_gap_roughly }
import ./stretch
import ./tax_bound

// Returns what to set aside for the taxes.
pub fn set_aside(pay: Paycheck) -> Cents {
  claim never panics
  claim result <= pay.gross() and taxes_with(pay, result) <= result
  claim result <= tax_due(pay)
  claim result == 0 or taxes_with(pay, result) == result or taxes_with(pay, result - 1) >= result

  // A gap of 0 means that the sum is just what the taxes come to, so it needs no second look.
  enough = close_gap_roughly(pay.gross(), guess => {
    prove guess <= pay.gross()
    taxes_with(pay, guess) - guess
  }) else panic("taxes never take more than the gross pay")

  set_aside_below(pay, enough) else enough
}

// Where a pre-tax cent can save more than a cent of tax, a short range of smaller sums may cover
// the taxes too. This returns the start of that range, if it finds one.
fn set_aside_below(pay: Paycheck, enough: Cents) -> Cents? {
  require enough <= pay.gross()
  claim never panics
  claim if result is some(less) {
    less < enough
      and taxes_with(pay, less) <= less
      and (less == 0 or taxes_with(pay, less - 1) >= less)
  }

  if pay.deductions.all(deduction => deduction.before_taxes.is_empty()) { return none }
  if max(pay.highest_tax_on(:regular_pay), pay.highest_tax_on(:bonus_pay)) <= whole_rate {
    return none
  }

  // A long table has far too many bends to try them all for each paycheck.
  from = open_until(enough, (low, high) => tax_bound.least_taxes(pay, low, high))
  close_at_bend(
    enough,
    guess => stretch.of_tables(
      pay,
      pay.taxable_wages(pay.withhold_deductions(pay.gross() - guess)),
    ),
    guess => taxes_with(pay, guess) - guess,
    from: from,
  )
}

// Returns what the taxes come to, if the deductions are taken with `sum` set aside for them.
pub fn taxes_with(pay: Paycheck, sum: Cents) -> Cents {
  require sum <= pay.gross()
  claim never panics
  claim result == min(pay.gross(), tax_due_after(pay, pay.withhold_deductions(pay.gross() - sum)))
  claim result <= tax_due(pay)

  deductions = pay.withhold_deductions(pay.gross() - sum)
  wages = pay.taxable_wages(deductions)
  taxes = pay.withhold_taxes(wages)
  prove every at, line in taxes { line.due == rules.due_after(pay, deductions, at) }
  proof rules.deductions_never_raise_tax(pay, deductions, pay.taxes.size)
  prove taxes.sum(line => line.due) == tax_due_after(pay, deductions)

  paycheck.total(taxes)
}

// How many ranges `open_until` tries. Stopping early only leaves more bends to be tried one by one.
const most_ranges = 256

// Returns a number up to `end`, below which some function is always more than its argument. `least`
// has to return no more than that function does anywhere from its first argument to its second.
// Such a bound is tighter over a narrow range, so this widens and narrows the range as it goes.
fn open_until(end: Cents, least: pure fn(Cents, Cents) -> Cents) -> Cents {
  claim result <= end

  var low = 0, width: Int = end
  for _ in 0..most_ranges {
    invariant 0 <= low <= end and 0 <= width <= 4 * end

    if low == end or width == 0 { break }
    high = min(low + width, end)
    next = least(low, high - 1).clamp(low, high)
    (low, width) = (next, if next > low { 4 * (next - low) } else { (high - low) / 4 })
  }

  low
}
