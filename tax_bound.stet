// Bounds the taxes from below over a whole range of sums that might be set aside for them, so that
// the search for the least tax can skip the ranges where they can't fit.
//
// It follows the steps of a statement with a lower and an upper bound in place of each amount. So a
// change to the cuts or to the sharing needs the same change here. tax_bound.tests compares them.

import ./deduction { Deduction }
import ./limit { Limit }
import ./money { Cents, max_cents }
import ./paycheck { Paycheck }
import ./priority { Demand, Priority, share_out }

// A demand whose amount is only known to be from `least` to `most`.
data Bounds { priority: Priority, least: Size, most: Size }

// Returns a sum that the taxes never come to less than, if from `low` to `high` is set aside.
pub fn least_taxes(pay: Paycheck, low: Cents, high: Cents) -> Cents {
  require low <= high <= pay.gross()
  claim never panics

  (least, most) = (pay.gross() - high, pay.gross() - low)
  due = due_between(pay.limits, pay.deductions, pay.gross(), least, most)
  least_taxes_after(pay, share_between(pay.available(least), pay.available(most), due))
}

// Returns the least that the taxes come to, if each deduction withholds an amount within its
// bounds.
fn least_taxes_after(pay: Paycheck, withheld: [Bounds]) -> Cents {
  require withheld.size == pay.deductions.size
  claim never panics

  // That's where each takes its most. They may then come to more than the gross pay, and each cent
  // over it can lower a tax's wages by a cent.
  lines = share_out(pay.gross(), withheld.map(each => Demand.of(each.priority, each.most)))
  over = Cents(min(lines.sum(line => i128(line.shortfall)), max_cents))

  // With `map`, the prover couldn't tell that this returns, which the bonus's claims need.
  var wages = pay.taxable_wages(lines)
  for edit each in wages { each = max(each - over, 0) }
  paycheck.total(pay.withhold_taxes(wages))
}

// Returns bounds on what `limit.cut` leaves due, at any disposable pay from `low` to `high`.
fn due_between(
  limits: [Limit],
  deductions: [Deduction],
  gross: Cents,
  low: Cents,
  high: Cents,
) -> List<Bounds> {
  claim never panics
  claim result.size == deductions.size

  groups = limit.group(limits, deductions)
  var due = deductions.map(deduction => Bounds {
    priority: deduction.priority,
    least: deduction.within_annual_cap(gross, low),
    most: deduction.within_annual_cap(gross, high),
  })

  for at in 0..limits.size {
    room = limits[at].annual_room() else continue
    share_room_between(room, room, groups[at].held, edit due)
  }

  for i, deduction in deductions {
    due[i].least = deduction.within_paycheck_cap(due[i].least, gross, low)
    due[i].most = deduction.within_paycheck_cap(due[i].most, gross, high)
  }

  for at in limit.in_priority_order(groups) {
    counted = groups[at].counted.map(i => due[i])
    least = limits[at].paycheck_room(gross, low, counted.sum(each => i128(each.most))) else continue
    most =
      limits[at].paycheck_room(gross, high, counted.sum(each => i128(each.least))) else continue
    share_room_between(least, most, groups[at].held, edit due)
  }

  due
}

// As `limit.share_room`, for bounds on the amounts, and a room of from `least` to `most`.
fn share_room_between(least: Cents, most: Cents, held: [Size], edit amounts: List<Bounds>) {
  proved require every i in held { i < amounts.size }
  claim never panics
  claim amounts.size == (old amounts).size

  shares = share_between(least, most, held.map(i => amounts[i]))
  for k, i in held { amounts[i] = shares[k] }
}

// Returns bounds on what `share_out` pays each demand, if from `least` to `most` is available.
fn share_between(least: Cents, most: Cents, demands: [Bounds]) -> List<Bounds> {
  claim never panics
  claim result.size == demands.size

  worst = share_out(least, demands.map(due => Demand.of(due.priority, due.most)))
  best = share_out(most, demands.map(due => Demand.of(due.priority, due.least)))
  List<Bounds>.filled_by(demands.size, i => {
    // Each cent more that a demand is due gets it at most a cent more, and so may rounding.
    due = demands[i]
    slack = max(due.most - due.least, 0) + 1
    Bounds {
      priority: due.priority,
      least: max(worst[i].withheld - slack, 0),
      most: min(best[i].withheld + slack, min(due.most, most)),
    }
  })
}
