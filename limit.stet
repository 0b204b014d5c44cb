// Keeps groups of deductions within the limits that they share.

import ./deduction { Amount, Deduction }
import ./money { Cents }
import ./priority { Demand, Line, share_out }

// A limit on what several deductions take between them. A part that's left out limits nothing.
pub data Limit {
  // The most to withhold from one paycheck. Anything over it is carried forward.
  paycheck_cap: Amount? = none,
  // The disposable pay that its deductions must leave. Unlike protected pay, it binds no others.
  floor: Cents? = none,
}

// Returns the most that a limit's deductions may be due from this paycheck, if it limits that.
fn Limit.paycheck_room(self, gross: Cents, disposable: Cents) -> Cents? {
  cap = @paycheck_cap.map(cap => cap.cents(gross, disposable))
  floor = @floor else return cap
  over_floor = max(disposable - floor, 0)
  min(cap else over_floor, over_floor)
}

// The deductions that name one limit, as positions in the paycheck's `deductions`.
data Group { held: List<Size> = [] }

// Returns a group for each of the first `count` limits.
fn group(deductions: [Deduction], count: Size) -> List<Group> {
  claim result.size == count
  claim every each in result {
    every i in each.held { i < deductions.size }
  }

  var groups = List.filled(count, Group {})
  for i, deduction in deductions {
    if deduction.held_by is some(at) and at < count { groups[at].held.push(i) }
  }

  groups
}

// Returns what each deduction asks of a paycheck, after its own caps and its limit.
pub fn demands(
  limits: [Limit],
  deductions: [Deduction],
  gross: Cents,
  disposable: Cents,
) -> List<Demand> {
  groups = group(deductions, limits.size)
  own = deductions.map(deduction => deduction.demand(gross, disposable))
  var due = own.map(demand => demand.due)
  for at, limit in limits {
    share_room(limit.paycheck_room(gross, disposable), deductions, groups[at].held, edit due)
  }

  List.filled_by(own.size, i => Demand { ..own[i], due: due[i] })
}

// Cuts the amounts at the positions in `held`, so that they fit in `room` between them.
fn share_room(room: Cents?, deductions: [Deduction], held: [Size], edit amounts: List<Size>) {
  available = room else return
  lines = share_out(available, held.map(i => Demand {
    priority: deductions[i].priority,
    owed: amounts[i],
    due: amounts[i],
  }))

  for k, i in held { amounts[i] = lines[k].withheld }
}

// Returns, for each of the first `count` limits, what the deductions that it holds withheld.
pub fn totals(count: Size, deductions: [Deduction], lines: [Line]) -> List<Cents> {
  var sums = List<Cents>.filled(count, 0)
  for i, deduction in deductions {
    if deduction.held_by is some(at) and at < count { sums[at] += lines[i].withheld }
  }

  sums
}
