// Keeps groups of deductions within the limits that they share.

import ./deduction { Amount, Deduction }
import ./money { Cents }
import ./priority { Demand, Line, share_out }

// A limit on what several deductions take between them. A part that's left out limits nothing.
pub data Limit {
  // The most to withhold from one paycheck. Anything over it is carried forward.
  paycheck_cap: Amount? = none,
  // The disposable pay that its deductions must leave. Unlike protected pay, it binds no others.
  floor: Cents? = none,
  // The most to withhold in a year, with arrears. Charges stop there, and aren't carried forward.
  annual_cap: Cents? = none,
  // What the year's earlier paychecks withheld for the deductions that this holds.
  withheld_to_date: Cents = 0,
}

// Returns the most that a limit's deductions may still take this year, if it limits that.
fn Limit.annual_room(self) -> Cents? { @annual_cap.map(cap => max(cap - @withheld_to_date, 0)) }

// Returns the most that they may be due from this paycheck, if it limits that, given what its
// counted deductions are due.
fn Limit.paycheck_room(self, gross: Cents, disposable: Cents, counted: i128) -> Cents? {
  require counted >= 0

  allowance = try @allowance(gross, disposable)
  Cents(max(i128(allowance) - counted, 0))
}

// Returns the smaller of the paycheck cap and the disposable pay over the floor.
fn Limit.allowance(self, gross: Cents, disposable: Cents) -> Cents? {
  cap = @paycheck_cap.map(cap => cap.cents(gross, disposable))
  floor = @floor else return cap
  over_floor = max(disposable - floor, 0)
  min(cap else over_floor, over_floor)
}

// The deductions that name one limit, as positions in the paycheck's `deductions`.
data Group {
  held: List<Size> = [],
  counted: List<Size> = [],
  // The smallest priority number that it holds. If it holds nothing, this is past them all.
  first_priority: Int = 1 << 32,
}

// Returns a group for each of the first `count` limits.
fn group(deductions: [Deduction], count: Size) -> List<Group> {
  claim result.size == count
  claim every each in result {
    every i in each.held { i < deductions.size }
  }

  var groups = List.filled(count, Group {})
  for i, deduction in deductions {
    if deduction.held_by is some(at) and at < count {
      groups[at].held.push(i)
      groups[at].first_priority = min(groups[at].first_priority, deduction.priority)
    }

    for at in deduction.counted_toward {
      if at < count and groups[at].counted.last() != i { groups[at].counted.push(i) }
    }
  }

  groups
}

// Whether each counted deduction has a smaller priority number than all those that its limit holds.
pub fn counted_come_first(limits: [Limit], deductions: [Deduction]) -> Bool {
  group(deductions, limits.size)
    .all(each => each.counted.all(i => deductions[i].priority < each.first_priority))
}

// What's left of each deduction's arrears and new charge after each cut, in the order they're made.
pub data Cuts {
  own_annual: List<Size>,
  shared_annual: List<Size>,
  own_paycheck: List<Size>,
  due: List<Size>,
}

pub fn cut(limits: [Limit], deductions: [Deduction], gross: Cents, disposable: Cents) -> Cuts {
  groups = group(deductions, limits.size)
  own_annual = deductions.map(deduction => deduction.within_annual_cap(gross, disposable))
  var shared_annual = copy own_annual
  for at, limit in limits {
    share_room(limit.annual_room(), deductions, groups[at].held, edit shared_annual)
  }

  own_paycheck = List<Size>.filled_by(deductions.size, i => {
    deductions[i].within_paycheck_cap(shared_annual[i], gross, disposable)
  })

  // In this order, a counted deduction has been cut by its own limit before another one counts it.
  var due = copy own_paycheck, order = List<Size>.filled_by(limits.size, at => at)
  order.sort_by_int(at => groups[at].first_priority)
  for at in order {
    room = limits[at].paycheck_room(gross, disposable, groups[at].counted.sum(i => i128(due[i])))
    share_room(room, deductions, groups[at].held, edit due)
  }

  Cuts { own_annual, shared_annual, own_paycheck, due }
}

// Cuts the amounts at the positions in `held`, so that they fit in `room` between them.
fn share_room(room: Cents?, deductions: [Deduction], held: [Size], edit amounts: List<Size>) {
  available = room else return
  lines = share_out(available, held.map(i => Demand {
    priority: deductions[i].priority,
    owed: amounts[i],
    due: amounts[i],
  }))

  for k, i in held { amounts[i] = lines[k].withheld }
}

// What's due follows the pay at one rate until a cut starts or stops, or takes everything, or a cap
// takes over from a floor. This returns numbers that change at each of those places.
pub fn stretches(
  limits: [Limit],
  deductions: [Deduction],
  gross: Cents,
  disposable: Cents,
) -> List<Size> {
  cuts = cut(limits, deductions, gross, disposable)
  var counts = limits.map(limit => Size(if limit.is_at_cap(gross, disposable) { 1 } else { 0 }))
  for i, deduction in deductions {
    counts.push(priority.stretch(deduction.asked(gross, disposable), cuts.own_annual[i]))
    counts.push(priority.stretch(cuts.own_annual[i], cuts.shared_annual[i]))
    counts.push(priority.stretch(cuts.shared_annual[i], cuts.own_paycheck[i]))
    counts.push(priority.stretch(cuts.own_paycheck[i], cuts.due[i]))
  }

  counts
}

fn Limit.is_at_cap(self, gross: Cents, disposable: Cents) -> Bool {
  @paycheck_cap is some(cap) and @allowance(gross, disposable) == cap.cents(gross, disposable)
}

// Returns, for each of the first `count` limits, what the deductions that it holds withheld.
pub fn totals(count: Size, deductions: [Deduction], lines: [Line]) -> List<Cents> {
  var sums = List<Cents>.filled(count, 0)
  for i, deduction in deductions {
    if deduction.held_by is some(at) and at < count { sums[at] += lines[i].withheld }
  }

  sums
}
