// Keeps groups of deductions within the limits that they share.

part proofs/cutting

import ./deduction { Amount, Deduction }
import ./money { Cents, max_cents }
import ./priority { Demand, Line, share_out }
import ./rules { amounts_at, counted_toward, held_by, is_room_shared, lowers_only_held }

// A limit on what several deductions take between them. A part that's left out limits nothing.
pub data Limit {
  // The most to withhold from one paycheck. Anything over it is carried forward.
  paycheck_cap: Amount? = none,
  // The disposable pay that its deductions must leave. Unlike protected pay, it binds no others.
  floor: Cents? = none,
  // The most to withhold in a year, with arrears. Charges stop there, and aren't carried forward.
  annual_cap: Cents? = none,
  // What the year's earlier paychecks withheld for the deductions that this holds.
  withheld_to_date: Cents = 0,
}

// Returns the most that a limit's deductions may still take this year, if it limits that.
pub fn Limit.annual_room(self) -> Cents? { @annual_cap.map(cap => max(cap - @withheld_to_date, 0)) }

// Returns the most that they may be due from this paycheck, if it limits that, given what its
// counted deductions are due.
pub fn Limit.paycheck_room(self, gross: Cents, disposable: Cents, counted: i128) -> Cents? {
  require counted >= 0

  allowance = try @allowance(gross, disposable)
  Cents(max(i128(allowance) - counted, 0))
}

// Returns the smaller of the paycheck cap and the disposable pay over the floor.
fn Limit.allowance(self, gross: Cents, disposable: Cents) -> Cents? {
  cap = @paycheck_cap.map(cap => cap.cents(gross, disposable))
  floor = @floor else return cap
  over_floor = max(disposable - floor, 0)
  min(cap else over_floor, over_floor)
}

// Whether it's the paycheck cap that sets a limit's room, and not the floor.
pub fn Limit.is_at_cap(self, gross: Cents, disposable: Cents) -> Bool {
  @paycheck_cap is some(cap) and @allowance(gross, disposable) == cap.cents(gross, disposable)
}

// The deductions that name one limit, as positions in the paycheck's `deductions`.
pub data Group {
  held: List<Size> = [],
  counted: List<Size> = [],
  // The smallest priority number that it holds. If it holds nothing, this is past them all.
  first_priority: Int = 1 << 32,
}

// Returns each limit's group. The exports refuse a position that has no limit.
pub fn group(limits: [Limit], deductions: [Deduction]) -> List<Group> {
  claim never panics
  claim result.size == limits.size
  claim every at, each in result { is_group(each, deductions, at) }

  var groups = List.filled(limits.size, Group {})
  for i, deduction in deductions {
    invariant groups.size == limits.size
    invariant every at, each in groups { is_group(each, deductions[..i], at) }

    // No list can outgrow `deductions`, so a proof can count on this call to return.
    invariant every each in groups { each.held.size <= i and each.counted.size <= i }

    if deduction.held_by is some(at) and at < limits.size {
      groups[at].held.push(i)
      groups[at].first_priority = min(groups[at].first_priority, deduction.priority)
    }

    for k, at in deduction.counted_toward {
      // The same goes here.
      invariant every each in groups {
        each.held.size <= i + 1
          and each.counted.size <= if each.counted.last() == i { i + 1 } else { i }
      }

      invariant every other, each in groups {
        earlier = counted_toward(deductions[..i], other)
        each.counted
          == if deduction.counted_toward[..k].has(other) { earlier + [i] } else { earlier }
      }

      if at < limits.size and groups[at].counted.last() != i { groups[at].counted.push(i) }
    }
  }

  groups
}

// Whether each counted deduction has a smaller priority number than all those that its limit holds.
pub fn counted_come_first(limits: [Limit], deductions: [Deduction]) -> Bool {
  claim never panics
  claim result == rules.has_counted_first(limits, deductions)

  group(limits, deductions)
    .all(each => each.counted.all(i => deductions[i].priority < each.first_priority))
}

// What's left of each deduction's arrears and new charge after each cut, in the order they're made.
pub data Cuts {
  own_annual: List<Size>,
  shared_annual: List<Size>,
  own_paycheck: List<Size>,
  due: List<Size>,
}

pub fn cut(limits: [Limit], deductions: [Deduction], gross: Cents, disposable: Cents) -> Cuts {
  claim never panics
  claim rules.has_own_cuts(limits, deductions, gross, disposable, result)
  claim if rules.has_counted_first(limits, deductions) {
    rules.are_right_cuts(limits, deductions, gross, disposable, result)
  }

  groups = group(limits, deductions)
  own_annual = deductions.map(deduction => deduction.within_annual_cap(gross, disposable))
  shared_annual = share_annual_rooms(limits, deductions, groups, own_annual)
  own_paycheck = List<Size>.filled_by(deductions.size, i => {
    deductions[i].within_paycheck_cap(shared_annual[i], gross, disposable)
  })

  due = share_paycheck_rooms(limits, deductions, groups, own_paycheck, gross, disposable)
  Cuts { own_annual, shared_annual, own_paycheck, due }
}

fn share_annual_rooms(
  limits: [Limit],
  deductions: [Deduction],
  groups: [Group],
  before: [Size],
) -> List<Size> {
  proved require groups.size == limits.size and before.size == deductions.size
  proved require every at, each in groups { is_group(each, deductions, at) }
  claim never panics
  claim lowers_only_held(limits, deductions, before, result)
  claim every at, limit in limits {
    is_room_shared(rules.annual_room(limit), deductions, held_by(deductions, at), before, result)
  }

  var amounts = copy before
  for at, limit in limits {
    invariant lowers_only_held(limits[..at], deductions, before, amounts)
    invariant every done in 0..at {
      is_room_shared(
        rules.annual_room(limits[done]),
        deductions,
        held_by(deductions, done),
        before,
        amounts,
      )
    }

    spec earlier = amounts
    share_room(limit.annual_room(), deductions, groups[at].held, edit amounts)
    prove every done in 0..at {
      amounts_at(held_by(deductions, done), earlier)
        == amounts_at(held_by(deductions, done), amounts)
    } by {
      stays_shared(held_by(deductions, done), earlier, amounts)
    }
  }

  amounts
}

fn share_paycheck_rooms(
  limits: [Limit],
  deductions: [Deduction],
  groups: [Group],
  before: [Size],
  gross: Cents,
  disposable: Cents,
) -> List<Size> {
  proved require groups.size == limits.size and before.size == deductions.size
  proved require every at, each in groups { is_group(each, deductions, at) }
  claim never panics
  claim lowers_only_held(limits, deductions, before, result)
  claim if rules.has_counted_first(limits, deductions) {
    every at, limit in limits {
      rules.shares_paycheck_room(limit, at, deductions, gross, disposable, before, result)
    }
  }

  // In this order, a counted deduction has been cut by its own limit before another one counts it.
  order = in_priority_order(groups)
  var due = copy before
  for k, at in order {
    invariant every later in k..order.size {
      every i in held_by(deductions, order[later]) { due[i] == before[i] }
    }

    invariant if rules.has_counted_first(limits, deductions) {
      every done in 0..k {
        rules.shares_paycheck_room(
          limits[order[done]],
          order[done],
          deductions,
          gross,
          disposable,
          before,
          due,
        )
      }
    }

    spec earlier = due
    room = limits[at].paycheck_room(gross, disposable, groups[at].counted.sum(i => i128(due[i])))
    prove room == rules.paycheck_room(
      limits[at],
      gross,
      disposable,
      amounts_at(counted_toward(deductions, at), due).sum(),
    )
    share_room(room, deductions, groups[at].held, edit due)
    prove every done in 0..k {
      amounts_at(held_by(deductions, order[done]), earlier)
        == amounts_at(held_by(deductions, order[done]), due)
    } by {
      stays_shared(held_by(deductions, order[done]), earlier, due)
    }

    prove if rules.has_counted_first(limits, deductions) {
      every done in 0..=k {
        amounts_at(counted_toward(deductions, order[done]), earlier)
          == amounts_at(counted_toward(deductions, order[done]), due)
      }
    } by {
      prove every done in 0..=k {
        amounts_at(counted_toward(deductions, order[done]), earlier)
          == amounts_at(counted_toward(deductions, order[done]), due)
      } by {
        counted_are_final(limits, deductions, order[done], at, earlier, due)
      }
    }
  }

  due
}

// Returns the limits' positions, by the smallest priority number that each holds.
pub fn in_priority_order(groups: [Group]) -> List<Size> {
  claim never panics
  claim result.size == groups.size and every at in result { at < groups.size }
  claim every at in 0..groups.size { result.has(at) }
  claim every k in 0..result.size {
    every j in 0..k {
      result[j] != result[k]
        and groups[result[j]].first_priority <= groups[result[k]].first_priority
    }
  }

  // Sorting by a key would make every proof rest on one of std's assumed claims.
  var keyed = List<(Int, Size)>.filled_by(groups.size, at => (groups[at].first_priority, at))
  keyed.sort()
  keyed.map(((_, at)) => at)
}

// Cuts the amounts at the positions in `held`, so that they fit in `room` between them.
fn share_room(room: Cents?, deductions: [Deduction], held: [Size], edit amounts: List<Size>) {
  proved require amounts.size == deductions.size and every i in held { i < deductions.size }
  proved require every k in 0..held.size {
    every j in 0..k { held[j] < held[k] }
  }

  claim never panics
  claim amounts.size == deductions.size
  claim every i, amount in amounts {
    amount <= (old amounts)[i] and (held.has(i) or amount == (old amounts)[i])
  }

  claim is_room_shared(room, deductions, held, old amounts, amounts)

  available = room else return
  demands = held.map(i => Demand.of(deductions[i].priority, amounts[i]))
  lines = share_out(available, demands)
  prove demands == rules.demands_at(held, deductions, amounts)
  for k, i in held { amounts[i] = lines[k].withheld }

  prove amounts_at(held, amounts) == lines.map(line => Int(line.withheld))
}

// Returns, for each limit, what the deductions that it holds withheld.
pub fn totals(limits: [Limit], deductions: [Deduction], lines: [Line]) -> List<Cents> {
  proved require lines.size == deductions.size and lines.sum(line => line.withheld) <= max_cents
  claim never panics
  claim result.size == limits.size
  claim every at, sum in result { sum == rules.withheld_at(held_by(deductions, at), lines) }

  var sums = List<Cents>.filled(limits.size, 0)
  for i, deduction in deductions {
    invariant every sum in sums { sum <= lines[..i].sum(line => line.withheld) }
    invariant every at, sum in sums {
      sum == rules.withheld_at(held_by(deductions[..i], at), lines)
    }

    if deduction.held_by is some(at) and at < limits.size { sums[at] += lines[i].withheld }
  }

  sums
}
