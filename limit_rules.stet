// What the claims about shared limits are stated in. These never run either.

part of rules

// The positions of the deductions that the limit at this position holds.
pub spec fn held_by(deductions: [Deduction], at: Int) -> [Int] {
  claim every i in result { 0 <= i < deductions.size and is_held_by(deductions[i], at) }
  claim every i, deduction in deductions {
    if is_held_by(deduction, at) { result.has(i) }
  }

  claim every k in 0..result.size {
    every j in 0..k { result[j] < result[k] }
  }

  claim result.size <= deductions.size

  last = deductions.last() else return []
  earlier = held_by(deductions[..deductions.size - 1], at)
  if is_held_by(last, at) { earlier + [deductions.size - 1] } else { earlier }
}

// The positions of those that are counted toward it.
pub spec fn counted_toward(deductions: [Deduction], at: Int) -> [Int] {
  claim every i in result {
    0 <= i < deductions.size and is_counted_toward(deductions[i], at)
  }

  claim result.size <= deductions.size

  last = deductions.last() else return []
  earlier = counted_toward(deductions[..deductions.size - 1], at)
  if is_counted_toward(last, at) { earlier + [deductions.size - 1] } else { earlier }
}

pub spec fn is_held_by(deduction: Deduction, at: Int) -> Bool {
  deduction.held_by is some(own) and own == at
}

pub spec fn is_counted_toward(deduction: Deduction, at: Int) -> Bool {
  deduction.counted_toward.any(each => each == at)
}

// Whether one of these limits holds a deduction.
pub spec fn is_held(limits: [Limit], deduction: Deduction) -> Bool {
  deduction.held_by is some(at) and at < limits.size
}

pub spec fn has_none_held(pay: Paycheck) -> Bool {
  every deduction in pay.deductions { not is_held(pay.limits, deduction) }
}

// Whether each counted deduction has a smaller priority number than all those that its limit holds.
pub spec fn has_counted_first(limits: [Limit], deductions: [Deduction]) -> Bool {
  opaque
  every at in 0..limits.size {
    every a in counted_toward(deductions, at) {
      every b in held_by(deductions, at) { deductions[a].priority < deductions[b].priority }
    }
  }
}

pub spec fn amounts_at(positions: [Int], amounts: [Size]) -> [Int] {
  positions.map(i => amounts.get(i) else 0)
}

pub spec fn withheld_at(positions: [Int], lines: [Line]) -> Int {
  positions.sum(i => lines.get(i)?.withheld else 0)
}

spec fn due_at(positions: [Int], lines: [Line]) -> Int {
  positions.sum(i => lines.get(i)?.due else 0)
}

spec fn owed_at(positions: [Int], lines: [Line]) -> Int {
  positions.sum(i => lines.get(i)?.owed else 0)
}

pub spec fn annual_room(limit: Limit) -> Int? {
  cap = limit.annual_cap else return none
  max(cap - limit.withheld_to_date, 0)
}

// `counted` is what the limit's counted deductions are due.
pub spec fn paycheck_room(limit: Limit, gross: Int, disposable: Int, counted: Int) -> Int? {
  match (limit.paycheck_cap, limit.floor) {
    (none, none) => none
    (some(cap), none) => max(worth(cap, gross, disposable) - counted, 0)
    (none, some(floor)) => max(disposable - floor - counted, 0)
    (some(cap), some(floor)) =>
      max(min(worth(cap, gross, disposable), disposable - floor) - counted, 0)
  }
}

spec fn paycheck_room_on(pay: Paycheck, statement: Statement, at: Int) -> Int? {
  limit = pay.limits.get(at) else return none
  counted = due_at(counted_toward(pay.deductions, at), statement.deductions)
  paycheck_room(limit, statement.gross, statement.disposable, counted)
}

// A limit's total is what its held deductions withheld, and that's within both of its rooms.
pub spec fn keeps_limits(pay: Paycheck, statement: Statement) -> Bool {
  statement.limit_totals.size == pay.limits.size and every at, limit in pay.limits {
    statement.limit_totals[at] == withheld_at(held_by(pay.deductions, at), statement.deductions)
      and keeps_limit(pay, statement, limit, at)
  }
}

spec fn keeps_limit(pay: Paycheck, statement: Statement, limit: Limit, at: Int) -> Bool {
  total = withheld_at(held_by(pay.deductions, at), statement.deductions)
  (if annual_room(limit) is some(room) { total <= room })
    and (if paycheck_room_on(pay, statement, at) is some(room) { total <= room })
}

// If a limit's held deductions take anything, then they and the counted ones keep to its paycheck
// cap and leave its floor, going by the money that really changed hands.
pub spec fn leaves_what_limits_protect(pay: Paycheck, statement: Statement) -> Bool {
  every at, limit in pay.limits { leaves_what_it_protects(pay, statement, limit, at) }
}

spec fn leaves_what_it_protects(
  pay: Paycheck,
  statement: Statement,
  limit: Limit,
  at: Int,
) -> Bool {
  held = withheld_at(held_by(pay.deductions, at), statement.deductions)
  taken = held + withheld_at(counted_toward(pay.deductions, at), statement.deductions)
  if held > 0 {
    (if limit.floor is some(floor) { after_tax(statement) - taken >= floor })
      and (if limit.paycheck_cap is some(cap) {
        taken <= worth(cap, statement.gross, after_tax(statement))
      })
  }
}

// A limit only drops a charge if what's still owed fills its annual room. Short of that, it only
// lowers what's due if that fills its paycheck room.
pub spec fn holds_back_only_what_it_must(pay: Paycheck, statement: Statement) -> Bool {
  every at, limit in pay.limits { holds_back_no_more(pay, statement, limit, at) }
}

spec fn holds_back_no_more(pay: Paycheck, statement: Statement, limit: Limit, at: Int) -> Bool {
  held = held_by(pay.deductions, at)
  is_year_full = annual_room(limit) is some(room) and owed_at(held, statement.deductions) >= room
  is_paycheck_full = paycheck_room_on(pay, statement, at) == due_at(held, statement.deductions)
  statement.deductions.size == pay.deductions.size
    and (is_year_full or every i in held {
      line = statement.deductions[i]
      line.owed == owed_for(pay.deductions[i], statement.gross, statement.disposable)
        and (is_paycheck_full
          or line.due == due_for(pay.deductions[i], statement.gross, statement.disposable))
    })
}

// What each deduction is owed and due comes from the four cuts.
pub spec fn is_cut_in_order(pay: Paycheck, statement: Statement) -> Bool {
  any cuts: Cuts { follows_cuts(pay, statement, cuts) }
}

pub spec fn follows_cuts(pay: Paycheck, statement: Statement, cuts: Cuts) -> Bool {
  are_right_cuts(pay.limits, pay.deductions, statement.gross, statement.disposable, cuts)
    and statement.deductions.size == pay.deductions.size
    and every i, line in statement.deductions {
      line.owed == max(cuts.shared_annual[i], pay.deductions[i].arrears) and line.due == cuts.due[i]
    }
}

pub spec fn are_right_cuts(
  limits: [Limit],
  deductions: [Deduction],
  gross: Int,
  disposable: Int,
  cuts: Cuts,
) -> Bool {
  has_own_cuts(limits, deductions, gross, disposable, cuts) and every at, limit in limits {
    is_room_shared(
      annual_room(limit),
      deductions,
      held_by(deductions, at),
      cuts.own_annual,
      cuts.shared_annual,
    )
      and shares_paycheck_room(
        limit, at, deductions, gross, disposable, cuts.own_paycheck, cuts.due,
      )
  }
}

// The first and third cuts are by a deduction's own caps. The others only lower one that's held.
pub spec fn has_own_cuts(
  limits: [Limit],
  deductions: [Deduction],
  gross: Int,
  disposable: Int,
  cuts: Cuts,
) -> Bool {
  lowers_only_held(limits, deductions, cuts.own_annual, cuts.shared_annual)
    and lowers_only_held(limits, deductions, cuts.own_paycheck, cuts.due)
    and every i, deduction in deductions {
      cuts.own_annual[i] == within_annual_cap(deduction, gross, disposable)
        and cuts.own_paycheck[i]
          == within_paycheck_cap(deduction, cuts.shared_annual[i], gross, disposable)
    }
}

pub spec fn within_annual_cap(deduction: Deduction, gross: Int, disposable: Int) -> Int {
  asked = deduction.arrears + worth(deduction.amount, gross, disposable)
  cap = deduction.annual_cap else return asked
  min(asked, max(cap - deduction.withheld_to_date, 0))
}

pub spec fn within_paycheck_cap(
  deduction: Deduction,
  asked: Int,
  gross: Int,
  disposable: Int,
) -> Int {
  cap = deduction.paycheck_cap else return asked
  min(asked, worth(cap, gross, disposable))
}

pub spec fn lowers_only_held(
  limits: [Limit],
  deductions: [Deduction],
  before: [Size],
  after: [Size],
) -> Bool {
  before.size == deductions.size
    and after.size == deductions.size
    and every i, deduction in deductions {
      after[i] <= before[i] and (is_held(limits, deduction) or after[i] == before[i])
    }
}

// Counted deductions use up the room by what they're finally due.
pub spec fn shares_paycheck_room(
  limit: Limit,
  at: Int,
  deductions: [Deduction],
  gross: Int,
  disposable: Int,
  before: [Size],
  due: [Size],
) -> Bool {
  counted = amounts_at(counted_toward(deductions, at), due).sum()
  room = paycheck_room(limit, gross, disposable, counted)
  is_room_shared(room, deductions, held_by(deductions, at), before, due)
}

// Whether the deductions at these positions share a room as they would money.
pub spec fn is_room_shared(
  room: Int?,
  deductions: [Deduction],
  held: [Int],
  before: [Size],
  after: [Size],
) -> Bool {
  are_shares(room, demands_at(held, deductions, before), amounts_at(held, after))
}

pub spec fn demands_at(positions: [Int], deductions: [Deduction], amounts: [Size]) -> [Demand] {
  positions.map(i => Demand {
    priority: deductions.get(i)?.priority else 0,
    owed: amounts.get(i) else 0,
    due: amounts.get(i) else 0,
  })
}

pub spec fn are_shares(room: Int?, demands: [Demand], shares: [Int]) -> Bool {
  opaque
  available = room else return shares == demands.map(demand => Int(demand.due))
  shares.size == demands.size
    and shares.sum() == min(available, demands.sum(demand => demand.due))
    and every k, demand in demands { is_fair_share(available, demands, demand, shares[k]) }
}
