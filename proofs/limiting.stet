// Lemmas about what follows from the four cuts.

part of rules

pub proof fn right_cuts_keep_limits(pay: Paycheck, statement: Statement, cuts: Cuts) {
  require follows_cuts(pay, statement, cuts), has_every_line(pay, statement)
  require statement.disposable <= after_tax(statement),
    statement.limit_totals.size == pay.limits.size
  require every line in statement.deductions { line.withheld <= line.due }
  require every at, total in statement.limit_totals {
    total == withheld_at(held_by(pay.deductions, at), statement.deductions)
  }

  claim keeps_limits(pay, statement)
  claim leaves_what_limits_protect(pay, statement)
  claim holds_back_only_what_it_must(pay, statement)

  prove every at, limit in pay.limits {
    keeps_limit(pay, statement, limit, at)
      and leaves_what_it_protects(pay, statement, limit, at)
      and holds_back_no_more(pay, statement, limit, at)
  } by {
    right_cuts_keep_a_limit(pay, statement, cuts, at)
  }
}

proof fn right_cuts_keep_a_limit(pay: Paycheck, statement: Statement, cuts: Cuts, at: Int) {
  require follows_cuts(pay, statement, cuts), 0 <= at < pay.limits.size
  require statement.disposable <= after_tax(statement)
  require every line in statement.deductions { line.withheld <= line.due }
  claim keeps_limit(pay, statement, pay.limits[at], at)
  claim leaves_what_it_protects(pay, statement, pay.limits[at], at)
  claim holds_back_no_more(pay, statement, pay.limits[at], at)

  limit = pay.limits[at]
  held = held_by(pay.deductions, at)
  room = paycheck_room_on(pay, statement, at)
  lines_follow_cuts(held, statement.deductions, cuts)
  lines_follow_cuts(counted_toward(pay.deductions, at), statement.deductions, cuts)
  a_room_is_filled_or_cuts_nothing(
    annual_room(limit),
    pay.deductions,
    held,
    cuts.own_annual,
    cuts.shared_annual,
  )
  a_room_is_filled_or_cuts_nothing(room, pay.deductions, held, cuts.own_paycheck, cuts.due)
}

proof fn lines_follow_cuts(positions: [Int], lines: [Line], cuts: Cuts) {
  require cuts.due.size == lines.size, cuts.shared_annual.size == lines.size
  require every i, line in lines {
    line.withheld <= line.due and line.due == cuts.due[i] <= cuts.shared_annual[i] <= line.owed
  }

  claim 0 <= withheld_at(positions, lines) <= due_at(positions, lines)
  claim due_at(positions, lines) == amounts_at(positions, cuts.due).sum()
  claim due_at(positions, lines)
    <= amounts_at(positions, cuts.shared_annual).sum()
    <= owed_at(positions, lines)

  if positions.size > 0 {
    lines_follow_cuts(positions[..positions.size - 1], lines, cuts)
  }
}

proof fn a_room_is_filled_or_cuts_nothing(
  room: Int?,
  deductions: [Deduction],
  held: [Int],
  before: [Size],
  after: [Size],
) {
  require is_room_shared(room, deductions, held, before, after), before.size == after.size
  require every i in held { 0 <= i < before.size and after[i] <= before[i] }
  claim if room is some(most) { amounts_at(held, after).sum() <= most }
  claim room == amounts_at(held, after).sum() or every i in held { after[i] == before[i] }

  a_cut_lowers_the_total(deductions, held, before, after)
}

proof fn a_cut_lowers_the_total(
  deductions: [Deduction],
  held: [Int],
  before: [Size],
  after: [Size],
) {
  require before.size == after.size
  require every i in held { 0 <= i < before.size and after[i] <= before[i] }

  spec wanted = demands_at(held, deductions, before).sum(demand => demand.due)
  claim amounts_at(held, after).sum() <= wanted
  claim amounts_at(held, after).sum() < wanted or every i in held { after[i] == before[i] }

  if held.size > 0 {
    a_cut_lowers_the_total(deductions, held[..held.size - 1], before, after)
  }
}
