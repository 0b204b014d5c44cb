// Lemmas about how limits cut deductions.

part of limit

spec fn is_group(group: Group, deductions: [Deduction], at: Int) -> Bool {
  has_held(group, deductions, at) and group.counted == counted_toward(deductions, at)
}

spec fn has_held(group: Group, deductions: [Deduction], at: Int) -> Bool {
  group.held == held_by(deductions, at) and group.first_priority == first_priority(deductions, at)
}

spec fn first_priority(deductions: [Deduction], at: Int) -> Int {
  claim every i in held_by(deductions, at) { result <= deductions[i].priority }
  claim result == 1 << 32 or any i in held_by(deductions, at) { result == deductions[i].priority }

  last = deductions.last() else return 1 << 32
  earlier = first_priority(deductions[..deductions.size - 1], at)
  if rules.is_held_by(last, at) { min(earlier, last.priority) } else { earlier }
}

// Whether a limit that's been shared out stays so, once other amounts have changed.
proof fn stays_shared(positions: [Int], before: [Size], after: [Size]) {
  require before.size == after.size,
    every i in positions { 0 <= i < before.size and before[i] == after[i] }
  claim amounts_at(positions, before) == amounts_at(positions, after)
}

// A limit that comes no earlier holds none of the deductions that are counted toward this one.
proof fn counted_are_final(
  limits: [Limit],
  deductions: [Deduction],
  at: Int,
  later: Int,
  before: [Size],
  after: [Size],
) {
  require rules.has_counted_first(limits, deductions), 0 <= at < limits.size
  require first_priority(deductions, at) <= first_priority(deductions, later)
  require before.size == deductions.size, after.size == before.size
  require every i, amount in after { held_by(deductions, later).has(i) or amount == before[i] }
  claim amounts_at(counted_toward(deductions, at), before)
    == amounts_at(counted_toward(deductions, at), after)

  // The counted ones come before all that this limit holds, so no later limit holds them.
  prove every i in counted_toward(deductions, at) {
    deductions[i].priority < first_priority(deductions, at)
  }
}
