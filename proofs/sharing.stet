// Lemmas about how money is shared out.

part of priority

proof fn share_is_within_weight(share: Int, total: Int, weight: Int, whole: Int) {
  require 0 <= total < whole,
    weight >= 0,
    (share - 1) * whole < total * weight < (share + 1) * whole
  claim 0 <= share <= weight
}

spec fn due_up_to(demands: [Demand], priority: Int) -> Int {
  demands.sum(demand => if demand.priority <= priority { demand.due } else { 0 })
}

proof fn in_full_is_fair(available: Int, demands: [Demand], demand: Demand, covered: Int) {
  require demands.has(demand), due_up_to(demands, covered) <= available
  claim if demand.priority <= covered { is_fair_share(available, demands, demand, demand.due) }
}

proof fn nothing_is_fair(available: Int, demands: [Demand], demand: Demand, short: Int) {
  require due_up_to(demands, short) > available
  claim if demand.priority > short { is_fair_share(available, demands, demand, 0) }
}

// How much less the lines in `after` withhold than those in `before`, not counting any that gain.
pub spec fn lost(before: [Line], after: [Line], count: Int) -> Int {
  range_list(0, min(count, min(before.size, after.size)))
    .sum(i => max(before[i].withheld - after[i].withheld, 0))
}

// Whether each demand is the same, or a cent more.
pub spec fn are_a_cent_apart(less: [Demand], more: [Demand]) -> Bool {
  less.size == more.size and every i, demand in less {
    more[i].priority == demand.priority and 0 <= more[i].due - demand.due <= 1
  }
}

// No line gains over 3 cents from one more cent all round, and the total doesn't fall. So the
// others can't lose more than that.
pub proof fn a_cent_more_loses_little(
  available: Int,
  demands: [Demand],
  lines: [Line],
  more_available: Int,
  more_demands: [Demand],
  more_lines: [Line],
) {
  require is_shared_fairly(available, demands, lines),
    is_shared_fairly(more_available, more_demands, more_lines)
  require 0 <= more_available - available <= 1, are_a_cent_apart(demands, more_demands)
  claim lost(lines, more_lines, lines.size) <= 3 * lines.size

  prove every i, line in lines { more_lines[i].withheld <= line.withheld + 3 } by {
    a_share_gains_little(
      available - due_ahead_of(demands, demands[i].priority),
      due_at(demands, demands[i].priority),
      demands[i].due,
      line.withheld,
      more_available - due_ahead_of(more_demands, demands[i].priority),
      due_at(more_demands, demands[i].priority),
      more_demands[i].due,
      more_lines[i].withheld,
    )
  }

  totals_never_fall(demands, more_demands, 0, demands.size)
  losses_are_others_gains(lines, more_lines, lines.size)
}

proof fn totals_never_fall(less: [Demand], more: [Demand], priority: Int, count: Int) {
  require are_a_cent_apart(less, more), 0 <= count <= less.size
  claim due_ahead_of(less[..count], priority) <= due_ahead_of(more[..count], priority)
  claim due_at(less[..count], priority) <= due_at(more[..count], priority)
  claim less[..count].sum(demand => demand.due) <= more[..count].sum(demand => demand.due)

  if count > 0 { totals_never_fall(less, more, priority, count - 1) }
}

proof fn a_share_gains_little(
  left: Int,
  wanted: Int,
  due: Int,
  share: Int,
  new_left: Int,
  new_wanted: Int,
  new_due: Int,
  new_share: Int,
) {
  require is_share_of(left, wanted, due, share),
    is_share_of(new_left, new_wanted, new_due, new_share)
  require 0 <= share <= due <= wanted <= new_wanted,
    new_left <= left + 1,
    new_share <= new_due <= due + 1
  claim new_share <= share + 3
}

proof fn losses_are_others_gains(before: [Line], after: [Line], count: Int) {
  require 0 <= count <= before.size, before.size == after.size
  require every i, line in before { after[i].withheld <= line.withheld + 3 }
  claim lost(before, after, count) + after[..count].sum(line => line.withheld)
    <= before[..count].sum(line => line.withheld) + 3 * count

  if count > 0 { losses_are_others_gains(before, after, count - 1) }
}
