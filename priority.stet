// Decides who is paid when there isn't enough for everyone.

part proofs/sharing

import decimal
import ./money { Cents }
import ./search/bisection { bisect }

// A smaller number is a higher priority, so 1 is paid before 2.
pub type Priority = u32

// What one tax or deduction asks of a paycheck.
pub data Demand { priority: Priority, owed: Size, due: Size } where due <= owed

// Returns a demand whose whole amount is due.
pub fn Demand.of(priority: Priority, owed: Size) -> Demand { Demand { priority, owed, due: owed } }

// What became of one tax or deduction. The amounts are in cents.
pub data Line {
  priority: Priority,
  // This period's charge, plus the arrears.
  owed: Size,
  // As much of `owed` as the caps and limits allow from this paycheck.
  due: Size,
  withheld: Size,
  // What's still owed. Pass it as the next paycheck's `arrears`.
  shortfall: Size,
}

// Whether nothing is withheld for a lower priority until the higher ones have all that they're due.
pub spec fn is_in_priority_order(lines: [Line]) -> Bool {
  every higher in lines {
    every lower in lines {
      if higher.priority < lower.priority and lower.withheld > 0 { higher.withheld == higher.due }
    }
  }
}

// Whether equal priorities get the same fraction of what they're due, each to within a cent.
pub spec fn is_in_proportion(lines: [Line]) -> Bool {
  every a in lines {
    every b in lines {
      if a.priority == b.priority and a.due > 0 and b.due > 0 {
        (a.withheld - 1) * b.due < (b.withheld + 1) * a.due
      }
    }
  }
}

// Whether a line answers this demand, takes no more than is due, and carries the rest forward.
pub spec fn Line.answers(self, demand: Demand) -> Bool {
  @priority == demand.priority
    and @owed == demand.owed
    and @due == demand.due
    and @withheld <= @due
    and @withheld + @shortfall == @owed
}

// Whether each line has its share, to within a cent, of what the higher priorities leave.
pub spec fn is_shared_fairly(available: Int, demands: [Demand], lines: [Line]) -> Bool {
  lines.size == demands.size
    and lines.sum(line => line.withheld) == min(available, demands.sum(demand => demand.due))
    and every i, demand in demands {
      lines[i].answers(demand) and is_fair_share(available, demands, demand, lines[i].withheld)
    }
}

pub spec fn is_fair_share(
  available: Int,
  demands: [Demand],
  demand: Demand,
  withheld: Int,
) -> Bool {
  left = available - due_ahead_of(demands, demand.priority)
  is_share_of(left, due_at(demands, demand.priority), demand.due, withheld)
}

spec fn is_share_of(left: Int, wanted: Int, due: Int, withheld: Int) -> Bool {
  if left <= 0 { return withheld == 0 }
  if left >= wanted { return withheld == due }
  (withheld - 1) * wanted < left * due < (withheld + 1) * wanted
}

spec fn due_ahead_of(demands: [Demand], priority: Int) -> Int {
  demands.sum(demand => if demand.priority < priority { demand.due } else { 0 })
}

spec fn due_at(demands: [Demand], priority: Int) -> Int {
  demands.sum(demand => if demand.priority == priority { demand.due } else { 0 })
}

// Pays the demands out of `available`, and returns a line for each, in the same order.
pub fn share_out(available: Cents, demands: [Demand]) -> List<Line> {
  claim never panics
  claim result.size == demands.size and every i, line in result { line.answers(demands[i]) }
  claim result.sum(line => line.withheld) == min(available, result.sum(line => line.due))
  claim is_in_priority_order(result)
  claim is_in_proportion(result)
  claim is_shared_fairly(available, demands, result)

  lowest = Int(u32.max_value())
  if due_through(demands, lowest) <= available {
    prove every demand in demands { is_fair_share(available, demands, demand, demand.due) } by {
      in_full_is_fair(available, demands, demand, lowest)
    }

    return demands.map(demand => demand.paid(demand.due))
  }

  // The money runs out at just one priority. Those above it are paid in full.
  short = bisect(-1, lowest, priority => due_through(demands, priority) > available)
  left = available - Int(due_through(demands, short - 1))
  weights = demands.map(demand => if demand.priority == short { Int(demand.due) } else { 0 })
  shares = decimal.split_by_weights(left, weights) else panic("something is due at that priority")

  var lines = List<Line>()
  for i, demand in demands {
    invariant lines.size == i
    invariant every k, line in lines {
      line.answers(demands[k])
        and line.withheld == if line.priority < short { line.due } else { shares[k] }
    }

    invariant lines.sum(line => line.withheld)
      == due_through(demands[..i], short - 1) + shares[..i].sum()
    invariant lines.sum(line => line.due) == demands[..i].sum(each => each.due)

    prove shares[i] <= weights[i] by {
      share_is_within_weight(shares[i], left, weights[i], weights.sum())
    }

    lines.push(demand.paid(if demand.priority < short { demand.due } else { shares[i] }))
  }

  prove due_ahead_of(demands, short) == due_through(demands, short - 1)
  prove due_at(demands, short) == weights.sum()
  prove every i, demand in demands {
    is_fair_share(available, demands, demand, lines[i].withheld)
  } by {
    in_full_is_fair(available, demands, demand, short - 1)
    nothing_is_fair(available, demands, demand, short)
  }

  lines
}

// Returns all that's due at this priority and the higher ones.
fn due_through(demands: [Demand], priority: Int) -> i128 {
  demands.sum(demand => i128(if demand.priority <= priority { demand.due } else { 0 }))
}

fn Demand.paid(self, withheld: Size) -> Line {
  require withheld <= @due

  Line { priority: @priority, owed: @owed, due: @due, withheld, shortfall: @owed - withheld }
}
