// Decides who is paid when there isn't enough for everyone.

import decimal
import ./money { Cents }
import ./search

// A smaller number is a higher priority, so 1 is paid before 2.
pub type Priority = u32

// What one tax or deduction asks of a paycheck.
pub data Demand { priority: Priority, owed: Size, due: Size } where due <= owed

// What became of one tax or deduction. The amounts are in cents.
pub data Line {
  priority: Priority,
  // This period's charge, plus the arrears.
  owed: Size,
  // As much of `owed` as the caps allow from this paycheck.
  due: Size,
  withheld: Size,
  // What's still owed. Pass it as the next paycheck's `arrears`.
  shortfall: Size,
}

// Whether nothing is withheld for a lower priority until the higher ones have all that they're due.
pub spec fn is_in_priority_order(lines: [Line]) -> Bool {
  every higher in lines {
    every lower in lines {
      if higher.priority < lower.priority and lower.withheld > 0 { higher.withheld == higher.due }
    }
  }
}

// Whether equal priorities get the same fraction of what they're due, each to within a cent.
pub spec fn is_in_proportion(lines: [Line]) -> Bool {
  every a in lines {
    every b in lines {
      if a.priority == b.priority and a.due > 0 and b.due > 0 {
        (a.withheld - 1) * b.due < (b.withheld + 1) * a.due
      }
    }
  }
}

// Whether a line answers this demand, takes no more than is due, and carries the rest forward.
pub spec fn Line.answers(self, demand: Demand) -> Bool {
  @priority == demand.priority
    and @owed == demand.owed
    and @due == demand.due
    and @withheld <= @due
    and @withheld + @shortfall == @owed
}

// Pays the demands out of `available`, and returns a line for each, in the same order.
pub fn share_out(available: Cents, demands: [Demand]) -> List<Line> {
  claim never panics
  claim result.size == demands.size and every i, line in result { line.answers(demands[i]) }
  claim result.sum(line => line.withheld) == min(available, result.sum(line => line.due))
  claim is_in_priority_order(result)
  claim is_in_proportion(result)

  lowest = Int(u32.max_value())
  if due_through(demands, lowest) <= available {
    return demands.map(demand => demand.paid(demand.due))
  }

  // The money runs out at just one priority. Those above it are paid in full.
  short = search.bisect(-1, lowest, priority => due_through(demands, priority) > available)
  left = available - Int(due_through(demands, short - 1))
  weights = demands.map(demand => if demand.priority == short { Int(demand.due) } else { 0 })
  shares = decimal.split_by_weights(left, weights) else panic("something is due at that priority")

  var lines = List<Line>()
  for i, demand in demands {
    invariant lines.size == i
    invariant every k, line in lines {
      line.answers(demands[k])
        and line.withheld == if line.priority < short { line.due } else { shares[k] }
    }

    invariant lines.sum(line => line.withheld)
      == due_through(demands[..i], short - 1) + shares[..i].sum()
    invariant lines.sum(line => line.due) == demands[..i].sum(each => each.due)

    prove shares[i] <= weights[i] by {
      share_is_within_weight(shares[i], left, weights[i], weights.sum())
    }

    lines.push(demand.paid(if demand.priority < short { demand.due } else { shares[i] }))
  }

  lines
}

proof fn share_is_within_weight(share: Int, total: Int, weight: Int, whole: Int) {
  require 0 <= total < whole,
    weight >= 0,
    (share - 1) * whole < total * weight < (share + 1) * whole
  claim 0 <= share <= weight
}

// Returns all that's due at this priority and the higher ones.
fn due_through(demands: [Demand], priority: Int) -> i128 {
  demands.sum(demand => i128(if demand.priority <= priority { demand.due } else { 0 }))
}

fn Demand.paid(self, withheld: Size) -> Line {
  require withheld <= @due

  Line { priority: @priority, owed: @owed, due: @due, withheld, shortfall: @owed - withheld }
}
