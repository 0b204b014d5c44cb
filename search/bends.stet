// Looks for a gap that closes only briefly, by trying its bends.
//
// This is enough where the gap runs straight between a few kinds of bend, as it does between tax
// brackets. It stays apart from walks.stet for two reasons. It's quicker, and the least tax may
// need it for every paycheck that a bonus tries. A walk also finds places where only rounding
// closes the gap, so using one here would change answers.

import ../money { Cents }
import ./bisection { bisect }
import ./gaps { closes_below, walk_back }

// Looks below `end` for a range where the gap closes too briefly for `close_gap` to land in it, and
// returns where that begins. A gap that closes and opens again has to bend in between, so this
// tries the bends. They're wherever one of the `counts` goes up or down.
//
// With `is_coarse`, each number is a step of several cents. A bend then falls between two numbers
// whose gaps may be far apart, so both are tried. If the gap is known to be open below some number,
// pass that as `from`, which saves time and doesn't change the answer.
pub fn close_at_bend(
  end: Cents,
  counts: pure fn(Cents) -> List<Size>,
  gap: pure fn(Cents) -> Int,
  is_coarse: Bool = false,
  from: Cents = 0,
) -> Cents? {
  claim closes_below(result, end, gap)

  if from >= end { return none }

  // A count can change and then change back, so it isn't enough to compare 0 with `end`.
  var low = 0
  while 2 * low + 1 < from {
    invariant 0 <= low <= from
    decreases from - low

    low = 2 * low + 1
  }

  var at_low = counts(low)
  while low < end {
    invariant 0 <= low <= end and at_low.size == counts(0).size
    decreases end - low

    high = min(2 * low + 1, end)
    at_high = counts(high)
    var closed = end
    for i, last in at_high {
      invariant low <= closed <= end and (closed == end or gap(closed) <= 0)

      // These bends come in order, from the last one back.
      first = at_low[i]
      for back in 0..(last - first).abs() {
        invariant low <= closed <= end and (closed == end or gap(closed) <= 0)

        count = if last > first { last - 1 - back } else { last + back }
        bend = bisect(low, high, n => (counts(n)[i] > count) == (last > count)) - 1
        if bend + 1 < from { break }
        if bend < closed and gap(bend) <= 0 { closed = bend }
        if is_coarse and bend + 1 < closed and gap(bend + 1) <= 0 { closed = bend + 1 }
      }
    }

    if closed < end { return walk_back(-1, closed, gap) }
    (low, at_low) = (high, at_high)
  }

  none
}
