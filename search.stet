// Searches a range of whole numbers.

import ./money { Cents }

// Given that `holds` is false at `low` and true at `high`, returns a number at which it's true and
// just below which it's false. That's the first such number if `holds` changes only once.
pub fn bisect(low: Int, high: Int, holds: pure fn(Int) -> Bool) -> Int {
  require -1 <= low < high < Int.max_value()
  claim low < result <= high
  claim result == high or holds(result)
  claim result - 1 == low or not holds(result - 1)

  var below = low, above = high
  while above - below > 1 {
    invariant low <= below < above <= high

    // The change from false to true stays between the two ends.
    invariant above == high or holds(above)
    invariant below == low or not holds(below)

    middle = below + (above - below) / 2
    if holds(middle) { above = middle } else { below = middle }
  }

  above
}

// How many steps `close_gap` takes before it lengthens them. That's enough to settle any amount
// while the gap shrinks by at least 15 cents for each dollar.
const careful_steps = 256

// Returns a number from 0 to `limit` that leaves no `gap`, or none if it reaches `limit` and even
// that leaves one.
//
// Rounding makes a paycheck wobble by a cent or two, so bisecting could stop just past the first
// answer. This steps forward by the gap instead, which can't pass an answer as long as the gap
// shrinks by at most a cent for each cent. If that's too slow, as when arrears swallow a bonus, it
// doubles its stride. It only bisects a step that overshot.
//
// A step that lands on a gap of 0 may have overshot too, if the gap is level there. Finding out
// costs one more call, which `trusts_exact_step` saves after a step by the gap.
pub fn close_gap(
  limit: Cents,
  gap: pure fn(Cents) -> Int,
  trusts_exact_step: Bool = false,
) -> Cents? {
  claim if result is none { gap(limit) > 0 }
  claim if result is some(found) { found <= limit and gap(found) <= 0 }
  claim if result is some(found) and found > 0 {
    gap(found - 1) > 0 or (trusts_exact_step and gap(found) == 0)
  }

  var too_low = -1, guess = 0, missing = gap(0), steps = 0
  while missing > 0 {
    invariant -1 <= too_low < guess <= limit and missing == gap(guess)
    invariant too_low == -1 or gap(too_low) > 0
    decreases limit - guess

    if guess == limit { return none }
    stride = if steps < careful_steps { missing } else { max(missing, 2 * (guess - too_low)) }
    too_low = guess
    guess += min(stride, limit - guess)
    missing = gap(guess)
    steps += 1
  }

  if trusts_exact_step and missing == 0 and steps <= careful_steps { return guess }
  if guess - 1 == too_low or gap(guess - 1) > 0 { return guess }
  bisect(too_low, guess - 1, n => gap(n) <= 0)
}
