// Searches a range of whole numbers.

import ./money { Cents }

// Given that `holds` is false at `low` and true at `high`, returns a number at which it's true and
// just below which it's false. That's the first such number if `holds` changes only once.
pub fn bisect(low: Int, high: Int, holds: pure fn(Int) -> Bool) -> Int {
  require -1 <= low < high < Int.max_value()
  claim low < result <= high
  claim result == high or holds(result)
  claim result - 1 == low or not holds(result - 1)

  var below = low, above = high
  while above - below > 1 {
    invariant low <= below < above <= high
    invariant above == high or holds(above)
    invariant below == low or not holds(below)

    middle = below + (above - below) / 2
    if holds(middle) { above = middle } else { below = middle }
  }

  above
}

// How many times `close_gap` steps before it bisects. That's enough to settle any amount while the
// taxes together take less than 85% of each extra dollar.
const max_steps = 256

// Returns a number from 0 to `limit` that leaves no `gap`, or none if even `limit` leaves one.
//
// Rounding makes a paycheck wobble by a cent or two, so bisecting could stop just past the first
// answer. This steps forward by the gap instead, which can't pass an answer as long as the gap
// shrinks by at most a cent for each cent. It only bisects if a step overshoots, or they're too
// slow.
pub fn close_gap(limit: Cents, gap: pure fn(Cents) -> Int) -> Cents? {
  claim if result is none { gap(limit) > 0 }
  claim if result is some(found) { found <= limit and gap(found) <= 0 }
  claim if result is some(found) { gap(found) == 0 or found == 0 or gap(found - 1) > 0 }

  var too_low = -1, guess = 0
  for _ in 0..max_steps {
    invariant -1 <= too_low < guess <= limit
    invariant too_low == -1 or gap(too_low) > 0

    missing = gap(guess)
    if missing == 0 { return guess }
    if missing < 0 { return bisect(too_low, guess, n => gap(n) <= 0) }
    if guess == limit { return none }
    too_low = guess
    guess += min(missing, limit - guess)
  }

  if gap(limit) > 0 { return none }
  bisect(too_low, limit, n => gap(n) <= 0)
}
