// Looks for the first number that closes a gap, by striding toward it.
//
// A *gap* is how far a guess falls short, such as what a bonus leaves of a promise still to be met.
// It's *open* while it's above 0, and *closed* otherwise. There are three searches:
// - The one here always runs first. It's quick, and it's enough while the gap only shrinks. But it
//   can stride over a short range where the gap closes and opens again, as at a peak in pay.
// - bends.stet looks below that answer for such a range, by trying only the bends.
// - walks.stet does so more slowly, by trying each whole stretch in order.
// stretch.stet says what bends and stretches are.

import ../money { Cents }
import ./bisection { bisect }

// Whether an answer, if there is one, is below `end`, and is a number at which the gap closes.
pub spec fn closes_below(answer: Cents?, end: Int, gap: pure fn(Cents) -> Int) -> Bool {
  if answer is some(found) {
    found < end and gap(found) <= 0 and (found == 0 or gap(found - 1) > 0)
  }
}

// Whether the gap stays closed from `first` to `last`, which is too far for any stride to leap.
pub spec fn stays_closed(
  limit: Cents,
  gap: pure fn(Cents) -> Int,
  first: Cents,
  last: Cents,
) -> Bool {
  first <= last <= limit
    and (every n in first..=last { gap(n) <= 0 })
    and (last == limit or every n in 0..first { n + max(gap(n), n / 4) <= last })
}

// Whether a search went past the start of this range. It's opaque so that a caller's proof can name
// the range that it means.
pub spec fn passes_over(answer: Cents?, first: Int, last: Int) -> Bool {
  opaque
  first <= last and not (answer is some(found) and found <= first)
}

// Returns a number from 0 to `limit` at which the gap closes, or none if it reaches `limit` and the
// gap is open even there.
pub fn close_gap(limit: Cents, gap: pure fn(Cents) -> Int) -> Cents? {
  claim if result is none { gap(limit) > 0 }
  claim closes_below(result, limit + 1, gap)
  claim every first: Cents {
    every last: Cents {
      if passes_over(result, first, last) { not stays_closed(limit, gap, first, last) }
    }
  }

  landing = try stride(limit, gap)
  walk_back(landing.too_low, landing.closed, gap)
}

// As `close_gap`, but this trusts a step by the gap that lands on exactly 0. That saves a call of
// `gap`, and may overshoot where the gap is level.
pub fn close_gap_roughly(limit: Cents, gap: pure fn(Cents) -> Int) -> Cents? {
  claim if result is none { gap(limit) > 0 }
  claim if result is some(found) { found <= limit and gap(found) <= 0 }
  claim if result is some(found) and found > 0 { gap(found - 1) > 0 or gap(found) == 0 }

  landing = try stride(limit, gap)
  if landing.is_exact { return landing.closed }
  walk_back(landing.too_low, landing.closed, gap)
}

// The gap is open at `too_low`, unless that's -1, and closed at `closed`.
data Landing {
  too_low: Int,
  closed: Cents,
  // Whether a step by the gap landed there, and left a gap of exactly 0.
  is_exact: Bool,
}

// How many steps `stride` takes before it lengthens them. That's enough to settle any amount while
// the gap shrinks by at least 15 cents for each dollar.
const careful_steps = 256

// Goes forward from 0 until it lands where the gap is closed.
//
// Rounding makes a paycheck wobble by a cent or two, so bisecting could stop just past the first
// answer. This steps forward by the gap instead, which can't pass an answer as long as the gap
// shrinks by at most a cent for each cent. If that's too slow, as when arrears swallow a bonus, it
// doubles its stride, up to a quarter of the way that it has come.
fn stride(limit: Cents, gap: pure fn(Cents) -> Int) -> Landing? {
  claim if result is none { gap(limit) > 0 }
  claim if result is some(landing) {
    -1 <= landing.too_low < landing.closed <= limit
      and (landing.too_low == -1 or gap(landing.too_low) > 0)
      and gap(landing.closed) <= 0
      and if landing.is_exact { gap(landing.closed) == 0 }
  }

  claim every first: Cents {
    every last: Cents {
      if stays_closed(limit, gap, first, last) {
        result is some(landing) and landing.too_low < first and landing.closed <= last
      }
    }
  }

  var too_low = -1, guess = 0, missing = gap(0), was_growing = false, steps = 0
  while missing > 0 {
    invariant -1 <= too_low < guess <= limit and missing == gap(guess)
    invariant too_low == -1 or gap(too_low) > 0
    invariant 0 <= steps <= guess
    invariant every first: Cents {
      every last: Cents {
        if stays_closed(limit, gap, first, last) { too_low < first and guess <= last }
      }
    }

    decreases limit - guess

    if guess == limit { return none }
    long_step = min(2 * (guess - too_low), guess / 4)
    step = if steps < careful_steps { missing } else { max(missing, long_step) }
    next = guess + min(step, limit - guess)
    next_missing = gap(next)
    is_growing = next_missing > missing

    // Where the gap turns to grow, it may have closed and opened again between two guesses.
    if is_growing and not was_growing and closed_in_dip(too_low, guess, next, gap) is some(closed) {
      return Landing { too_low, closed, is_exact: false }
    }

    (too_low, guess, missing, was_growing) = (guess, next, next_missing, is_growing)
    steps += 1
  }

  Landing { too_low, closed: guess, is_exact: missing == 0 and steps <= careful_steps }
}

// Returns a number above `too_low` and up to `closed` at which the gap closes.
pub fn walk_back(too_low: Int, closed: Cents, gap: pure fn(Cents) -> Int) -> Cents {
  require -1 <= too_low < closed
  claim too_low < result <= closed
  claim result == closed or gap(result) <= 0
  claim result - 1 == too_low or gap(result - 1) > 0

  if closed - 1 == too_low or gap(closed - 1) > 0 { return closed }
  bisect(too_low, closed - 1, n => gap(n) <= 0)
}

// Follows the gap downhill from `middle`, and returns a number between `low` and `high` that
// leaves none, if it meets one.
pub fn closed_in_dip(low: Int, middle: Cents, high: Cents, gap: pure fn(Cents) -> Int) -> Cents? {
  require -1 <= low < middle < high
  claim if result is some(closed) { low < closed < high and gap(closed) <= 0 }

  var below = low, best = middle, above = high, least = gap(middle)
  if least <= 0 { return middle }
  while above - below > 2 {
    invariant low <= below < best < above <= high
    decreases above - below

    probe = if best - below > above - best { (below + best + 1) / 2 } else { (best + above) / 2 }
    missing = gap(probe)
    if missing <= 0 { return probe }
    if missing < least {
      if probe < best { above = best } else { below = best }
      (best, least) = (probe, missing)
    } else if probe < best {
      below = probe
    } else {
      above = probe
    }
  }

  none
}
