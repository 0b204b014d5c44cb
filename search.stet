// Searches a range of whole numbers.

import ./money { Cents }

// Given that `holds` is false at `low` and true at `high`, returns a number at which it's true and
// just below which it's false. That's the first such number if `holds` changes only once.
pub fn bisect(low: Int, high: Int, holds: pure fn(Int) -> Bool) -> Int {
  require -1 <= low < high < Int.max_value()
  claim low < result <= high
  claim result == high or holds(result)
  claim result - 1 == low or not holds(result - 1)

  var below = low, above = high
  while above - below > 1 {
    invariant low <= below < above <= high

    // The change from false to true stays between the two ends.
    invariant above == high or holds(above)
    invariant below == low or not holds(below)

    middle = below + (above - below) / 2
    if holds(middle) { above = middle } else { below = middle }
  }

  above
}

// How many steps `close_gap` takes before it lengthens them. That's enough to settle any amount
// while the gap shrinks by at least 15 cents for each dollar.
const careful_steps = 256

// Whether the gap stays closed from `first` to `last`, which is too far for any stride to leap.
spec fn stays_closed(limit: Cents, gap: pure fn(Cents) -> Int, first: Cents, last: Cents) -> Bool {
  first <= last <= limit
    and (every n in first..=last { gap(n) <= 0 })
    and (last == limit or every n in 0..first { n + max(gap(n), n / 4) <= last })
}

// Whether a search went past the start of this range. It's opaque so that a caller's proof can name
// the range that it means.
pub spec fn passes_over(answer: Cents?, first: Int, last: Int) -> Bool {
  opaque
  first <= last and not (answer is some(found) and found <= first)
}

// Returns a number from 0 to `limit` that leaves no `gap`, or none if it reaches `limit` and even
// that leaves one.
//
// Rounding makes a paycheck wobble by a cent or two, so bisecting could stop just past the first
// answer. This steps forward by the gap instead, which can't pass an answer as long as the gap
// shrinks by at most a cent for each cent. If that's too slow, as when arrears swallow a bonus, it
// doubles its stride, up to a quarter of the way that it has come. It only bisects a step that
// overshot.
//
// A step that lands on a gap of 0 may have overshot too, if the gap is level there. Finding out
// costs one more call, which `trusts_exact_step` saves after a step by the gap.
pub fn close_gap(
  limit: Cents,
  gap: pure fn(Cents) -> Int,
  trusts_exact_step: Bool = false,
) -> Cents? {
  claim if result is none { gap(limit) > 0 }
  claim if result is some(found) { found <= limit and gap(found) <= 0 }
  claim if result is some(found) and found > 0 {
    gap(found - 1) > 0 or (trusts_exact_step and gap(found) == 0)
  }

  claim every first: Cents {
    every last: Cents {
      if not trusts_exact_step and passes_over(result, first, last) {
        not stays_closed(limit, gap, first, last)
      }
    }
  }

  var too_low = -1, guess = 0, missing = gap(0), was_growing = false, steps = 0
  while missing > 0 {
    invariant -1 <= too_low < guess <= limit and missing == gap(guess)
    invariant too_low == -1 or gap(too_low) > 0
    invariant 0 <= steps <= guess
    invariant every first: Cents {
      every last: Cents {
        if stays_closed(limit, gap, first, last) { too_low < first and guess <= last }
      }
    }

    decreases limit - guess

    if guess == limit { return none }
    long_stride = min(2 * (guess - too_low), guess / 4)
    stride = if steps < careful_steps { missing } else { max(missing, long_stride) }
    next = guess + min(stride, limit - guess)
    next_missing = gap(next)
    is_growing = next_missing > missing

    // Where the gap turns to grow, it may have closed and opened again between two guesses.
    if is_growing and not was_growing and closed_in_dip(too_low, guess, next, gap) is some(closed) {
      return walk_back(too_low, closed, gap)
    }

    (too_low, guess, missing, was_growing) = (guess, next, next_missing, is_growing)
    steps += 1
  }

  if trusts_exact_step and missing == 0 and steps <= careful_steps { return guess }
  walk_back(too_low, guess, gap)
}

// Looks below `end` for a range where the gap closes too briefly for `close_gap` to land in it, and
// returns where that begins. A gap that closes and opens again has to bend in between, so this
// tries the bends. They're wherever one of the counts that `stretches` returns goes up or down.
//
// With `is_coarse`, each number is a step of several cents. A bend then falls between two numbers
// whose gaps may be far apart, so both are tried. If the gap is known to be open below some number,
// pass that as `from`, which saves time and doesn't change the answer.
pub fn close_at_bend(
  end: Cents,
  stretches: pure fn(Cents) -> List<Size>,
  gap: pure fn(Cents) -> Int,
  is_coarse: Bool = false,
  from: Cents = 0,
) -> Cents? {
  claim if result is some(found) {
    found < end and gap(found) <= 0 and (found == 0 or gap(found - 1) > 0)
  }

  if from >= end { return none }

  // A count can change and then change back, so it isn't enough to compare 0 with `end`.
  var low = 0
  while 2 * low + 1 < from {
    invariant 0 <= low <= from
    decreases from - low

    low = 2 * low + 1
  }

  var at_low = stretches(low)
  while low < end {
    invariant 0 <= low <= end and at_low.size == stretches(0).size
    decreases end - low

    high = min(2 * low + 1, end)
    at_high = stretches(high)
    var closed = end
    for i, last in at_high {
      invariant low <= closed <= end and (closed == end or gap(closed) <= 0)

      // These bends come in order, from the last one back.
      first = at_low[i]
      for back in 0..(last - first).abs() {
        invariant low <= closed <= end and (closed == end or gap(closed) <= 0)

        count = if last > first { last - 1 - back } else { last + back }
        bend = bisect(low, high, n => (stretches(n)[i] > count) == (last > count)) - 1
        if bend + 1 < from { break }
        if bend < closed and gap(bend) <= 0 { closed = bend }
        if is_coarse and bend + 1 < closed and gap(bend + 1) <= 0 { closed = bend + 1 }
      }
    }

    if closed < end { return walk_back(-1, closed, gap) }
    (low, at_low) = (high, at_high)
  }

  none
}

// How often a count may go down before its changes are taken for rounding. Two shares that are
// equal but for rounding can change places at every cent.
const most_falls = 16

// How far on either side of a bend rounding is taken to matter.
const near_bend = 64

// As `close_at_bend`, for a gap whose bends may lie close together and undo each other. This takes
// them in order, so the counts that `stretches` returns must never all come back to earlier values.
//
// The first `tables` counts are places in a table. A long one can make any count fall again and
// again, with no rounding. Following all of that is slow where it's only rounding, so it's left to
// a second walk, from where the first may have given up too soon.
pub fn close_on_stretch(
  end: Cents,
  stretches: pure fn(Cents) -> List<Size>,
  gap: pure fn(Cents) -> Int,
  is_coarse: Bool = false,
  tables: Size = 0,
) -> Cents? {
  claim if result is some(found) {
    found < end and gap(found) <= 0 and (found == 0 or gap(found - 1) > 0)
  }

  (found, sure_until) = walk(0, end, stretches, gap, is_coarse, tables, is_patient: false)
  rest = found else end
  if sure_until >= rest { return found }
  (earlier, _) = walk(sure_until, rest, stretches, gap, is_coarse, tables, is_patient: true)
  first_near(earlier else return found, gap)
}

// Tries each bend in turn. Returns where the gap closes, and where this first gave up on a count
// whose falls didn't look like rounding, or `end` if it never did.
fn walk(
  start: Cents,
  end: Cents,
  stretches: pure fn(Cents) -> List<Size>,
  gap: pure fn(Cents) -> Int,
  is_coarse: Bool,
  tables: Size,
  is_patient: Bool,
) -> (Cents?, Cents) {
  require start <= end
  claim if result.0 is some(found) {
    found < end and gap(found) <= 0 and (found == 0 or gap(found - 1) > 0)
  }

  var low = start, at_low = stretches(start), at_table_bend = at_low
  var falls = Falls { is_patient }, sure_until = end
  while low < end {
    invariant 0 <= low <= end
    invariant at_low.size == stretches(start).size and at_table_bend.size == at_low.size
    decreases end - low

    bend = bisect(low, end, n => falls.has_moved(at_low, stretches(n)))
    if is_coarse and gap(bend - 1) <= 0 { return (walk_back(-1, bend - 1, gap), sure_until) }
    if (closed_between(low, bend, gap) else closed_near(bend, end, gap)) is some(closed) {
      return (walk_back(-1, closed, gap), sure_until)
    }

    at_bend = stretches(bend)
    is_too_soon = falls.record(at_table_bend, at_low, at_bend)
    if is_too_soon { sure_until = min(sure_until, bend) }
    if at_bend.first_items(tables) != at_low.first_items(tables) { at_table_bend = at_bend }
    (low, at_low) = (bend, at_bend)
  }

  (none, sure_until)
}

// What a walk has seen of each count that has changed, by the count's position and a level.
//
// A patient walk keeps each level apart, since falling through many brackets isn't rounding. It
// also allows one more fall for each level that it meets, since any bracket can turn a count back.
type Falls { is_patient: Bool, seen: Map<(Size, Size), Tally> = Map() }

// A wobble is a change that's undone before any table bends, which is the mark of rounding.
data Tally { falls: Int = 0, wobbles: Size = 0 }

// Returns the range of levels that a count crosses, as it changes from one value to another.
fn Falls.levels(self, before: Size, after: Size) -> (Size, Size) {
  if @is_patient { (min(before, after), max(before, after)) } else { (0, 1) }
}

fn Falls.allowed(self) -> Int {
  most_falls + if @is_patient { @seen.size } else { 0 }
}

// Whether a count has changed in a way that isn't taken for rounding.
fn Falls.has_moved(self, before: [Size], after: [Size]) -> Bool {
  require before.size == after.size

  for i, count in after {
    if count == before[i] { continue }
    (low, high) = @levels(before[i], count)
    for level in low..high {
      if (@seen.get((i, level))?.falls else 0) < @allowed() { return true }
    }
  }

  false
}

// Notes a change in the counts. Returns whether it used up the falls of one that seldom wobbled.
fn Falls.record(edit self, at_table_bend: [Size], before: [Size], after: [Size]) -> Bool {
  require at_table_bend.size == after.size and before.size == after.size

  var is_too_soon = false
  for i, count in after {
    if count == before[i] { continue }
    (low, high) = @levels(before[i], count)
    for level in low..high {
      var tally = @seen.get((i, level)) else Tally {}
      if count == at_table_bend[i] { tally.wobbles = min(tally.wobbles + 1, most_falls) }
      if count < before[i] and tally.falls < @allowed() {
        tally.falls += 1
        if tally.falls == @allowed() and tally.wobbles < most_falls / 2 { is_too_soon = true }
      }

      @seen[(i, level)] = tally
    }
  }

  is_too_soon
}

// Returns a number from `low` up to `high` that leaves no gap, if it meets one on the way downhill.
// Shares in proportion can curve the gap, so its lowest point needn't be at a bend.
fn closed_between(low: Cents, high: Cents, gap: pure fn(Cents) -> Int) -> Cents? {
  require low < high
  claim if result is some(closed) { closed < high and gap(closed) <= 0 }

  closed_in_dip(low - 1, (low + high) / 2, high, gap)
}

// Returns the first number that's near a bend, and below `end`, that leaves no gap.
fn closed_near(bend: Cents, end: Cents, gap: pure fn(Cents) -> Int) -> Cents? {
  require bend <= end
  claim if result is some(closed) { closed < end and gap(closed) <= 0 }

  if gap(bend) > near_bend { return none }
  for n in max(bend - near_bend, 0)..min(bend + near_bend, end) {
    if gap(n) <= 0 { return n }
  }

  none
}

// How many times `first_near` goes back by `near_bend`.
const most_looks_back = 16

// Where the gap shrinks slowly, rounding can close and open it for some way before `closed`. This
// looks back over that, but not far, since a level gap can do so forever.
fn first_near(closed: Cents, gap: pure fn(Cents) -> Int) -> Cents {
  claim result <= closed and (result == closed or gap(result) <= 0)
  claim result == 0 or gap(result - 1) > 0

  var first = closed
  for _ in 0..most_looks_back {
    invariant first <= closed and (first == closed or gap(first) <= 0)

    first = closed_near(first, first, gap) else break
  }

  walk_back(-1, first, gap)
}

// Returns a number above `too_low` and up to `closed` at which the gap closes.
pub fn walk_back(too_low: Int, closed: Cents, gap: pure fn(Cents) -> Int) -> Cents {
  require -1 <= too_low < closed
  claim too_low < result <= closed
  claim result == closed or gap(result) <= 0
  claim result - 1 == too_low or gap(result - 1) > 0

  if closed - 1 == too_low or gap(closed - 1) > 0 { return closed }
  bisect(too_low, closed - 1, n => gap(n) <= 0)
}

// Follows the gap downhill from `middle`, and returns a number between `low` and `high` that
// leaves none, if it meets one.
fn closed_in_dip(low: Int, middle: Cents, high: Cents, gap: pure fn(Cents) -> Int) -> Cents? {
  require -1 <= low < middle < high
  claim if result is some(closed) { low < closed < high and gap(closed) <= 0 }

  var below = low, best = middle, above = high, least = gap(middle)
  if least <= 0 { return middle }
  while above - below > 2 {
    invariant low <= below < best < above <= high
    decreases above - below

    probe = if best - below > above - best { (below + best + 1) / 2 } else { (best + above) / 2 }
    missing = gap(probe)
    if missing <= 0 { return probe }
    if missing < least {
      if probe < best { above = best } else { below = best }
      (best, least) = (probe, missing)
    } else if probe < best {
      below = probe
    } else {
      above = probe
    }
  }

  none
}
