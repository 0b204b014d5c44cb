// Looks for a gap that closes only briefly, by walking from each bend to the next.
//
// This is needed where bends lie close together and undo each other, or where the gap curves
// between them, as it does under limits. bends.stet is quicker where they don't.

import ../money { Cents }
import ./bisection { bisect }
import ./gaps { closed_in_dip, closes_below, walk_back }

// All the counts at one number. The places in tax tables are told apart from the others.
pub type Counts { pub readonly all: List<Size>, table_count: Size }

pub fn Counts.new(take tables: List<Size>, others: [Size]) -> Counts {
  claim result.all.size == tables.size + others.size

  Counts { table_count: tables.size, all: tables + others }
}

fn Counts.tables(self) -> [Size] { @all.first_items(@table_count) }

// Looks below `end` for a range where the gap closes, and returns where that begins. This takes the
// bends in order, so the counts must never all come back to earlier values. With `is_coarse`, each
// number is a step of several cents, so the one before each bend is tried too.
//
// Rounding can make a count fall and rise at every cent, so a walk has to give up on such a count.
// But a long table can make one fall just as often, with no rounding. Following all of that is slow
// where it's only rounding. So a quick walk goes first, and a patient one only goes on from where
// the first may have given up too soon.
pub fn close_on_stretch(
  end: Cents,
  counts: pure fn(Cents) -> Counts,
  gap: pure fn(Cents) -> Int,
  is_coarse: Bool = false,
) -> Cents? {
  claim closes_below(result, end, gap)

  (found, sure_until) = walk_quickly(end, counts, gap, is_coarse)
  rest = found else end
  if sure_until >= rest { return found }
  earlier = walk_patiently(sure_until, rest, counts, gap, is_coarse) else return found
  first_near(earlier, gap)
}

// How often a count may go down before its changes are taken for rounding. Two shares that are
// equal but for rounding can change places at every cent.
const most_falls = 16

// Gives up on each count once it has fallen `most_falls` times. Returns where the gap closes, and
// where this first gave up on one whose falls didn't look like rounding, or `end` if it never did.
fn walk_quickly(
  end: Cents,
  counts: pure fn(Cents) -> Counts,
  gap: pure fn(Cents) -> Int,
  is_coarse: Bool,
) -> (Cents?, Cents) {
  claim closes_below(result.0, end, gap)

  var low = 0, at_low = counts(0), at_table_bend = at_low, sure_until = end
  var falls = FallsByCount { tallies: List.filled(at_low.all.size, Tally {}) }
  while low < end {
    invariant 0 <= low <= end and at_low.all.size == counts(0).all.size
    invariant at_table_bend.all.size == at_low.all.size and falls.tallies.size == at_low.all.size
    decreases end - low

    bend = bisect(low, end, n => falls.has_moved(at_low.all, counts(n).all))
    if closed_on_stretch(low, bend, end, gap, is_coarse) is some(closed) {
      return (closed, sure_until)
    }

    at_bend = counts(bend)
    is_too_soon = falls.record(at_table_bend.all, at_low.all, at_bend.all)
    if is_too_soon { sure_until = min(sure_until, bend) }
    if at_bend.tables() != at_low.tables() { at_table_bend = at_bend }
    (low, at_low) = (bend, at_bend)
  }

  (none, sure_until)
}

// What the quick walk has seen of each count.
type FallsByCount { tallies: List<Tally> }

// A wobble is a change that's undone before any table bends, which is the mark of rounding.
data Tally { falls: Int = 0, wobbles: Size = 0 }

// Rounding makes about one wobble for each fall, and a table makes hardly any. This is halfway
// between the two, so that a few falls of the other kind don't tip it.
const least_wobbles = most_falls / 2

// Whether a count that's still being followed has changed.
fn FallsByCount.has_moved(self, before: [Size], after: [Size]) -> Bool {
  require before.size == after.size and @tallies.size == after.size

  for i, count in after {
    if count != before[i] and @tallies[i].falls < most_falls { return true }
  }

  false
}

// Notes a change in the counts. Returns whether it used up the falls of one that seldom wobbled.
fn FallsByCount.record(edit self, at_table_bend: [Size], before: [Size], after: [Size]) -> Bool {
  require at_table_bend.size == after.size and before.size == after.size
  require @tallies.size == after.size

  var is_too_soon = false
  for i, count in after {
    if count == before[i] { continue }
    edit tally = @tallies[i]
    if count == at_table_bend[i] { tally.wobbles = min(tally.wobbles + 1, least_wobbles) }
    if count < before[i] and tally.falls < most_falls {
      tally.falls += 1
      if tally.falls == most_falls and tally.wobbles < least_wobbles { is_too_soon = true }
    }
  }

  is_too_soon
}

// Gives up on one level of a count at a time, since falling through many brackets isn't rounding.
fn walk_patiently(
  start: Cents,
  end: Cents,
  counts: pure fn(Cents) -> Counts,
  gap: pure fn(Cents) -> Int,
  is_coarse: Bool,
) -> Cents? {
  require start <= end
  claim closes_below(result, end, gap)

  var low = start, at_low = counts(start), falls = FallsByLevel {}
  while low < end {
    invariant 0 <= low <= end and at_low.all.size == counts(start).all.size
    decreases end - low

    bend = bisect(low, end, n => falls.has_moved(at_low.all, counts(n).all))
    if closed_on_stretch(low, bend, end, gap, is_coarse) is some(closed) { return closed }

    at_bend = counts(bend)
    falls.record(at_low.all, at_bend.all)
    (low, at_low) = (bend, at_bend)
  }

  none
}

// How often the patient walk has seen a count fall to a level, by the count's position and that
// level. It has an entry for each level that has been crossed either way.
type FallsByLevel { seen: Map<(Size, Size), Int> = Map() }

// One more fall is allowed for each level that's been met, since any bracket can turn a count back.
fn FallsByLevel.allowed(self) -> Int { most_falls + @seen.size }

// Whether a count has crossed a level that's still being followed.
fn FallsByLevel.has_moved(self, before: [Size], after: [Size]) -> Bool {
  require before.size == after.size

  for i, count in after {
    for level in min(before[i], count)..max(before[i], count) {
      if (@seen.get((i, level)) else 0) < @allowed() { return true }
    }
  }

  false
}

fn FallsByLevel.record(edit self, before: [Size], after: [Size]) {
  require before.size == after.size

  for i, count in after {
    for level in min(before[i], count)..max(before[i], count) {
      var falls = @seen.get((i, level)) else 0
      if count < before[i] and falls < @allowed() { falls += 1 }
      @seen[(i, level)] = falls
    }
  }
}

// Tries the stretch from `low` to `bend`, and near its end. Returns where the gap closes.
fn closed_on_stretch(
  low: Cents,
  bend: Cents,
  end: Cents,
  gap: pure fn(Cents) -> Int,
  is_coarse: Bool,
) -> Cents? {
  require low < bend <= end
  claim closes_below(result, end, gap)

  if is_coarse and gap(bend - 1) <= 0 { return walk_back(-1, bend - 1, gap) }
  closed = try (closed_between(low, bend, gap) else closed_near(bend, end, gap))
  walk_back(-1, closed, gap)
}

// Returns a number from `low` up to `high` that leaves no gap, if it meets one on the way downhill.
// Shares in proportion can curve the gap, so its lowest point needn't be at a bend.
fn closed_between(low: Cents, high: Cents, gap: pure fn(Cents) -> Int) -> Cents? {
  require low < high
  claim if result is some(closed) { closed < high and gap(closed) <= 0 }

  closed_in_dip(low - 1, (low + high) / 2, high, gap)
}

// How far on either side of a bend rounding is taken to matter.
const near_bend = 64

// The widest gap that rounding is taken to be able to close.
const widest_rounding = 64

// Returns the first number that's near a bend, and below `end`, that leaves no gap.
fn closed_near(bend: Cents, end: Cents, gap: pure fn(Cents) -> Int) -> Cents? {
  require bend <= end
  claim if result is some(closed) { closed < end and gap(closed) <= 0 }

  if gap(bend) > widest_rounding { return none }
  for n in max(bend - near_bend, 0)..min(bend + near_bend, end) {
    if gap(n) <= 0 { return n }
  }

  none
}

// How many times `first_near` goes back by `near_bend`.
const most_looks_back = 16

// Where the gap shrinks slowly, rounding can close and open it for some way before `closed`. This
// looks back over that, but not far, since a level gap can do so forever.
fn first_near(closed: Cents, gap: pure fn(Cents) -> Int) -> Cents {
  claim result <= closed and (result == closed or gap(result) <= 0)
  claim result == 0 or gap(result - 1) > 0

  var first = closed
  for _ in 0..most_looks_back {
    invariant first <= closed and (first == closed or gap(first) <= 0)

    first = closed_near(first, first, gap) else break
  }

  walk_back(-1, first, gap)
}
