// Looks for a gap that closes only briefly, by walking from each bend to the next.
//
// This is needed where bends lie close together and undo each other, or where the gap curves
// between them, as it does under limits. bends.stet is quicker where they don't.

import ../money { Cents }
import ./bisection { bisect }
import ./gaps { closed_in_dip, walk_back }

// How often a count may go down before its changes are taken for rounding. Two shares that are
// equal but for rounding can change places at every cent.
const most_falls = 16

// How far on either side of a bend rounding is taken to matter.
const near_bend = 64

// As `close_at_bend`, for a gap whose bends may lie close together and undo each other. This takes
// them in order, so the counts that `stretches` returns must never all come back to earlier values.
//
// The first `tables` counts are places in a table. A long one can make any count fall again and
// again, with no rounding. Following all of that is slow where it's only rounding, so it's left to
// a second walk, from where the first may have given up too soon.
pub fn close_on_stretch(
  end: Cents,
  stretches: pure fn(Cents) -> List<Size>,
  gap: pure fn(Cents) -> Int,
  is_coarse: Bool = false,
  tables: Size = 0,
) -> Cents? {
  claim if result is some(found) {
    found < end and gap(found) <= 0 and (found == 0 or gap(found - 1) > 0)
  }

  (found, sure_until) = walk(0, end, stretches, gap, is_coarse, tables, is_patient: false)
  rest = found else end
  if sure_until >= rest { return found }
  (earlier, _) = walk(sure_until, rest, stretches, gap, is_coarse, tables, is_patient: true)
  first_near(earlier else return found, gap)
}

// Tries each bend in turn. Returns where the gap closes, and where this first gave up on a count
// whose falls didn't look like rounding, or `end` if it never did.
fn walk(
  start: Cents,
  end: Cents,
  stretches: pure fn(Cents) -> List<Size>,
  gap: pure fn(Cents) -> Int,
  is_coarse: Bool,
  tables: Size,
  is_patient: Bool,
) -> (Cents?, Cents) {
  require start <= end
  claim if result.0 is some(found) {
    found < end and gap(found) <= 0 and (found == 0 or gap(found - 1) > 0)
  }

  var low = start, at_low = stretches(start), at_table_bend = at_low
  var falls = Falls { is_patient }, sure_until = end
  while low < end {
    invariant 0 <= low <= end
    invariant at_low.size == stretches(start).size and at_table_bend.size == at_low.size
    decreases end - low

    bend = bisect(low, end, n => falls.has_moved(at_low, stretches(n)))
    if is_coarse and gap(bend - 1) <= 0 { return (walk_back(-1, bend - 1, gap), sure_until) }
    if (closed_between(low, bend, gap) else closed_near(bend, end, gap)) is some(closed) {
      return (walk_back(-1, closed, gap), sure_until)
    }

    at_bend = stretches(bend)
    is_too_soon = falls.record(at_table_bend, at_low, at_bend)
    if is_too_soon { sure_until = min(sure_until, bend) }
    if at_bend.first_items(tables) != at_low.first_items(tables) { at_table_bend = at_bend }
    (low, at_low) = (bend, at_bend)
  }

  (none, sure_until)
}

// What a walk has seen of each count that has changed, by the count's position and a level.
//
// A patient walk keeps each level apart, since falling through many brackets isn't rounding. It
// also allows one more fall for each level that it meets, since any bracket can turn a count back.
type Falls { is_patient: Bool, seen: Map<(Size, Size), Tally> = Map() }

// A wobble is a change that's undone before any table bends, which is the mark of rounding.
data Tally { falls: Int = 0, wobbles: Size = 0 }

// Returns the range of levels that a count crosses, as it changes from one value to another.
fn Falls.levels(self, before: Size, after: Size) -> (Size, Size) {
  if @is_patient { (min(before, after), max(before, after)) } else { (0, 1) }
}

fn Falls.allowed(self) -> Int {
  most_falls + if @is_patient { @seen.size } else { 0 }
}

// Whether a count has changed in a way that isn't taken for rounding.
fn Falls.has_moved(self, before: [Size], after: [Size]) -> Bool {
  require before.size == after.size

  for i, count in after {
    if count == before[i] { continue }
    (low, high) = @levels(before[i], count)
    for level in low..high {
      if (@seen.get((i, level))?.falls else 0) < @allowed() { return true }
    }
  }

  false
}

// Notes a change in the counts. Returns whether it used up the falls of one that seldom wobbled.
fn Falls.record(edit self, at_table_bend: [Size], before: [Size], after: [Size]) -> Bool {
  require at_table_bend.size == after.size and before.size == after.size

  var is_too_soon = false
  for i, count in after {
    if count == before[i] { continue }
    (low, high) = @levels(before[i], count)
    for level in low..high {
      var tally = @seen.get((i, level)) else Tally {}
      if count == at_table_bend[i] { tally.wobbles = min(tally.wobbles + 1, most_falls) }
      if count < before[i] and tally.falls < @allowed() {
        tally.falls += 1
        if tally.falls == @allowed() and tally.wobbles < most_falls / 2 { is_too_soon = true }
      }

      @seen[(i, level)] = tally
    }
  }

  is_too_soon
}

// Returns a number from `low` up to `high` that leaves no gap, if it meets one on the way downhill.
// Shares in proportion can curve the gap, so its lowest point needn't be at a bend.
fn closed_between(low: Cents, high: Cents, gap: pure fn(Cents) -> Int) -> Cents? {
  require low < high
  claim if result is some(closed) { closed < high and gap(closed) <= 0 }

  closed_in_dip(low - 1, (low + high) / 2, high, gap)
}

// Returns the first number that's near a bend, and below `end`, that leaves no gap.
fn closed_near(bend: Cents, end: Cents, gap: pure fn(Cents) -> Int) -> Cents? {
  require bend <= end
  claim if result is some(closed) { closed < end and gap(closed) <= 0 }

  if gap(bend) > near_bend { return none }
  for n in max(bend - near_bend, 0)..min(bend + near_bend, end) {
    if gap(n) <= 0 { return n }
  }

  none
}

// How many times `first_near` goes back by `near_bend`.
const most_looks_back = 16

// Where the gap shrinks slowly, rounding can close and open it for some way before `closed`. This
// looks back over that, but not far, since a level gap can do so forever.
fn first_near(closed: Cents, gap: pure fn(Cents) -> Int) -> Cents {
  claim result <= closed and (result == closed or gap(result) <= 0)
  claim result == 0 or gap(result - 1) > 0

  var first = closed
  for _ in 0..most_looks_back {
    invariant first <= closed and (first == closed or gap(first) <= 0)

    first = closed_near(first, first, gap) else break
  }

  walk_back(-1, first, gap)
}
