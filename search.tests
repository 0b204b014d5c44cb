import random

test "a gap that wobbles is closed at its first answer" {
  gaps = [5, 4, 3, 2, 3, 2, 1, 0, 1, 1, 0, -1, 0, -1, -2, -3, -4, -5, -6, -7, -8]
  expect close_gap(20, n => gaps[n]) == 7
}

test "a gap that's closed already needs nothing" {
  expect close_gap(100, n => 0 - n) == 0
  expect close_gap(100, n => -5 - n) == 0
}

test "a step that overshoots is walked back" { expect close_gap(1_000, n => 100 - 3 * n) == 34 }

test "a gap that stays small for a long way is still closed quickly" {
  expect close_gap(1_000_000_000_000, n => min(1, 900_000_000_000 - n)) == 900_000_000_000
}

test "a gap that's still open at the limit has no answer" {
  expect close_gap(99, n => 100 - n) is none
  expect close_gap(1_000_000_000_000, _ => 1) is none
}

test "a long stride that lands on a level gap of 0 is walked back to where that begins" {
  expect close_gap(1_000_000, n => if n < 5_000 { 1 } else { 0 }, each(false, true)) == 5_000
}

test "so is a step by the gap, unless such steps are trusted" {
  expect close_gap(1_000, n => max(100 - 4 * n, 0)) == 25
  expect close_gap(1_000, n => max(100 - 4 * n, 0), trusts_exact_step: true) == 100
}

test "a gap that closes only briefly is found, wherever that is" (at: u32) {
  expect close_gap(10_000_000_000, n => (n - Int(at)).abs() / 1_000) == max(Int(at) - 999, 0)
}

// How many of these bends are below a number.
fn passed(n: Int, bends: [Int]) -> Size { bends.count(bend => bend < n) }

test "a gap that's level, but for a notch at a bend, is closed in that notch" (at: u32) {
  found =
    close_at_bend(10_000_000_000, n => [passed(n, [Int(at)])], n => min((n - Int(at)).abs() - 5, 1))
  expect found == max(Int(at) - 5, 0)
}

test "the first notch that closes is the one that's found, whichever count it's in" {
  notches = [(600, -1), (700, 2), (800, 4), (900, 3)]
  found = close_at_bend(
    1_000,
    n => [passed(n, [900]), passed(n, [600, 700]), passed(n, [800])],
    n => notches.map(((at, depth)) => (n - at).abs() - depth).min() else 1,
  )

  expect found == 698
}

test "a bend is found though its count changes back, whether it's on the way up or down" {
  notch = each(500, 5_000)
  expect close_at_bend(1_000_000, n => [passed(n, [500, 5_000]) % 2], n => (n - notch).abs())
    == notch
}

test "a dip that never closes is passed by" {
  expect close_gap(1_000_000, n => min(1 + (n - 5_000).abs() / 100, 900_000 - n)) == 900_000
}

test "a notch is found between bends that lie close together, though a count changes back" (
  at: u32,
) {
  notch = Int(at) + 1_000
  found = close_on_stretch(
    10_000_000_000,
    n => [passed(n, [notch, notch + 500]) % 2, passed(n, [notch + 250])],
    n => min((n - notch).abs() - 5, 1),
  )

  expect found == notch - 5
}

test "a gap that's lowest between two bends is closed there" {
  expect close_on_stretch(1_000_000, _ => [0], n => (n - 300_000).abs() - 5) == 299_995
}

test "a gap that only a wobble beside a bend closes is closed there" {
  expect close_on_stretch(1_000_000, n => [passed(n, [500])], n => min((n - 490).abs(), 1)) == 490
}

test "counts that change at every cent don't hide a bend, or hold up the search" {
  bend = 900_000_000_000
  found = close_on_stretch(
    1_000_000_000_000,
    n => [n % 2, n / 2 % 2, n / 4 % 2, n / 8 % 2, passed(n, [bend])],
    n => min((n - bend).abs(), 1),
  )

  expect found == bend
}

// A gap that's level, but for a notch.
fn notched(n: Int, notch: Int) -> Int { min((n - notch).abs() - 5, 100) }

test "a notch is found at any row of a table, on the way down it or back up" {
  notch = each(1..200) * 1_000
  found = close_on_stretch(
    1_000_000,
    n => [min((n / 1_000 - 100).abs(), 100), passed(n, [100_000])],
    n => notched(n, notch),
    tables: 1,
  )

  expect found == notch - 5
}

test "so is one where a count turns back at every row" {
  notch = each(0..100) * 1_000 + 300
  found = close_on_stretch(
    1_000_000,
    n => [n / 1_000, (n + 700) / 1_000 % 2],
    n => notched(n, notch),
    tables: 1,
  )

  expect found == notch - 5
}

test "a long wobble at one row doesn't hide the later rows, or hold up the search" {
  start = 900_000_000_000
  notch = start + each(2, 3, 50) * 1_000
  found = close_on_stretch(
    start + 100_000,
    n => [if n < start { n % 3 % 2 } else { (n - start) / 1_000 }, n / 2 % 2],
    n => notched(n, notch),
    tables: 1,
  )

  expect found == notch - 5
}

test "among coarse steps, a gap that's closed only just before or just after a bend is found" {
  closed = each(500, 501)
  stretch = close_on_stretch(
    1_000,
    n => [passed(n, [500])],
    n => if n == closed { 0 } else { 1_000 },
    is_coarse: true,
  )

  bend = close_at_bend(
    1_000,
    n => [passed(n, [500])],
    n => if n == closed { 0 } else { 1_000 },
    is_coarse: true,
  )

  expect stretch == closed and bend == closed
}

test "skipping where the gap is open changes nothing, however the counts jump about" (seed: u32) {
  var rng = random.new(seed)
  for _ in 0..50 {
    counts = List<List<Size>>.filled_by(101, _ => [rng.below(10), rng.below(10)])
    from = rng.below(101)
    gaps = List.filled_by(101, n => if n < from { 1 } else { rng.below(4) })
    is_coarse = rng.below(2) == 0
    expect close_at_bend(100, n => counts[n], n => gaps[n], is_coarse, from)
      == close_at_bend(100, n => counts[n], n => gaps[n], is_coarse)
  }
}
