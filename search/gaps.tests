test "a gap that wobbles is closed at its first answer" {
  gaps = [5, 4, 3, 2, 3, 2, 1, 0, 1, 1, 0, -1, 0, -1, -2, -3, -4, -5, -6, -7, -8]
  expect close_gap(20, n => gaps[n]) == 7
}

test "a gap that's closed already needs nothing" {
  expect close_gap(100, n => 0 - n) == 0
  expect close_gap(100, n => -5 - n) == 0
}

test "a step that overshoots is walked back" { expect close_gap(1_000, n => 100 - 3 * n) == 34 }

test "a gap that stays small for a long way is still closed quickly" {
  expect close_gap(1_000_000_000_000, n => min(1, 900_000_000_000 - n)) == 900_000_000_000
}

test "a gap that's still open at the limit has no answer" {
  expect close_gap(99, n => 100 - n) is none
  expect close_gap(1_000_000_000_000, _ => 1) is none
}

test "a long stride that lands on a level gap of 0 is walked back to where that begins" {
  expect close_gap(1_000_000, n => if n < 5_000 { 1 } else { 0 }) == 5_000
  expect close_gap_roughly(1_000_000, n => if n < 5_000 { 1 } else { 0 }) == 5_000
}

test "a step by the gap that lands on a level gap of 0 is walked back, except by the rough search" {
  expect close_gap(1_000, n => max(100 - 4 * n, 0)) == 25
  expect close_gap_roughly(1_000, n => max(100 - 4 * n, 0)) == 100
}

test "a gap that closes only briefly is found, wherever that is" (at: u32) {
  expect close_gap(10_000_000_000, n => (n - Int(at)).abs() / 1_000) == max(Int(at) - 999, 0)
}

test "a dip that never closes is passed by" {
  expect close_gap(1_000_000, n => min(1 + (n - 5_000).abs() / 100, 900_000 - n)) == 900_000
}
