import random
import ../samples { passed }

test "a gap that's level, but for a notch at a bend, is closed in that notch" (at: u32) {
  found =
    close_at_bend(10_000_000_000, n => [passed(n, [Int(at)])], n => min((n - Int(at)).abs() - 5, 1))
  expect found == max(Int(at) - 5, 0)
}

test "the first notch that closes is the one that's found, whichever count it's in" {
  notches = [(600, -1), (700, 2), (800, 4), (900, 3)]
  found = close_at_bend(
    1_000,
    n => [passed(n, [900]), passed(n, [600, 700]), passed(n, [800])],
    n => notches.map(((at, depth)) => (n - at).abs() - depth).min() else 1,
  )

  expect found == 698
}

test "a bend is found though its count changes back, whether it's on the way up or down" {
  notch = each(500, 5_000)
  expect close_at_bend(1_000_000, n => [passed(n, [500, 5_000]) % 2], n => (n - notch).abs())
    == notch
}

test "among coarse steps, the ones on both sides of a bend are tried" {
  closed = each(500, 501)
  found = close_at_bend(
    1_000,
    n => [passed(n, [500])],
    n => if n == closed { 0 } else { 1_000 },
    is_coarse: true,
  )

  expect found == closed
}

test "skipping where the gap is open changes nothing, however the counts jump about" (seed: u32) {
  var rng = random.new(seed)
  for _ in 0..50 {
    drawn = List<List<Size>>.filled_by(101, _ => [rng.below(10), rng.below(10)])
    from = rng.below(101)
    gaps = List.filled_by(101, n => if n < from { 1 } else { rng.below(4) })
    is_coarse = rng.below(2) == 0
    expect close_at_bend(100, n => drawn[n], n => gaps[n], is_coarse, from)
      == close_at_bend(100, n => drawn[n], n => gaps[n], is_coarse)
  }
}
