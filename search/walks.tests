import ../samples { passed }

test "a notch is found between bends that lie close together, though a count changes back" (
  at: u32,
) {
  notch = Int(at) + 1_000
  found = close_on_stretch(
    10_000_000_000,
    n => Counts([], [passed(n, [notch, notch + 500]) % 2, passed(n, [notch + 250])]),
    n => min((n - notch).abs() - 5, 1),
  )

  expect found == notch - 5
}

test "a gap that's lowest between two bends is closed there" {
  expect close_on_stretch(1_000_000, _ => Counts([], [0]), n => (n - 300_000).abs() - 5) == 299_995
}

test "a gap that only a wobble beside a bend closes is closed there" {
  expect close_on_stretch(
    1_000_000,
    n => Counts([], [passed(n, [500])]),
    n => min((n - 490).abs(), 1),
  ) == 490
}

test "counts that change at every cent don't hide a bend, or hold up the search" {
  bend = 900_000_000_000
  found = close_on_stretch(
    1_000_000_000_000,
    n => Counts([], [n % 2, n / 2 % 2, n / 4 % 2, n / 8 % 2, passed(n, [bend])]),
    n => min((n - bend).abs(), 1),
  )

  expect found == bend
}

// A gap that's level, but for a notch.
fn notched(n: Int, notch: Int) -> Int { min((n - notch).abs() - 5, 100) }

test "a notch is found at any row of a table, on the way down it or back up" {
  notch = each(1..200) * 1_000
  found = close_on_stretch(
    1_000_000,
    n => Counts([min((n / 1_000 - 100).abs(), 100)], [passed(n, [100_000])]),
    n => notched(n, notch),
  )

  expect found == notch - 5
}

test "a notch is found where a count turns back at every row of a table" {
  notch = each(0..100) * 1_000 + 300
  found = close_on_stretch(
    1_000_000,
    n => Counts([n / 1_000], [(n + 700) / 1_000 % 2]),
    n => notched(n, notch),
  )

  expect found == notch - 5
}

test "a long wobble at one row doesn't hide the later rows, or hold up the search" {
  start = 900_000_000_000
  notch = start + each(2, 3, 50) * 1_000
  found = close_on_stretch(
    start + 100_000,
    n => Counts([if n < start { n % 3 % 2 } else { (n - start) / 1_000 }], [n / 2 % 2]),
    n => notched(n, notch),
  )

  expect found == notch - 5
}

test "among coarse steps, a walk tries the ones on both sides of a bend" {
  closed = each(500, 501)
  found = close_on_stretch(
    1_000,
    n => Counts([], [passed(n, [500])]),
    n => if n == closed { 0 } else { 1_000 },
    is_coarse: true,
  )

  expect found == closed
}
