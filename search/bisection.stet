// Finds where a condition turns true, in a range of whole numbers.

// Given that `holds` is false at `low` and true at `high`, returns a number at which it's true and
// just below which it's false. That's the first such number if `holds` changes only once.
pub fn bisect(low: Int, high: Int, holds: pure fn(Int) -> Bool) -> Int {
  require -1 <= low < high < Int.max_value()
  claim low < result <= high
  claim result == high or holds(result)
  claim result - 1 == low or not holds(result - 1)

  var below = low, above = high
  while above - below > 1 {
    invariant low <= below < above <= high

    // The change from false to true stays between the two ends.
    invariant above == high or holds(above)
    invariant below == low or not holds(below)

    middle = below + (above - below) / 2
    if holds(middle) { above = middle } else { below = middle }
  }

  above
}
