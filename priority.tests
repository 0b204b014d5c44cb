// Each demand is a priority and an amount.
fn paid(available: Cents, demands: [(Priority, Size)]) -> List<Int> {
  lines = share_out(available, demands.map(((priority, due)) => Demand.of(priority, due)))
  lines.map(line => Int(line.withheld))
}

test "everyone is paid when there's enough" {
  expect paid(each(60, 61), [(2, 10), (1, 20), (2, 30)]) == [10, 20, 30]
  expect paid(5, []).is_empty()
}

test "the lowest priority gives way first, wherever it's listed" {
  demands: List<(Priority, Size)> = [(3, 50), (1, 50), (2, 50)]
  expect paid(149, demands) == [49, 50, 50]
  expect paid(100, demands) == [0, 50, 50]
  expect paid(70, demands) == [0, 50, 20]
  expect paid(0, demands) == [0, 0, 0]
}

test "equal priorities share in proportion" {
  expect paid(500, [(2, 600), (1, 100), (2, 200), (2, 0)]) == [300, 100, 100, 0]
}

test "an odd cent goes to whoever rounding cost the most, and then to the first listed" {
  expect paid(10, [(1, 10), (1, 20)]) == [3, 7]
  expect paid(100, [(1, 50), (1, 50), (1, 50)]) == [34, 33, 33]
}

test "the highest and lowest priorities work like any other" {
  demands: List<(Priority, Size)> = [(u32.max_value(), 10), (0, 10)]
  expect paid(5, demands) == [0, 5]
  expect paid(15, demands) == [5, 10]
}

test "demands may add up to more than 64 bits can hold" {
  demands = List<(Priority, Size)>.filled(20_000, (1, 1_000_000_000_000_000))
  expect paid(60_000, demands).all(amount => amount == 3)
}

test "all that's owed and isn't withheld is carried forward, even if it wasn't due" {
  lines = share_out(30, [Demand { priority: 1, owed: 100, due: 40 }])
  expect lines == [Line { priority: 1, owed: 100, due: 40, withheld: 30, shortfall: 70 }]
}
