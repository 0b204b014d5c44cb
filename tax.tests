fn table_of(method: Method, rows: [(Cents, Rate)], wages_to_date: Cents = 0) -> Tax {
  Tax { method, brackets: rows.map(((over, rate)) => Bracket { over, rate }), wages_to_date }
}

// 10% over $6,000 a year, 12% over $17,600, and 22% over $53,150.
fn income_tax() -> Tax {
  table_of(:annualized, [(6_000_00, 100_000), (17_600_00, 120_000), (53_150_00, 220_000)])
}

// 6.2% up to a wage base of $168,600.
fn social_security(wages_to_date: Cents) -> Tax {
  table_of(:cumulative, [(0, 62_000), (168_600_00, 0)], wages_to_date)
}

test "an annualized tax charges each bracket's rate on its own part" {
  expect income_tax().charge(500_00, 12) == 0
  expect income_tax().charge(1_000_00, 12) == 50_00

  // $78,000 a year owes 1,160 + 4,266 + 5,467 = $10,893, and a 26th of that is $418.9615.
  expect income_tax().charge(3_000_00, 26) == 418_96
}

test "a cumulative tax stops at its wage base" {
  expect social_security(0).charge(1_000_00, 26) == 62_00
  expect social_security(168_100_00).charge(1_000_00, 26) == 31_00
  expect social_security(each(168_600_00, 200_000_00)).charge(1_000_00, 26) == 0
}

test "a cumulative tax starts at its threshold" {
  expect table_of(:cumulative, [(200_000_00, 9_000)], 199_000_00).charge(3_000_00, 26) == 18_00
}

test "half a cent is rounded up" {
  tax = table_of(each(Method.all), [(0, 100_000)])
  expect tax.charge(14, 52) == 1
  expect tax.charge(15, 52) == 2
}

test "a year of a cumulative tax adds up to the tax on the year's wages" (paychecks: List<u32>) {
  var wages = 0, withheld = 0
  for pay in paychecks {
    withheld += social_security(wages).charge(pay, 26)
    wages += pay
  }

  expect withheld == (min(wages, 168_600_00) * 62 + 500) / 1000
}

test "an empty table charges nothing" {
  expect table_of(each(Method.all), []).charge(1_000_00, 26) == 0
}

test "the largest amounts don't overflow" {
  tax = table_of(each(Method.all), [(0, whole_rate)], max_cents)
  expect tax.charge(max_cents, 366) == max_cents
}
