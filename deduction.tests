// Returns what's owed and what's due, from $1,000 of pay that's $800 after tax.
fn owed_and_due(deduction: Deduction) -> (Int, Int) {
  demand = deduction.demand(1_000_00, 800_00)
  (demand.owed, demand.due)
}

test "an amount is fixed, or a share of the pay before or after tax" {
  expect Amount.fixed(25_00).cents(1_000_00, 800_00) == 25_00
  expect Amount.of_gross(50_000).cents(1_000_00, 800_00) == 50_00
  expect Amount.of_disposable(250_000).cents(1_000_00, 800_00) == 200_00
}

test "a share of gross pay is rounded to the nearest cent, and one of disposable pay is rounded down" {
  expect Amount.of_gross(100_000).cents(14, 0) == 1
  expect Amount.of_gross(100_000).cents(15, 0) == 2
  expect Amount.of_disposable(100_000).cents(19, 19) == 1
}

test "arrears are due along with the new charge" {
  expect owed_and_due(Deduction { amount: :fixed(50_00), arrears: 20_00 }) == (70_00, 70_00)
}

test "charges stop at the annual cap" {
  savings = Deduction { amount: :fixed(50_00), annual_cap: 500_00 }
  expect owed_and_due(Deduction { ..savings, withheld_to_date: 450_00 }) == (50_00, 50_00)
  expect owed_and_due(Deduction { ..savings, withheld_to_date: 470_00 }) == (30_00, 30_00)
  expect owed_and_due(Deduction { ..savings, withheld_to_date: each(500_00, 600_00) }) == (0, 0)
}

test "arrears count toward the annual cap, and stay owed past it" {
  savings = Deduction { amount: :fixed(50_00), annual_cap: 500_00, withheld_to_date: 470_00 }
  expect owed_and_due(Deduction { ..savings, arrears: 10_00 }) == (30_00, 30_00)
  expect owed_and_due(Deduction { ..savings, arrears: 45_00 }) == (45_00, 30_00)
}

test "what's over the paycheck cap stays owed" {
  support = Deduction { amount: :fixed(300_00), paycheck_cap: :of_disposable(500_000) }
  expect owed_and_due(support) == (300_00, 300_00)
  expect owed_and_due(Deduction { ..support, arrears: 250_00 }) == (550_00, 400_00)
}
