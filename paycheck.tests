import ./netpay { calculate }
import ./samples { flat_tax, shortfalls, withheld }

test "a paycheck with nothing to withhold is all take-home pay" {
  expect calculate(Paycheck { regular: 900_00, bonus: 100_00, periods_per_year: 26 }).take_home
    == 1_000_00
}

test "each tax is charged on its own kind of earnings" {
  taxes = [flat_tax(100_000, :regular_pay), flat_tax(220_000, :bonus_pay), flat_tax(62_000)]
  statement = calculate(Paycheck { regular: 2_000_00, bonus: 500_00, periods_per_year: 26, taxes })
  expect statement.taxable_wages == [2_000_00, 500_00, 2_500_00]
  expect withheld(statement.taxes) == [200_00, 110_00, 155_00]
  expect statement.take_home == 2_035_00
}

test "taxes that come to more than the pay give way by priority" {
  taxes = [
    Tax { ..flat_tax(100_000), priority: 2, arrears: 170_00 },
    Tax { ..flat_tax(100_000), priority: 1 },
    Tax { ..flat_tax(100_000), priority: 2, arrears: 80_00 },
  ]

  statement = calculate(Paycheck { regular: 100_00, periods_per_year: 26, taxes })
  expect withheld(statement.taxes) == [60_00, 10_00, 30_00]
  expect shortfalls(statement.taxes) == [120_00, 0, 60_00]
  expect statement.take_home == 0
}
