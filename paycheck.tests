import ./deduction { Amount }
import ./netpay { calculate }
import ./samples { fixed, flat_tax, pre_tax, shortfalls, taxed_a_fifth, withheld }

test "a paycheck with nothing to withhold is all take-home pay" {
  expect calculate(Paycheck { regular: 900_00, bonus: 100_00, periods_per_year: 26 }).take_home
    == 1_000_00
}

test "each tax is charged on its own kind of earnings" {
  taxes = [flat_tax(100_000, :regular_pay), flat_tax(220_000, :bonus_pay), flat_tax(62_000)]
  statement = calculate(Paycheck { regular: 2_000_00, bonus: 500_00, periods_per_year: 26, taxes })
  expect statement.taxable_wages == [2_000_00, 500_00, 2_500_00]
  expect withheld(statement.taxes) == [200_00, 110_00, 155_00]
  expect statement.take_home == 2_035_00
}

test "taxes that come to more than the pay give way by priority" {
  taxes = [
    Tax { ..flat_tax(100_000), priority: 2, arrears: 170_00 },
    Tax { ..flat_tax(100_000), priority: 1 },
    Tax { ..flat_tax(100_000), priority: 2, arrears: 80_00 },
  ]

  statement = calculate(Paycheck { regular: 100_00, periods_per_year: 26, taxes })
  expect withheld(statement.taxes) == [60_00, 10_00, 30_00]
  expect shortfalls(statement.taxes) == [120_00, 0, 60_00]
  expect statement.take_home == 0
}

test "deductions come out of the pay after tax" {
  garnishment = Deduction { amount: :of_disposable(250_000) }
  statement = calculate(taxed_a_fifth(1_000_00, [fixed(1, 30_00), garnishment]))
  expect statement.disposable == 800_00
  expect withheld(statement.deductions) == [30_00, 200_00]
  expect statement.take_home == 570_00
}

test "deductions give way by priority to leave the protected pay" {
  deductions = [fixed(3, 40_00), fixed(2, 300_00), fixed(1, 100_00), fixed(2, 100_00)]
  statement =
    calculate(taxed_a_fifth(1_000_00, deductions, protection: Protection { minimum: 500_00 }))
  expect withheld(statement.deductions) == [0, 150_00, 100_00, 50_00]
  expect shortfalls(statement.deductions) == [40_00, 150_00, 0, 50_00]
  expect statement.take_home == 500_00
}

test "the larger protection applies, and its share is rounded up" {
  (protection, take_home) = each(
    (Protection { minimum: 700_00, of_disposable: 750_000 }, 700_00),
    (Protection { minimum: 217_50, of_disposable: 750_001 }, 600_01),
  )

  pay = taxed_a_fifth(1_000_00, [fixed(1, 1_000_00)], protection: protection)
  expect calculate(pay).take_home == take_home
}

test "taxes are taken from protected pay, and deductions aren't" {
  protection = Protection { minimum: 900_00 }
  statement = calculate(taxed_a_fifth(1_000_00, [fixed(1, 10_00)], protection: protection))
  expect withheld(statement.taxes) == [200_00]
  expect shortfalls(statement.deductions) == [10_00]
  expect statement.take_home == 800_00
}

test "a deduction that's at its cap leaves the money to lower priorities" {
  capped = Deduction { ..fixed(1, 700_00), annual_cap: 1_000_00, withheld_to_date: 900_00 }
  expect withheld(calculate(taxed_a_fifth(1_000_00, [capped, fixed(2, 750_00)])).deductions)
    == [100_00, 700_00]
}

test "with no pay, everything is carried forward" {
  statement = calculate(taxed_a_fifth(0, [fixed(1, 10_00)]))
  expect shortfalls(statement.deductions) == [10_00]
  expect statement.take_home == 0
}

test "a shortfall can outgrow the largest amount" {
  deductions = [Deduction { ..fixed(1, 100_00), arrears: max_cents }]
  statement = calculate(Paycheck { periods_per_year: 26, deductions })
  expect shortfalls(statement.deductions) == [max_cents + 100_00]
}

test "a pre-tax deduction lowers only the taxes that it names" {
  taxes = [flat_tax(200_000), flat_tax(50_000)]
  deductions = [
    pre_tax(fixed(1, 100_00), [0, 1]),
    pre_tax(fixed(2, 50_00), [0, 0]),
    fixed(3, 10_00),
  ]
  statement = calculate(Paycheck { regular: 1_000_00, periods_per_year: 26, taxes, deductions })
  expect statement.taxable_wages == [850_00, 900_00]
  expect withheld(statement.taxes) == [170_00, 45_00]
  expect statement.take_home == 625_00
}

test "a pre-tax deduction that falls short saves tax only on what was withheld" {
  benefit = pre_tax(fixed(1, 900_00))
  pay = taxed_a_fifth(1_000_00, [benefit], protection: Protection { minimum: 400_00 })
  statement = calculate(pay)
  expect withheld(statement.deductions) == [500_00]
  expect withheld(statement.taxes) == [100_00]
  expect statement.take_home == 400_00
}

test "the tax that a benefit saves can be what makes it affordable" {
  statement = calculate(taxed_a_fifth(1_000_00, [pre_tax(fixed(1, 1_000_00))]))
  expect withheld(statement.deductions) == [1_000_00]
  expect withheld(statement.taxes) == [0]
}

test "a garnishment's share follows the tax on a benefit that gave way to it" {
  deductions = [
    Deduction { priority: 1, amount: :of_disposable(250_000) },
    pre_tax(fixed(2, 500_00)),
  ]
  statement =
    calculate(taxed_a_fifth(1_000_00, deductions, protection: Protection { minimum: 430_00 }))
  expect withheld(statement.taxes) == [160_00]
  expect withheld(statement.deductions) == [210_00, 200_00]
  expect statement.take_home == 430_00
}

test "where no figure fits, the disposable pay is a cent low, and the employee keeps that cent" {
  deductions = [
    Deduction { priority: 1, amount: :of_disposable(150_000) },
    Deduction { priority: 1, amount: :of_disposable(100_000) },
    pre_tax(fixed(2, 500_00)),
  ]

  // At 825.07, the first order would take a cent from the benefit, and the tax would be 175.33.
  protection = Protection { of_disposable: 600_000 }
  statement = calculate(taxed_a_fifth(1_000_39, deductions, protection: protection))
  expect (statement.total_tax, statement.disposable) == (175_32, 825_06)
  expect withheld(statement.deductions) == [123_75, 82_50, 123_77]
  expect (statement.protected_pay, statement.take_home) == (495_04, 495_05)
}

fn regular_and_bonus_wages(regular: Cents, bonus: Cents, amount: Amount) -> List<Cents> {
  taxes = [flat_tax(100_000, :regular_pay), flat_tax(220_000, :bonus_pay)]
  deductions = [pre_tax(Deduction { amount }, [0, 1])]
  calculate(Paycheck { regular, bonus, periods_per_year: 26, taxes, deductions }).taxable_wages
}

test "a share of gross pay comes off both kinds of pay, and a fixed sum off regular pay first" {
  expect regular_and_bonus_wages(1_000_00, 500_00, :of_gross(100_000)) == [900_00, 450_00]
  expect regular_and_bonus_wages(1_000_00, 500_00, :fixed(150_00)) == [850_00, 500_00]
  expect regular_and_bonus_wages(100_00, 500_00, :fixed(150_00)) == [0, 450_00]
}

test "arrears, and a share of gross pay that's cut short, come off regular pay first" {
  taxes = [flat_tax(100_000, :regular_pay), flat_tax(220_000, :bonus_pay)]
  saving = pre_tax(Deduction { amount: :of_gross(100_000) }, [0, 1])
  (deduction, regular, bonus) = each(
    (Deduction { ..saving, arrears: 30_00 }, 870_00, 450_00),
    (Deduction { ..saving, annual_cap: 120_00 }, 900_00, 480_00),
    (Deduction { ..saving, annual_cap: 80_00 }, 920_00, 500_00),
  )

  pay = Paycheck {
    regular: 1_000_00,
    bonus: 500_00,
    periods_per_year: 26,
    taxes,
    deductions: [deduction],
  }

  expect calculate(pay).taxable_wages == [regular, bonus]
}
