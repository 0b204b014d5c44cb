import ./netpay { calculate }
import ./paycheck { Paycheck, Protection }
import ./samples { creditors, debt, fixed, half, held, limited, shortfalls, withheld }

fn dues(lines: [Line]) -> List<Int> { lines.map(line => Int(line.due)) }

fn two_orders_and(loan: Deduction) -> Paycheck {
  limited(1_500_00, [half], [held(fixed(1, 500_00), 0), held(fixed(1, 400_00), 0), loan])
}

test "two orders share half of the disposable pay, and leave the rest to a loan" {
  statement = calculate(two_orders_and(fixed(2, 100_00)))
  expect withheld(statement.deductions) == [333_33, 266_67, 100_00]
  expect shortfalls(statement.deductions) == [166_67, 133_33, 0]
  expect statement.limit_totals == [600_00]
  expect statement.take_home == 500_00
}

test "when money runs short too, it's shared by what the limit left due" {
  pay = Paycheck { ..two_orders_and(fixed(1, 300_00)), protection: Protection { minimum: 750_00 } }
  statement = calculate(pay)
  expect dues(statement.deductions) == [333_33, 266_67, 300_00]
  expect withheld(statement.deductions) == [166_67, 133_33, 150_00]
  expect shortfalls(statement.deductions) == [333_33, 266_67, 150_00]
  expect statement.limit_totals == [300_00]
  expect statement.take_home == 750_00
}

test "a floor binds only the deductions that its limit holds" {
  statement = calculate(limited(600_00, [creditors], [fixed(1, 60_00), debt(0)]))
  expect withheld(statement.deductions) == [60_00, 45_00]
  expect statement.take_home == 375_00

  below = calculate(limited(500_00, [creditors], [fixed(1, 60_00), debt(0)]))
  expect withheld(below.deductions) == [60_00, 0]
}

test "a pre-tax premium gets what support leaves of a limit, after the tax that it saves" {
  premium = Deduction { ..fixed(2, 200_00), before_taxes: [0], held_by: 0 }
  statement = calculate(limited(1_500_00, [half], [held(fixed(1, 500_00), 0), premium]))
  expect (statement.total_tax, statement.disposable) == (277_78, 1_222_22)
  expect statement.taxable_wages == [1_388_89]
  expect withheld(statement.deductions) == [500_00, 111_11]
  expect shortfalls(statement.deductions) == [0, 88_89]
  expect statement.take_home == 611_11
}

test "a limit with no parts limits nothing, and one that holds nothing has a total of 0" {
  statement = calculate(limited(1_000_00, [half, Limit {}], [debt(1)]))
  expect dues(statement.deductions) == [5_000_00]
  expect statement.limit_totals == [0, 800_00]
}

fn owed(lines: [Line]) -> List<Int> { lines.map(line => Int(line.owed)) }

const nearly_full = Limit { annual_cap: 23_000_00, withheld_to_date: 22_900_00 }

test "two plans share what's left of an annual cap, and carry nothing forward" {
  statement = calculate(
    limited(
      8_000_00,
      [nearly_full],
      [
        Deduction { priority: 1, amount: :of_gross(60_000), before_taxes: [0], held_by: 0 },
        Deduction { priority: 1, amount: :of_gross(50_000), held_by: 0 },
      ],
    )
  )

  expect withheld(statement.deductions) == [54_55, 45_45]
  expect shortfalls(statement.deductions) == [0, 0]
  expect statement.total_tax == 1_589_09
  expect statement.taxable_wages == [7_945_45]
  expect statement.limit_totals == [100_00]
  expect statement.take_home == 6_310_91
}

test "annual room is shared before a deduction's own paycheck cap, and arrears aren't dropped" {
  statement = calculate(
    limited(
      8_000_00,
      [nearly_full],
      [
        Deduction { ..fixed(1, 80_00), paycheck_cap: :fixed(70_00), held_by: 0 },
        Deduction { ..fixed(2, 50_00), arrears: 30_00, held_by: 0 },
      ],
    )
  )

  expect owed(statement.deductions) == [80_00, 30_00]
  expect withheld(statement.deductions) == [70_00, 20_00]
  expect shortfalls(statement.deductions) == [10_00, 10_00]
  expect statement.limit_totals == [90_00]
  expect statement.take_home == 6_310_00
}

test "a limit that's at its annual cap, or past it, leaves only the arrears owed" {
  full = Limit { ..nearly_full, withheld_to_date: each(23_000_00, 24_000_00) }
  plan = Deduction { ..fixed(1, 50_00), arrears: 30_00, held_by: 0 }
  statement = calculate(limited(8_000_00, [full], [plan]))
  expect withheld(statement.deductions) == [0]
  expect shortfalls(statement.deductions) == [30_00]
}
