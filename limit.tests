import ./netpay { calculate }
import ./paycheck { CompletePaycheck, Paycheck, Protection }
import ./samples {
  counted, creditors, debt, dues, fixed, half, held, owed, shortfalls, taxed_a_fifth,
  with_three_pre_tax_debts, withheld,
}

fn two_orders_and(loan: Deduction) -> Paycheck {
  deductions = [held(fixed(1, 500_00), 0), held(fixed(1, 400_00), 0), loan]
  taxed_a_fifth(1_500_00, deductions, limits: [half])
}

test "two orders share half of the disposable pay, and leave the rest to a loan" {
  statement = calculate(two_orders_and(fixed(2, 100_00)))
  expect withheld(statement.deductions) == [333_33, 266_67, 100_00]
  expect shortfalls(statement.deductions) == [166_67, 133_33, 0]
  expect statement.limit_totals == [600_00]
  expect statement.take_home == 500_00
}

test "money that runs short under a limit is shared by what the limit left due" {
  pay = Paycheck { ..two_orders_and(fixed(1, 300_00)), protection: Protection { minimum: 750_00 } }
  statement = calculate(pay)
  expect dues(statement.deductions) == [333_33, 266_67, 300_00]
  expect withheld(statement.deductions) == [166_67, 133_33, 150_00]
  expect shortfalls(statement.deductions) == [333_33, 266_67, 150_00]
  expect statement.limit_totals == [300_00]
  expect statement.take_home == 750_00
}

test "a floor binds only the deductions that its limit holds" {
  statement = calculate(taxed_a_fifth(600_00, [fixed(1, 60_00), debt(0)], limits: [creditors]))
  expect withheld(statement.deductions) == [60_00, 45_00]
  expect statement.take_home == 375_00

  below = calculate(taxed_a_fifth(500_00, [fixed(1, 60_00), debt(0)], limits: [creditors]))
  expect withheld(below.deductions) == [60_00, 0]
}

test "a pre-tax premium gets what support leaves of a limit, after the tax that it saves" {
  premium = Deduction { ..fixed(2, 200_00), before_taxes: [0], held_by: 0 }
  statement =
    calculate(taxed_a_fifth(1_500_00, [held(fixed(1, 500_00), 0), premium], limits: [half]))
  expect (statement.total_tax, statement.disposable) == (277_78, 1_222_22)
  expect statement.taxable_wages == [1_388_89]
  expect withheld(statement.deductions) == [500_00, 111_11]
  expect shortfalls(statement.deductions) == [0, 88_89]
  expect statement.take_home == 611_11
}

test "a limit with no parts limits nothing, and one that holds nothing has a total of 0" {
  statement = calculate(taxed_a_fifth(1_000_00, [debt(1)], limits: [half, Limit {}]))
  expect dues(statement.deductions) == [5_000_00]
  expect statement.limit_totals == [0, 800_00]
}

const nearly_full = Limit { annual_cap: 23_000_00, withheld_to_date: 22_900_00 }

test "two plans share what's left of an annual cap, and carry nothing forward" {
  plans = [
    Deduction { priority: 1, amount: :of_gross(60_000), before_taxes: [0], held_by: 0 },
    Deduction { priority: 1, amount: :of_gross(50_000), held_by: 0 },
  ]

  statement = calculate(taxed_a_fifth(8_000_00, plans, limits: [nearly_full]))
  expect withheld(statement.deductions) == [54_55, 45_45]
  expect shortfalls(statement.deductions) == [0, 0]
  expect statement.total_tax == 1_589_09
  expect statement.taxable_wages == [7_945_45]
  expect statement.limit_totals == [100_00]
  expect statement.take_home == 6_310_91
}

test "annual room is shared before a deduction's own paycheck cap, and arrears aren't dropped" {
  plans = [
    Deduction { ..fixed(1, 80_00), paycheck_cap: :fixed(70_00), held_by: 0 },
    Deduction { ..fixed(2, 50_00), arrears: 30_00, held_by: 0 },
  ]

  statement = calculate(taxed_a_fifth(8_000_00, plans, limits: [nearly_full]))
  expect owed(statement.deductions) == [80_00, 30_00]
  expect withheld(statement.deductions) == [70_00, 20_00]
  expect shortfalls(statement.deductions) == [10_00, 10_00]
  expect statement.limit_totals == [90_00]
  expect statement.take_home == 6_310_00
}

test "a limit that's at its annual cap, or past it, leaves only the arrears owed" {
  full = Limit { ..nearly_full, withheld_to_date: each(23_000_00, 24_000_00) }
  plan = Deduction { ..fixed(1, 50_00), arrears: 30_00, held_by: 0 }
  statement = calculate(taxed_a_fifth(8_000_00, [plan], limits: [full]))
  expect withheld(statement.deductions) == [0]
  expect shortfalls(statement.deductions) == [30_00]
}

// Support that's held by the first limit, and counted toward the second.
fn support(cents: Cents) -> Deduction { counted(held(fixed(1, cents), 0), [1]) }

test "a creditor gets its share less the support" {
  statement =
    calculate(taxed_a_fifth(1_500_00, [support(250_00), debt(1)], limits: [half, creditors]))
  expect withheld(statement.deductions) == [250_00, 50_00]
  expect shortfalls(statement.deductions) == [0, 4_950_00]
  expect statement.limit_totals == [250_00, 50_00]
  expect statement.take_home == 900_00

  crowded =
    calculate(taxed_a_fifth(1_500_00, [support(350_00), debt(1)], limits: [half, creditors]))
  expect withheld(crowded.deductions) == [350_00, 0]
  expect crowded.take_home == 850_00
}

test "a counted deduction uses up the pay over a floor, but isn't cut by it" {
  statement =
    calculate(taxed_a_fifth(600_00, [counted(fixed(1, 60_00), [0]), debt(0)], limits: [creditors]))
  expect withheld(statement.deductions) == [60_00, 0]
  expect statement.take_home == 420_00
}

test "naming a limit twice counts once" {
  twice = counted(support(100_00), [1, 2, 1])
  statement = calculate(taxed_a_fifth(1_500_00, [twice, debt(1)], limits: [half, creditors, half]))
  expect withheld(statement.deductions) == [100_00, 200_00]
}

test "a deduction counts for what its own limit leaves it, wherever they're listed" {
  order = counted(held(fixed(1, 250_00), 1), [0])
  own = each(Limit { paycheck_cap: :fixed(100_00) }, Limit { annual_cap: 100_00 })
  pay = taxed_a_fifth(1_500_00, [debt(0), order], limits: [creditors, own])
  expect withheld(calculate(pay).deductions) == [200_00, 100_00]
}

test "a counted deduction doesn't touch a limit's annual cap, or its total" {
  statement =
    calculate(taxed_a_fifth(1_500_00, [support(250_00), debt(1)], limits: [half, nearly_full]))
  expect statement.limit_totals == [250_00, 100_00]
}

test "a floor of 0 is still a floor" {
  deductions = [counted(fixed(1, 300_00), [0]), debt(0)]
  pay = taxed_a_fifth(1_000_00, deductions, limits: [Limit { floor: 0 }])
  expect dues(calculate(pay).deductions) == [300_00, 500_00]
}

test "counted deductions may add up to more than 64 bits can hold" {
  huge = List.filled(20_000, counted(fixed(1, 1_000_000_000_000_000), [0]))
  pay = taxed_a_fifth(1_000_00, huge + [debt(0)], limits: [half])
  expect calculate(pay).deductions[20_000].due == 0
}

test "a chain of limits can multiply a cent, and set the disposable pay well under the pay after tax" {
  // Each pair of debts has a limit each, and is counted toward the next pair's. So from one cent
  // more of disposable pay, the last pair moves by 512 cents each, and the first of them is
  // pre-tax.
  var limits = List.filled(2, Limit { floor: 7_000_00 }), deductions = List<Deduction>()
  for level in 0..10 {
    next = if level < 9 { [2 * level + 2, 2 * level + 3] } else { List<Size>() }
    for at in [2 * level, 2 * level + 1] {
      deductions.push(Deduction { ..counted(debt(at), next), priority: u32(level) })
    }

    if level < 9 {
      limits += List.filled(2, Limit { paycheck_cap: :fixed(300_00) })
    }
  }

  deductions[18].before_taxes = [0]

  // Without limits, these could differ by at most 3 cents for each of the 20 deductions.
  statement = calculate(taxed_a_fifth(8_851_00, deductions, limits: limits))
  expect (statement.disposable, statement.gross - statement.total_tax) == (7_100_00, 7_100_80)
}

test "where several limits hold pre-tax debts, a cent more of pay can take home far less" {
  (regular, tax, each_debt, take_home) =
    each((1_011_10, 404_44, 0, 606_66), (1_011_11, 144_45, 216_66, 216_68))
  statement = calculate(with_three_pre_tax_debts(regular))
  expect (statement.total_tax, statement.take_home) == (tax, take_home)
  expect withheld(statement.deductions) == [each_debt, each_debt, each_debt]
}

fn is_accepted(deductions: [Deduction]) -> Bool {
  CompletePaycheck.of(taxed_a_fifth(1_500_00, deductions, limits: [half, creditors])) is not none
}

test "a limit has to be on the paycheck" {
  expect is_accepted([support(250_00), debt(1)])
  expect not is_accepted([support(250_00), debt(2)])
  expect not is_accepted([counted(support(250_00), [2]), debt(1)])
}

test "a counted deduction has to come before all that its limit holds" {
  expect not is_accepted([Deduction { ..support(250_00), priority: each(2, 3) }, debt(1)])
  expect not is_accepted([counted(support(250_00), [0]), debt(1)])
  expect not is_accepted([debt(1), held(fixed(0, 1), 1), support(250_00)])
  expect is_accepted([Deduction { ..support(250_00), priority: u32.max_value() }])
}
