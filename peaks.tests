import ./bonus { with_bonus }
import ./limit { Limit }
import ./netpay { calculate }
import ./samples { flat_tax, found, found_round, with_falling_wages, withheld }
import ./tax { Bracket, Tax }

// The wages fall through a table that taxes the first $60 of each $100.
fn with_a_long_table(limit: Limit?, first_row: Int = 0) -> Paycheck {
  var brackets = List<Bracket>()
  for n in first_row..100 {
    brackets.push(Bracket { over: n * 100_00, rate: 400_000 })
    brackets.push(Bracket { over: n * 100_00 + 60_00, rate: 0 })
  }

  with_falling_wages(10_000_00, brackets, limit)
}

const never_reached = Limit { annual_cap: 23_000_00 }

test "a limit that holds nothing back doesn't raise a bonus, though the table is long" {
  bonus = found(with_a_long_table(each(never_reached, Limit {}, none)), :take_home, 925_00)
  expect (bonus.amount, bonus.excess) == (7_571_13, 0)
  expect withheld(bonus.statement.taxes) == [744_33, 3_028_45]
  expect withheld(bonus.statement.deductions) == [6_899_17, 5_974_18]
}

test "a promise that a long table's early peaks can't keep is kept at a later one" {
  pay = with_a_long_table(never_reached)
  expect calculate(with_bonus(pay, 8_746_51)).take_home == 926_14

  bonus = found(pay, :take_home, 926_00)
  expect 8_742_51 <= bonus.amount <= 8_742_76 and bonus.excess == 0
}

test "a bonus at a late peak in a long table is rounded up as any other is" {
  (step, amount, excess) = each((1_00, 8_743_00, 1), (50_00, 8_750_00, 0))
  bonus = found_round(with_a_long_table(never_reached), :take_home, 926_00, step)
  expect (bonus.amount, bonus.excess) == (amount, excess)
}

test "the first bonus is found in a long table that leaves the lowest wages untaxed" {
  bonus = found(with_a_long_table(never_reached, first_row: 20), :take_home, 1_199_00)
  expect (bonus.amount, bonus.excess) == (9_113_98, 0)
  expect withheld(bonus.statement.taxes) == [72_90, 3_645_59]
  expect withheld(bonus.statement.deductions) == [7_697_74, 6_498_75]
}

// Past $8,800, a bonus shrinks the plan, so the wages come back up through the table. That's after
// the peak at $8,746.51.
fn with_wages_that_come_back(limit: Limit?) -> Paycheck {
  band = [Bracket { over: 8_800_00, rate: 1_000_000 }, Bracket { over: 11_000_00, rate: 0 }]
  var pay = with_a_long_table(limit)
  pay.taxes.push(Tax { base: :bonus_pay, method: :cumulative, brackets: band })
  pay
}

test "a peak is found in brackets that the wages come back through, with a limit or without" {
  pay = with_wages_that_come_back(each(never_reached, none))
  expect 8_742_51 <= found(pay, :take_home, 926_00).amount <= 8_742_76
  expect found_round(pay, :take_home, 926_00, 1_00).amount == 8_743_00
}

test "a coarse step lands on a peak in brackets that the wages come back through, with no limit" {
  bonus = found_round(with_wages_that_come_back(none), :take_home, 926_00, 50_00)
  expect (bonus.amount, bonus.excess) == (8_750_00, 0)
  expect withheld(bonus.statement.taxes) == [648_00, 3_500_00, 0]
  expect withheld(bonus.statement.deductions) == [7_301_00, 6_375_00]
}

test "only a paycheck whose plan can shrink is searched for wages that come back" {
  var pay = with_a_long_table(none)
  expect not can_turn_wages(pay)

  // A bonus leaves 60% after tax, so this takes more than all of it, unless it gives way.
  pay.deductions[1].amount = :of_gross(600_001)
  expect can_turn_wages(pay)
  pay.deductions[1].priority = 1
  expect not can_turn_wages(pay)
}

test "each paycheck gets only the search for peaks that it needs" {
  ordinary = Paycheck { periods_per_year: 26, taxes: [flat_tax(200_000)] }
  expect peaks_of(ordinary, :take_home) is :nowhere
  expect peaks_of(with_a_long_table(none), :take_home) is :at_tax_bends
  expect peaks_of(with_wages_that_come_back(none), :take_home) is :at_hidden_bends
  expect peaks_of(with_a_long_table(never_reached), :take_home) is :anywhere
}
