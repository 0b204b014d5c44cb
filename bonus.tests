import ./deduction { Deduction }
import ./limit { Limit }
import ./netpay { calculate, find_bonus, find_round_bonus }
import ./paycheck { Protection }
import ./samples {
  counted, creditors, debt, fixed, flat_tax, found, found_round, held, shortfalls, taxed_a_fifth,
  with_three_pre_tax_debts, withheld,
}
import ./tax { Bracket, Tax }

// $1,000 of regular pay that's taxed at 10%, with 25% on any bonus.
fn payday(deductions: [Deduction] = []) -> Paycheck {
  taxes = [flat_tax(100_000, :regular_pay), flat_tax(250_000, :bonus_pay)]
  Paycheck { regular: 1_000_00, periods_per_year: 26, taxes, deductions }
}

test "a bonus leaves the promised sum after tax" {
  bonus = found(payday([fixed(1, 50_00)]), :more_after_tax, 750_00)
  expect (bonus.amount, bonus.excess) == (1_000_00, 0)
  expect withheld(bonus.statement.taxes) == [100_00, 250_00]
  expect bonus.statement.take_home == 1_600_00
}

test "a promise of take-home pay covers the deductions too" {
  bonus = found(payday([Deduction { amount: :of_gross(250_000) }]), :take_home, 1_150_01)
  expect (bonus.amount, bonus.excess) == (1_000_01, 0)
  expect bonus.statement.take_home == 1_150_01
}

test "a bonus is added to one that's there already" {
  bonus = found(Paycheck { ..payday(), bonus: 200_00 }, :more_after_tax, 750_00)
  expect (bonus.amount, bonus.statement.gross) == (1_000_00, 2_200_00)
}

test "a bonus can cross a wage base" {
  brackets = [Bracket { over: 0, rate: 62_000 }, Bracket { over: 168_600_00, rate: 0 }]
  taxes = [Tax { method: :cumulative, brackets, wages_to_date: 168_100_00 }]
  expect found(Paycheck { periods_per_year: 26, taxes }, each(Promise.all), 1_000_00).amount
    == 1_031_00
}

test "every promise is met to the cent by the smallest bonus, though several taxes round" {
  taxes = [flat_tax(220_000), flat_tax(62_000), flat_tax(14_500), flat_tax(102_300)]
  pay = Paycheck { periods_per_year: 26, taxes }
  take_homes = List.filled_by(1_000, amount => calculate(with_bonus(pay, amount)).take_home)
  for promised in 0..500 {
    bonus = found(pay, :take_home, promised)
    expect bonus.excess == 0
    expect bonus.amount == take_homes.find_where(take_home => take_home >= promised)
  }
}

test "a bonus after tax covers the tax arrears too" {
  taxes = [Tax { ..flat_tax(200_000), arrears: 300_00 }]
  pay = Paycheck { regular: 100_00, periods_per_year: 26, taxes }
  before = calculate(pay).taxes
  expect (withheld(before), shortfalls(before)) == ([100_00], [220_00])

  bonus = found(pay, :more_after_tax, 400_00)
  expect (bonus.amount, bonus.excess) == (775_00, 0)
  expect (withheld(bonus.statement.taxes), shortfalls(bonus.statement.taxes)) == ([475_00], [0])
}

test "a promise that's kept already needs no bonus" {
  bonus = found(payday(), :take_home, 850_00)
  expect (bonus.amount, bonus.excess) == (0, 50_00)
  expect found(payday(), :more_after_tax, 0).amount == 0
}

test "take-home pay only rises past protected pay once the arrears are paid" {
  debt = Deduction { amount: :fixed(0), arrears: 7_900_00 }
  pay = Paycheck { ..payday([debt]), protection: Protection { minimum: 500_00 } }
  bonus = found(pay, :take_home, 500_01)
  expect (bonus.amount, bonus.excess) == (10_000_01, 0)
  expect withheld(bonus.statement.deductions) == [7_900_00]
}

test "there's no bonus if it would all be taxed, or would be too large" {
  confiscated = Paycheck { periods_per_year: 26, taxes: [flat_tax(1_000_000)] }
  expect find_bonus(confiscated, each(Promise.all), 1) is none
  expect find_bonus(payday(), each(Promise.all), max_cents) is none
  expect found(Paycheck { periods_per_year: 26 }, :take_home, max_cents).amount == max_cents
}

// Keeps 1% of a bonus up to $1,000,000, and then loses 14% of the rest. So $10,000 is the most.
fn saving_nearly_all(annual_cap: Cents? = none) -> Paycheck {
  brackets = [Bracket { over: 0, rate: 220_000 }, Bracket { over: 1_000_000_00, rate: 370_000 }]
  Paycheck {
    periods_per_year: 26,
    taxes: [Tax { method: :cumulative, brackets }],
    deductions: [Deduction { amount: :of_gross(770_000), annual_cap }],
  }
}

test "a bonus is found though little of it is kept, and a far larger one would keep nothing" {
  promised = each(100_00, 9_900_00, 9_999_00)
  bonus = found(saving_nearly_all(), :take_home, promised)
  expect bonus.statement.take_home == promised
  expect 100 * promised - 1_00 <= bonus.amount <= 100 * promised + 1_00
}

test "a bonus just short of where pay starts to fall is chosen over one where it has recovered" {
  bonus = found(saving_nearly_all(annual_cap: 2_000_000_00), :take_home, 9_900_00)
  expect 989_999_00 <= bonus.amount <= 990_001_00
}

// Keeps 8.35% of a bonus up to $8,000, and loses 1.65% of the rest. Less the loan, the take-home
// pay peaks at $448, and it's the protected $435 on either side.
fn just_over_protected_pay(annual_cap: Cents?) -> Paycheck {
  brackets = [Bracket { over: 0, rate: 220_000 }, Bracket { over: 208_000_00, rate: 320_000 }]
  Paycheck {
    periods_per_year: 26,
    taxes: [Tax { method: :annualized, brackets }, flat_tax(76_500)],
    deductions: [fixed(1, 220_00), Deduction { amount: :of_gross(620_000), annual_cap }],
    protection: Protection { minimum: 435_00 },
  }
}

test "a bonus is found where the take-home pay only briefly rises above the protected pay" {
  bonus = found(just_over_protected_pay(annual_cap: each(none, 23_000_00)), :take_home, 440_00)
  expect bonus.statement.take_home == 440_00

  // That's $660 divided by 8.35%, give or take a few cents of rounding.
  expect 7_903_90 <= bonus.amount <= 7_904_50
}

test "there's no bonus for more than the most that any would leave" {
  expect find_bonus(saving_nearly_all(), :take_home, 10_000_02) is none
}

test "a bonus stops where the take-home pay reaches the promise, though it then stays level" {
  pay = Paycheck {
    periods_per_year: 26,
    taxes: [Tax { ..flat_tax(200_000), arrears: 200_000_00 }],
    deductions: [Deduction { amount: :fixed(0), arrears: 900_000_00 }],
    protection: Protection { minimum: 500_00 },
  }

  // 80% of this pays the tax arrears and leaves $500. Any more would only go to the debt.
  bonus = found(pay, :take_home, 500_00)
  expect (bonus.amount, bonus.excess) == (250_625_00, 0)
  expect withheld(bonus.statement.deductions) == [0]
}

test "where a cent more pays for a whole pre-tax deduction, the excess is the tax that it saves" {
  // Each dollar of the benefit saves 1.20 of tax, so either none of it is affordable or all of it.
  pay = Paycheck {
    regular: 2_000_00,
    periods_per_year: 26,
    taxes: List.filled(2, flat_tax(600_000, :regular_pay)),
    deductions: [Deduction { amount: :fixed(2_000_00), before_taxes: [0, 1] }],
    protection: Protection { minimum: 500_00 },
  }

  bonus = found(pay, :more_after_tax, 1_115_88)
  expect (bonus.amount, bonus.excess) == (500_00, 1_384_12)
  expect (withheld(bonus.statement.deductions), bonus.statement.total_tax) == ([2_000_00], 0)

  // No smaller bonus comes near the promise.
  for amount in 0..500_00 {
    expect calculate(with_bonus(pay, amount)).disposable < 100_00
  }
}

test "a pre-tax deduction that saves 99% magnifies each cent of a bonus a hundred times" {
  pay = Paycheck {
    regular: 2_000_00,
    periods_per_year: 26,
    taxes: [flat_tax(990_000, :regular_pay)],
    deductions: [Deduction { amount: :fixed(2_000_00), before_taxes: [0] }],
    protection: Protection { minimum: 10_00 },
  }

  bonus = found(pay, :more_after_tax, 250_01)
  expect (bonus.amount, bonus.excess) == (2_51, 99)
}

// As the bonus grows, take-home pay rises from $280 to $380.62, falls to $362.50, and rises again.
fn near_a_floor() -> Paycheck {
  plan = Deduction { priority: 3, amount: :of_gross(100_000) }
  taxed_a_fifth(400_00, [debt(0), plan], limits: [creditors])
}

test "a bonus before the dip at a floor is chosen over one after it" {
  (promised, amount) = each((378_00, 140_00), (380_00, 142_86), (400_00, 399_99))
  bonus = found(near_a_floor(), :take_home, promised)
  expect (bonus.amount, bonus.excess) == (amount, 0)
}

test "a bonus before a dip is found, though protected pay hides all but the last cent of the peak" {
  pay = Paycheck { ..near_a_floor(), protection: Protection { minimum: 380_61 } }
  bonus = found(pay, :take_home, 380_62)
  expect bonus.excess == 0
  for amount in 0..bonus.amount { expect calculate(with_bonus(pay, amount)).take_home < 380_62 }
}

test "a bonus after tax makes up for the pre-tax deduction that a limit holds back" {
  plan = Deduction { amount: :of_gross(500_000), before_taxes: [0], held_by: 0 }
  pay = taxed_a_fifth(1_000_00, [plan], limits: [Limit { paycheck_cap: :fixed(600_00) }])

  // The first $200 of it leaves $180, and the rest leaves 80%.
  bonus = found(pay, :more_after_tax, 260_00)
  expect (bonus.amount, bonus.excess) == (300_00, 0)
  expect bonus.statement.limit_totals == [600_00]
}

test "a deduction that's counted toward several limits multiplies a cent of a bonus" {
  // Each cent of the share takes a cent from each of four debts.
  share = counted(Deduction { amount: :of_gross(10_000) }, [0, 1, 2, 3])
  pay = Paycheck {
    periods_per_year: 26,
    deductions: [share, debt(0), debt(1), debt(2), debt(3)],
    limits: List.filled(4, Limit { paycheck_cap: :fixed(100_00) }),
  }

  // With no taxes and no limits, the excess would be 0.
  bonus = found(pay, :take_home, 630_50)
  expect (bonus.amount, bonus.excess) == (1_000_50, 3)
}

test "a bonus that lets several limits pay their pre-tax debts has a large excess" {
  bonus = found(with_three_pre_tax_debts(1_000_00), :more_after_tax, 60_00)
  expect (bonus.amount, bonus.excess) == (11_11, 206_66)
}

test "a round bonus is rounded up to a whole number of steps" {
  (step, amount, excess) = each((1, 416_25, 0), (1_00, 417_00, 60), (50_00, 450_00, 27_00))
  bonus = found_round(taxed_a_fifth(), :more_after_tax, 333_00, step)
  expect (bonus.amount, bonus.excess) == (amount, excess)
}

test "a round bonus comes with its own statement" {
  statement = found_round(taxed_a_fifth(), :more_after_tax, 333_00, 50_00).statement
  expect (statement.total_tax, statement.take_home) == (290_00, 1_160_00)
}

test "a bonus that's round already stays as it is" {
  bonus = found_round(taxed_a_fifth(), :more_after_tax, 400_00, 50_00)
  expect (bonus.amount, bonus.excess) == (500_00, 0)
}

test "a bonus of 0 isn't rounded up" {
  bonus = found_round(taxed_a_fifth(), :take_home, 700_00, each(50_00, max_cents))
  expect (bonus.amount, bonus.excess) == (0, 100_00)
}

test "a bonus that's on the paycheck already isn't rounded" {
  bonus = found_round(Paycheck { ..taxed_a_fifth(), bonus: 30_30 }, :more_after_tax, 333_00, 50_00)
  expect (bonus.amount, bonus.excess) == (450_00, 27_00)
  expect (bonus.statement.gross, bonus.statement.take_home) == (1_480_30, 1_184_24)
}

test "a pre-tax plan takes its share of a round bonus" {
  plan = Deduction { amount: :of_gross(50_000), before_taxes: [0] }
  bonus = found_round(taxed_a_fifth(deductions: [plan]), :take_home, 1_000_00, 25_00)
  expect (bonus.amount, bonus.excess) == (325_00, 7_00)
  expect (withheld(bonus.statement.deductions), bonus.statement.total_tax) == ([66_25], 251_75)
}

test "a debt takes its share of a round bonus" {
  owed = Deduction { amount: :fixed(0), arrears: 5_000_00, paycheck_cap: :of_disposable(250_000) }
  bonus = found_round(taxed_a_fifth(1_500_00, [owed]), :take_home, 1_000_00, 100_00)
  expect (bonus.amount, bonus.excess, bonus.statement.total_tax) == (200_00, 20_00, 340_00)
  expect withheld(bonus.statement.deductions) == [340_00]
  expect shortfalls(bonus.statement.deductions) == [4_660_00]
}

test "a round bonus can fill an annual cap that two plans share" {
  plans = [
    Deduction { amount: :of_gross(100_000), before_taxes: [0], held_by: 0 },
    Deduction { amount: :of_gross(50_000), held_by: 0 },
  ]

  nearly_full = Limit { annual_cap: 23_000_00, withheld_to_date: 22_800_00 }
  pay = taxed_a_fifth(1_000_00, plans, limits: [nearly_full])
  bonus = found_round(pay, :take_home, 1_000_00, 100_00)
  expect (bonus.amount, bonus.excess, bonus.statement.total_tax) == (500_00, 26_67, 273_33)
  expect withheld(bonus.statement.deductions) == [133_33, 66_67]
  expect shortfalls(bonus.statement.deductions) == [0, 0]
  expect bonus.statement.limit_totals == [200_00]
}

test "a round bonus can take the gross pay to the largest amount, but not over it" {
  pay = taxed_a_fifth(max_cents - 30_00)
  bonus = found_round(pay, :more_after_tax, 8_00, 30_00)
  expect (bonus.amount, bonus.excess) == (30_00, 16_00)
  expect find_round_bonus(pay, :more_after_tax, 8_00, each(30_01, 50_00, max_cents)) is none
  expect found_round(taxed_a_fifth(0), each(Promise.all), 1, max_cents).amount == max_cents
}

test "there's no round bonus where there's no bonus" {
  expect find_round_bonus(taxed_a_fifth(), each(Promise.all), max_cents, each(1, 50_00)) is none
}

test "a round bonus takes another step where the taxes' rounding would break the promise" {
  taxes = [flat_tax(220_000), flat_tax(62_000), flat_tax(14_500)]
  pay = Paycheck { regular: 1_035_44, periods_per_year: 26, taxes }
  (promise, promised) = each((Promise.take_home, 1_083_00), (Promise.more_after_tax, 354_57))
  expect found(pay, promise, promised).amount == 503_99
  expect calculate(with_bonus(pay, 504_00)).take_home == 1_082_99

  bonus = found_round(pay, promise, promised, 1_00)
  expect (bonus.amount, bonus.excess) == (505_00, 69)
}

test "a round bonus pays a whole step more, even for one cent of rounding" {
  taxes = [flat_tax(220_000), flat_tax(62_000), flat_tax(14_500)]
  pay = Paycheck { regular: 1_170_57, periods_per_year: 26, taxes }
  expect found(pay, :take_home, 1_527_00).amount == 999_99
  expect calculate(with_bonus(pay, 1_000_00)).take_home == 1_526_99

  bonus = found_round(pay, :take_home, 1_527_00, 1_000_00)
  expect (bonus.amount, bonus.excess) == (2_000_00, 703_49)
}

test "a round bonus goes past the dip at a floor only if it would land there" {
  (step, amount, excess) = each((50_00, 150_00, 0), (20_00, 360_00, 0), (100_00, 400_00, 20_00))
  bonus = found_round(near_a_floor(), :take_home, 380_00, step)
  expect (bonus.amount, bonus.excess) == (amount, excess)
}

// Take-home pay peaks at each floor, as a debt begins to take all that's over it.
fn with_two_floors(lower: Cents, upper: Cents) -> Paycheck {
  owed = Deduction { ..fixed(1, 0), arrears: 50_000_00 }
  taxed_a_fifth(
    2_000_00,
    [Deduction { amount: :of_gross(10_000) }, held(owed, 0), held(owed, 1)],
    limits: [Limit { ..creditors, floor: lower }, Limit { ..creditors, floor: upper }],
  )
}

test "a round bonus that misses one peak stops at the next, however many steps away that is" {
  pay = with_two_floors(1_885_00, 2_530_00)
  expect found(pay, :take_home, 1_861_44).amount == 356_25

  bonus = found_round(pay, :take_home, 1_861_44, each(50, 1_00))
  expect (bonus.amount, bonus.excess, bonus.statement.total_tax) == (1_155_00, 1, 631_00)
  expect withheld(bonus.statement.deductions) == [31_55, 631_00, 0]
}

test "a round bonus goes past two peaks if no step lands on either" {
  bonus = found_round(with_two_floors(1_885_00, 2_530_00), :take_home, 1_861_44, 50_00)
  expect (bonus.amount, bonus.excess) == (2_800_00, 10_56)
}

test "a round bonus stops at the second of two peaks, with a fine step or a coarse one" {
  pay = with_two_floors(2_085_00, 2_820_00)
  expect found(pay, :take_home, 2_058_94).amount == 606_25

  (step, amount, excess) = each((50, 1_490_00, 16), (1_00, 1_490_00, 16), (50_00, 1_500_00, 6_06))
  bonus = found_round(pay, :take_home, 2_058_94, step)
  expect (bonus.amount, bonus.excess) == (amount, excess)
}

test "there's no round bonus if only sums between two steps keep the promise" {
  // $980,000 is too little, and $1,050,000 is past the peak.
  expect found(saving_nearly_all(), :take_home, 9_900_00).amount < 1_000_000_00
  expect find_round_bonus(saving_nearly_all(), :take_home, 9_900_00, 70_000_00) is none
}

test "the search for a round bonus ends, though a cent over each step would keep the promise" {
  // These take all of a round sum, but each one's part of a cent rounds to 0.
  taxes = [flat_tax(300_000), flat_tax(300_000), flat_tax(400_000)]
  pay = Paycheck { periods_per_year: 26, taxes }
  expect found(pay, :take_home, 1).amount == 1
  expect find_round_bonus(pay, :take_home, 1, 10) is none
}
