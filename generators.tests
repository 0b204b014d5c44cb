// Draws random paychecks for the other tests: first ordinary ones, and then ones whose pay peaks.

import random
import ./bonus { with_bonus }
import ./deduction { Amount, Deduction }
import ./limit { Limit }
import ./money { Cents, Rate }
import ./netpay { calculate }
import ./paycheck { Paycheck, Protection }
import ./samples { flat_tax, held_by, plain_delivery, with_falling_wages }
import ./tax { Base, Bracket, Method, Tax }

const million = 1_000_000

// Small amounts make ties and odd cents common, and larger ones are like real paychecks.
pub const scales = [10, 400, 400_000]

// A paycheck of up to `scale` cents of each kind of pay, which is often too small for what's owed.
pub fn random_paycheck(edit rng: random.Rng, scale: Int, top_rate: Rate = 200_000) -> Paycheck {
  periods_per_year = [1, 12, 26, 52][rng.below(4)]
  var taxes = List<Tax>(), deductions = List<Deduction>()
  for _ in 0..rng.below(5) {
    taxes.push(random_tax(edit rng, scale, periods_per_year, top_rate))
  }

  for _ in 0..rng.below(6) {
    deductions.push(random_deduction(edit rng, scale, taxes.size))
  }

  minimum = sometimes(edit rng, scale)
  protection = Protection { minimum, of_disposable: sometimes(edit rng, million) }
  regular = rng.below(scale)
  Paycheck {
    regular,
    bonus: sometimes(edit rng, scale),
    periods_per_year,
    taxes,
    deductions,
    protection,
  }
}

// Half the time 0, and otherwise below `limit`.
pub fn sometimes(edit rng: random.Rng, limit: Int) -> Int { rng.below(2) * rng.below(limit) }

fn random_tax(edit rng: random.Rng, scale: Int, periods: Int, top_rate: Rate) -> Tax {
  method = Method.all[rng.below(2)]
  var brackets = List<Bracket>(), over = sometimes(edit rng, scale)
  for _ in 0..=rng.below(3) {
    brackets.push(Bracket { over, rate: rng.below(top_rate) })
    over += 1 + rng.below(if method is :annualized { scale * periods } else { scale })
  }

  Tax {
    priority: u32(rng.below(2)),
    base: Base.all[rng.below(3)],
    method,
    brackets,
    wages_to_date: sometimes(edit rng, scale),
    arrears: rng.below(2) * sometimes(edit rng, scale / 2),
  }
}

fn random_deduction(edit rng: random.Rng, scale: Int, tax_count: Int) -> Deduction {
  var before_taxes = List<Size>()
  for at in 0..tax_count * rng.below(2) {
    if rng.below(4) > 0 { before_taxes.push(at) }
  }

  Deduction {
    priority: u32(rng.below(3)),
    amount: random_amount(edit rng, scale),
    paycheck_cap: if rng.below(4) == 0 { random_amount(edit rng, scale) } else { none },
    annual_cap: if rng.below(3) == 0 { Cents(rng.below(2 * scale)) } else { none },
    withheld_to_date: sometimes(edit rng, scale),
    arrears: sometimes(edit rng, scale / 4),
    before_taxes,
  }
}

fn random_amount(edit rng: random.Rng, scale: Int) -> Amount {
  match rng.below(3) {
    0 => :fixed(rng.below(scale / 3))
    1 => :of_gross(rng.below(300_000))
    else => :of_disposable(rng.below(500_000))
  }
}

// A random paycheck with up to three limits, which hold most of its deductions.
pub fn random_limited(edit rng: random.Rng, scale: Int, top_rate: Rate = 200_000) -> Paycheck {
  var pay = random_paycheck(edit rng, scale, top_rate)
  pay.deductions.push(random_deduction(edit rng, scale, pay.taxes.size))
  for _ in 0..=rng.below(3) {
    pay.limits.push(Limit {
      paycheck_cap: if rng.below(2) == 0 { random_amount(edit rng, scale) } else { none },
      floor: if rng.below(2) == 0 { Cents(rng.below(scale)) } else { none },
      annual_cap: if rng.below(3) == 0 { Cents(rng.below(scale)) } else { none },
      withheld_to_date: sometimes(edit rng, scale / 2),
    })
  }

  for edit deduction in pay.deductions {
    if rng.below(4) > 0 { deduction.held_by = rng.below(pay.limits.size) }
  }

  for i in 0..pay.deductions.size {
    for _ in 0..rng.below(4) {
      at = rng.below(pay.limits.size)
      if held_by(pay, at).all(k => pay.deductions[i].priority < pay.deductions[k].priority) {
        pay.deductions[i].counted_toward.push(at)
      }
    }
  }

  pay
}

// A paycheck whose deductions take a little more than all of some bonuses, and often less of
// others.
pub fn saving_too_much(edit rng: random.Rng) -> Paycheck {
  var pay = Paycheck { ..random_paycheck(edit rng, 400_000), protection: Protection {} }
  amount = rng.below(20_000_00)
  kept = calculate(with_bonus(pay, amount + 100_00)).take_home
    - calculate(with_bonus(pay, amount)).take_home

  pay.deductions.push(Deduction {
    priority: u32(rng.below(4)),
    amount: :of_gross((kept * 100 + rng.below(20_000)).clamp(0, million)),
    annual_cap: if rng.below(2) == 0 { Cents(rng.below(30_000_00)) } else { none },
  })

  pay
}

// A paycheck whose taxes can take far over 100%. README.md says why none of it is pre-tax.
pub fn taxed_too_much(edit rng: random.Rng) -> Paycheck {
  var pay = random_paycheck(edit rng, 400_000, million)
  for edit deduction in pay.deductions { deduction.before_taxes.clear() }
  pay
}

// A paycheck with debts, whose bonuses pass its limits' floors.
pub fn below_its_floors(edit rng: random.Rng) -> Paycheck {
  var pay = random_limited(edit rng, 400_000)
  (pay.regular, pay.bonus, pay.protection) = (rng.below(200_000), 0, Protection {})
  for edit deduction in pay.deductions { deduction.arrears = sometimes(edit rng, 400_000) }
  for edit limit in pay.limits {
    if rng.below(2) == 0 { limit.floor = Cents(rng.below(800_000)) }
  }

  pay
}

// Makes the take-home pay fall for a while past this bonus, by a floor or by a band of high taxes.
pub fn add_peak(edit rng: random.Rng, edit pay: Paycheck, amount: Cents, by_floor: Bool) {
  statement = calculate(with_bonus(pay, amount))
  width = 1 + rng.below([10_00, 1_000_00, 100_000_00][rng.below(3)])
  if by_floor {
    pay.deductions.push(Deduction { amount: :fixed(0), arrears: width, held_by: pay.limits.size })
    pay.limits.push(Limit { floor: statement.disposable })
  } else {
    band = Bracket { over: statement.gross, rate: 500_000 + rng.below(100_000) }
    tax = Tax {
      method: :cumulative,
      brackets: [band, Bracket { over: band.over + width, rate: 0 }],
    }

    pay.taxes += [tax, tax]
  }
}

// The wages fall through a table whose rows have random widths.
pub fn down_a_long_table(edit rng: random.Rng) -> Paycheck {
  var brackets = List<Bracket>(), over = 0
  for row in 0..150 {
    brackets.push(Bracket { over, rate: if row % 2 == 0 { 400_000 } else { 0 } })
    over += 10_00 + rng.below(if row % 2 == 0 { 80_00 } else { 50_00 })
  }

  with_falling_wages(11_000_00, brackets, Limit {})
}

// Past some bonus, a band of high tax shrinks the plan, so the wages come back up through the
// table.
pub fn down_and_back_up(edit rng: random.Rng) -> Paycheck {
  var pay = down_a_long_table(edit rng)
  band = Bracket { over: 5_500_00 + rng.below(4_000_00), rate: 800_000 + rng.below(200_000) }
  brackets = [band, Bracket { over: band.over + 1_000_00 + rng.below(4_000_00), rate: 0 }]
  pay.taxes.push(Tax { base: :bonus_pay, method: :cumulative, brackets })
  pay
}

// The wages only rise, but each bracket takes the disposable pay back across the line where a
// counted share of gross pay fills the limits. The take-home pay peaks there, between two brackets.
pub fn to_and_fro_across_a_cap(edit rng: random.Rng) -> Paycheck {
  width = 100_00 + rng.below(20_00)
  rate = 400_000 + rng.below(400_000)
  brackets = List.filled_by(100, row => Bracket { over: row * width, rate: rate * ((row + 1) % 2) })

  // The tax on regular pay is a little under the table's average, which puts the pay near that
  // line.
  head_start = width * rate / million * (1 + rng.below(8)) / 20
  after_tax = million - rate / 2
  cap = 600_000 + rng.below(100_000)
  share = cap * after_tax / million
  debt = Deduction { priority: 1, amount: :fixed(10_000_00) }
  var pay = Paycheck {
    regular: 10_000_00,
    periods_per_year: 1,
    taxes: [
      Tax { base: :bonus_pay, method: :cumulative, brackets },
      flat_tax(rate / 2 - head_start, :regular_pay),
    ],
    deductions: [
      Deduction { amount: :of_gross(share), counted_toward: [0, 1] },
      Deduction { ..debt, held_by: 0 },
      Deduction { ..debt, held_by: 1 },
      Deduction { priority: 2, amount: :of_gross(after_tax - share - 300 - rng.below(700)) },
    ],
    limits: List.filled(2, Limit { paycheck_cap: :of_disposable(cap) }),
  }

  // Protected pay hides all but the tips of the peaks.
  early = List.filled_by(100, i => plain_delivery(pay, :take_home, i * 10_00))
  pay.protection.minimum = early.max() else 0
  pay
}
