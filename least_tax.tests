import random
import ./deduction { Deduction }
import ./generators { random_limited, random_paycheck }
import ./model { plain_after_tax, plain_taxes }
import ./money { max_cents }
import ./netpay { calculate }
import ./paycheck { Protection }
import ./samples { fixed, flat_tax, pre_tax, rounding, withheld }
import ./tax { Bracket, Method, Tax }

test "a tax of 100% still settles, on the largest paycheck" {
  statement = calculate(Paycheck {
    regular: max_cents,
    periods_per_year: 366,
    taxes: [flat_tax(1_000_000)],
    deductions: [pre_tax(fixed(1, max_cents))],
    protection: Protection { minimum: 1 },
  })

  expect withheld(statement.taxes) == [max_cents]
  expect withheld(statement.deductions) == [0]
}

test "where many figures would fit, the one with the least tax is taken" {
  // Any wages from $10,000 up would leave just the protected $100.
  brackets = [Bracket { over: 0, rate: 990_000 }, Bracket { over: 10_000_00, rate: 1_000_000 }]
  statement = calculate(Paycheck {
    regular: 100_000_00,
    periods_per_year: 26,
    taxes: [Tax { method: :cumulative, brackets }],
    deductions: [pre_tax(fixed(1, 100_000_00))],
    protection: Protection { minimum: 100_00 },
  })

  // The half cent that's rounded off the tax is 1% of 49 cents.
  expect statement.taxable_wages == [9_999_51]
  expect statement.take_home == 100_00
}

test "the least tax is taken, though only a short range of wages leaves the protected pay" {
  // Wages of $13,000 leave $130. More leave less, until the first tax ends at $13,200.
  brackets = [
    Bracket { over: 0, rate: 500_000 },
    Bracket { over: 13_000_00, rate: 600_000 },
    Bracket { over: 13_200_00, rate: 0 },
  ]

  statement = calculate(Paycheck {
    regular: 30_000_00,
    periods_per_year: 26,
    taxes: [Tax { method: :cumulative, brackets }, flat_tax(490_000)],
    deductions: [pre_tax(fixed(1, 30_000_00), [0, 1])],
    protection: Protection { minimum: 129_80 },
  })

  // Each tax can round off half a cent, and a cent is 1% of a dollar of wages.
  expect 12_979_00 <= statement.taxable_wages[0] <= 12_981_00
  expect statement.take_home == 129_80
}

test "a bound shows how far a gap stays open, though it's loose over a wide range" {
  // The function is 1,000,000 everywhere.
  looseness = each(0, 1, 5)
  expect open_until(5_000_000, (low, high) => max(1_000_000 - looseness * (high - low), 0))
    == 1_000_000
}

test "skipping by a bound stops at a short range where the gap closes, or at the end" (at: u32) {
  notch = Int(at)
  expect open_until(1 << 40, (low, high) => if low <= notch <= high { notch } else { 1 << 40 })
    == notch
  expect open_until(notch, (_, _) => 1 << 40) == notch
}

test "the taxes wouldn't leave any higher disposable pay, with more than rounding to spare" (
  seed: u32,
) {
  var rng = random.new(seed)
  for top_rate in [200_000, whole_rate] {
    for pay in [random_paycheck(edit rng, 400, top_rate), random_limited(edit rng, 400, top_rate)] {
      for higher in calculate(pay).disposable + 1..=pay.gross() {
        expect plain_after_tax(pay, higher) < higher + rounding(pay)
      }
    }
  }
}

test "where taxes are close to 100%, a benefit still gets all that the protected pay allows" (
  seed: u32,
) {
  var rng = random.new(seed), brackets: List<Bracket> = [Bracket { over: 0, rate: 500_000 }]
  for _ in 0..4 {
    over = brackets[brackets.size - 1].over + 1 + rng.below([500_00, 10_000_00][rng.below(2)])
    brackets.push(Bracket { over, rate: rng.below(whole_rate) })
  }

  var pay = Paycheck {
    regular: 50_000_00,
    periods_per_year: 1,
    taxes: [
      Tax { method: Method.all[rng.below(2)], brackets },
      flat_tax(500_000 - rng.below(20_000)),
    ],
    deductions: [Deduction { amount: :fixed(50_000_00), before_taxes: [0, 1] }],
  }

  // Protects what some wages are known to leave, less rounding.
  for bracket in brackets {
    wages = max(bracket.over - rng.below(10_00), 0)
    left = wages - plain_taxes(pay, [pay.regular - wages]).sum()
    if left < rounding(pay) { continue }
    pay.protection.minimum = left - rounding(pay)
    expect calculate(pay).deductions[0].withheld >= pay.regular - wages
  }
}
