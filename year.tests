// Runs a year of paychecks, passing each one's totals and shortfalls on to the next.

import random
import ./deduction { Amount, Deduction }
import ./generators { random_limited, random_paycheck, sometimes }
import ./limit { Limit }
import ./model { plain_amount }
import ./money { Cents }
import ./netpay { calculate }
import ./samples { held_by }

test "over a year, no cap is passed, and all that was charged is withheld or still owed" (
  seed: u32,
) {
  var rng = random.new(seed), pay = random_paycheck(edit rng, 400_000)
  for edit deduction in pay.deductions {
    deduction = Deduction {
      ..deduction,
      amount: :fixed(rng.below(100_000)),
      withheld_to_date: 0,
      arrears: 0,
    }
  }

  for _ in 0..26 {
    pay.regular = sometimes(edit rng, 400_000)
    statement = calculate(pay)
    for i, line in statement.deductions {
      pay.deductions[i].withheld_to_date += line.withheld
      pay.deductions[i].arrears = line.shortfall
    }
  }

  for deduction in pay.deductions {
    charged = 26 * plain_amount(deduction.amount, 0, 0)
    expect deduction.withheld_to_date + deduction.arrears
      == min(charged, deduction.annual_cap else charged)
  }
}

test "over a year, no limit's annual cap is passed, and nothing is dropped until it's reached" (
  seed: u32,
) {
  var rng = random.new(seed), pay = random_limited(edit rng, 400_000)
  for edit limit in pay.limits {
    limit = Limit { ..limit, annual_cap: Cents(rng.below(4_000_000)), withheld_to_date: 0 }
  }

  for edit deduction in pay.deductions {
    amount = Amount.fixed(rng.below(100_000))
    deduction = Deduction { ..deduction, amount, annual_cap: none, withheld_to_date: 0, arrears: 0 }
  }

  for _ in 0..26 {
    pay.regular = sometimes(edit rng, 400_000)
    statement = calculate(pay)
    for at, total in statement.limit_totals { pay.limits[at].withheld_to_date += total }
    for i, line in statement.deductions {
      pay.deductions[i].withheld_to_date += line.withheld
      pay.deductions[i].arrears = line.shortfall
    }
  }

  for at, limit in pay.limits {
    cap = limit.annual_cap else panic("each was given one")
    held = held_by(pay, at).map(i => pay.deductions[i])
    paid = held.sum(deduction => Int(deduction.withheld_to_date))
    charged = held.sum(deduction => 26 * plain_amount(deduction.amount, 0, 0))
    expect paid == limit.withheld_to_date and paid <= cap
    expect min(charged, cap) <= paid + held.sum(deduction => Int(deduction.arrears)) <= charged
  }
}
