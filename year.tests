// Runs a year of paychecks, passing each one's totals and shortfalls on to the next.

import random
import ./deduction { Amount, Deduction }
import ./generators { random_limited, random_paycheck, sometimes }
import ./limit { Limit }
import ./model { plain_amount }
import ./money { Cents }
import ./netpay { calculate }
import ./paycheck { Paycheck }
import ./samples { held_by }

const paychecks = 26

// Gives each deduction a fixed charge and a clean start, and leaves the year's records in `pay`.
fn run_a_year(edit rng: random.Rng, edit pay: Paycheck) {
  for edit deduction in pay.deductions {
    amount = Amount.fixed(rng.below(100_000))
    deduction = Deduction { ..deduction, amount, withheld_to_date: 0, arrears: 0 }
  }

  for _ in 0..paychecks {
    pay.regular = sometimes(edit rng, 400_000)
    statement = calculate(pay)
    for at, total in statement.limit_totals { pay.limits[at].withheld_to_date += total }
    for i, line in statement.deductions {
      pay.deductions[i].withheld_to_date += line.withheld
      pay.deductions[i].arrears = line.shortfall
    }
  }
}

fn charged_in_a_year(deduction: Deduction) -> Int {
  paychecks * plain_amount(deduction.amount, 0, 0)
}

test "over a year, no cap is passed, and all that was charged is withheld or still owed" (
  seed: u32,
) {
  var rng = random.new(seed), pay = random_paycheck(edit rng, 400_000)
  run_a_year(edit rng, edit pay)
  for deduction in pay.deductions {
    charged = charged_in_a_year(deduction)
    expect deduction.withheld_to_date + deduction.arrears
      == min(charged, deduction.annual_cap else charged)
  }
}

test "over a year, no limit's annual cap is passed, and nothing is dropped until it's reached" (
  seed: u32,
) {
  var rng = random.new(seed), pay = random_limited(edit rng, 400_000)
  for edit limit in pay.limits {
    limit = Limit { ..limit, annual_cap: Cents(rng.below(4_000_000)), withheld_to_date: 0 }
  }

  for edit deduction in pay.deductions { deduction.annual_cap = none }

  run_a_year(edit rng, edit pay)
  for at, limit in pay.limits {
    cap = limit.annual_cap else panic("each was given one")
    held = held_by(pay, at).map(i => pay.deductions[i])
    paid = held.sum(deduction => Int(deduction.withheld_to_date))
    charged = held.sum(deduction => charged_in_a_year(deduction))
    expect paid == limit.withheld_to_date and paid <= cap
    expect min(charged, cap) <= paid + held.sum(deduction => Int(deduction.arrears)) <= charged
  }
}
