// Compares the library with a slow, plain payroll that shares none of its arithmetic.

import random
import ./deduction { Amount, Deduction }
import ./generators { random_limited, random_paycheck, scales }
import ./netpay { calculate }
import ./paycheck { Paycheck, Protection }
import ./samples { held_by, positions, withheld }
import ./tax { Bracket }

const million = 1_000_000

// Pays one priority after another, and hands out odd cents one at a time.
fn plain_sharing(available: Int, priorities: [u32], dues: [Int]) -> List<Int> {
  var paid = List.filled(dues.size, 0), left = available
  for priority in Set.of(priorities).keys().sorted() {
    members = List.filled_by(dues.size, i => Int(i)).filter(i => priorities[i] == priority)
    wanted = members.sum(i => dues[i])
    if wanted == 0 { continue }
    pot = min(left, wanted)
    for i in members { paid[i] = pot * dues[i] / wanted }
    while members.sum(i => paid[i]) < pot {
      neediest = members.min_by(i => paid[i] * wanted - pot * dues[i]) else panic("no members")
      paid[neediest] += 1
    }

    left -= pot
  }

  paid
}

pub fn plain_amount(amount: Amount, gross: Int, disposable: Int) -> Int {
  match amount {
    :fixed(cents) => cents
    :of_gross(rate) => nearest(gross * rate, million)
    :of_disposable(rate) => disposable * rate / million
  }
}

fn nearest(n: Int, divisor: Int) -> Int { (2 * n + divisor) / (2 * divisor) }

// Returns a held deduction's share of a room, given what each that its limit holds would take.
fn plain_share(pay: Paycheck, i: Int, room: Int, before: fn(Int) -> Int) -> Int {
  held = positions(pay).filter(k => pay.deductions[k].held_by == pay.deductions[i].held_by)
  shares = plain_sharing(max(room, 0), held.map(k => pay.deductions[k].priority), held.map(before))
  shares[held.find(i) else panic("it's one of them")]
}

fn after_own_annual_cap(pay: Paycheck, disposable: Int, i: Int) -> Int {
  deduction = pay.deductions[i]
  asked = deduction.arrears + plain_amount(deduction.amount, pay.regular + pay.bonus, disposable)
  cap = deduction.annual_cap else return asked
  max(min(asked, cap - deduction.withheld_to_date), 0)
}

fn after_annual_room(pay: Paycheck, disposable: Int, i: Int) -> Int {
  at = pay.deductions[i].held_by else return after_own_annual_cap(pay, disposable, i)
  cap = pay.limits[at].annual_cap else return after_own_annual_cap(pay, disposable, i)
  room = cap - pay.limits[at].withheld_to_date
  plain_share(pay, i, room, k => after_own_annual_cap(pay, disposable, k))
}

fn after_own_paycheck_cap(pay: Paycheck, disposable: Int, i: Int) -> Int {
  left = after_annual_room(pay, disposable, i)
  cap = pay.deductions[i].paycheck_cap else return left
  min(left, plain_amount(cap, pay.regular + pay.bonus, disposable))
}

fn plain_due(pay: Paycheck, disposable: Int, i: Int) -> Int {
  at = pay.deductions[i].held_by else return after_own_paycheck_cap(pay, disposable, i)
  var bounds = List<Int>()
  if pay.limits[at].floor is some(floor) { bounds.push(disposable - floor) }
  if pay.limits[at].paycheck_cap is some(cap) {
    bounds.push(plain_amount(cap, pay.regular + pay.bonus, disposable))
  }

  var room = bounds.min() else return after_own_paycheck_cap(pay, disposable, i)
  for k, other in pay.deductions {
    if other.counted_toward.has(at) { room -= plain_due(pay, disposable, k) }
  }

  plain_share(pay, i, room, k => after_own_paycheck_cap(pay, disposable, k))
}

fn plain_deductions(pay: Paycheck, disposable: Int) -> List<Int> {
  dues = positions(pay).map(i => plain_due(pay, disposable, i))
  by_share = disposable * (million - pay.protection.of_disposable) / million
  available = max(min(by_share, disposable - pay.protection.minimum), 0)
  plain_sharing(available, pay.deductions.map(deduction => deduction.priority), dues)
}

fn plain_wages(pay: Paycheck, at: Size, deducted: [Int]) -> Int {
  var regular: Int = pay.regular, bonus: Int = pay.bonus
  for i, deduction in pay.deductions {
    if not deduction.before_taxes.has(at) { continue }
    without_bonus = match deduction.amount {
      :of_gross(_) => deduction.arrears + plain_amount(deduction.amount, pay.regular, 0)
      else => deducted[i]
    }

    regular -= min(deducted[i], without_bonus)
    bonus -= max(deducted[i] - without_bonus, 0)
  }

  if regular < 0 { (regular, bonus) = (0, regular + bonus) }
  if bonus < 0 { (regular, bonus) = (regular + bonus, 0) }
  match pay.taxes[at].base {
    :all_pay => regular + bonus
    :regular_pay => regular
    :bonus_pay => bonus
  }
}

// In millionths of a cent.
fn plain_yearly_tax(brackets: [Bracket], wages: Int) -> Int {
  var total = 0
  for i, bracket in brackets {
    top = if i + 1 < brackets.size { min(wages, brackets[i + 1].over) } else { wages }
    total += max(top - bracket.over, 0) * bracket.rate
  }

  total
}

pub fn plain_taxes(pay: Paycheck, deducted: [Int]) -> List<Int> {
  dues = List.filled_by(pay.taxes.size, at => {
    tax = pay.taxes[at]
    wages = plain_wages(pay, at, deducted)
    periods = pay.periods_per_year
    tax.arrears + match tax.method {
      :annualized => nearest(plain_yearly_tax(tax.brackets, wages * periods), periods * million)
      :cumulative => nearest(plain_yearly_tax(tax.brackets, tax.wages_to_date + wages), million)
        - nearest(plain_yearly_tax(tax.brackets, tax.wages_to_date), million)
    }
  })

  plain_sharing(pay.regular + pay.bonus, pay.taxes.map(tax => tax.priority), dues)
}

pub fn plain_after_tax(pay: Paycheck, disposable: Int) -> Int {
  pay.regular + pay.bonus - plain_taxes(pay, plain_deductions(pay, disposable)).sum()
}

test "every line agrees with the plain payroll" (seed: u32) {
  var rng = random.new(seed)
  for scale in scales {
    for i in 0..40 {
      // Half of them have rates that can add up to far over 100%.
      pay = random_paycheck(edit rng, scale, if i < 20 { 200_000 } else { million })
      expect_plain_answers(pay)
    }
  }
}

test "with limits, every line agrees with the plain payroll" (seed: u32) {
  var rng = random.new(seed)
  for scale in scales {
    for i in 0..40 {
      expect_plain_answers(random_limited(edit rng, scale, if i < 20 { 200_000 } else { million }))
    }
  }
}

fn expect_plain_answers(pay: Paycheck) {
  statement = calculate(pay)
  deducted = plain_deductions(pay, statement.disposable)
  expect withheld(statement.deductions) == deducted
  expect withheld(statement.taxes) == plain_taxes(pay, deducted)
  for at, wages in statement.taxable_wages { expect wages == plain_wages(pay, at, deducted) }
  for at in 0..pay.limits.size {
    expect statement.limit_totals[at] == held_by(pay, at).sum(i => deducted[i])
  }

  for i, line in statement.deductions {
    expect line.due == plain_due(pay, statement.disposable, i)
    expect line.withheld + line.shortfall
      == max(after_annual_room(pay, statement.disposable, i), pay.deductions[i].arrears)
  }

  // The disposable pay is exactly what the taxes leave, or else they wouldn't leave a cent more.
  next = statement.disposable + 1
  expect statement.disposable == plain_after_tax(pay, statement.disposable)
    or plain_after_tax(pay, next) < next
}

test "nothing falls short if the paycheck would cover it all when worked straight through" (
  seed: u32,
) {
  var rng = random.new(seed)
  for scale in scales {
    for _ in 0..20 {
      var pay = random_paycheck(edit rng, scale)
      for edit deduction in pay.deductions {
        deduction = Deduction {
          amount: :fixed(rng.below(scale / 3)),
          before_taxes: deduction.before_taxes,
        }
      }

      in_full = pay.deductions.map(deduction => plain_amount(deduction.amount, 0, 0))
      if in_full.sum() > pay.gross() { continue }
      take_home = pay.gross() - in_full.sum() - plain_taxes(pay, in_full).sum()
      if take_home < 0 { continue }

      // There isn't a cent to spare.
      pay.protection = Protection { minimum: take_home }
      statement = calculate(pay)
      expect withheld(statement.deductions) == in_full
      expect statement.take_home == take_home
    }
  }
}
