// Compares the library with a slow, plain payroll that shares none of its arithmetic.

import random
import ./bonus { Promise, with_bonus }
import ./deduction { Amount, Deduction }
import ./generators {
  add_peak, below_its_floors, down_a_long_table, down_and_back_up, random_limited, random_paycheck,
  saving_too_much, scales, sometimes, taxed_too_much, to_and_fro_across_a_cap,
}
import ./limit { Limit }
import ./money { Cents }
import ./netpay { calculate, find_bonus, find_round_bonus }
import ./paycheck { Paycheck, Protection }
import ./samples { flat_tax, held_by, plain_delivery, positions, rounding, withheld }
import ./search/bisection { bisect }
import ./tax { Bracket, Method, Tax }

const million = 1_000_000

// Pays one priority after another, and hands out odd cents one at a time.
fn plain_sharing(available: Int, priorities: [u32], dues: [Int]) -> List<Int> {
  var paid = List.filled(dues.size, 0), left = available
  for priority in Set.of(priorities).keys().sorted() {
    members = List.filled_by(dues.size, i => Int(i)).filter(i => priorities[i] == priority)
    wanted = members.sum(i => dues[i])
    if wanted == 0 { continue }
    pot = min(left, wanted)
    for i in members { paid[i] = pot * dues[i] / wanted }
    while members.sum(i => paid[i]) < pot {
      neediest = members.min_by(i => paid[i] * wanted - pot * dues[i]) else panic("no members")
      paid[neediest] += 1
    }

    left -= pot
  }

  paid
}

fn plain_amount(amount: Amount, gross: Int, disposable: Int) -> Int {
  match amount {
    :fixed(cents) => cents
    :of_gross(rate) => nearest(gross * rate, million)
    :of_disposable(rate) => disposable * rate / million
  }
}

fn nearest(n: Int, divisor: Int) -> Int { (2 * n + divisor) / (2 * divisor) }

// Returns a held deduction's share of a room, given what each that its limit holds would take.
fn plain_share(pay: Paycheck, i: Int, room: Int, before: fn(Int) -> Int) -> Int {
  held = positions(pay).filter(k => pay.deductions[k].held_by == pay.deductions[i].held_by)
  shares = plain_sharing(max(room, 0), held.map(k => pay.deductions[k].priority), held.map(before))
  shares[held.find(i) else panic("it's one of them")]
}

fn after_own_annual_cap(pay: Paycheck, disposable: Int, i: Int) -> Int {
  deduction = pay.deductions[i]
  asked = deduction.arrears + plain_amount(deduction.amount, pay.regular + pay.bonus, disposable)
  cap = deduction.annual_cap else return asked
  max(min(asked, cap - deduction.withheld_to_date), 0)
}

fn after_annual_room(pay: Paycheck, disposable: Int, i: Int) -> Int {
  at = pay.deductions[i].held_by else return after_own_annual_cap(pay, disposable, i)
  cap = pay.limits[at].annual_cap else return after_own_annual_cap(pay, disposable, i)
  room = cap - pay.limits[at].withheld_to_date
  plain_share(pay, i, room, k => after_own_annual_cap(pay, disposable, k))
}

fn after_own_paycheck_cap(pay: Paycheck, disposable: Int, i: Int) -> Int {
  left = after_annual_room(pay, disposable, i)
  cap = pay.deductions[i].paycheck_cap else return left
  min(left, plain_amount(cap, pay.regular + pay.bonus, disposable))
}

fn plain_due(pay: Paycheck, disposable: Int, i: Int) -> Int {
  at = pay.deductions[i].held_by else return after_own_paycheck_cap(pay, disposable, i)
  var bounds = List<Int>()
  if pay.limits[at].floor is some(floor) { bounds.push(disposable - floor) }
  if pay.limits[at].paycheck_cap is some(cap) {
    bounds.push(plain_amount(cap, pay.regular + pay.bonus, disposable))
  }

  var room = bounds.min() else return after_own_paycheck_cap(pay, disposable, i)
  for k, other in pay.deductions {
    if other.counted_toward.has(at) { room -= plain_due(pay, disposable, k) }
  }

  plain_share(pay, i, room, k => after_own_paycheck_cap(pay, disposable, k))
}

fn plain_deductions(pay: Paycheck, disposable: Int) -> List<Int> {
  dues = positions(pay).map(i => plain_due(pay, disposable, i))
  by_share = disposable * (million - pay.protection.of_disposable) / million
  available = max(min(by_share, disposable - pay.protection.minimum), 0)
  plain_sharing(available, pay.deductions.map(deduction => deduction.priority), dues)
}

fn plain_wages(pay: Paycheck, at: Size, deducted: [Int]) -> Int {
  var regular: Int = pay.regular, bonus: Int = pay.bonus
  for i, deduction in pay.deductions {
    if not deduction.before_taxes.has(at) { continue }
    without_bonus = match deduction.amount {
      :of_gross(_) => deduction.arrears + plain_amount(deduction.amount, pay.regular, 0)
      else => deducted[i]
    }

    regular -= min(deducted[i], without_bonus)
    bonus -= max(deducted[i] - without_bonus, 0)
  }

  if regular < 0 { (regular, bonus) = (0, regular + bonus) }
  if bonus < 0 { (regular, bonus) = (regular + bonus, 0) }
  match pay.taxes[at].base {
    :all_pay => regular + bonus
    :regular_pay => regular
    :bonus_pay => bonus
  }
}

// In millionths of a cent.
fn plain_yearly_tax(brackets: [Bracket], wages: Int) -> Int {
  var total = 0
  for i, bracket in brackets {
    top = if i + 1 < brackets.size { min(wages, brackets[i + 1].over) } else { wages }
    total += max(top - bracket.over, 0) * bracket.rate
  }

  total
}

fn plain_taxes(pay: Paycheck, deducted: [Int]) -> List<Int> {
  dues = List.filled_by(pay.taxes.size, at => {
    tax = pay.taxes[at]
    wages = plain_wages(pay, at, deducted)
    periods = pay.periods_per_year
    tax.arrears + match tax.method {
      :annualized => nearest(plain_yearly_tax(tax.brackets, wages * periods), periods * million)
      :cumulative => nearest(plain_yearly_tax(tax.brackets, tax.wages_to_date + wages), million)
        - nearest(plain_yearly_tax(tax.brackets, tax.wages_to_date), million)
    }
  })

  plain_sharing(pay.regular + pay.bonus, pay.taxes.map(tax => tax.priority), dues)
}

fn plain_after_tax(pay: Paycheck, disposable: Int) -> Int {
  pay.regular + pay.bonus - plain_taxes(pay, plain_deductions(pay, disposable)).sum()
}

test "every line agrees with the plain payroll" (seed: u32) {
  var rng = random.new(seed)
  for scale in scales {
    for i in 0..40 {
      // Half of them have rates that can add up to far over 100%.
      pay = random_paycheck(edit rng, scale, if i < 20 { 200_000 } else { million })
      expect_plain_answers(pay)
    }
  }
}

test "with limits, every line agrees with the plain payroll" (seed: u32) {
  var rng = random.new(seed)
  for scale in scales {
    for i in 0..40 {
      expect_plain_answers(random_limited(edit rng, scale, if i < 20 { 200_000 } else { million }))
    }
  }
}

fn expect_plain_answers(pay: Paycheck) {
  statement = calculate(pay)
  deducted = plain_deductions(pay, statement.disposable)
  expect withheld(statement.deductions) == deducted
  expect withheld(statement.taxes) == plain_taxes(pay, deducted)
  for at, wages in statement.taxable_wages { expect wages == plain_wages(pay, at, deducted) }
  for at in 0..pay.limits.size {
    expect statement.limit_totals[at] == held_by(pay, at).sum(i => deducted[i])
  }

  for i, line in statement.deductions {
    expect line.due == plain_due(pay, statement.disposable, i)
    expect line.withheld + line.shortfall
      == max(after_annual_room(pay, statement.disposable, i), pay.deductions[i].arrears)
  }

  // The disposable pay is exactly what the taxes leave, or else they wouldn't leave a cent more.
  next = statement.disposable + 1
  expect statement.disposable == plain_after_tax(pay, statement.disposable)
    or plain_after_tax(pay, next) < next
}

test "the taxes wouldn't leave any higher disposable pay, with more than rounding to spare" (
  seed: u32,
) {
  var rng = random.new(seed)
  for top_rate in [200_000, million] {
    for pay in [random_paycheck(edit rng, 400, top_rate), random_limited(edit rng, 400, top_rate)] {
      for higher in calculate(pay).disposable + 1..=pay.gross() {
        expect plain_after_tax(pay, higher) < higher + rounding(pay)
      }
    }
  }
}

test "where taxes are close to 100%, a benefit still gets all that the protected pay allows" (
  seed: u32,
) {
  var rng = random.new(seed), brackets: List<Bracket> = [Bracket { over: 0, rate: 500_000 }]
  for _ in 0..4 {
    over = brackets[brackets.size - 1].over + 1 + rng.below([500_00, 10_000_00][rng.below(2)])
    brackets.push(Bracket { over, rate: rng.below(million) })
  }

  var pay = Paycheck {
    regular: 50_000_00,
    periods_per_year: 1,
    taxes: [
      Tax { method: Method.all[rng.below(2)], brackets },
      flat_tax(500_000 - rng.below(20_000)),
    ],
    deductions: [Deduction { amount: :fixed(50_000_00), before_taxes: [0, 1] }],
  }

  // Protects what some wages are known to leave, less rounding.
  for bracket in brackets {
    wages = max(bracket.over - rng.below(10_00), 0)
    left = wages - plain_taxes(pay, [pay.regular - wages]).sum()
    if left < rounding(pay) { continue }
    pay.protection.minimum = left - rounding(pay)
    expect calculate(pay).deductions[0].withheld >= pay.regular - wages
  }
}

// Whether the top rates, and all the shares of pay, come to at most 100%.
fn has_room_for_a_bonus(pay: Paycheck) -> Bool {
  taxes = pay.taxes.sum(tax => tax.brackets.map(bracket => Int(bracket.rate)).max() else 0)
  shares = pay.deductions.sum(
    deduction => max(share_in(deduction.amount), share_in(deduction.paycheck_cap else :fixed(0)))
  )
  taxes + shares <= million
}

fn share_in(amount: Amount) -> Int {
  match amount {
    :fixed(_) => 0
    :of_gross(rate) | :of_disposable(rate) => rate
  }
}

// The claims leave out the tax that pre-tax deductions save, so this tries every bonus in turn.
test "with pre-tax deductions, a bonus is within rounding of the smallest and of its promise" (
  seed: u32,
) {
  var rng = random.new(seed), pay = random_paycheck(edit rng, 400)
  while not has_room_for_a_bonus(pay) or pay.deductions.all(each => each.before_taxes.is_empty()) {
    pay = random_paycheck(edit rng, 400)
  }

  for promise in Promise.all {
    deliveries = List.filled_by(800, amount => plain_delivery(pay, promise, amount))
    for _ in 0..10 {
      promised = max(deliveries[rng.below(deliveries.size)] - rounding(pay), 0)
      bonus = find_bonus(pay, promise, promised) else panic("one of those bonuses would do")
      expect deliveries.first_items(bonus.amount).all(left => left < promised + rounding(pay))
      expect bonus.amount == 0 or bonus.excess <= rounding(pay)
    }
  }
}

// Some bonuses that do clearly more toward a promise than the ones tried on either side of them.
fn peaks(pay: Paycheck, promise: Promise, spacing: Cents) -> List<Int> {
  left = List.filled_by(30, i => plain_delivery(pay, promise, i * spacing))
  List
    .filled_by(28, i => i + 1)
    .filter(i => left[i] > max(left[i - 1], left[i + 1]) + 2 * rounding(pay))
    .map(i => i * spacing)
}

// Promises what each peak leaves, less rounding, and returns how many peaks there were.
fn try_peaks(edit rng: random.Rng, pay: Paycheck, promise: Promise) -> Size {
  bonuses = peaks(pay, promise, 100_00 + rng.below(1_000_00))
  for known in bonuses {
    promised = max(plain_delivery(pay, promise, known) - rounding(pay), 0)
    expect find_bonus(pay, promise, promised) is some(bonus) and bonus.amount <= known

    // Protected pay can hide all but the tip of a peak.
    if promise is :take_home {
      minimum = max(pay.protection.minimum, promised - 1 - rng.below(10_00))
      hidden = Paycheck { ..pay, protection: Protection { ..pay.protection, minimum } }
      expect find_bonus(hidden, promise, promised) is some(bonus) and bonus.amount <= known
    }
  }

  bonuses.size
}

test "where deductions make the take-home pay peak, a bonus at the peak isn't passed over" (
  seed: u32,
) {
  var rng = random.new(seed), tried = 0
  while tried == 0 {
    pay = saving_too_much(edit rng)
    tried += try_peaks(edit rng, pay, :take_home)
  }
}

test "where taxes make the pay peak, a bonus at the peak isn't passed over" (seed: u32) {
  var rng = random.new(seed), tried = 0
  while tried == 0 {
    pay = taxed_too_much(edit rng)
    for promise in Promise.all { tried += try_peaks(edit rng, pay, promise) }
  }
}

test "where limits make the take-home pay peak, a bonus at the peak isn't passed over" (seed: u32) {
  var rng = random.new(seed), tried = 0
  while tried == 0 {
    pay = below_its_floors(edit rng)
    tried += try_peaks(edit rng, pay, :take_home)
  }
}

test "with limits, no smaller bonus beats either promise by more than rounding" (seed: u32) {
  var rng = random.new(seed)
  pay = random_limited(edit rng, 400)
  for promise in Promise.all {
    deliveries = List.filled_by(800, amount => plain_delivery(pay, promise, amount))
    for _ in 0..10 {
      promised = max(deliveries[rng.below(deliveries.size)] - rounding(pay), 0)
      bonus = find_bonus(pay, promise, promised) else panic("one of those bonuses would do")
      expect deliveries.first_items(bonus.amount).all(left => left < promised + rounding(pay))
    }
  }
}

// Tries each round sum in turn from the found bonus on, given what each amount delivers.
fn try_round_sums(pay: Paycheck, promise: Promise, promised: Cents, step: Int, deliveries: [Int]) {
  answer = find_round_bonus(pay, promise, promised, step)
  unrounded = find_bonus(pay, promise, promised)
  if step == 1 or unrounded is none { expect answer == unrounded }
  least = unrounded?.amount else return
  sums = List.filled_by(deliveries.size, n => Int(n)).filter(n => n >= least and n % step == 0)
  first = sums.first_where(amount => deliveries[amount] >= promised) else return

  bonus = answer else panic("one of those round sums would do")
  expect (bonus.amount, bonus.excess) == (first, deliveries[first] - promised)
  expect bonus.statement == calculate(with_bonus(pay, first))
}

test "a round bonus is the first round sum from the found bonus on that keeps the promise" (
  seed: u32,
) {
  var rng = random.new(seed)
  pay = if rng.below(2) == 0 {
    random_paycheck(edit rng, 400)
  } else {
    random_limited(edit rng, 400)
  }

  for promise in Promise.all {
    deliveries = List.filled_by(400, amount => plain_delivery(pay, promise, amount))
    for step in [1, 2, 3, 5, 1 + rng.below(100)] {
      // If rounding some bonus up would leave less, this promises what that bonus leaves.
      amounts = List.filled_by(300, _ => rng.below(300))
      aim = amounts.first_where(n => deliveries[n.round_up(step)] < deliveries[n]) else amounts[0]
      try_round_sums(pay, promise, max(deliveries[aim], 0), step, deliveries)
    }
  }
}

test "a round bonus that misses one peak isn't paid past a later one, whatever the step" (
  seed: u32,
) {
  var rng = random.new(seed), tried = 0
  while tried < 5 {
    by_floor = rng.below(2) == 0
    promise = if by_floor { Promise.take_home } else { Promise.all[rng.below(2)] }
    step = 2 + rng.below([10, 1_00, 100_00][rng.below(3)])
    var pay = random_paycheck(edit rng, 400_000)
    pay.deductions.push(Deduction { amount: :of_gross(1 + rng.below(50_000)) })

    // The promise is what the first peak leaves.
    tip = rng.below(1_000_00)
    add_peak(edit rng, edit pay, tip, by_floor)
    promised = max(plain_delivery(pay, promise, tip), 0)
    ample = promised + rounding(pay) + 2 + rng.below([10, 10_00][rng.below(2)])

    // The second is at a round sum that beats it by more than rounding, but not by much.
    low = tip / step + 1
    known = step * bisect(low, low + 1_000_000_00 / step, steps => {
      plain_delivery(pay, promise, steps * step) >= ample
    })

    add_peak(edit rng, edit pay, known, by_floor)
    least = find_bonus(pay, promise, promised)?.amount else continue
    if least > known or plain_delivery(pay, promise, known) < promised + rounding(pay) { continue }
    expect find_round_bonus(pay, promise, promised, step) is some(bonus) and bonus.amount <= known
    if plain_delivery(pay, promise, least.round_up(step)) < promised { tried += 1 }
  }
}

test "a round bonus isn't paid past a later peak, where the wages fall through many brackets" {
  var rng = random.new(each(0..60))
  pay = down_a_long_table(edit rng)
  step = 20_00
  deliveries = List.filled_by(1_000, steps => plain_delivery(pay, :take_home, steps * step))

  // This promises what each early peak leaves, if it's between two round sums.
  for at in 0..300 {
    if deliveries[..at + 2].any(left => left > deliveries[at]) { continue }
    around = List.filled_by(40, dollars => max(at * step + (dollars - 20) * 1_00, 0))
    promised = around.map(amount => plain_delivery(pay, :take_home, amount)).max() else 0
    least = find_bonus(pay, :take_home, promised)?.amount else continue
    first = min(least.ceil_div(step), deliveries.size)
    further = deliveries[first..].find_where(left => left >= promised + rounding(pay)) else continue
    expect find_round_bonus(pay, :take_home, promised, step) is some(bonus)
      and bonus.amount <= (first + further) * step
  }
}

// Promises what the last few peaks to set a record take home, less rounding. Neither a bonus nor a
// round one may then be larger than that peak's. Returns how many peaks it tried.
fn try_record_peaks(pay: Paycheck, spacing: Cents) -> Size {
  left = List.filled_by(1_000, i => plain_delivery(pay, :take_home, i * spacing))
  var records = List<Int>(), best = 0
  for i in 0..left.size - 1 {
    if left[i] > max(best, left[i + 1]) { records.push(i) }
    best = max(best, left[i])
  }

  tried = records.last_items(4)
  for i in tried {
    promised = max(left[i] - rounding(pay), 0)
    expect find_bonus(pay, :take_home, promised) is some(bonus) and bonus.amount <= i * spacing
    expect find_round_bonus(pay, :take_home, promised, spacing) is some(round)
      and round.amount <= i * spacing
  }

  tried.size
}

test "no peak is passed over, however many brackets the wages fall through" {
  var rng = random.new(each(0..30)), pay = down_a_long_table(edit rng)
  pay.limits[0] = match rng.below(4) {
    0 => Limit {}
    1 => Limit { annual_cap: Cents(9_000_00 + rng.below(5_000_00)) }
    2 => Limit { paycheck_cap: :of_disposable(495_000 + rng.below(10_000)) }
    else => Limit { floor: Cents(rng.below(7_000_00)) }
  }

  expect try_record_peaks(pay, 10_00) > 0
}

test "no peak is passed over where the wages fall and then rise again" {
  var rng = random.new(each(0..30))
  expect try_record_peaks(down_and_back_up(edit rng), 10_00) > 0
}

test "with no limit, no peak is passed over where a tax or a lack of money shrinks the plan" {
  var rng = random.new(each(0..30)), pay = down_and_back_up(edit rng)
  pay.limits.clear()
  pay.deductions[0].held_by = none
  if each(false, true) {
    // The band now leaves a little of each dollar, but less than the savings take ahead of the
    // plan.
    pay.taxes[2].brackets[0].rate = 400_000 + rng.below(150_000)
    pay.deductions[0].priority = 1
    at_band = plain_delivery(pay, :take_home, pay.taxes[2].brackets[0].over)
    pay.protection.minimum = at_band - 10_00 - rng.below(50_00)
  }

  expect try_record_peaks(pay, 10_00) > 0
}

test "no peak is passed over where rising wages make a limit bite and let go at each bracket" {
  var rng = random.new(each(0..12))
  expect try_record_peaks(to_and_fro_across_a_cap(edit rng), 10_00) > 0
}

test "nothing falls short if the paycheck would cover it all when worked straight through" (
  seed: u32,
) {
  var rng = random.new(seed)
  for scale in scales {
    for _ in 0..20 {
      var pay = random_paycheck(edit rng, scale)
      for edit deduction in pay.deductions {
        deduction = Deduction {
          amount: :fixed(rng.below(scale / 3)),
          before_taxes: deduction.before_taxes,
        }
      }

      in_full = pay.deductions.map(deduction => plain_amount(deduction.amount, 0, 0))
      if in_full.sum() > pay.gross() { continue }
      take_home = pay.gross() - in_full.sum() - plain_taxes(pay, in_full).sum()
      if take_home < 0 { continue }

      // There isn't a cent to spare.
      pay.protection = Protection { minimum: take_home }
      statement = calculate(pay)
      expect withheld(statement.deductions) == in_full
      expect statement.take_home == take_home
    }
  }
}

test "over a year, no cap is passed, and all that was charged is withheld or still owed" (
  seed: u32,
) {
  var rng = random.new(seed), pay = random_paycheck(edit rng, 400_000)
  for edit deduction in pay.deductions {
    deduction = Deduction {
      ..deduction,
      amount: :fixed(rng.below(100_000)),
      withheld_to_date: 0,
      arrears: 0,
    }
  }

  for _ in 0..26 {
    pay.regular = sometimes(edit rng, 400_000)
    statement = calculate(pay)
    for i, line in statement.deductions {
      pay.deductions[i].withheld_to_date += line.withheld
      pay.deductions[i].arrears = line.shortfall
    }
  }

  for deduction in pay.deductions {
    charged = 26 * plain_amount(deduction.amount, 0, 0)
    expect deduction.withheld_to_date + deduction.arrears
      == min(charged, deduction.annual_cap else charged)
  }
}

test "over a year, no limit's annual cap is passed, and nothing is dropped until it's reached" (
  seed: u32,
) {
  var rng = random.new(seed), pay = random_limited(edit rng, 400_000)
  for edit limit in pay.limits {
    limit = Limit { ..limit, annual_cap: Cents(rng.below(4_000_000)), withheld_to_date: 0 }
  }

  for edit deduction in pay.deductions {
    amount = Amount.fixed(rng.below(100_000))
    deduction = Deduction { ..deduction, amount, annual_cap: none, withheld_to_date: 0, arrears: 0 }
  }

  for _ in 0..26 {
    pay.regular = sometimes(edit rng, 400_000)
    statement = calculate(pay)
    for at, total in statement.limit_totals { pay.limits[at].withheld_to_date += total }
    for i, line in statement.deductions {
      pay.deductions[i].withheld_to_date += line.withheld
      pay.deductions[i].arrears = line.shortfall
    }
  }

  for at, limit in pay.limits {
    cap = limit.annual_cap else panic("each was given one")
    held = held_by(pay, at).map(i => pay.deductions[i])
    paid = held.sum(deduction => Int(deduction.withheld_to_date))
    charged = held.sum(deduction => 26 * plain_amount(deduction.amount, 0, 0))
    expect paid == limit.withheld_to_date and paid <= cap
    expect min(charged, cap) <= paid + held.sum(deduction => Int(deduction.arrears)) <= charged
  }
}
