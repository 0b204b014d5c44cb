// Tests the searches for a bonus on random paychecks, against trying other bonuses in turn.

import random
import ./bonus { Bonus, Promise, with_bonus }
import ./deduction { Amount, Deduction }
import ./generators {
  add_peak, below_its_floors, down_a_long_table, down_and_back_up, random_limited, random_paycheck,
  saving_too_much, taxed_too_much, to_and_fro_across_a_cap,
}
import ./limit { Limit }
import ./money { Cents, whole_rate }
import ./netpay { calculate, find_bonus, find_round_bonus }
import ./paycheck { Paycheck, Protection }
import ./samples { plain_delivery, rounding }
import ./search/bisection { bisect }

// Whether the top rates, and all the shares of pay, come to at most 100%.
fn has_room_for_a_bonus(pay: Paycheck) -> Bool {
  taxes = pay.taxes.sum(tax => tax.brackets.map(bracket => Int(bracket.rate)).max() else 0)
  shares = pay.deductions.sum(
    deduction => max(share_in(deduction.amount), share_in(deduction.paycheck_cap else :fixed(0)))
  )
  taxes + shares <= whole_rate
}

fn share_in(amount: Amount) -> Int {
  match amount {
    :fixed(_) => 0
    :of_gross(rate) | :of_disposable(rate) => rate
  }
}

// Promises what some bonuses leave, less rounding, and tries every bonus below each one that's
// found. Returns those that were found.
fn try_every_bonus(edit rng: random.Rng, pay: Paycheck) -> List<Bonus> {
  var bonuses = List<Bonus>()
  for promise in Promise.all {
    deliveries = List.filled_by(800, amount => plain_delivery(pay, promise, amount))
    for _ in 0..10 {
      promised = max(deliveries[rng.below(deliveries.size)] - rounding(pay), 0)
      bonus = find_bonus(pay, promise, promised) else panic("one of those bonuses would do")
      expect deliveries.first_items(bonus.amount).all(left => left < promised + rounding(pay))
      bonuses.push(bonus)
    }
  }

  bonuses
}

// The claims leave out the tax that pre-tax deductions save.
test "with pre-tax deductions, a bonus is within rounding of the smallest and of its promise" (
  seed: u32,
) {
  var rng = random.new(seed), pay = random_paycheck(edit rng, 400)
  while not has_room_for_a_bonus(pay) or pay.deductions.all(each => each.before_taxes.is_empty()) {
    pay = random_paycheck(edit rng, 400)
  }

  for bonus in try_every_bonus(edit rng, pay) {
    expect bonus.amount == 0 or bonus.excess <= rounding(pay)
  }
}

test "with limits, no smaller bonus beats either promise by more than rounding" (seed: u32) {
  var rng = random.new(seed)
  pay = random_limited(edit rng, 400)
  _ = try_every_bonus(edit rng, pay)
}

// Tries each round sum in turn from the found bonus on, given what each amount delivers.
fn try_round_sums(pay: Paycheck, promise: Promise, promised: Cents, step: Int, deliveries: [Int]) {
  answer = find_round_bonus(pay, promise, promised, step)
  unrounded = find_bonus(pay, promise, promised)
  if step == 1 or unrounded is none { expect answer == unrounded }
  least = unrounded?.amount else return
  sums = List.filled_by(deliveries.size, n => Int(n)).filter(n => n >= least and n % step == 0)
  first = sums.first_where(amount => deliveries[amount] >= promised) else return

  bonus = answer else panic("one of those round sums would do")
  expect (bonus.amount, bonus.excess) == (first, deliveries[first] - promised)
  expect bonus.statement == calculate(with_bonus(pay, first))
}

test "a round bonus is the first round sum from the found bonus on that keeps the promise" (
  seed: u32,
) {
  var rng = random.new(seed)
  pay = if rng.below(2) == 0 {
    random_paycheck(edit rng, 400)
  } else {
    random_limited(edit rng, 400)
  }

  for promise in Promise.all {
    deliveries = List.filled_by(400, amount => plain_delivery(pay, promise, amount))
    for step in [1, 2, 3, 5, 1 + rng.below(100)] {
      // If rounding some bonus up would leave less, this promises what that bonus leaves.
      amounts = List.filled_by(300, _ => rng.below(300))
      aim = amounts.first_where(n => deliveries[n.round_up(step)] < deliveries[n]) else amounts[0]
      try_round_sums(pay, promise, max(deliveries[aim], 0), step, deliveries)
    }
  }
}

// Some bonuses that do clearly more toward a promise than the ones tried on either side of them.
fn peaks(pay: Paycheck, promise: Promise, spacing: Cents) -> List<Int> {
  left = List.filled_by(30, i => plain_delivery(pay, promise, i * spacing))
  List
    .filled_by(28, i => i + 1)
    .filter(i => left[i] > max(left[i - 1], left[i + 1]) + 2 * rounding(pay))
    .map(i => i * spacing)
}

// Promises what each peak leaves, less rounding, and returns how many peaks there were.
fn try_peaks(edit rng: random.Rng, pay: Paycheck, promise: Promise) -> Size {
  bonuses = peaks(pay, promise, 100_00 + rng.below(1_000_00))
  for known in bonuses {
    promised = max(plain_delivery(pay, promise, known) - rounding(pay), 0)
    expect find_bonus(pay, promise, promised) is some(bonus) and bonus.amount <= known

    // Protected pay can hide all but the tip of a peak.
    if promise is :take_home {
      minimum = max(pay.protection.minimum, promised - 1 - rng.below(10_00))
      hidden = Paycheck { ..pay, protection: Protection { ..pay.protection, minimum } }
      expect find_bonus(hidden, promise, promised) is some(bonus) and bonus.amount <= known
    }
  }

  bonuses.size
}

test "where deductions make the take-home pay peak, a bonus at the peak isn't passed over" (
  seed: u32,
) {
  var rng = random.new(seed), tried = 0
  while tried == 0 {
    pay = saving_too_much(edit rng)
    tried += try_peaks(edit rng, pay, :take_home)
  }
}

test "where taxes make the pay peak, a bonus at the peak isn't passed over" (seed: u32) {
  var rng = random.new(seed), tried = 0
  while tried == 0 {
    pay = taxed_too_much(edit rng)
    for promise in Promise.all { tried += try_peaks(edit rng, pay, promise) }
  }
}

test "where limits make the take-home pay peak, a bonus at the peak isn't passed over" (seed: u32) {
  var rng = random.new(seed), tried = 0
  while tried == 0 {
    pay = below_its_floors(edit rng)
    tried += try_peaks(edit rng, pay, :take_home)
  }
}

test "a round bonus that misses one peak isn't paid past a later one, whatever the step" (
  seed: u32,
) {
  var rng = random.new(seed), tried = 0
  while tried < 5 {
    by_floor = rng.below(2) == 0
    promise = if by_floor { Promise.take_home } else { Promise.all[rng.below(2)] }
    step = 2 + rng.below([10, 1_00, 100_00][rng.below(3)])
    var pay = random_paycheck(edit rng, 400_000)
    pay.deductions.push(Deduction { amount: :of_gross(1 + rng.below(50_000)) })

    // The promise is what the first peak leaves.
    tip = rng.below(1_000_00)
    add_peak(edit rng, edit pay, tip, by_floor)
    promised = max(plain_delivery(pay, promise, tip), 0)
    ample = promised + rounding(pay) + 2 + rng.below([10, 10_00][rng.below(2)])

    // The second is at a round sum that beats it by more than rounding, but not by much.
    low = tip / step + 1
    known = step * bisect(low, low + 1_000_000_00 / step, steps => {
      plain_delivery(pay, promise, steps * step) >= ample
    })

    add_peak(edit rng, edit pay, known, by_floor)
    least = find_bonus(pay, promise, promised)?.amount else continue
    if least > known or plain_delivery(pay, promise, known) < promised + rounding(pay) { continue }
    expect find_round_bonus(pay, promise, promised, step) is some(bonus) and bonus.amount <= known
    if plain_delivery(pay, promise, least.round_up(step)) < promised { tried += 1 }
  }
}

test "a round bonus isn't paid past a later peak, where the wages fall through many brackets" {
  var rng = random.new(each(0..60))
  pay = down_a_long_table(edit rng)
  step = 20_00
  deliveries = List.filled_by(1_000, steps => plain_delivery(pay, :take_home, steps * step))

  // This promises what each early peak leaves, if it's between two round sums.
  for at in 0..300 {
    if deliveries[..at + 2].any(left => left > deliveries[at]) { continue }
    around = List.filled_by(40, dollars => max(at * step + (dollars - 20) * 1_00, 0))
    promised = around.map(amount => plain_delivery(pay, :take_home, amount)).max() else 0
    least = find_bonus(pay, :take_home, promised)?.amount else continue
    first = min(least.ceil_div(step), deliveries.size)
    further = deliveries[first..].find_where(left => left >= promised + rounding(pay)) else continue
    expect find_round_bonus(pay, :take_home, promised, step) is some(bonus)
      and bonus.amount <= (first + further) * step
  }
}

// Promises what the last few peaks to set a record take home, less rounding. Neither a bonus nor a
// round one may then be larger than that peak's. Returns how many peaks it tried.
fn try_record_peaks(pay: Paycheck, spacing: Cents) -> Size {
  left = List.filled_by(1_000, i => plain_delivery(pay, :take_home, i * spacing))
  var records = List<Int>(), best = 0
  for i in 0..left.size - 1 {
    if left[i] > max(best, left[i + 1]) { records.push(i) }
    best = max(best, left[i])
  }

  tried = records.last_items(4)
  for i in tried {
    promised = max(left[i] - rounding(pay), 0)
    expect find_bonus(pay, :take_home, promised) is some(bonus) and bonus.amount <= i * spacing
    expect find_round_bonus(pay, :take_home, promised, spacing) is some(round)
      and round.amount <= i * spacing
  }

  tried.size
}

test "no peak is passed over, however many brackets the wages fall through" {
  var rng = random.new(each(0..30)), pay = down_a_long_table(edit rng)
  pay.limits[0] = match rng.below(4) {
    0 => Limit {}
    1 => Limit { annual_cap: Cents(9_000_00 + rng.below(5_000_00)) }
    2 => Limit { paycheck_cap: :of_disposable(495_000 + rng.below(10_000)) }
    else => Limit { floor: Cents(rng.below(7_000_00)) }
  }

  expect try_record_peaks(pay, 10_00) > 0
}

test "no peak is passed over where the wages fall and then rise again" {
  var rng = random.new(each(0..30))
  expect try_record_peaks(down_and_back_up(edit rng), 10_00) > 0
}

test "with no limit, no peak is passed over where a tax or a lack of money shrinks the plan" {
  var rng = random.new(each(0..30)), pay = down_and_back_up(edit rng)
  pay.limits.clear()
  pay.deductions[0].held_by = none
  if each(false, true) {
    // The band now leaves a little of each dollar, but less than the savings take ahead of the
    // plan.
    pay.taxes[2].brackets[0].rate = 400_000 + rng.below(150_000)
    pay.deductions[0].priority = 1
    at_band = plain_delivery(pay, :take_home, pay.taxes[2].brackets[0].over)
    pay.protection.minimum = at_band - 10_00 - rng.below(50_00)
  }

  expect try_record_peaks(pay, 10_00) > 0
}

test "no peak is passed over where rising wages make a limit bite and let go at each bracket" {
  var rng = random.new(each(0..12))
  expect try_record_peaks(to_and_fro_across_a_cap(edit rng), 10_00) > 0
}
