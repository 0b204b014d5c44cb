// Works backward from a promised sum to the bonus that leaves it.

part proofs/finding

import ./money { Cents, max_cents }
import ./paycheck { Paycheck, Statement }
import ./rules
import ./search/bends { close_at_bend }
import ./search/gaps { close_gap, passes_over, walk_back }
import ./search/walks { close_on_stretch }
import ./stretch

// What a promised sum is compared with.
pub type Promise =
  // How much more the paycheck leaves after tax than it would without the bonus.
  | more_after_tax
  // The whole paycheck's take-home pay, after deductions too.
  | take_home

// What a round bonus is a whole number of, in cents.
pub type Step = Int where 1 <= it <= max_cents

pub data Bonus {
  // What to add to the paycheck's `bonus`.
  amount: Cents,
  // How far past the promise that goes. Unless the paycheck was past it already, that's 0 or a few
  // cents of rounding. But where a pre-tax deduction lowers taxes whose rates add up to near 100%
  // or more, one more cent can pay for far more of it, and the tax that it saves can be any amount.
  // Limits can multiply the rounding too, and a round bonus adds whatever its extra pay leaves. So
  // look at this before you pay.
  excess: Size,
  // The paycheck with the bonus added.
  statement: Statement,
}

pub fn find(pay: Paycheck, promise: Promise, promised: Cents) -> Bonus? {
  claim never panics
  claim if result is some(found) {
    pay.gross() + found.amount <= max_cents
      and found.statement == with_bonus(pay, found.amount).settle()
      and rules.delivered(promise, pay.settle(), found.statement) == promised + found.excess
  }

  spec too_small = if result is some(found) { found.amount - 1 } else { max_cents - pay.gross() }
  claim if too_small >= 0 {
    rules.delivered(promise, pay.settle(), with_bonus(pay, too_small).settle()) < promised
  }

  claim every modest: Cents {
    if rules.stays_kept(pay, promise, promised, modest) {
      result is some(found) and found.amount <= modest
    }
  }

  target = promise.target(pay, promised)
  most = max_cents - pay.gross()
  answer = close_gap(most, guess => {
    prove guess <= most
    gap(pay, promise, target, guess)
  })

  prove every modest: Cents {
    if rules.stays_kept(pay, promise, promised, modest) {
      answer is some(found) and found <= modest
    }
  } by {
    a_kept_promise_leaves_no_gap(pay, promise, promised, target, modest)
    prove not passes_over(answer, modest, rules.reach(pay, promised, modest))
  }

  amount = try (at_peak(pay, promise, target, 0, 1, answer else most) else answer)
  statement = with_bonus(pay, amount).settle()
  Bonus { amount, excess: promise.measure(statement) - target, statement }
}

pub fn find_round(pay: Paycheck, promise: Promise, promised: Cents, step: Step) -> Bonus? {
  claim never panics
  claim if result is some(found) {
    found.amount % step == 0
      and pay.gross() + found.amount <= max_cents
      and found.statement == with_bonus(pay, found.amount).settle()
      and rules.delivered(promise, pay.settle(), found.statement) == promised + found.excess
  }

  claim match find(pay, promise, promised) {
    some(least) => rules.is_rounded_up(pay, promise, promised, step, least.amount, result)
    none => result is none
  }

  unrounded = try find(pay, promise, promised)
  target = promise.target(pay, promised)
  amount = try at_round_sum(pay, promise, target, unrounded.amount, step)
  statement = with_bonus(pay, amount).settle()
  prove every n in 0..=max_cents - pay.gross() {
    rules.falls_short(pay, promise, promised, n) == (gap(pay, promise, target, n) > 0)
  }

  Bonus { amount, excess: promise.measure(statement) - target, statement }
}

// Looks for a whole number of steps, from `least` on, that meets the target.
fn at_round_sum(pay: Paycheck, promise: Promise, target: Size, least: Cents, step: Step) -> Cents? {
  spec rounded = least.ceil_div(step) * step
  spec most = max_cents - pay.gross()
  claim never panics
  claim if rounded <= most and gap(pay, promise, target, rounded) <= 0 { result == rounded }
  claim if result is none {
    rounded > most or gap(pay, promise, target, most - most % step) > 0
  }

  claim if result is some(found) {
    rounded <= found <= most and found % step == 0 and gap(pay, promise, target, found) <= 0
  }

  claim if result is some(found) and found > rounded {
    found >= step and gap(pay, promise, target, found - step) > 0
  }

  first = least.ceil_div(step) * step
  room = max_cents - pay.gross() - first
  if room < 0 { return none }
  if gap(pay, promise, target, first) <= 0 { return first }

  // More pay has left less. There may be too many larger sums to try each in turn.
  most_steps = room / step
  answer = close_gap(most_steps, steps => {
    prove steps <= most_steps
    gap_in_steps(pay, promise, target, first + steps * step, step)
  })

  further = try (at_peak(pay, promise, target, first, step, answer else most_steps) else answer)
  prove if further > 0 { first <= first + (further - 1) * step <= most }
  prove if further > 0 { gap(pay, promise, target, first + (further - 1) * step) > 0 }

  first + further * step
}

// Returns how many steps it takes to cover the gap at this bonus.
fn gap_in_steps(pay: Paycheck, promise: Promise, target: Size, amount: Cents, step: Step) -> Int {
  require pay.gross() + amount <= max_cents
  claim never panics
  claim (result > 0) == (gap(pay, promise, target, amount) > 0)

  gap(pay, promise, target, amount).ceil_div(step)
}

// Looks among the bonuses that are fewer than `end` steps past `first`, for one that meets the
// target on the way up to a peak in pay. Returns how many steps past `first` it is.
fn at_peak(
  pay: Paycheck,
  promise: Promise,
  target: Size,
  first: Cents,
  step: Step,
  end: Cents,
) -> Cents? {
  require pay.gross() + first + end * step <= max_cents
  claim never panics
  claim if result is some(found) {
    found < end
      and gap(pay, promise, target, first + found * step) <= 0
      and (found == 0 or gap(pay, promise, target, first + (found - 1) * step) > 0)
  }

  // A limit can make pay peak whatever the rates are, as it does where pay passes a floor.
  if limits_matter(pay, promise) {
    return on_any_stretch(pay, promise, target, first, step, end, 0)
  }

  if not pay.can_peak() { return none }

  found = at_tax_bend(pay, promise, target, first, step, end)
  if not pay.can_turn_wages() or pay.saves_nearly_all() { return found }

  // That misses any bracket that the wages leave and come back to. Its answer stands unless a bonus
  // there beats the promise by more than rounding (NOTES.md).
  rounding = pay.taxes.size + pay.deductions.size
  ample =
    on_any_stretch(pay, promise, target, first, step, found else end, rounding) else return found
  walk_back(-1, ample, steps => gap(pay, promise, target, first + steps * step))
}

// As `at_peak`, for a bonus that beats the target by `margin`. This tries every kind of bend.
fn on_any_stretch(
  pay: Paycheck,
  promise: Promise,
  target: Size,
  first: Cents,
  step: Step,
  end: Cents,
  margin: Int,
) -> Cents? {
  require pay.gross() + first + end * step <= max_cents and 0 <= margin <= 1 << 57
  claim never panics
  claim if result is some(found) {
    found < end
      and gap(pay, promise, target, first + found * step) + margin <= 0
      and (found == 0 or gap(pay, promise, target, first + (found - 1) * step) + margin > 0)
  }

  close_on_stretch(
    end,
    steps => stretch.of_paycheck(with_bonus(pay, first + steps * step)),
    steps => gap(pay, promise, target, first + steps * step) + margin,
    is_coarse: step > 1,
  )
}

// As `at_peak`, but this only tries where the tax on the next cent changes, which is quicker.
fn at_tax_bend(
  pay: Paycheck,
  promise: Promise,
  target: Size,
  first: Cents,
  step: Step,
  end: Cents,
) -> Cents? {
  require pay.gross() + first + end * step <= max_cents
  claim never panics
  claim if result is some(found) {
    found < end
      and gap(pay, promise, target, first + found * step) <= 0
      and (found == 0 or gap(pay, promise, target, first + (found - 1) * step) > 0)
  }

  // Pay can peak where a tax changes its rate.
  found = close_at_bend(
    end,
    steps => stretch.of_tables(pay, with_bonus(pay, first + steps * step).settle().taxable_wages),
    steps => gap(pay, promise, target, first + steps * step),
    is_coarse: step > 1,
  )

  // It can also peak where a pre-tax deduction moves on from regular pay to the bonus.
  close_at_bend(
    found else end,
    steps => stretch.of_bonus_parts(pay, with_bonus(pay, first + steps * step).settle().deductions),
    steps => gap(pay, promise, target, first + steps * step),
    is_coarse: step > 1,
  ) else found
}

// Whether a limit can change what a bonus does toward this promise.
fn limits_matter(pay: Paycheck, promise: Promise) -> Bool {
  has_pre_tax = pay.deductions.any(deduction => not deduction.before_taxes.is_empty())
  pay.deductions.any(deduction => deduction.held_by is not none)
    and (promise is :take_home or has_pre_tax)
}

// Returns how far the paycheck falls short of the target with this bonus.
fn gap(pay: Paycheck, promise: Promise, target: Size, amount: Cents) -> Int {
  require pay.gross() + amount <= max_cents

  target - promise.measure(with_bonus(pay, amount).settle())
}

pub fn with_bonus(pay: Paycheck, amount: Cents) -> Paycheck {
  require pay.gross() + amount <= max_cents
  claim result.bonus == pay.bonus + amount and Paycheck { ..result, bonus: pay.bonus } == pay

  Paycheck { ..pay, bonus: pay.bonus + amount }
}

// Returns what a paycheck has to measure, with its bonus, to keep this promise.
fn Promise.target(self, pay: Paycheck, promised: Cents) -> Size {
  match self {
    :more_after_tax => @measure(pay.settle()) + promised
    :take_home => promised
  }
}

fn Promise.measure(self, statement: Statement) -> Int {
  claim -max_cents <= result <= max_cents

  match self {
    :more_after_tax => statement.gross - statement.total_tax
    :take_home => statement.take_home
  }
}
