// Works backward from a promised sum to the bonus that leaves it.

part proofs/finding

import ./money { Cents, max_cents }
import ./paycheck { Paycheck, Statement }
import ./peaks
import ./rules
import ./run { Run }
import ./search/gaps { close_gap, passes_over, stays_closed }

// What a promised sum is compared with.
pub type Promise =
  // How much more the paycheck leaves after tax than it would without the bonus.
  | more_after_tax
  // The whole paycheck's take-home pay, after deductions too.
  | take_home

// What a round bonus is a whole number of, in cents.
pub type Step = Int where 1 <= it <= max_cents

pub data Bonus {
  // What to add to the paycheck's `bonus`.
  amount: Cents,
  // How far past the promise that goes. Unless the paycheck was past it already, that's 0 or a few
  // cents of rounding. But where a pre-tax deduction lowers taxes whose rates add up to near 100%
  // or more, one more cent can pay for far more of it, and the tax that it saves can be any amount.
  // Limits can multiply the rounding too, and a round bonus adds whatever its extra pay leaves. So
  // look at this before you pay.
  excess: Size,
  // The paycheck with the bonus added.
  statement: Statement,
}

pub fn find(pay: Paycheck, promise: Promise, promised: Cents) -> Bonus? {
  claim never panics
  claim if result is some(found) {
    pay.gross() + found.amount <= max_cents
      and found.statement == with_bonus(pay, found.amount).settle()
      and rules.delivered(promise, pay.settle(), found.statement) == promised + found.excess
  }

  spec too_small = if result is some(found) { found.amount - 1 } else { max_cents - pay.gross() }
  claim if too_small >= 0 {
    rules.delivered(promise, pay.settle(), with_bonus(pay, too_small).settle()) < promised
  }

  claim every modest: Cents {
    if rules.stays_kept(pay, promise, promised, modest) {
      result is some(found) and found.amount <= modest
    }
  }

  run = Run.in_cents(pay, promise, promised)
  answer = search(run)
  prove every modest: Cents {
    if rules.stays_kept(pay, promise, promised, modest) {
      answer is some(found) and found <= modest
    }
  } by {
    a_kept_promise_leaves_no_gap(run, promised, modest)
    prove not passes_over(answer, modest, rules.reach(pay, promised, modest))
  }

  bonus_at(run, try answer)
}

pub fn find_round(pay: Paycheck, promise: Promise, promised: Cents, step: Step) -> Bonus? {
  claim never panics
  claim if result is some(found) {
    found.amount % step == 0
      and pay.gross() + found.amount <= max_cents
      and found.statement == with_bonus(pay, found.amount).settle()
      and rules.delivered(promise, pay.settle(), found.statement) == promised + found.excess
  }

  claim match find(pay, promise, promised) {
    some(least) => rules.is_rounded_up(pay, promise, promised, step, least.amount, result)
    none => result is none
  }

  cents = Run.in_cents(pay, promise, promised)
  least = try search(cents)
  prove find(pay, promise, promised) is some(unrounded) and unrounded.amount == least

  first = least.ceil_div(step) * step
  if first > max_cents - pay.gross() { return none }

  // Rounding up nearly always keeps the promise. But more pay can leave less, and there may then be
  // too many larger sums to try each in turn.
  round = Run { ..cents, first, step }
  proof a_round_run_ends_at_the_largest_round_sum(round)
  proof a_gap_is_a_broken_promise(round, promised, 0)
  if round.gap(0) <= 0 { return bonus_at(round, 0) }

  proof a_gap_is_a_broken_promise(round, promised, round.most_steps())
  steps = try search(round)
  prove first <= first + (steps - 1) * step
  proof a_gap_is_a_broken_promise(round, promised, steps - 1)
  bonus_at(round, steps)
}

// Looks for the first bonus in a run that meets its target. It strides to one that does, and then
// looks below that for any that it passed at a peak in pay.
fn search(run: Run) -> Cents? {
  spec most = run.most_steps()
  claim never panics
  claim run.is_met_below(result, most + 1)
  claim if result is none { run.gap(most) > 0 }
  claim every first: Cents {
    every last: Cents {
      if passes_over(result, first, last) {
        not stays_closed(most, steps => run.gap_in_steps(steps), first, last)
      }
    }
  }

  most_steps = run.most_steps()
  answer = close_gap(most_steps, steps => run.gap_in_steps(steps))
  peaks.find_below(run, answer else most_steps) else answer
}

fn bonus_at(run: Run, steps: Cents) -> Bonus {
  require steps <= run.most_steps()
  proved require run.gap(steps) <= 0
  claim result.amount == run.first + steps * run.step

  statement = run.paycheck(steps).settle()
  excess = run.promise.measure(statement) - run.target
  Bonus { amount: run.amount(steps), excess, statement }
}

pub fn with_bonus(pay: Paycheck, amount: Cents) -> Paycheck {
  require pay.gross() + amount <= max_cents
  claim result.bonus == pay.bonus + amount and Paycheck { ..result, bonus: pay.bonus } == pay

  Paycheck { ..pay, bonus: pay.bonus + amount }
}

// Returns what a paycheck has to measure, with its bonus, to keep this promise.
pub fn Promise.target(self, pay: Paycheck, promised: Cents) -> Size {
  match self {
    :more_after_tax => @measure(pay.settle()) + promised
    :take_home => promised
  }
}

pub fn Promise.measure(self, statement: Statement) -> Int {
  claim -max_cents <= result <= max_cents

  match self {
    :more_after_tax => statement.gross - statement.total_tax
    :take_home => statement.take_home
  }
}
