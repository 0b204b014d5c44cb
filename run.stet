// A run of bonuses toward a target, which is what every search for a bonus looks through.

import ./bonus { Promise, Step, with_bonus }
import ./money { Cents, max_cents }
import ./paycheck { Paycheck }

// The bonuses from `first` on, a `step` apart, for as long as they fit in the gross pay. A search
// names each by how many steps past `first` it is.
pub data Run {
  pay: read Paycheck,
  promise: Promise,
  // What the paycheck has to measure, with its bonus, to keep the promise.
  target: Size,
  first: Cents,
  step: Step,
} where pay.gross() + first <= max_cents

// Returns the run of every bonus, from 0 and a cent apart.
pub fn Run.in_cents(pay: Paycheck, promise: Promise, promised: Cents) -> Run {
  Run { pay, promise, target: promise.target(pay, promised), first: 0, step: 1 }
}

pub fn Run.most_steps(self) -> Cents { (max_cents - @pay.gross() - @first) / @step }

// Whether a step can be more than a cent, so that a bend can fall between two bonuses.
pub fn Run.is_coarse(self) -> Bool { @step > 1 }

pub fn Run.amount(self, steps: Cents) -> Cents {
  require steps <= @most_steps()
  claim result == @first + steps * @step and @pay.gross() + result <= max_cents

  @first + steps * @step
}

pub fn Run.paycheck(self, steps: Cents) -> Paycheck {
  require steps <= @most_steps()

  with_bonus(@pay, @amount(steps))
}

// Returns how far the paycheck falls short of the target with this bonus, in cents.
pub fn Run.gap(self, steps: Cents) -> Int {
  require steps <= @most_steps()

  @target - @promise.measure(@paycheck(steps).settle())
}

// Returns how many steps it takes to cover that gap.
pub fn Run.gap_in_steps(self, steps: Cents) -> Int {
  require steps <= @most_steps()
  claim never panics
  claim (result > 0) == (@gap(steps) > 0)

  @gap(steps).ceil_div(@step)
}

// Whether an answer, if there is one, is below `end` and meets the target, while the bonus before
// it doesn't.
pub spec fn Run.is_met_below(self, answer: Cents?, end: Int) -> Bool {
  if answer is some(found) {
    found < end
      and found <= @most_steps()
      and @gap(found) <= 0
      and (found == 0 or @gap(found - 1) > 0)
  }
}
