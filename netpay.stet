// Takes taxes, benefits and ordered deductions out of a paycheck, for a payroll program in C.

// A panic would stop the caller's payroll run, so every index and sum has to be proved.
must only panic explicitly

import ./bonus { Bonus, Promise, Step, with_bonus }
import ./limit
import ./money { Cents, max_cents }
import ./paycheck { CompletePaycheck, Statement }
import ./rules

// Returns what's withheld from a paycheck, what's carried forward, and the take-home pay.
export fn calculate(pay: CompletePaycheck) -> Statement {
  claim never panics
  claim terminates
  claim rules.has_every_line(pay, result)
  claim rules.balances(pay, result)
  claim rules.keeps_caps(pay, result)
  claim rules.keeps_protected_pay(pay, result)
  claim rules.keeps_priorities(result)
  claim rules.takes_all_it_may(pay, result)
  claim rules.carries_shortfalls(pay, result)
  claim rules.keeps_limits(pay, result)
  claim rules.leaves_what_limits_protect(pay, result)
  claim rules.holds_back_only_what_it_must(pay, result)
  claim rules.is_cut_in_order(pay, result)
  claim rules.taxes_the_right_wages(pay, result)
  claim rules.shelters_each_cent_once(pay, result)
  claim rules.is_no_worse_for_pre_tax(pay, result)
  claim rules.has_close_disposable(pay, result)
  claim if rules.has_no_pre_tax(pay) { result.disposable == rules.after_tax(result) }

  statement = pay.settle()
  proof rules.right_wages_shelter_once(pay, statement)

  spec cuts = limit.cut(pay.limits, pay.deductions, statement.gross, statement.disposable)
  prove rules.follows_cuts(pay, statement, cuts)
  proof rules.right_cuts_keep_limits(pay, statement, cuts)

  statement
}

// Finds the bonus to add to a paycheck so that it leaves the promised sum. Returns none if it finds
// none, and even the largest bonus wouldn't do. Where pay rises and falls, it can miss a bonus that
// only just would. It can miss others if a pre-tax deduction lowers taxes whose rates add up to
// near 100% or more.
export fn find_bonus(pay: CompletePaycheck, promise: Promise, promised: Cents) -> Bonus? {
  claim never panics
  claim terminates

  // The promise is kept, on the statement that `calculate` gives for that bonus.
  claim if result is some(found) {
    pay.gross() + found.amount <= max_cents
      and found.statement == calculate(with_bonus(pay, found.amount))
      and rules.delivered(promise, calculate(pay), found.statement) == promised + found.excess
  }

  // A cent less would break it.
  claim if result is some(found) and found.amount > 0 {
    rules.delivered(promise, calculate(pay), calculate(with_bonus(pay, found.amount - 1)))
      < promised
  }

  // A bonus is never passed over, if the ones for some way above it keep the promise too.
  claim every modest: Cents {
    if rules.stays_kept(pay, promise, promised, modest) {
      result is some(found) and found.amount <= modest
    }
  }

  // Unless the rates can take over 100%, no bonus is passed over that beats the promise by a cent
  // for each tax and deduction. What pre-tax deductions save isn't counted toward that.
  claim every modest: Cents {
    if rules.is_ample(pay, promise, promised, modest) {
      result is some(found) and found.amount <= modest
    }
  }

  // Taxes alone never make it miss.
  claim if result is some(found) and promise is :more_after_tax and rules.has_no_pre_tax(pay) {
    found.excess == 0
  }

  // Only a pre-tax deduction or a limit can make it miss by more than this much rounding.
  claim if result is some(found) and found.amount > 0 and rules.has_no_pre_tax(pay) {
    if rules.has_none_held(pay) { found.excess <= pay.taxes.size * pay.deductions.size }
  }

  claim if result is none {
    rules.delivered(promise, calculate(pay), calculate(with_bonus(pay, max_cents - pay.gross())))
      < promised
  }

  answer = bonus.find(pay, promise, promised)
  proof if answer is some(found) and found.amount > 0 and rules.has_no_pre_tax(pay) {
    rules.a_cent_more_leaves_little_more(
      with_bonus(pay, found.amount - 1),
      with_bonus(pay, found.amount),
    )
  }

  spec too_small = if answer is some(found) { found.amount - 1 } else { max_cents - pay.gross() }
  prove if too_small >= 0 {
    rules.delivered(promise, calculate(pay), calculate(with_bonus(pay, too_small))) < promised
  }

  prove every modest: Cents {
    if rules.is_ample(pay, promise, promised, modest) { modest > too_small }
  } by {
    if modest <= too_small {
      rules.more_than_ample_is_enough(pay, promise, promised, modest, too_small)
    }
  }

  answer
}

// Finds a bonus as `find_bonus` does, and rounds it up to a whole number of steps. More pay can
// leave less, so if that would break the promise, this looks for the next round bonus that keeps
// it. Returns none if either search finds nothing, or if the gross pay would be over `max_cents`.
export fn find_round_bonus(
  pay: CompletePaycheck,
  promise: Promise,
  promised: Cents,
  step: Step,
) -> Bonus? {
  claim never panics
  claim terminates

  // It's a whole number of steps, and keeps the promise on the statement that `calculate` gives.
  claim if result is some(found) {
    found.amount % step == 0
      and pay.gross() + found.amount <= max_cents
      and found.statement == calculate(with_bonus(pay, found.amount))
      and rules.delivered(promise, calculate(pay), found.statement) == promised + found.excess
  }

  spec unrounded = find_bonus(pay, promise, promised)
  claim if step == 1 { result == unrounded }
  claim if unrounded is none { result is none }
  claim if unrounded is some(least) {
    rules.is_rounded_up(pay, promise, promised, step, least.amount, result)
  }

  bonus.find_round(pay, promise, promised, step)
}
