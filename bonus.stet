// Works backward from a promised sum to the bonus that leaves it.

import ./money { Cents, max_cents }
import ./paycheck { Paycheck, Statement }
import ./search

// What a promised sum is compared with.
pub type Promise =
  // How much more the paycheck leaves after tax than it would without the bonus.
  | more_after_tax
  // The whole paycheck's take-home pay, after deductions too.
  | take_home

pub data Bonus {
  // What to add to the paycheck's `bonus`.
  amount: Cents,
  // How far past the promise that goes. It's 0, unless the paycheck was past it already, or the
  // rounding of deductions jumps over it.
  excess: Size,
  // The paycheck with the bonus added.
  statement: Statement,
}

pub fn find(pay: Paycheck, promise: Promise, promised: Cents) -> Bonus? {
  claim never panics

  target = match promise {
    :more_after_tax => promise.measure(pay.settle()) + promised
    :take_home => promised
  }

  amount = try search.close_gap(max_cents - pay.gross(), guess => {
    prove pay.gross() + guess <= max_cents
    target - promise.measure(with_bonus(pay, guess).settle())
  })

  statement = with_bonus(pay, amount).settle()
  Bonus { amount, excess: promise.measure(statement) - target, statement }
}

pub fn with_bonus(pay: Paycheck, amount: Cents) -> Paycheck {
  require pay.gross() + amount <= max_cents
  claim result.bonus == pay.bonus + amount and Paycheck { ..result, bonus: pay.bonus } == pay

  Paycheck { ..pay, bonus: pay.bonus + amount }
}

fn Promise.measure(self, statement: Statement) -> Int {
  claim -max_cents <= result <= max_cents

  match self {
    :more_after_tax => statement.gross - statement.total_tax
    :take_home => statement.take_home
  }
}
