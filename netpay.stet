// Takes taxes, benefits and ordered deductions out of a paycheck, for a payroll program in C.

// A panic would stop the caller's payroll run, so every index and sum has to be proved.
must only panic explicitly

import ./paycheck { Paycheck, Statement }
import ./priority { is_in_priority_order, is_in_proportion }

// Returns what's withheld from a paycheck, what's carried forward, and the take-home pay.
export fn calculate(pay: Paycheck) -> Statement {
  // **Balance.**
  claim result.gross == pay.regular + pay.bonus
  claim result.take_home + result.taxes.sum(line => line.withheld) == result.gross

  // **Priority.**
  claim is_in_priority_order(result.taxes) and is_in_proportion(result.taxes)

  // **Shortfalls.**
  claim result.taxes.size == pay.taxes.size

  claim every i, line in result.taxes {
    line.priority == pay.taxes[i].priority
      and line.due == line.owed
      and line.withheld + line.shortfall == line.owed
      and line.owed
        == pay.taxes[i].arrears + pay.taxes[i].charge(result.taxable_wages[i], pay.periods_per_year)
  }

  pay.settle()
}
