// Takes taxes, benefits and ordered deductions out of a paycheck, for a payroll program in C.

// A panic would stop the caller's payroll run, so every index and sum has to be proved.
must only panic explicitly

import ./paycheck { Paycheck, Statement }
import ./rules

// Returns what's withheld from a paycheck, what's carried forward, and the take-home pay.
export fn calculate(pay: Paycheck) -> Statement {
  claim rules.has_every_line(pay, result)
  claim rules.balances(pay, result)
  claim rules.keeps_caps(pay, result)
  claim rules.keeps_protected_pay(pay, result)
  claim rules.keeps_priorities(result)
  claim rules.takes_all_it_may(pay, result)
  claim rules.carries_shortfalls(pay, result)
  claim rules.taxes_the_right_wages(pay, result)
  claim if rules.has_no_pre_tax(pay) { result.disposable == rules.after_tax(result) }

  pay.settle()
}
