// Tells the searches where a paycheck changes course.
//
// A *stretch* is a range of pay over which each further cent is divided in the same way, apart from
// rounding. It ends at a *bend*, such as where a tax enters a bracket or a cap begins to bite. Pay
// peaks at a bend or near one, so that's where the searches look.
//
// They find the bends by *counts*. Each count is a small number that says what state one part of
// the paycheck is in, so where any count changes, there's a bend.

import ./limit
import ./money { Cents }
import ./paycheck { Paycheck, Statement }
import ./priority { Line }
import ./search/walks { Counts }
import ./tax { Periods, Tax }

// Returns all of a paycheck's counts.
pub fn of_paycheck(pay: Paycheck) -> Counts {
  claim never panics

  // The searches compare these lists by position, so their size mustn't depend on the pay.
  spec for_tables = pay.taxes.size
  spec for_bonus_parts = pay.deductions.size
  spec for_cuts = pay.limits.size + 4 * pay.deductions.size
  spec for_protection = 1
  spec for_lines = pay.taxes.size + pay.deductions.size
  claim result.all.size == for_tables + for_bonus_parts + for_cuts + for_protection + for_lines

  statement = pay.settle()
  var others = of_bonus_parts(pay, statement.deductions) + of_cuts(pay, statement)
  others.push(of_protection(pay, statement))
  for line in statement.taxes { others.push(of_payment(line.due, line.withheld)) }
  for line in statement.deductions { others.push(of_payment(line.due, line.withheld)) }

  Counts(of_tables(pay, statement.taxable_wages), others)
}

// Returns a count for each tax, which is the place of these wages in its table.
pub fn of_tables(pay: Paycheck, wages: [Cents]) -> List<Size> {
  require wages.size == pay.taxes.size
  claim result.size == pay.taxes.size

  List<Size>.filled_by(pay.taxes.size, at => {
    of_table(pay.taxes[at], wages[at], pay.periods_per_year)
  })
}

// Counts the brackets that the wages have entered, and one more unless they've run out.
fn of_table(tax: Tax, wages: Cents, periods: Periods) -> Size {
  yearly = match tax.method {
    :annualized => wages * periods
    :cumulative => tax.wages_to_date + wages
  }

  tax.brackets.count(bracket => yearly > bracket.over) + min(wages, 1)
}

// Returns 1 for each deduction that comes partly off the bonus, and 0 for the others.
pub fn of_bonus_parts(pay: Paycheck, lines: [Line]) -> List<Size> {
  require lines.size == pay.deductions.size

  List<Size>.filled_by(pay.deductions.size, i => {
    min(lines[i].withheld - pay.deductions[i].regular_part(lines[i].withheld, pay.regular), 1)
  })
}

// Returns a count for each limit, which changes where its cap takes over from its floor, and then
// one for each of a deduction's four cuts.
fn of_cuts(pay: Paycheck, statement: Statement) -> List<Size> {
  claim never panics
  claim result.size == pay.limits.size + 4 * pay.deductions.size

  (gross, disposable) = (statement.gross, statement.disposable)
  cuts = limit.cut(pay.limits, pay.deductions, gross, disposable)
  var counts = pay.limits.map(each => Size(if each.is_at_cap(gross, disposable) { 1 } else { 0 }))
  for i, deduction in pay.deductions {
    counts.push(of_payment(deduction.asked(gross, disposable), cuts.own_annual[i]))
    counts.push(of_payment(cuts.own_annual[i], cuts.shared_annual[i]))
    counts.push(of_payment(cuts.shared_annual[i], cuts.own_paycheck[i]))
    counts.push(of_payment(cuts.own_paycheck[i], cuts.due[i]))
  }

  counts
}

// Returns 0 while the protected pay is its minimum, and 1 once it's the share.
fn of_protection(pay: Paycheck, statement: Statement) -> Size {
  if statement.protected_pay > pay.protection.minimum { 1 } else { 0 }
}

// Returns 0 if a demand got all that it wanted, 1 if it got a part, and 2 if it got nothing.
fn of_payment(wanted: Size, got: Size) -> Size {
  if got == wanted { 0 } else if got > 0 { 1 } else { 2 }
}
