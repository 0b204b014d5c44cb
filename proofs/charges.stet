// Lemmas about how a tax follows its wages.

part of tax

// More wages never lower a tax, and never raise it by more than the top rate.
proof fn rises_with_wages(brackets: [Bracket], less: Int, more: Int) {
  require less <= more
  claim 0 <= tax_on(brackets, more) - tax_on(brackets, less) <= (more - less) * whole_rate
  claim tax_on(brackets, more) - tax_on(brackets, less) <= (more - less) * top_rate(brackets)

  if brackets.last() is some(top) {
    rises_with_wages(brackets[..brackets.size - 1], min(less, top.over), min(more, top.over))
    below = min(more, top.over) - min(less, top.over)
    prove below * top_rate(brackets[..brackets.size - 1]) <= below * top_rate(brackets)
    prove (more - less - below) * top.rate <= (more - less - below) * top_rate(brackets)
  }
}

pub proof fn charge_never_falls(tax: Tax, less: Int, more: Int, periods: Periods) {
  require less <= more
  claim charge_on(tax, less, periods) <= charge_on(tax, more, periods)

  rises_with_wages(tax.brackets, less * periods, more * periods)
  rises_with_wages(tax.brackets, tax.wages_to_date + less, tax.wages_to_date + more)
}

pub proof fn charge_rises_slowly(tax: Tax, less: Int, more: Int, periods: Periods) {
  require less <= more
  claim charge_on(tax, more, periods) - charge_on(tax, less, periods) <= more - less

  rises_with_wages(tax.brackets, less * periods, more * periods)
  rises_with_wages(tax.brackets, tax.wages_to_date + less, tax.wages_to_date + more)
}

// Rounding adds less than a cent to the top rate.
pub proof fn charge_follows_top_rate(tax: Tax, less: Int, more: Int, periods: Periods) {
  require less <= more
  claim (charge_on(tax, more, periods) - charge_on(tax, less, periods) - 1) * whole_rate
    <= (more - less) * top_rate(tax.brackets)

  rises_with_wages(tax.brackets, less * periods, more * periods)
  rises_with_wages(tax.brackets, tax.wages_to_date + less, tax.wages_to_date + more)
  nearest_follows(
    tax_on(tax.brackets, less * periods),
    tax_on(tax.brackets, more * periods),
    periods,
    (more - less) * top_rate(tax.brackets),
  )
}

proof fn nearest_follows(less: Int, more: Int, periods: Periods, rise: Int) {
  require 0 <= less <= more <= less + rise * periods

  spec divisor = periods * whole_rate
  claim (nearest(more, divisor) - nearest(less, divisor) - 1) * whole_rate <= rise

  prove (nearest(more, divisor) - nearest(less, divisor) - 1) * divisor <= more - less
}
