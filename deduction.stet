// Works out what a benefit or an order asks of a paycheck.

import ./money { Cents, Rate, share_of }
import ./priority { Demand, Priority }

// A sum, or a way to work one out from the paycheck.
pub type Amount =
  | fixed(Cents)
  // A share of gross pay, to the nearest cent.
  | of_gross(Rate)
  // A share of the pay after tax. It's rounded down, since orders state it as a maximum.
  | of_disposable(Rate)

// A benefit, a garnishment, or anything else but a tax that comes out of pay.
pub data Deduction {
  // A smaller number is paid first.
  priority: Priority = 0,
  // This period's charge.
  amount: Amount,
  // The most to withhold from one paycheck, with arrears. Anything over it is carried forward.
  paycheck_cap: Amount? = none,
  // The most to withhold in a year, with arrears. Charges stop there, and aren't carried forward.
  annual_cap: Cents? = none,
  // What the year's earlier paychecks withheld for this deduction.
  withheld_to_date: Cents = 0,
  // The shortfall from the last paycheck.
  arrears: Cents = 0,
  // The taxes whose wages this lowers, as positions from 0 in the paycheck's `taxes`.
  before_taxes: List<Size> = [],
  // The limit that may cut this, as a position from 0 in the paycheck's `limits`.
  held_by: Size? = none,
  // The other limits whose paycheck room this uses up, as positions too. They never cut it. Its
  // priority number has to be smaller than that of every deduction that they hold.
  counted_toward: List<Size> = [],
}

pub fn Amount.cents(self, gross: Cents, disposable: Cents) -> Cents {
  match self {
    :fixed(cents) => cents
    :of_gross(rate) => share_of(gross, rate, :half_up)
    :of_disposable(rate) => share_of(disposable, rate, :floor)
  }
}

// Returns the most that this can ask of each further cent of pay.
pub fn Deduction.highest_rate(self) -> Rate { max(@rate_of_gross(), @rate_of_disposable()) }

// Returns the larger share of gross pay that the amount or the paycheck cap is.
pub fn Deduction.rate_of_gross(self) -> Rate {
  cap = if @paycheck_cap is some(:of_gross(rate)) { rate } else { 0 }
  if @amount is :of_gross(rate) { max(rate, cap) } else { cap }
}

pub fn Deduction.rate_of_disposable(self) -> Rate {
  cap = if @paycheck_cap is some(:of_disposable(rate)) { rate } else { 0 }
  if @amount is :of_disposable(rate) { max(rate, cap) } else { cap }
}

// Returns what this asks of a paycheck, unless a limit holds it back.
pub fn Deduction.demand(self, gross: Cents, disposable: Cents) -> Demand {
  this_year = @within_annual_cap(gross, disposable)
  @demand_for(this_year, @within_paycheck_cap(this_year, gross, disposable))
}

// Returns the arrears plus the new charge.
pub fn Deduction.asked(self, gross: Cents, disposable: Cents) -> Size {
  @arrears + @amount.cents(gross, disposable)
}

// Returns as much of that as the annual cap allows.
pub fn Deduction.within_annual_cap(self, gross: Cents, disposable: Cents) -> Size {
  asked = @asked(gross, disposable)
  cap = @annual_cap else return asked
  min(asked, max(cap - @withheld_to_date, 0))
}

pub fn Deduction.within_paycheck_cap(self, asked: Size, gross: Cents, disposable: Cents) -> Size {
  cap = @paycheck_cap else return asked
  min(asked, cap.cents(gross, disposable))
}

// Returns the demand, given what annual caps allow, and how much of that is due from this paycheck.
pub fn Deduction.demand_for(self, this_year: Size, due: Size) -> Demand {
  require due <= this_year

  // An annual cap stops new charges. It doesn't forgive what was already owed.
  Demand { priority: @priority, owed: max(this_year, @arrears), due }
}

// Returns how much of what was withheld counts against regular pay. The rest is what a share of
// gross pay took because of the bonus, so it counts against that.
pub fn Deduction.regular_part(self, withheld: Size, regular: Cents) -> Size {
  :of_gross(rate) = @amount else return withheld
  min(withheld, @arrears + share_of(regular, rate, :half_up))
}
