// What goes into a paycheck, and what comes out of it.

import ./deduction { Deduction }
import ./money { Cents, Rate, max_cents, share_of }
import ./priority { Demand, Line, share_out }
import ./tax { Periods, Tax }

// The pay that deductions have to leave, which is the larger of these two. It doesn't limit taxes.
pub data Protection { minimum: Cents = 0, of_disposable: Rate = 0 }

// All that the library needs to know about one employee for one pay period.
pub data Paycheck {
  regular: Cents = 0,
  // Supplemental earnings, which a tax may treat differently.
  bonus: Cents = 0,
  periods_per_year: Periods,
  taxes: List<Tax> = [],
  deductions: List<Deduction> = [],
  protection: Protection = Protection {},
} where regular + bonus <= max_cents, "the gross pay is over max_cents"

// Where a paycheck's money goes. The lists are in the same order as the paycheck's.
pub data Statement {
  gross: Cents,
  // What each tax was charged on. Add it to that tax's `wages_to_date`.
  taxable_wages: List<Cents>,
  taxes: List<Line>,
  // The pay after tax.
  disposable: Cents,
  protected_pay: Cents,
  deductions: List<Line>,
  take_home: Cents,
}

pub fn Paycheck.gross(self) -> Cents { @regular + @bonus }

pub fn Paycheck.settle(self) -> Statement {
  taxable_wages = List<Cents>.filled_by(@taxes.size, i => @wages_for(i))
  taxes = @withhold_taxes(taxable_wages)
  disposable = left_after(@gross(), taxes)
  protected_pay = @protection.cents(disposable)
  demands = @deductions.map(deduction => deduction.demand(@gross(), disposable))
  deductions = share_out(max(disposable - protected_pay, 0), demands)
  take_home = left_after(disposable, deductions)
  Statement {
    gross: @gross(),
    taxable_wages,
    taxes,
    disposable,
    protected_pay,
    deductions,
    take_home,
  }
}

fn Protection.cents(self, disposable: Cents) -> Cents {
  max(@minimum, share_of(disposable, @of_disposable, :ceiling))
}

// Returns the wages that the tax at this position is charged on.
fn Paycheck.wages_for(self, at: Size) -> Cents {
  require at < @taxes.size

  match @taxes[at].base {
    :all_pay => @gross()
    :regular_pay => @regular
    :bonus_pay => @bonus
  }
}

fn Paycheck.withhold_taxes(self, wages: [Cents]) -> List<Line> {
  require wages.size == @taxes.size

  demands = List.filled_by(@taxes.size, i => {
    owed = @taxes[i].arrears + @taxes[i].charge(wages[i], @periods_per_year)
    Demand { priority: @taxes[i].priority, owed, due: owed }
  })

  share_out(@gross(), demands)
}

fn left_after(pay: Cents, lines: [Line]) -> Cents {
  proved require lines.sum(line => line.withheld) <= pay

  pay - lines.sum(line => Int(line.withheld))
}
