// Works out a paycheck's statement. least_tax.stet and tax_bound.stet use these steps too.

part of paycheck

pub fn Paycheck.settle(self) -> Statement {
  claim never panics
  claim terminates
  claim result.deductions.size == @deductions.size and result.taxes.size == @taxes.size
  claim result.gross == @gross() and result.total_tax <= result.gross
  claim rules.is_no_worse_for_pre_tax(self, result)
  claim rules.has_close_disposable(self, result)
  claim result.total_tax == result.taxes.sum(line => line.withheld)
  claim if has_no_pre_tax(self) { result.total_tax == min(result.gross, tax_due(self)) }

  // The disposable pay is only set low if the taxes wouldn't leave a cent more.
  claim if result.disposable < rules.after_tax(result) {
    next = result.disposable + 1
    result.gross - tax_due_after(self, @withhold_deductions(next)) < next
  }

  set_aside = least_tax.set_aside(self)
  disposable = @gross() - set_aside
  deductions = @withhold_deductions(disposable)
  taxable_wages = @taxable_wages(deductions)
  taxes = @withhold_taxes(taxable_wages)
  total_tax = total(taxes)
  prove total_tax == least_tax.taxes_with(self, set_aside)
  prove total_tax <= set_aside
  proof if set_aside > 0 and rules.has_none_held(self) {
    a_cent_more_raises_tax_little(self, disposable)
  }

  prove total(deductions) <= disposable
  Statement {
    gross: @gross(),
    taxable_wages,
    taxes,
    total_tax,
    disposable,
    protected_pay: @protection.cents(disposable),
    deductions,
    take_home: @gross() - total_tax - total(deductions),
    limit_totals: limit.totals(@limits, @deductions, deductions),
  }
}

pub fn Paycheck.withhold_deductions(self, disposable: Cents) -> List<Line> {
  claim never panics

  share_out(@available(disposable), @demands(disposable))
}

// Returns the most that the deductions may take between them.
pub fn Paycheck.available(self, disposable: Cents) -> Cents {
  max(disposable - @protection.cents(disposable), 0)
}

fn Paycheck.demands(self, disposable: Cents) -> List<Demand> {
  claim never panics
  claim result.size == @deductions.size
  claim every i, demand in result { demand.priority == @deductions[i].priority }

  spec all_cuts = limit.cut(@limits, @deductions, @gross(), disposable)
  claim every i, demand in result {
    demand.owed == max(all_cuts.shared_annual[i], @deductions[i].arrears)
      and demand.due == all_cuts.due[i]
  }

  claim if rules.has_none_held(self) {
    every i, demand in result { demand == @deductions[i].demand(@gross(), disposable) }
  }

  if @limits.is_empty() {
    return @deductions.map(each => each.demand(@gross(), disposable))
  }

  // With `filled_by`, the prover couldn't tell that this returns, which the bonus's claims need.
  cuts = limit.cut(@limits, @deductions, @gross(), disposable)
  var demands = List<Demand>()
  for i, deduction in @deductions {
    invariant demands.size == i
    invariant every k, demand in demands {
      demand.priority == @deductions[k].priority
        and demand.owed == max(cuts.shared_annual[k], @deductions[k].arrears)
        and demand.due == cuts.due[k]
    }

    demands.push(deduction.demand_for(cuts.shared_annual[i], cuts.due[i]))
  }

  demands
}

fn Protection.cents(self, disposable: Cents) -> Cents {
  max(@minimum, share_of(disposable, @of_disposable, :ceiling))
}

pub fn Paycheck.taxable_wages(self, deductions: [Line]) -> List<Cents> {
  proved require deductions.size == @deductions.size
  proved require deductions.sum(line => line.withheld) <= @gross()
  claim result.size == @taxes.size
  claim every at, wages in result { is_right_wages(self, deductions, at, wages) }
  claim if has_no_pre_tax(self) { result == @taxes.map(tax => earnings_for(self, tax)) }

  List<Cents>.filled_by(@taxes.size, at => @wages_for(at, deductions))
}

// Returns the wages that the tax at this position is charged on, after these deductions.
fn Paycheck.wages_for(self, at: Size, deductions: [Line]) -> Cents {
  proved require at < @taxes.size and deductions.size == @deductions.size
  proved require deductions.sum(line => line.withheld) <= @gross()
  claim is_right_wages(self, deductions, at, result)
  claim if has_no_pre_tax(self) { result == earnings_for(self, @taxes[at]) }

  var wages = @gross(), regular: Int = @regular
  for i, deduction in @deductions {
    invariant wages >= @gross() - deductions[..i].sum(line => line.withheld)
    invariant wages == @gross() - sheltered(self, deductions, at, i)
    invariant regular == @regular - rules.sheltered_regular(self, deductions, at, i)
    invariant wages - @bonus <= regular <= @regular

    if deduction.before_taxes.has(at) {
      wages -= deductions[i].withheld
      regular -= deduction.regular_part(deductions[i].withheld, @regular)
    }
  }

  // What one kind of pay is too small to cover comes off the other.
  regular = regular.clamp(0, wages)
  match @taxes[at].base {
    :all_pay => wages
    :regular_pay => regular
    :bonus_pay => wages - regular
  }
}

pub fn Paycheck.withhold_taxes(self, wages: [Cents]) -> List<Line> {
  require wages.size == @taxes.size
  claim if wages == @taxes.map(tax => earnings_for(self, tax)) {
    result.sum(line => line.withheld) == min(@gross(), tax_due(self))
  }

  demands = List.filled_by(@taxes.size, i => {
    owed = @taxes[i].arrears + @taxes[i].charge(wages[i], @periods_per_year)
    Demand.of(@taxes[i].priority, owed)
  })

  share_out(@gross(), demands)
}

pub fn total(lines: [Line]) -> Cents {
  proved require lines.sum(line => line.withheld) <= max_cents
  claim never panics
  claim result == lines.sum(line => line.withheld)

  lines.sum(line => Int(line.withheld))
}
