// Lemmas about the wages that a tax is charged on.

part of rules

pub proof fn right_wages_shelter_once(pay: Paycheck, statement: Statement) {
  require has_every_line(pay, statement), taxes_the_right_wages(pay, statement)
  require total_withheld(statement.deductions) <= pay.regular + pay.bonus
  claim shelters_each_cent_once(pay, statement)

  prove every a in 0..pay.taxes.size {
    every b in 0..pay.taxes.size {
      if are_counterparts(pay, a, b) {
        statement.taxable_wages[a]
            + statement.taxable_wages[b]
            + sheltered(pay, statement.deductions, a, pay.deductions.size)
          == pay.regular + pay.bonus
      }
    }
  } by {
    counterparts_shelter_alike(pay, statement.deductions, a, b, pay.deductions.size)
  }
}

proof fn counterparts_shelter_alike(pay: Paycheck, lines: [Line], a: Int, b: Int, count: Int) {
  require 0 <= count <= lines.size, lines.size == pay.deductions.size
  claim sheltered(pay, lines, a, count) <= total_withheld(lines[..count])
  claim if are_counterparts(pay, a, b) {
    sheltered(pay, lines, a, count) == sheltered(pay, lines, b, count)
      and sheltered_regular(pay, lines, a, count) == sheltered_regular(pay, lines, b, count)
  }

  if count > 0 { counterparts_shelter_alike(pay, lines, a, b, count - 1) }
}

pub proof fn deductions_never_raise_tax(pay: Paycheck, lines: [Line], count: Int) {
  require 0 <= count <= pay.taxes.size
  require every at, tax in pay.taxes { wages_after(pay, lines, at) <= earnings_for(pay, tax) }
  claim range_list(0, count).sum(at => due_after(pay, lines, at))
    <= pay.taxes[..count].sum(tax => due_from(pay, tax))

  if count > 0 {
    deductions_never_raise_tax(pay, lines, count - 1)
    tax = pay.taxes[count - 1]
    charge_never_falls(
      tax,
      wages_after(pay, lines, count - 1),
      earnings_for(pay, tax),
      pay.periods_per_year,
    )
  }
}

// Each cent that the deductions lose raises each tax by at most a cent.
pub proof fn losses_raise_tax_little(
  pay: Paycheck,
  before: [Line],
  after: [Line],
  most: Int,
  count: Int,
) {
  require before.size == pay.deductions.size,
    after.size == before.size,
    0 <= count <= pay.taxes.size
  require 0 <= most, lost(before, after, before.size) <= most
  claim range_list(0, count).sum(at => due_after(pay, after, at))
    <= range_list(0, count).sum(at => due_after(pay, before, at)) + count * most

  if count > 0 {
    at = count - 1
    losses_raise_tax_little(pay, before, after, most, at)
    losses_shelter_little_less(pay, before, after, at, before.size)
    wages = wages_after(pay, before, at)
    charge_never_falls(
      pay.taxes[at],
      wages_after(pay, after, at),
      wages + most,
      pay.periods_per_year,
    )
    charge_rises_slowly(pay.taxes[at], wages, wages + most, pay.periods_per_year)
  }
}

proof fn losses_shelter_little_less(
  pay: Paycheck,
  before: [Line],
  after: [Line],
  at: Int,
  count: Int,
) {
  require before.size == pay.deductions.size, after.size == before.size, 0 <= count <= before.size

  spec in_all = sheltered(pay, before, at, count) - sheltered(pay, after, at, count)
  spec regular =
    sheltered_regular(pay, before, at, count) - sheltered_regular(pay, after, at, count)
  claim max(in_all, max(regular, in_all - regular)) <= lost(before, after, count)

  if count > 0 {
    losses_shelter_little_less(pay, before, after, at, count - 1)
  }
}
