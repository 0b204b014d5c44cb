// Lemmas about how the deductions and taxes follow the disposable pay.

part of paycheck

proof fn a_cent_more_raises_tax_little(pay: Paycheck, disposable: Cents) {
  require disposable < max_cents, rules.has_none_held(pay)
  claim tax_due_after(pay, pay.withhold_deductions(disposable + 1))
    <= tax_due_after(pay, pay.withhold_deductions(disposable))
      + pay.taxes.size * (3 * pay.deductions.size)

  before = pay.withhold_deductions(disposable)
  after = pay.withhold_deductions(disposable + 1)
  prove every deduction in pay.deductions {
    0
      <= deduction.demand(pay.gross(), disposable + 1).due
        - deduction.demand(pay.gross(), disposable).due
      <= 1
  }

  // With no limits, a cent of disposable pay moves each deduction's due by at most a cent.
  prove priority.are_a_cent_apart(pay.demands(disposable), pay.demands(disposable + 1))
  priority.a_cent_more_loses_little(
    pay.available(disposable),
    pay.demands(disposable),
    before,
    pay.available(disposable + 1),
    pay.demands(disposable + 1),
    after,
  )

  rules.losses_raise_tax_little(pay, before, after, 3 * pay.deductions.size, pay.taxes.size)
}
