# Reviews

## 2027-01-06, after round bonuses (c54a258)
**No bug was found in the library's answers.** One instruction in README.md could crash a caller, and
five known gaps are listed for the owner.

### What was tried
All of it called the released C library.
- Over 4 million random paychecks, against a separate payroll written for this review. They had ties,
  up to four limits, arrears, repeated positions, empty tables and very large pay. None differed.
- For 2.4 million small ones, every higher disposable pay, in search of less tax. None saved over 3 cents.
- About 150,000 promises, at peaks, at level stretches and at random, against trying every bonus up to
  several times the pay. No bonus that was passed over beat its promise by more than 4 cents.
- Round bonuses for those promises at four steps, and 7,000 more that landed in a dip with two floors.
- Steps and pay at their edges, bad steps, positions, rates and kinds, four threads that mixed refusals
  with answers, sanitizers on the C side, and README.md's example.
- Size. A round bonus took 0.5 s with 2,000 brackets, and 3 s with 300 deductions under a limit.

### A mistake in README.md
It said to free each result with `netpay_drop_Bonus`, and never mentioned `is_some`. Run the round bonus
ticket's case 7 that way: pay 30.00 under the largest amount, a 20% tax, 8.00 more after tax, and a step
of 30.00 and then 50.00. The second call has no answer, but its `value` holds the first one's amount and
pointers, even if the caller zeroed it. Freeing it aborts with a double free. `netpay_drop_BonusOrNone`
is safe, and the sample checks `is_some`. This review corrects README.md.

### For the owner to decide
README.md or NOTES.md names each of these gaps. Here is what they can cost, worst first.
1. **A cent of rounding can double a round bonus.** Pay is 1,170.57, with taxes of 22%, 6.2% and 1.45%.
   A promise to take home 1,527.00 needs 999.99. With a step of 1,000.00 the ticket asks for 1,000.00,
   which falls a cent short, so the answer is 2,000.00, with an excess of 703.49. Nothing says that it
   went on a step. This is the open question in NOTES.md, whose example of it costs only 1.00.
2. **Under several limits, a cent of pay can take most of the take-home pay.** There's a 40% tax, and
   three limits of 25% of disposable pay, each with a floor of 650.00 and a pre-tax debt of 5,000.00.
   Gross pay of 1,011.10 takes home 606.66, and 1,011.11 takes home 216.68. So on pay of 1,000.00, a
   promise of 60.00 more after tax gives a bonus of 11.11, with an excess of 206.66, and the employee
   takes home 383.32 less than with no bonus. That follows from taking the least tax.
3. **Missing the least tax can cost a lot.** In README.md's example with five limits, the tax is
   4,000.00, where 2,352.94 fits too. The owner has accepted this gap, but its size wasn't given.
4. **A finer step can give a far larger round bonus.** Pay is 2,000.00, with a 20% tax and savings of 1%
   of gross pay. Two limits of 25% of disposable pay, with floors of 1,885.00 and 2,530.00, each hold a
   debt of 50,000.00. A promise to take home 1,861.44 needs 356.25. A step of 1.00 gives 1,155.00, but
   a step of 0.50 gives 2,773.00, passing 58 round sums that keep the promise by up to 4.43. It was the
   only miss among the 7,000.
5. **A promise just over the protected pay can miss a far smaller bonus.** Pay is 600.00, with a 20% tax
   and 435.00 protected. A pre-tax 80.00, 20% of disposable pay and a debt of 2,000.00 have one priority.
   A promise to take home 435.01 gives 3,309.70, though 12.51 keeps it, by a stray cent of rounding.
   README.md said that such a bonus is only "slightly smaller", which this review corrects.
