# Reviews

## 2027-01-06, after round bonuses (c54a258)
**No bug was found in the library's answers.** One instruction in README.md could crash a caller, and
five known gaps are listed for the owner.

### What was tried
All of it called the released C library.
- Over 4 million random paychecks, against a separate payroll written for this review. They had ties,
  up to four limits, arrears, repeated positions, empty tables and very large pay. None differed.
- For 2.4 million small ones, every higher disposable pay, in search of less tax. None saved over 3 cents.
- About 150,000 promises, at peaks, at level stretches and at random, against trying every bonus up to
  several times the pay. No bonus that was passed over beat its promise by more than 4 cents.
- Round bonuses for those promises at four steps, and 7,000 more that landed in a dip with two floors.
- Steps and pay at their edges, bad steps, positions, rates and kinds, four threads that mixed refusals
  with answers, sanitizers on the C side, and README.md's example.
- Size. A round bonus took 0.5 s with 2,000 brackets, and 3 s with 300 deductions under a limit.

### A mistake in README.md
It said to free each result with `netpay_drop_Bonus`, and never mentioned `is_some`. Run the round bonus
ticket's case 7 that way: pay 30.00 under the largest amount, a 20% tax, 8.00 more after tax, and a step
of 30.00 and then 50.00. The second call has no answer, but its `value` holds the first one's amount and
pointers, even if the caller zeroed it. Freeing it aborts with a double free. `netpay_drop_BonusOrNone`
is safe, and the sample checks `is_some`. This review corrects README.md.

### For the owner to decide
README.md or NOTES.md names each of these gaps. Here is what they can cost, worst first.
1. **A cent of rounding can double a round bonus.** Pay is 1,170.57, with taxes of 22%, 6.2% and 1.45%.
   A promise to take home 1,527.00 needs 999.99. With a step of 1,000.00 the ticket asks for 1,000.00,
   which falls a cent short, so the answer is 2,000.00, with an excess of 703.49. Nothing says that it
   went on a step. This is the open question in NOTES.md, whose example of it costs only 1.00.
2. **Under several limits, a cent of pay can take most of the take-home pay.** There's a 40% tax, and
   three limits of 25% of disposable pay, each with a floor of 650.00 and a pre-tax debt of 5,000.00.
   Gross pay of 1,011.10 takes home 606.66, and 1,011.11 takes home 216.68. So on pay of 1,000.00, a
   promise of 60.00 more after tax gives a bonus of 11.11, with an excess of 206.66, and the employee
   takes home 383.32 less than with no bonus. That follows from taking the least tax.
3. **Missing the least tax can cost a lot.** In README.md's example with five limits, the tax is
   4,000.00, where 2,352.94 fits too. The owner has accepted this gap, but its size wasn't given.
4. **A finer step can give a far larger round bonus.** Pay is 2,000.00, with a 20% tax and savings of 1%
   of gross pay. Two limits of 25% of disposable pay, with floors of 1,885.00 and 2,530.00, each hold a
   debt of 50,000.00. A promise to take home 1,861.44 needs 356.25. A step of 1.00 gives 1,155.00, but
   a step of 0.50 gives 2,773.00, passing 58 round sums that keep the promise by up to 4.43. It was the
   only miss among the 7,000.
5. **A promise just over the protected pay can miss a far smaller bonus.** Pay is 600.00, with a 20% tax
   and 435.00 protected. A pre-tax 80.00, 20% of disposable pay and a debt of 2,000.00 have one priority.
   A promise to take home 435.01 gives 3,309.70, though 12.51 keeps it, by a stray cent of rounding.
   README.md said that such a bonus is only "slightly smaller", which this review corrects.

## 2027-01-07, a second look at the same code (f3778c0)
**Two bugs were found, a crash and a slow search.** Neither gives a wrong amount. The last review's five
gaps are still for the owner to decide.

### Bugs
1. **Freeing a result as README.md says aborts the caller, if the result came from a heap.**
   - Input: README.md's example, with `netpay_Heap heap = {0};` and `&heap` in place of the `NULL`.
   - Right: it prints its line and exits with 0. README.md offers a heap, and says to "free each result
     with `netpay_drop_Statement` or `netpay_drop_BonusOrNone`", with no exception.
   - Seen: it aborts in `netpay_drop_Statement`, with `free(): invalid pointer`. So does
     `netpay_drop_BonusOrNone`, on a round bonus from a heap. `netpay_try_drop_Statement(&heap, …)` and
     `netpay_try_drop_BonusOrNone(&heap, …)` work, but neither README.md nor netpay.h names them.
2. **With a long tax table and a pre-tax deduction that's cut short, one bonus takes minutes.**
   - Input: weekly pay of 1,000.00, and a promise to take home 5,000.00. An `annualized` tax is a table
     of 1,000 rows, in which each 10.00 of weekly wages adds 2.00 of tax. That is, for each n from 1 to
     1,000, it has a bracket of 100% over n × 520.00, and one of 0% over n × 520.00 + 104.00. A second
     tax is a `cumulative` 7.65%. A plan takes 50% of gross pay before the first tax, and is held by a
     limit with an annual cap of 23,000.00. Half of the disposable pay is protected.
   - Right: an answer in seconds. The same call takes 1 s if the plan isn't pre-tax. README.md gives
     "about 0.2 s for 300 brackets, and minutes for 20,000", and this table has 2,000.
   - Seen: `netpay_find_bonus` took 175 s to give 11,437.45, and 76 s without the limit. It took 65 s
     with 500 rows, and 3.5 s with 150. Tables of ordinary length aren't affected.

### What was tried
All of it called the released C library, mostly with tables like those of the US.
- 100,000 promises made from a known bonus, of up to 10 million or at a peak, less 15 cents to 1.00.
  With up to four limits, the bonus that was found was never larger than the known one.
- 80,000 more, with shares that tie with their limit's cap, or with a band that's taxed at 100%. One was
  missed, giving 414.73 where 212.58 would do. That's the gap that README.md names, for a pre-tax
  deduction that lowers taxes of over 100%.
- Two years of paychecks for 89,000 employees, with short weeks, and with totals and shortfalls passed
  back. No cap was passed, no arrears were lost, and each cumulative tax added up over the year.
- 24,000 changes that shouldn't matter: an empty tax or limit, a deduction at its cap, a levy that's
  paid already, huge priority numbers, reversed limits, and rubbish in a `value` whose `is_some` is false.
  No amount withheld changed, and no bonus moved by over 26 cents.
- 1.7 million paychecks with at most one limit, and with rates that reach 140%, each at up to 300 higher
  figures for the disposable pay. None of those fitted with over 10 cents to spare.
- 8,000 calls whose heap ran out of memory. Each said so, and none leaked.
- 15,000 round bonuses with up to 16 deductions, some doubled or taking all of the pay. The slowest took 1.5 s.
