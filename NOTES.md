# Notes

## Open questions
- **May a bonus with no limits change, where it broke rule 15?** The ticket asks for that rule, and also
  for every bonus with no limits to stay as it is. They clash where a bonus takes the regular wages down
  through a table and back up, as it first grows a pre-tax deduction and then shrinks it. The rule is
  kept, so just those bonuses are smaller, or are found where there was none. Add a tax of 100% on bonus
  pay from 8,800.00 to 11,000.00 to `with_a_long_table` in bonus.tests, with no limit. A promise to take
  home 926.00 had no answer, though 8,746.51 takes home 926.14. To have the old answers back, return
  what `at_tax_bend` finds from `at_peak` in bonus.stet.

## Rules that must always hold
1. My take-home pay plus everything withheld is my gross pay, to the cent, and none of it is negative.
2. No deduction takes me past its annual cap.
3. No deduction cuts into my protected pay.
4. When money runs short, lower priorities give way first, and equal priorities share in proportion.
5. What I owed and didn't pay is carried forward. It's neither lost nor taken twice.
6. A benefit lowers my tax only by what was really withheld for it.
7. A bonus never leaves me less than I was promised.
8. The deductions that a limit holds never together take more than its paycheck room or its annual room.
9. A limit holds back no more than it has to, and a new charge is only ever dropped by an annual cap.
10. A round bonus is always a whole number of steps.
11. Its statement is just the one that I get by calculating the paycheck with that bonus added.
12. A step of 0.01 gives the same answer as finding a bonus does.
13. A round bonus never passes over a smaller round sum, at or above the unrounded bonus, that beats the
    promise by more than rounding. The only exceptions are those that README.md gives for an unrounded one.
14. Freeing a result as README.md says never crashes my program or leaks, with a heap or without.
15. With limits or without, a bonus never passes over a smaller one that beats the promise by more than
    rounding, however many brackets the wages rise or fall through. The only exceptions are README.md's.

## Other rules
- A tax, and a share of gross pay, are rounded to the nearest cent, and half a cent goes up. A share
  of disposable pay is rounded down, and protected pay up.
- A cumulative tax rounds the year's total, so one paycheck's part can be a cent off the plain rate.
- Among equal priorities, an odd cent goes to whoever rounding cost the most, and then to the first
  listed. Their shares follow what's due after caps and limits, with arrears.
- Taxes come before every deduction, whatever their priorities. Protected pay doesn't hold against
  them, so they alone can leave less than that, and no deduction is then taken.
- Taxes that come to more than the gross pay give way by their own priorities, and are carried forward.
- Rates that add up to over 100% are accepted.
- A charge beyond an annual cap is dropped, and one beyond a paycheck cap is carried forward. Arrears
  count toward both caps, and are never dropped.
- A deduction that's held back by its own cap, or by a limit, leaves the money to the others.
- Disposable pay is the gross pay less taxes. Benefits aren't taken off it.
- A pre-tax share of gross pay lowers regular and bonus wages by its share of each. If it's cut short,
  it lowers regular wages first, as do arrears and any other pre-tax deduction. What one kind of pay
  is too small to cover comes off the other. So a fixed sum that names only a tax on bonuses saves
  nothing until it's more than the regular pay.
- Pre-tax deductions and taxes depend on each other, and rounding can leave no figure that fits both.
  The disposable pay is then set a cent or so low, and the employee keeps the difference.
  Where several figures fit, the one with the least tax is taken. Under several limits it may be
  missed, so long as README.md says so.
- If the take-home pay stays level at the promise, the bonus is the one that first reaches it.
- With no limits, a bonus in brackets that the wages leave and come back to is only looked for if it
  beats the promise by a cent for each tax and deduction. It isn't looked for if a deduction lowers
  taxes whose top rates add up to 95% or more.
- A bonus that can't meet a promise exactly goes over it, and `excess` says by how much.
- "After tax" counts tax arrears that the bonus would pay off, so the bonus covers those too. It also
  counts tax that's saved on regular pay, when the bonus pays off a pre-tax deduction.
- All earnings are paid in cash, and none is negative. Reversals are left to the caller.

### Shared limits
- A limit may have a paycheck cap, a floor and an annual cap. A part that's left out limits nothing,
  so a floor of 0 isn't the same as none: it keeps the held and counted deductions within the
  disposable pay.
- A deduction is held by at most one limit, and counted toward any others. A counted one uses up
  paycheck room, but isn't cut by that limit, and is in neither its annual cap nor its total. Naming a
  limit twice counts once.
- Annual room is the annual cap less the total to date. Paycheck room is the smaller of the paycheck
  cap and the disposable pay over the floor, less what the counted deductions are finally due. Neither
  is below 0.
- Arrears plus the new charge are cut by the deduction's annual cap, its limit's annual room, its
  paycheck cap and its limit's paycheck room, in that order. The first two drop a new charge, and the
  last two carry it forward.
- Held deductions share a room as they would money, in proportion to what the step before left them.
- Annual room that one deduction can't use, because of a paycheck cap, isn't passed to the others. So
  a new charge can be dropped while the limit's total stays under its annual cap.
- Protected pay is one figure, which binds every deduction. A floor binds only those its limit holds.
- A paycheck is refused if a deduction names a limit that isn't on it, or is counted toward a limit
  without a smaller priority number than every deduction which that limit holds.
- Take-home pay can dip as pay passes a floor. A bonus before the dip is chosen over a larger one.

### Round bonuses
- A round bonus is the found bonus, rounded up to a whole number of steps, wherever that keeps the
  promise. One that's round already stays as it is, and so does 0.
- Where that would break the promise, it's the next round sum that keeps it, however many steps away
  that is, and even if a whole step is paid for one cent.
  - Pay is 1,170.57, with taxes of 22%, 6.2% and 1.45%. A bonus of 999.99 takes home 1,527.00, but
    1,000.00 takes home a cent less, as the taxes round up. A step of 1,000.00 gives 2,000.00.
  - Pay is 400.00, with a tax of 20%, a plan that takes 10%, and a debt that's limited to 25% and a
    floor of 435.00. A bonus of 142.86 takes home 380.00, but 200.00 takes home 375.00, and 300.00
    takes home 365.00. A step of 100.00 gives 400.00.
- Only the amount to add is rounded, and not a bonus that's already on the paycheck.
- There's no answer where no bonus is found, or where the round one would take the gross pay over the
  largest amount.
- A step is from 0.01 to the largest amount. Any other is refused, even if no bonus is needed.
