# Notes

## Rules that must always hold
1. My take-home pay plus everything withheld is my gross pay, to the cent, and none of it is negative.
2. No deduction takes me past its annual cap.
3. No deduction cuts into my protected pay.
4. When money runs short, lower priorities give way first, and equal priorities share in proportion.
5. What I owed and didn't pay is carried forward. It's neither lost nor taken twice.
6. A benefit lowers my tax only by what was really withheld for it.
7. The deductions that a limit holds never together take more than its paycheck room or its annual room.
8. A limit holds back no more than it has to, and a new charge is only ever dropped by an annual cap.
9. A bonus never leaves me less than I was promised.
10. A bonus never passes over a smaller one that beats the promise by more than rounding, with limits or
    without, and however many brackets the wages rise or fall through. Nor does a round bonus pass over
    such a round sum, at or above the unrounded bonus. The only exceptions are README.md's.
11. A round bonus is always a whole number of steps, and a step of 0.01 gives the unrounded answer.
12. A round bonus's statement is just the one that I get by calculating the paycheck with it added.
13. Freeing a result as README.md says never crashes my program or leaks, with a heap or without.

## Other rules
These are the ones that neither SPEC.md nor README.md gives.

### Rounding
- A tax, and a share of gross pay, are rounded to the nearest cent, and half a cent goes up. A share
  of disposable pay is rounded down, and protected pay up.
- A cumulative tax rounds the year's total, so one paycheck's part can be a cent off the plain rate.
- Among equal priorities, an odd cent goes to whoever rounding cost the most, and then to the first
  listed. Their shares follow what's due after caps and limits, with arrears.
- Where rounding sets the disposable pay low, the employee keeps the difference.

### Taxes and deductions
- All earnings are paid in cash. Reversals are left to the caller.
- Protected pay doesn't hold against taxes. They alone can leave less, and no deduction is then taken.
- Taxes that come to more than the gross pay give way by their own priorities, and are carried forward.
- A deduction that's held back by its own cap, or by a limit, leaves the money to the others.
- Benefits aren't taken off the disposable pay.
- A pre-tax share of gross pay lowers regular and bonus wages by its share of each. If it's cut short,
  it lowers regular wages first, as do arrears and any other pre-tax deduction. What one kind of pay
  is too small to cover comes off the other. So a fixed sum that names only a tax on bonuses saves
  nothing until it's more than the regular pay.

### Shared limits
- A part of a limit that's left out limits nothing. So a floor of 0 isn't the same as none: it keeps
  the held and counted deductions within the disposable pay.
- Annual room is the annual cap less the total to date. Paycheck room is the smaller of the paycheck
  cap and the disposable pay over the floor, less what the counted deductions are finally due. Neither
  is below 0.
- A deduction is held by at most one limit, and counted toward any others. A counted one is in neither
  that limit's annual cap nor its total. Naming a limit twice counts once.
- Held deductions share a room in proportion to what the cut before left them.
- Annual room that one deduction can't use, because of a paycheck cap, isn't passed to the others. So
  a new charge can be dropped while the limit's total stays under its annual cap.

### Bonuses
- "After tax" counts tax arrears that the bonus would pay off, so the bonus covers those too. It also
  counts tax that's saved on regular pay, when the bonus pays off a pre-tax deduction.
- If the take-home pay stays level at the promise, the bonus is the one that first reaches it.
- With no limits, a bonus in brackets that the wages leave and come back to is only looked for if it
  beats the promise by a cent for each tax and deduction. It isn't looked for if a deduction lowers
  taxes whose top rates add up to 95% or more.
- A bad step is refused even if no bonus is needed.
