# Notes

## Open questions
- **Does protected pay hold against taxes?** SPEC.md says that no *deduction* cuts into it. Taxes are
  taken first and in full, so they alone can leave less than the protected amount. No deduction is
  then taken.
- **Can a deduction rank ahead of a tax?** Not here. Priorities order taxes among taxes, and
  deductions among deductions.
- **Is protected pay one figure for the paycheck, or one for each order?** One for the paycheck,
  which binds every deduction. An order's own legal limit is its paycheck cap.
- **Is the promised sum after tax, or after deductions too?** SPEC.md says both, so there's a call
  for each.
- **Should "after tax" count tax that's saved on regular pay?** It does. On a short paycheck, a bonus
  pays off a pre-tax deduction, which lowers the tax on regular pay. So a bonus of 261.54 can keep a
  promise of 300.00, and the take-home pay not rise at all.
- **Should a fixed pre-tax sum that names only a tax on bonuses lower it?** It counts against regular
  pay first, so it saves nothing until it's more than the regular pay. A caller can't say that a sum
  is deferred from the bonus.
- **Should rates that add up to over 100% be refused?** They're accepted, since a table may only
  reach such rates far above the pay. There, a larger bonus can leave less, and with a pre-tax
  deduction one more cent can leave thousands more. A bonus then goes far over its promise, or a
  short range of bonuses can be missed. Both take a pre-tax deduction, and taxes whose own rates
  come to near 100% or more.
- **Should a refusal say which field, tax or deduction is wrong?** It only quotes the rule. Saying
  more would change what the calls return.

## Rules that must always hold
1. My take-home pay plus everything withheld is my gross pay, to the cent, and none of it is negative.
2. No deduction takes me past its annual cap.
3. No deduction cuts into my protected pay.
4. When money runs short, lower priorities give way first, and equal priorities share in proportion.
5. What I owed and didn't pay is carried forward. It's neither lost nor taken twice.
6. A benefit lowers my tax only by what was really withheld for it.
7. A bonus never leaves me less than I was promised.

## Other rules
- A tax, and a share of gross pay, are rounded to the nearest cent, and half a cent goes up. A share
  of disposable pay is rounded down, and protected pay up.
- A cumulative tax rounds the year's total, so one paycheck's part can be a cent off the plain rate.
- Among equal priorities, an odd cent goes to whoever rounding cost the most, and then to the first
  listed. Their shares follow what's due after caps, with arrears.
- Taxes that come to more than the gross pay give way by their own priorities, and are carried forward.
- A charge beyond an annual cap is dropped, and one beyond a paycheck cap is carried forward. Arrears
  count toward both caps, and are never dropped.
- A deduction that's held back by its own cap leaves the money to lower priorities.
- Disposable pay is the gross pay less taxes. Benefits aren't taken off it.
- A pre-tax share of gross pay lowers regular and bonus wages by its share of each. If it's cut short,
  it lowers regular wages first, as do arrears and any other pre-tax deduction. What one kind of pay
  is too small to cover comes off the other.
- Pre-tax deductions and taxes depend on each other, and rounding can leave no figure that fits both.
  The disposable pay is then set a cent or so low, and the employee keeps the difference.
  Where several figures fit, the one with the least tax is taken.
- If the take-home pay stays level at the promise, the bonus is the one that first reaches it.
- A bonus that can't meet a promise exactly goes over it, and `excess` says by how much.
- "After tax" counts tax arrears that the bonus would pay off, so the bonus covers those too.
- All earnings are paid in cash, and none is negative. Reversals are left to the caller.
