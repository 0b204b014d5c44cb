# Notes

## Open questions
- **Does protected pay hold against taxes?** SPEC.md says that no *deduction* cuts into it. Taxes are
  taken first and in full, so they alone can leave less than the protected amount. No deduction is
  then taken.
- **Can a deduction rank ahead of a tax?** Not here. Priorities order taxes among taxes, and
  deductions among deductions.
- **Is protected pay one figure for the paycheck, or one for each order?** One for the paycheck,
  which binds every deduction. An order's own legal limit is its paycheck cap.
- **Is the promised sum after tax, or after deductions too?** SPEC.md says both, so there's a call
  for each.

## Rules that must always hold
1. My take-home pay plus everything withheld is my gross pay, to the cent, and none of it is negative.
2. No deduction takes me past its annual cap.
3. No deduction cuts into my protected pay.
4. When money runs short, lower priorities give way first, and equal priorities share in proportion.
5. What I owed and didn't pay is carried forward. It's neither lost nor taken twice.
6. A benefit lowers my tax only by what was really withheld for it.
7. A bonus never leaves me less than I was promised.
