# netpay
Gross to net pay, as a library for a payroll program in C. You pass in earnings, year-to-date
totals, your own tax tables, deductions and any limits that they share. `netpay_calculate` returns
each amount withheld, each shortfall to carry forward, and the take-home pay. `netpay_find_bonus`
works backward from a promised sum, and `netpay_find_round_bonus` does so in round sums. The library
remembers nothing between calls, so threads can share one set of tables.

## Try it
Save this as example.c. Money is in cents, and rates are in millionths, so 6.2% is 62000.
```c
#include <stdio.h>
#include "netpay.h"

int main(void) {
  netpay_Bracket brackets[] = {{.over = 0, .rate = 200000}};
  netpay_Tax tax = {.method = netpay_Method_annualized, .brackets = {.data = brackets, .size = 1}};
  netpay_Deduction loan = {.priority = 1, .amount = {.kind = netpay_Amount_fixed, .fixed = 40000}};
  netpay_Paycheck pay = {
    .regular = 100000,
    .periods_per_year = 26,
    .taxes = {.data = &tax, .size = 1},
    .deductions = {.data = &loan, .size = 1},
    .protection = {.minimum = 50000},
  };

  netpay_Statement statement;
  if (netpay_try_calculate(NULL, &pay, &statement) != netpay_RETURNED) {
    fprintf(stderr, "%s\n", netpay_stopped());
    return 1;
  }

  // Prints "take home 50000, carry forward 10000".
  printf("take home %lld, carry forward %lld\n", (long long)statement.take_home,
         (long long)statement.deductions.data[0].shortfall);
  netpay_try_drop_Statement(NULL, &statement);
}
```
```sh
stet release netpay.stet --lib c -o out
cc -iquote out example.c out/netpay_rt.c out/netpay_try.c out/libnetpay.a -pthread -o out/example
out/example
```
[hosts/c/payroll.c](hosts/c/payroll.c) is a fuller caller, which builds the same way. It keeps records
over five paychecks with support and a creditor, and finds a bonus and a round bonus.
[This is what it prints](hosts/c/payroll.expected).
out/netpay.h describes every field.

**Use the `netpay_try_` forms.** They refuse bad input with a status other than `netpay_RETURNED`,
where the plain forms abort. `netpay_stopped()` then quotes the rule, but doesn't say which field,
tax, deduction or limit broke it.

| Bad input | `netpay_stopped()` mentions |
|-|-|
| An amount outside 0 to `netpay_max_cents` | `valid Cents` |
| A gross pay over `netpay_max_cents` | `regular + bonus` |
| A rate outside 0 to 100% | `valid Rate` |
| Periods outside 1 to 366 | `valid Periods` |
| A round bonus's step outside 1 to `netpay_max_cents` | `valid Step` |
| Brackets out of order | `brackets` |
| A `before_taxes` position that has no tax | `before_taxes`, or `valid Size` if it's negative |
| A `held_by` or `counted_toward` position that has no limit | `limits.size`, or `valid Size` if it's negative |
| A counted deduction that doesn't come before all that its limit holds | `counted_come_first` |
| An unknown `kind`, `method`, `base` or promise | Only `at the boundary`, whichever it was |

Leave your lists' `capacity` 0. **Check a bonus's `is_some` before you use its `value`.** If it's false,
there's no answer, and `value` holds leftovers that mustn't be read or freed.

## Freeing results
A call's first argument is `NULL`, or a heap that starts as `netpay_Heap heap = {0};` and is passed as
`&heap`. Don't copy or move a heap once it's been used, and give each thread its own.
**Free each result once, and pass the same heap that made it, or `NULL` if there was none.**

| Result | With no heap | With a heap |
|-|-|-|
| A statement | `netpay_try_drop_Statement(NULL, &statement)` | `netpay_try_drop_Statement(&heap, &statement)` |
| A bonus or a round bonus, with an answer or without | `netpay_try_drop_BonusOrNone(NULL, &found)` | `netpay_try_drop_BonusOrNone(&heap, &found)` |

A bonus's `statement` is freed with it. The header's `netpay_drop_` forms take no heap, and crash on a
result that came from one.

- **A refused call has no result,** so there's nothing to free. With no heap, earlier results are still good.
- **A refusal frees every earlier result from its heap,** so don't read or free those. So does running
  out of memory. Later calls with that heap give `netpay_HEAP_LOST`.
- **When you've finished with a heap, or after a refusal, call `netpay_free_heap(&heap)`.** That frees any
  results that are left in it, so don't read or free those either. To use it again, then set
  `heap = (netpay_Heap){0};`.
- With no heap, a call that runs out of memory leaks what it held. Use a heap if you'd carry on after that.

## How a paycheck is worked out
1. Taxes are taken first, on the wages that are left after the pre-tax deductions really withheld.
2. Protected pay is set aside. It's the larger of a minimum and a share of the pay after tax.
3. Deductions get the rest, smallest priority number first, each up to its caps and its limit.
   Where the money runs out, equal priorities share in proportion to what they're due.

Afterward, add each `taxable_wages` to its tax's `wages_to_date`, each `withheld` to its deduction's
`withheld_to_date`, and each of the `limit_totals` to its limit's `withheld_to_date`. Pass each
`shortfall` as the next `arrears`, or 0 to let it lapse.
A total or a shortfall that grows past `netpay_max_cents` is refused when it's passed back.

| For | Pass |
|-|-|
| Income tax | An `annualized` tax on `regular_pay`, or on `all_pay` to tax a bonus along with it |
| A flat rate on bonuses | A `cumulative` tax on `bonus_pay` |
| A wage base | A `cumulative` tax whose last bracket has a rate of 0 |
| A pre-tax benefit | A deduction whose `before_taxes` lists the taxes that it lowers |
| Support, limited to half of the pay after tax | A `fixed` amount, and a `paycheck_cap` that's `of_disposable` |
| A debt that's garnished until it's paid | An amount of 0, the balance as `arrears`, and a `paycheck_cap` |
| Several orders that share half of the pay after tax | A limit with that `paycheck_cap`, and each order `held_by` it |
| A creditor who gets 25% less the support | A limit with that `paycheck_cap` which holds the debt, and the support `counted_toward` it |
| Pay that's safe from a creditor, but not from support | A `floor` on the creditor's limit |
| A 401(k) and a Roth plan with one annual cap | A limit with that `annual_cap`, which holds both |

A deduction's arrears and new charge are cut by its own annual cap, its limit's annual room, its own
paycheck cap and its limit's paycheck room, in that order. The first two drop a new charge, and the
last two carry it forward. A counted deduction uses up paycheck room without being cut, and needs a
smaller priority number than every deduction that the limit holds. NOTES.md defines the rooms.

`netpay_find_bonus` takes one of two promises. With `more_after_tax`, the bonus raises the pay after
tax by the promised sum, though deductions may then take any or all of that. With `take_home`, the
whole paycheck takes home that sum, after deductions too.
**Look at `excess` before you pay.** Unless no bonus was needed, it's usually 0 or a few cents. But if
a pre-tax deduction lowers taxes whose rates add up to near 100% or more, it can be any amount.
So it can at ordinary rates, if several limits hold pre-tax deductions. A cent more of pay can then
also lower the take-home pay sharply (REVIEWS.md has an example). Other limits can add to the rounding,
as [Rounding with limits](#rounding-with-limits) says.

## Round bonuses
`netpay_find_round_bonus` also takes a step in cents. It finds the same bonus, and rounds it up to a
whole number of steps, so 416.25 becomes 450.00 here:
```c
netpay_BonusOrNone found;
netpay_TryStatus status =
  netpay_try_find_round_bonus(NULL, &pay, netpay_Promise_more_after_tax, 33300, 5000, &found);
```
A bonus of 0 stays 0, and one that's already on the paycheck is left alone. The `statement` and the
`excess` are the round bonus's, and it's [freed](#freeing-results) as any bonus is. There's no answer if
`netpay_find_bonus` has none, or if the gross pay would be over `netpay_max_cents`.

**Where rounding up would break the promise, you get the next round sum that keeps it,** however many
steps away that is, or no answer if the search finds none. More pay can leave less. Several taxes can
round up at the same cent, which may cost another step. Take-home pay can also dip, as at a floor, and
the bonus is then one past the dip. That can be far larger, though its `excess` is small.
[What's only tested](#whats-only-tested) says when the search can miss a sum.

## What's proved
For every valid paycheck, with limits or without (rules.stet and limit_rules.stet have the exact words):
- All three calls finish, and never panic. They can still run out of memory.
- Take-home pay plus everything withheld is the gross pay, and no amount is negative.
- No deduction passes its annual cap or its paycheck cap, or cuts into protected pay.
- No deduction is taken until every tax is paid, and no lower priority until the higher ones have all
  that they're due. Equal priorities get the same fraction of that, each to within a cent.
- The arrears and the new charge are withheld or carried forward, to the cent, except that a new
  charge is dropped where it would pass an annual cap, the deduction's own or its limit's.
- Caps and limits cut each deduction in the order given above. The deductions that a limit holds share
  its room by priority, and equal priorities in proportion, each to within a cent.
- A limit's total is what its held deductions withheld, and is within its annual room and its paycheck
  room. If they take anything, then they and the counted ones together keep to its paycheck cap, and
  leave its floor out of the pay after tax.
- A limit drops a charge only if what its deductions are owed fills its annual room. Short of that, it
  lowers what they're due only if that fills its paycheck room, at the statement's disposable pay.
- Each tax is owed its arrears and what its table says for its wages. It only goes unpaid when taxes
  have taken the whole gross pay.
- A pre-tax deduction lowers the wages of the taxes that it names by exactly what it withheld. That's
  divided between regular and bonus pay as NOTES.md says, with no cent counted twice or missed.
- A deduction only gets less than it's due when the disposable pay, less the protected pay, is used up.
- The disposable pay is never over the pay after tax, and equals it if no deduction is pre-tax.
  Otherwise it's only lower if the taxes wouldn't leave a cent more. If no limit holds a deduction,
  it's then lower by at most 3 cents times the number of taxes times the number of deductions.
- The tax is never higher, nor the disposable pay lower, than if no deduction were pre-tax.

For a bonus (netpay.stet and bonus_rules.stet):
- One that's found keeps the promise, on the statement that `netpay_calculate` gives for it. It's 0,
  or else a cent less would fall short. None is returned only if the largest bonus would fall short.
- If no deduction is pre-tax, a `more_after_tax` bonus is exact. If none is held by a limit either, a
  `take_home` bonus that isn't 0 is over by at most a cent times the number of taxes times the number
  of deductions.
- The search never goes past the start of a long run of bonuses that all keep the promise. A run is
  long if it spans both a quarter of its first bonus, and the gross pay plus the promised sum.
- Nor does it go past a bonus that would beat the promise by a cent for each tax and deduction, even
  with no limits and nothing pre-tax. That's proved only where the tables' top rates and the
  deductions' shares can't take over 100% of a bonus.

For a round bonus (in the same files):
- One that's found is a whole number of steps. Its statement is the one that `netpay_calculate` gives
  for it, and goes past the promise by exactly `excess`, which is never negative.
- A step of one cent gives just what `netpay_find_bonus` does.
- It's that call's bonus rounded up, whenever that sum fits in the gross pay and keeps the promise.
  There's none if that call has none, or if the sum doesn't fit.
- If the sum would break the promise, a bonus that's found is larger, and a step less would fall
  short. None is then returned only if the largest round bonus would fall short.

**It isn't proved that a bonus is the smallest, or that no answer means that no bonus would work,**
since more pay can leave less. Nor is it proved that pre-tax deductions save all the tax that they
could. [What's only tested](#whats-only-tested) says where each of these can fail.

## Rounding with limits
A limit passes a cent from one deduction to another. A deduction that's counted toward several limits
takes that cent from each, and a chain of such deductions can double it at every link.

| Bound | Where a limit holds a deduction |
|-|-|
| The balance, every cap, room and floor, protected pay, and a kept promise | Holds exactly |
| Equal priorities are in proportion to within a cent | Holds, at each step that shares |
| With nothing pre-tax, the disposable pay and a `more_after_tax` bonus are exact | Holds |
| A bonus that beats the promise by a cent for each tax and deduction isn't passed over | Holds if it would beat it with no limits, on the terms above |
| The disposable pay is low by at most 3 cents times the taxes times the deductions | **Doesn't hold.** A chain of ten links in limit.tests sets it 80 cents low |
| A `take_home` bonus is over by at most a cent times the taxes times the deductions | **Doesn't hold.** In bonus.tests, one is 3 cents over with no taxes |

## What's only tested
model.tests compares random paychecks with a plain payroll, and with trying every answer in turn.
- Who gets an odd cent.
- Where several figures for the disposable pay would fit, that the highest is taken, apart from
  rounding. That arises where a pre-tax deduction lowers taxes that come to near 100% or more, or where
  several limits together let pre-tax deductions save over a cent of tax for each cent of disposable
  pay. **The second can fail,** if those deductions shrink again at higher pay. A lower figure that
  fits is then taken, with more tax. Take pay of 10,000.00 taxed at 40%, and five limits with a floor
  of 4,000.00 and a cap of 3,500.00. Each holds a pre-tax debt, and 35% of disposable pay is counted
  toward all five. The debts get nothing and the tax is 4,000.00, though a tax of 2,352.94 fits too.
- With pre-tax deductions, that a bonus is within rounding of the smallest when their tax saving is
  counted, and that its excess is only rounding. That's tried on up to four taxes of under 20% each,
  and the excess only without limits.
- That the bonus is the very smallest, which is tested with taxes alone and no arrears. With
  deductions or tax arrears, rounding sometimes lets a smaller one work too. It's usually close by.
  But where take-home pay stays level, as at the protected pay, a promise of a cent or two more can
  be kept by a far smaller bonus than the one that's found, or when none is found.
- Where rates add up to over 100%, so that pay peaks and then falls, that a bonus near a peak is
  found if it beats the promise by more than rounding. **This can fail** if a pre-tax deduction
  lowers taxes whose own rates add up to near 100% or more. A larger bonus is then returned, or none.
- With limits, that a bonus before a dip in take-home pay, as at a floor, is found if it beats the
  promise by more than rounding. That's tried on up to three limits and six deductions. One that only
  just keeps the promise is nearly always found too.
- That a long table hides no such bonus, with limits or without. That's tried on up to 200 brackets,
  with wages that rise, that fall as a pre-tax deduction grows, and that fall and come back.
- Where rounding a bonus up would break the promise, that the next round sum to keep it is found.
  That's compared with trying each sum up to 200 steps away. At any distance, it's tested that none is
  passed over that beats the promise by more than rounding, at peaks made by floors, by high taxes and
  by long tables. As with an unrounded bonus, one that only keeps it by rounding can be missed, and so
  can one where a pre-tax deduction lowers taxes of near 100% or more.
- That the search for the least tax only skips figures that can't fit. It skips by a lower bound on the
  taxes, which is compared with the real ones on random paychecks.
- The C side: refused input, freeing results and heaps as described above, threads and size.

## How long it takes
An ordinary paycheck takes 2 or 3 µs, and one with 100,000 deductions about a second. Two limits make
a paycheck about five times as slow, and 100,000 limits take about a second.

With limits, finding a bonus takes longer with each floor, cap and bracket that it crosses: about 10 ms
for 8 deductions under 2 limits, and 7 s for 100 under 50, half of them pre-tax. So it does with each
bracket if the top rates and shares add up to over 100%:

| Brackets | Nothing pre-tax | With a pre-tax plan that's cut short |
|-|-|-|
| 300 | 0.02 s | 0.1 s |
| 2,000 | 1 s | 2 s |
| 20,000 | 1 minute | 4 minutes |

A debt under a second limit makes that about three times as slow, as does a promise that can't be kept.
Brackets that the wages fall through cost about as much as those that they rise through.
Rows of 100% are fine among lower ones. But if a pre-tax deduction lowers taxes that average near 100%
over much of a long table, a bonus can take 20 s with 300 brackets, and minutes with 2,000.

## What's checked on every call
The input is checked against the table of bad input above. Nothing can check that a list's pointer
and size are true, or that the totals and arrears are the ones from the last paycheck.

## Files
netpay.stet has the three exports, and paycheck.stet and bonus.stet do their work. They use tax.stet,
deduction.stet, limit.stet, priority.stet, search.stet and money.stet. proofs/ has the lemmas.
test/hosts.sh builds the library, and runs the example above and the programs in hosts/c. NOTES.md has
the finer rules.
