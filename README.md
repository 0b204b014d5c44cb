# netpay
netpay works out take-home pay for a payroll program in C. You pass in one employee's earnings and
year-to-date totals, with your own tax tables and deductions. It returns each amount withheld and the
take-home pay. When the pay is too small for everything, it decides who is paid, and tells you what to
carry forward. It can also find the bonus that leaves a promised sum.

Your program keeps the records and makes the payments. The library remembers nothing between calls, so
threads can share one set of tables.

## Try it
Save this as example.c. Money is in cents, and rates are in millionths, so 6.2% is 62000.
```c
#include <stdio.h>
#include "netpay.h"

static int refused(void) {
  fprintf(stderr, "%s\n", netpay_stopped());
  return 1;
}

int main(void) {
  // Pay of 1,000.00, with a tax of 20%, a loan payment of 400.00, and 500.00 that's protected.
  netpay_Bracket brackets[] = {{.over = 0, .rate = 200000}};
  netpay_Tax tax = {.method = netpay_Method_annualized, .brackets = {.data = brackets, .size = 1}};
  netpay_Deduction loan = {.priority = 1, .amount = {.kind = netpay_Amount_fixed, .fixed = 40000}};
  netpay_Paycheck pay = {
    .regular = 100000,
    .periods_per_year = 26,
    .taxes = {.data = &tax, .size = 1},
    .deductions = {.data = &loan, .size = 1},
    .protection = {.minimum = 50000},
  };

  netpay_Statement statement;
  if (netpay_try_calculate(NULL, &pay, &statement) != netpay_RETURNED) return refused();
  printf("take home %lld, carry forward %lld\n", (long long)statement.take_home,
         (long long)statement.deductions.data[0].shortfall);
  netpay_try_drop_Statement(NULL, &statement);

  // What bonus would leave 333.00 more after tax?
  netpay_BonusOrNone found;
  netpay_Promise promise = netpay_Promise_more_after_tax;
  if (netpay_try_find_bonus(NULL, &pay, promise, 33300, &found) != netpay_RETURNED) return refused();
  if (found.is_some) printf("bonus %lld\n", (long long)found.value.amount);
  netpay_try_drop_BonusOrNone(NULL, &found);
}
```
Then build it and run it. The first release takes a few minutes, since it runs the proofs and tests.
```sh
stet release netpay.stet --lib c -o out
cc -iquote out example.c out/netpay_rt.c out/netpay_try.c out/libnetpay.a -pthread -o out/example
out/example
```
```text
take home 50000, carry forward 10000
bonus 41625
```
out/netpay.h describes every field. [hosts/c/payroll.c](hosts/c/payroll.c) is a fuller caller, which
builds the same way and keeps records over [five paychecks](hosts/c/payroll.expected).

## Working out a paycheck
1. Taxes are taken first, on the wages that are left after the pre-tax deductions really withheld.
   The gross pay less the taxes is the *disposable pay*. Taxes and pre-tax deductions depend on each
   other, so if several figures fit, the one with the least tax is taken.
2. Protected pay is set aside from every deduction. It's the larger of a minimum and a share of the
   disposable pay.
3. Deductions get the rest, smallest priority number first, each up to its caps and its limit. Where
   the money runs out, equal priorities share in proportion to what they're due.

Afterward, add each `taxable_wages` to its tax's `wages_to_date`, each `withheld` to its deduction's
`withheld_to_date`, and each of the `limit_totals` to its limit's `withheld_to_date`. Pass each
`shortfall` as the next `arrears`, or 0 to let it lapse.

| For | Pass |
|-|-|
| Income tax | An `annualized` tax on `regular_pay`, or on `all_pay` to tax a bonus along with it |
| A flat rate on bonuses | A `cumulative` tax on `bonus_pay` |
| A wage base | A `cumulative` tax whose last bracket has a rate of 0 |
| A pre-tax benefit | A deduction whose `before_taxes` lists the taxes that it lowers |
| Support, limited to half of the pay after tax | A `fixed` amount, and a `paycheck_cap` that's `of_disposable` |
| A debt that's garnished until it's paid | An amount of 0, the balance as `arrears`, and a `paycheck_cap` |
| Several orders that share half of the pay after tax | A limit with that `paycheck_cap`, and each order `held_by` it |
| A creditor who gets 25% less the support | A limit with that `paycheck_cap` which holds the debt, and the support `counted_toward` it |
| Pay that's safe from a creditor, but not from support | A `floor` on the creditor's limit |
| A 401(k) and a Roth plan with one annual cap | A limit with that `annual_cap`, which holds both |

A *limit* is a set of caps that several deductions share, and its *room* is what they may still take.
A deduction's arrears and new charge are cut by its own annual cap, its limit's annual room, its own
paycheck cap and its limit's paycheck room, in that order. The first two drop a new charge, and the
last two carry it forward. Arrears are never dropped. A deduction that's only counted toward a limit
uses up its paycheck room without being cut. [NOTES.md](NOTES.md) has the finer rules.

## Finding a bonus
`netpay_try_find_bonus` looks for the smallest bonus that keeps one of two promises. With
`more_after_tax`, the pay after tax rises by the promised sum, though deductions may then take that.
With `take_home`, the whole paycheck takes home that sum. The answer has the `amount` to add, the
`statement` with it added, and the `excess` by which it goes past the promise.

**Check `is_some` before you use `value`,** which holds leftovers if there's no answer. Then **look at
`excess` before you pay.** Unless no bonus was needed, it's usually 0 or a few cents, but it
[can be large](#where-an-answer-can-be-poor).

`netpay_try_find_round_bonus` also takes a step, after the promised sum. It rounds the same amount up
to a whole number of steps, so a step of 5000 makes the example's 416.25 into 450.00. A bonus of 0 stays
0, and one that's already on the paycheck isn't rounded. If rounding up would break the promise, you get
the next round sum that keeps it, however far away that is. There's no answer if there's no unrounded
bonus, if no round sum is found, or if the gross pay would be over `netpay_max_cents`.

## Bad input
Every call checks its input. **Use the `netpay_try_` forms,** which refuse bad input with a status other
than `netpay_RETURNED`, where the plain forms abort. `netpay_stopped()` then quotes the rule, but doesn't
say which field broke it. Rates that add up to over 100% are accepted.

| Bad input | `netpay_stopped()` mentions |
|-|-|
| An amount outside 0 to `netpay_max_cents`, even a total or a shortfall that you pass back | `valid Cents` |
| A gross pay over `netpay_max_cents` | `regular + bonus` |
| A rate outside 0 to 100% | `valid Rate` |
| Periods outside 1 to 366 | `valid Periods` |
| A round bonus's step outside 1 to `netpay_max_cents` | `valid Step` |
| Brackets out of order | `brackets` |
| A `before_taxes` position that has no tax | `before_taxes`, or `valid Size` if it's negative |
| A `held_by` or `counted_toward` position that has no limit | `limits.size`, or `valid Size` if it's negative |
| A counted deduction without a smaller priority number than all that the limit holds | `counted_come_first` |
| An unknown `kind`, `method`, `base` or promise | Only `at the boundary`, whichever it was |

Leave your lists' `capacity` 0. Nothing can check that a list's pointer and size are true, or that the
totals and arrears are the ones from the last paycheck.

## Freeing results
A call's first argument is `NULL`, or a heap that starts as `netpay_Heap heap = {0};` and is passed as
`&heap`. **Free each result once, and pass the same first argument that made it.** Free a statement with
`netpay_try_drop_Statement`. Free a bonus or a round bonus with `netpay_try_drop_BonusOrNone`, whether or
not it has an answer, and its `statement` goes with it. A refused call has no result to free.

With `NULL`, a refusal leaves earlier results alone, but a call that runs out of memory leaks what it
held. Use a heap if you'd carry on after that, and keep to these rules:
- Give each thread its own, and don't copy or move one once it's been used.
- Don't use the header's `netpay_drop_` forms, which crash on a result from a heap.
- A refusal, or running out of memory, frees every result in the heap, so don't read or free those.
  Later calls with it give `netpay_HEAP_LOST`.
- After that, or when you've finished, call `netpay_free_heap(&heap)`, which also frees any results that
  are left. To use it again, then set `heap = (netpay_Heap){0};`.

## What's proved
These hold for every valid paycheck. The claims in netpay.stet have the exact words.
- All three calls finish, and never panic, though they can run out of memory.
- Take-home pay plus everything withheld is the gross pay, and no amount is negative.
- Each tax is owed its arrears and what its table says for its wages. It only goes unpaid when taxes
  have taken the whole gross pay, and no deduction is taken until every tax is paid.
- A pre-tax deduction lowers the wages of the taxes that it names by exactly what it withheld, with no
  cent counted twice or missed between regular and bonus pay. The tax is never higher, nor the
  disposable pay lower, than if no deduction were pre-tax.
- No deduction passes its annual cap or its paycheck cap, or cuts into protected pay. One only gets less
  than it's due when the disposable pay, less the protected pay, is used up.
- No lower priority is paid until the higher ones have all that they're due. Equal priorities get the
  same fraction of that, each to within a cent. A limit's room is shared in the same way.
- The four cuts are made in the order given above. The arrears and the new charge are withheld or
  carried forward, to the cent, except for a new charge that an annual cap drops.
- A limit's total is what its held deductions withheld, and is within both of its rooms. If they take
  anything, then they and the counted ones together keep to its paycheck cap, and leave its floor
  out of the pay after tax.
- A limit drops a charge only if what's owed fills its annual room. Short of that, it lowers what's due
  only if that fills its paycheck room, at the statement's disposable pay.
- The disposable pay is never over the pay after tax, and equals it if no deduction is pre-tax.
  Otherwise it's only lower if the taxes wouldn't leave a cent more. If no limit holds a deduction,
  it's then lower by at most 3 cents times the number of taxes times the number of deductions.

These hold for every bonus. *Rounding*, here and below, is a cent for each tax and deduction.
- A bonus that's found, round or not, keeps the promise on the statement that `netpay_calculate` gives
  for it, and goes past it by exactly `excess`.
- An unrounded bonus is 0, or else a cent less would fall short. There's none only if the largest bonus
  would fall short.
- If no deduction is pre-tax, an unrounded `more_after_tax` bonus is exact. If none is held by a limit
  either, a `take_home` one that isn't 0 is over by at most a cent times the taxes times the deductions.
- An unrounded bonus never goes past the start of a long run of bonuses that all keep the promise. A run
  is long if it spans both a quarter of its first bonus, and the gross pay plus the promised sum.
- Where the top rates and the deductions' shares can't take over 100% of a bonus, an unrounded one
  never goes past a bonus that would keep the promise with rounding to spare, if there were no limits
  and nothing were pre-tax.
- A round bonus is a whole number of steps, and a step of one cent gives the unrounded answer. There's
  none if there's no unrounded one, or if that doesn't fit in the gross pay once it's rounded up.
- Otherwise it's that sum, unless the sum breaks the promise. It's then a larger one, from which a step
  less would fall short, or it's none, and the largest round bonus would fall short.

## What's only tested
It isn't proved that a bonus is the smallest, or that no answer means that no bonus would work, since
more pay can leave less. Nor is it proved that the tax is the least that fits. The tests check these
things, mostly on random paychecks, and the next section says where they can fail.
- Every line of a statement, down to who gets an odd cent, agrees with a slow, plain payroll.
- No higher disposable pay fits, apart from rounding. The bound that lets that search skip some figures
  is never over the real taxes.
- With taxes alone and no arrears, a bonus is the very smallest.
- With pre-tax deductions and up to four taxes of under 20% each, a bonus is within rounding of the
  smallest. Without limits, its excess is only rounding too.
- Where pay peaks and then dips, a bonus before the dip is found if it beats the promise by more than
  rounding. That's tried with rates that add up to over 100%, with up to three limits and six
  deductions, and with wages that rise, fall, or fall and come back through up to 200 brackets.
- A round bonus is the next round sum that keeps the promise, for up to 200 steps. At any distance, it
  passes over none that beats the promise by more than rounding.
- Programs in C try bad input, freeing, heaps, threads, large paychecks and the example above.

## Where an answer can be poor
Everything that's proved still holds in these cases.
- **A cent more of pay can take home far less,** if several limits hold pre-tax deductions. Take a tax of
  40%, and three limits, each with a cap of 25% of disposable pay, a floor of 650.00 and a pre-tax debt of
  5,000.00. On pay of 1,011.10, the tax is 404.44, the debts get nothing, and 606.66 is taken home. On
  1,011.11, the tax is 144.45, each debt gets 216.66, and 216.68 is taken home. A bonus that crosses such
  a jump has a large `excess`.
- **The least tax can be missed,** if such deductions shrink again at higher pay. Take pay of 10,000.00
  that's taxed at 40%, and five limits with a floor of 4,000.00 and a cap of 3,500.00. Each holds a pre-tax
  debt, and 35% of disposable pay is counted toward all five. The debts get nothing and the tax is
  4,000.00, though a tax of 2,352.94 fits too.
- **A bonus can be far too large, or not be found,** if a pre-tax deduction lowers taxes whose rates add
  up to near 100% or more. Its `excess` can then be any amount.
- **A smaller bonus that only just keeps the promise can be missed,** round or not. It's usually close by.
  But where take-home pay stays level, as at the protected pay, a promise of a cent or two more may be
  kept by a far smaller bonus than the one that's found, or when none is found.
- **A round bonus can be far larger than the unrounded one.** On pay of 1,170.57 with taxes of 22%, 6.2%
  and 1.45%, a bonus of 999.99 takes home 1,527.00. But 1,000.00 takes home a cent less, as the taxes round
  up, so a step of 1,000.00 gives 2,000.00. A round sum that lands in a dip, as at a floor, is moved past
  the whole dip, and its `excess` may still be small.
- **Limits can multiply a cent of rounding.** A deduction that's counted toward several limits takes that
  cent from each, and a chain of them can double it at every link. In the tests, ten links set the
  disposable pay 80 cents low, and a `take_home` bonus is 3 cents over with no taxes at all.

## How long it takes
An ordinary paycheck takes 2 or 3 µs, or about five times that with two limits. One with 100,000
deductions or limits takes about a second.

With limits, a bonus takes longer with each floor, cap and bracket that it crosses. It takes about 10 ms
for 8 deductions under 2 limits, and 7 s for 100 under 50, half of them pre-tax. Brackets cost time with
no limits too, if the top rates and shares add up to over 100%, whether the wages rise or fall through them.

| Brackets | Nothing pre-tax | With a pre-tax plan that's cut short |
|-|-|-|
| 300 | 0.02 s | 0.1 s |
| 2,000 | 1 s | 2 s |
| 20,000 | 1 minute | 4 minutes |

A debt under a second limit makes that about three times as slow, as does a promise that can't be kept.
Rows of 100% are fine among lower ones. But if a pre-tax deduction lowers taxes that average near 100%
over much of a long table, a bonus can take 20 s with 300 brackets, and minutes with 2,000.

## Finding your way around
| Files | What they have |
|-|-|
| netpay.stet, paycheck.stet, money.stet | The three calls and their claims, and the main types |
| statement.stet, tax.stet, deduction.stet, limit.stet, priority.stet | The working of a paycheck |
| least_tax.stet, tax_bound.stet | The search for the least tax |
| bonus.stet, run.stet, peaks.stet | The search for a bonus |
| search/, stretch.stet | What both searches use. Start at search/gaps.stet |
| rules.stet, limit_rules.stet, bonus_rules.stet, proofs/ | The terms that the claims use, and the lemmas |
| model.tests, generators.tests, samples.tests | The plain payroll, random paychecks, and the tests' helpers |
| hosts/c/, test/hosts.sh | The programs in C, and the script that runs them |

After a change, run `stet prove --thorough` and then `stet test --thorough --scripts`.
