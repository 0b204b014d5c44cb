# netpay
Gross to net pay, as a library for a payroll program in C. You pass in earnings, year-to-date
totals, your own tax tables and deductions. `netpay_calculate` returns each amount withheld, each
shortfall to carry forward, and the take-home pay. `netpay_find_bonus` works backward from a promised
sum. The library remembers nothing between calls, so threads can share one set of tables.

## Try it
Save this as example.c. Money is in cents, and rates are in millionths, so 6.2% is 62000.
```c
#include <stdio.h>
#include "netpay.h"

int main(void) {
  netpay_Bracket brackets[] = {{.over = 0, .rate = 200000}};
  netpay_Tax tax = {.method = netpay_Method_annualized, .brackets = {.data = brackets, .size = 1}};
  netpay_Deduction loan = {.priority = 1, .amount = {.kind = netpay_Amount_fixed, .fixed = 40000}};
  netpay_Paycheck pay = {
    .regular = 100000,
    .periods_per_year = 26,
    .taxes = {.data = &tax, .size = 1},
    .deductions = {.data = &loan, .size = 1},
    .protection = {.minimum = 50000},
  };

  netpay_Statement statement;
  if (netpay_try_calculate(NULL, &pay, &statement) != netpay_RETURNED) {
    fprintf(stderr, "%s\n", netpay_stopped());
    return 1;
  }

  // Prints "take home 50000, carry forward 10000".
  printf("take home %lld, carry forward %lld\n", (long long)statement.take_home,
         (long long)statement.deductions.data[0].shortfall);
  netpay_drop_Statement(&statement);
}
```
```sh
stet release netpay.stet --lib c -o out
cc -iquote out example.c out/netpay_rt.c out/netpay_try.c out/libnetpay.a -pthread -o out/example
out/example
```
[hosts/c/payroll.c](hosts/c/payroll.c) is a fuller caller, which builds the same way. It keeps records
over four paychecks and finds a bonus, and [this is what it prints](hosts/c/payroll.expected).
out/netpay.h describes every field.

**Use the `netpay_try_` forms.** They refuse bad input with a status other than `netpay_RETURNED`,
where the plain forms abort. `netpay_stopped()` then quotes the rule, but doesn't say which field,
tax or deduction broke it.

| Bad input | `netpay_stopped()` mentions |
|-|-|
| An amount outside 0 to `netpay_max_cents` | `valid Cents` |
| A gross pay over `netpay_max_cents` | `regular + bonus` |
| A rate outside 0 to 100% | `valid Rate` |
| Periods outside 1 to 366 | `valid Periods` |
| Brackets out of order | `brackets` |
| A `before_taxes` position that has no tax | `before_taxes`, or `valid Size` if it's negative |
| An unknown `kind`, `method`, `base` or promise | Only `at the boundary`, whichever it was |

Leave your lists' `capacity` 0, and free each result with `netpay_drop_Statement` or
`netpay_drop_Bonus`. If you pass a heap in place of the `NULL`, **a refusal frees every earlier result
from that heap,** and the heap can't be used again.

## How a paycheck is worked out
1. Taxes are taken first, on the wages that are left after the pre-tax deductions really withheld.
2. Protected pay is set aside. It's the larger of a minimum and a share of the pay after tax.
3. Deductions get the rest, smallest priority number first, each up to its caps. Where the money
   runs out, equal priorities share in proportion to what they're due.

Afterward, add each `taxable_wages` to its tax's `wages_to_date` and each `withheld` to its
deduction's `withheld_to_date`. Pass each `shortfall` as the next `arrears`, or 0 to let it lapse.
A total or a shortfall that grows past `netpay_max_cents` is refused when it's passed back.

| For | Pass |
|-|-|
| Income tax | An `annualized` tax on `regular_pay`, or on `all_pay` to tax a bonus along with it |
| A flat rate on bonuses | A `cumulative` tax on `bonus_pay` |
| A wage base | A `cumulative` tax whose last bracket has a rate of 0 |
| A pre-tax benefit | A deduction whose `before_taxes` lists the taxes that it lowers |
| Support, limited to half of the pay after tax | A `fixed` amount, and a `paycheck_cap` that's `of_disposable` |
| A debt that's garnished until it's paid | An amount of 0, the balance as `arrears`, and a `paycheck_cap` |

`netpay_find_bonus` takes one of two promises. With `more_after_tax`, the bonus raises the pay after
tax by the promised sum, though deductions may then take any or all of that. With `take_home`, the
whole paycheck takes home that sum, after deductions too.
**Look at `excess` before you pay.** Unless no bonus was needed, it's usually 0 or a few cents. But if
a pre-tax deduction lowers taxes whose rates add up to near 100% or more, it can be any amount.

## What's proved
For every valid paycheck (rules.stet has the exact words):
- Both calls finish, and never panic. They can still run out of memory.
- Take-home pay plus everything withheld is the gross pay, and no amount is negative.
- No deduction passes its annual cap or its paycheck cap, or cuts into protected pay.
- No deduction is taken until every tax is paid, and no lower priority until the higher ones have all
  that they're due. Equal priorities get the same fraction of that, each to within a cent.
- The arrears and the new charge are withheld or carried forward, to the cent, except that a new
  charge is dropped where it would pass the annual cap.
- Each tax is what its table says for its wages. A tax on all pay has its wages lowered by exactly
  what was withheld before it, and one on regular or bonus pay by exactly that pay's part, as
  NOTES.md divides it. If the same deductions come before a tax on regular pay and one on bonus pay,
  the two are lowered by just what those withheld, so no cent is sheltered twice or missed.
- What's due only goes unpaid when the statement's disposable pay, less the protected pay, is used up.
- That figure is never over the pay after tax, and equals it if no deduction is pre-tax. Otherwise
  it's only lower if the taxes wouldn't leave a cent more, and then by at most 3 cents times the
  number of taxes times the number of deductions.
- The tax is never higher, nor the disposable pay lower, than if no deduction were pre-tax.

For a bonus (netpay.stet and bonus_rules.stet):
- One that's found keeps the promise, on the statement that `netpay_calculate` gives for it. It's 0,
  or else a cent less would fall short. None is returned only if the largest bonus would fall short.
- If no deduction is pre-tax, a `more_after_tax` bonus is exact. A `take_home` bonus that isn't 0 is
  then over by at most a cent times the number of taxes times the number of deductions.
- If a bonus keeps the promise, and so does each one for some way above it, then one is found that's
  no larger. That way is a quarter of the bonus, or the gross pay plus the promise if that's more.
- Say that the tables' top rates and the deductions' shares can't take over 100% of a bonus. If a
  bonus then beats the promise by a cent for each tax and deduction, one is found that's no larger.
  With pre-tax deductions, it has to beat the promise without the tax that they save.

## What's only tested
model.tests compares random paychecks with a plain payroll, and with trying every answer in turn.
- Who gets an odd cent.
- Where several figures for the disposable pay would fit, that the highest is taken, apart from
  rounding. That only arises where a pre-tax deduction lowers taxes that come to near 100% or more.
- With pre-tax deductions, that a bonus is within rounding of the smallest when their tax saving is
  counted, and that its excess is only rounding. That's tried on up to four taxes of under 20% each.
- That the bonus is the very smallest, which is tested with taxes alone and no arrears. With
  deductions or tax arrears, rounding sometimes lets a slightly smaller one work too.
- Where rates add up to over 100%, so that pay peaks and then falls, that a bonus near a peak is
  found if it beats the promise by more than rounding. **This can fail** if a pre-tax deduction
  lowers taxes whose own rates add up to near 100% or more. A larger bonus is then returned, or none.
- The C side: refused input, memory, threads and size.
  An ordinary paycheck takes about 2 µs, and one with 100,000 deductions under a second.
  If the top rates and shares add up to over 100%, finding a bonus takes longer with each bracket
  that it crosses: about 0.2 s for 300 brackets, and minutes for 20,000.

## What's checked on every call
The input is checked against the table of bad input above. Nothing can check that a list's pointer
and size are true, or that the totals and arrears are the ones from the last paycheck.

## Files
netpay.stet has the two exports, and paycheck.stet and bonus.stet do their work. They use tax.stet,
deduction.stet, priority.stet, search.stet and money.stet. proofs/ has the lemmas. test/hosts.sh
builds the library and runs the programs in hosts/c. NOTES.md has the open questions and the finer
rules.
