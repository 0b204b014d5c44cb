// Finds bonuses with long tax tables and pre-tax deductions, and prints their times.
#include <assert.h>
#include <stdio.h>
#include <sys/time.h>
#include <time.h>
#include "netpay.h"

enum { ROWS = 1000 };

static netpay_Bracket brackets[2 * ROWS], flat = {.over = 0, .rate = 76500};
static netpay_Tax taxes[2];
static int64_t positions[] = {0, 1};
static netpay_Deduction deductions[4];
static netpay_Limit limits[2];

// Each row of the first tax adds 2.00 for 10.00 of weekly wages. A plan takes half of the gross pay
// before that tax, but protected pay cuts it short.
static netpay_Paycheck paycheck_of(size_t rows, bool has_limit) {
  for (size_t n = 1; n <= rows; n++) {
    brackets[2 * n - 2] = (netpay_Bracket){.over = n * 52000, .rate = netpay_whole_rate};
    brackets[2 * n - 1] = (netpay_Bracket){.over = n * 52000 + 10400, .rate = 0};
  }
  taxes[0] = (netpay_Tax){.method = netpay_Method_annualized, .brackets = {.data = brackets, .size = 2 * rows}};
  taxes[1] = (netpay_Tax){.method = netpay_Method_cumulative, .brackets = {.data = &flat, .size = 1}};
  deductions[0] = (netpay_Deduction){.priority = 1, .amount = {.kind = netpay_Amount_of_gross, .of_gross = 500000},
                                     .before_taxes = {.data = positions, .size = 1}, .held_by = {has_limit, 0}};
  limits[0] = (netpay_Limit){.annual_cap = {true, 2300000}};
  return (netpay_Paycheck){.regular = 100000, .periods_per_year = 52, .taxes = {.data = taxes, .size = 2},
                           .deductions = {.data = deductions, .size = 1}, .protection = {.of_disposable = 500000},
                           .limits = {.data = limits, .size = has_limit}};
}

// Promises to take home 5,000.00. A signal ends the test if that takes 10 s of the processor's time.
static netpay_BonusOrNone find_in_time(const char *what, const netpay_Paycheck *pay) {
  fprintf(stderr, "%s: ", what);
  clock_t start = clock();
  setitimer(ITIMER_VIRTUAL, &(struct itimerval){.it_value = {.tv_sec = 10}}, NULL);
  netpay_BonusOrNone found = netpay_find_bonus(pay, netpay_Promise_take_home, 500000);
  setitimer(ITIMER_VIRTUAL, &(struct itimerval){0}, NULL);
  fprintf(stderr, "%.2f s\n", (double)(clock() - start) / CLOCKS_PER_SEC);
  return found;
}

static void test_bonus(const char *what, size_t rows, bool has_limit, int64_t amount) {
  netpay_Paycheck pay = paycheck_of(rows, has_limit);
  netpay_BonusOrNone found = find_in_time(what, &pay);
  assert(found.is_some && found.value.amount == amount && found.value.excess == 0);
  if (rows == ROWS) {
    const netpay_Statement *statement = &found.value.statement;
    assert(statement->taxes.data[0].withheld == 148600 && statement->taxes.data[1].withheld == 95146);
    assert(statement->deductions.data[0].withheld == 499999);
  }
  netpay_drop_BonusOrNone(&found);
}

int main(void) {
  test_bonus("A bonus with 2,000 brackets and a pre-tax plan under a limit", ROWS, true, 1143745);
  test_bonus("The same with no limit", ROWS, false, 1143745);
  test_bonus("The same with the limit and 1,000 brackets", ROWS / 2, true, 1091120);
}
