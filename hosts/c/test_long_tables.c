// Finds bonuses with long tax tables and pre-tax deductions, and prints their times.
#include <stdio.h>
#include <stdlib.h>
#include <sys/time.h>
#include <time.h>
#include "testing.h"

enum { ROWS = 1000 };

static netpay_Bracket brackets[2 * ROWS], flat = {.over = 0, .rate = 76500};
static netpay_Tax taxes[2];
static int64_t positions[] = {0, 1};
static netpay_Deduction deductions[4];
static netpay_Limit limits[2];

// Each row of the first tax adds 2.00 for 10.00 of weekly wages. A plan takes half of the gross pay
// before that tax, but protected pay cuts it short.
static netpay_Paycheck with_rising_wages(size_t rows, bool has_limit) {
  for (size_t n = 1; n <= rows; n++) {
    brackets[2 * n - 2] = (netpay_Bracket){.over = n * 52000, .rate = netpay_whole_rate};
    brackets[2 * n - 1] = (netpay_Bracket){.over = n * 52000 + 10400, .rate = 0};
  }
  taxes[0] = (netpay_Tax){.method = netpay_Method_annualized, .brackets = {.data = brackets, .size = 2 * rows}};
  taxes[1] = (netpay_Tax){.method = netpay_Method_cumulative, .brackets = {.data = &flat, .size = 1}};
  deductions[0] = (netpay_Deduction){.priority = 1, .amount = {.kind = netpay_Amount_of_gross, .of_gross = 500000},
                                     .before_taxes = {.data = positions, .size = 1}, .held_by = {has_limit, 0}};
  limits[0] = (netpay_Limit){.annual_cap = {true, 2300000}};
  return (netpay_Paycheck){.regular = 100000, .periods_per_year = 52, .taxes = {.data = taxes, .size = 2},
                           .deductions = {.data = deductions, .size = 1}, .protection = {.of_disposable = 500000},
                           .limits = {.data = limits, .size = has_limit}};
}

// Promises to take home a sum. A signal ends the test if that takes 10 s of the processor's time.
static netpay_BonusOrNone find_in_time(const char *what, const netpay_Paycheck *pay, int64_t promised) {
  fprintf(stderr, "%s: ", what);
  clock_t start = clock();
  setitimer(ITIMER_VIRTUAL, &(struct itimerval){.it_value = {.tv_sec = 10}}, NULL);
  netpay_BonusOrNone found = find_bonus(NULL, pay, netpay_Promise_take_home, promised);
  setitimer(ITIMER_VIRTUAL, &(struct itimerval){0}, NULL);
  fprintf(stderr, "%.2f s\n", (double)(clock() - start) / CLOCKS_PER_SEC);
  return found;
}

static void test_bonus(const char *what, size_t rows, bool has_limit, int64_t amount) {
  netpay_Paycheck pay = with_rising_wages(rows, has_limit);
  netpay_BonusOrNone found = find_in_time(what, &pay, 500000);
  EXPECT(found.is_some && found.value.amount == amount && found.value.excess == 0);
  if (rows == ROWS) {
    const netpay_Statement *statement = &found.value.statement;
    EXPECT(statement->taxes.data[0].withheld == 148600 && statement->taxes.data[1].withheld == 95146);
    EXPECT(statement->deductions.data[0].withheld == 499999);
  }
  free_bonus(NULL, &found);
}

// A plan takes half of the disposable pay, and so takes the regular wages down through the table.
// It's held by a limit with no parts.
static netpay_Paycheck with_falling_wages(void) {
  static netpay_Bracket on_bonus[] = {{.over = 0, .rate = 400000}};
  for (size_t n = 0; n < ROWS; n++) {
    brackets[2 * n] = (netpay_Bracket){.over = n * 10000, .rate = 400000};
    brackets[2 * n + 1] = (netpay_Bracket){.over = n * 10000 + 6000, .rate = 0};
  }
  taxes[0] = (netpay_Tax){.base = netpay_Base_regular_pay, .method = netpay_Method_cumulative, .brackets = LIST(brackets)};
  taxes[1] = (netpay_Tax){.base = netpay_Base_bonus_pay, .method = netpay_Method_cumulative, .brackets = LIST(on_bonus)};
  deductions[0] = (netpay_Deduction){.priority = 1, .amount = {.kind = netpay_Amount_of_disposable, .of_disposable = 500000},
                                     .before_taxes = {.data = positions, .size = 1}, .held_by = {true, 0}};
  deductions[1] = (netpay_Deduction){.amount = {.kind = netpay_Amount_of_gross, .of_gross = 340000}};
  limits[0] = (netpay_Limit){0};
  return (netpay_Paycheck){.regular = ROWS * 10000, .periods_per_year = 52, .taxes = LIST(taxes),
                           .deductions = {.data = deductions, .size = 2}, .limits = {.data = limits, .size = 1}};
}

static void test_falling_wages(void) {
  netpay_Paycheck pay = with_falling_wages();
  netpay_BonusOrNone found = find_in_time("A bonus whose wages fall through most of 2,000 brackets", &pay, 930000);
  EXPECT(found.is_some && found.value.excess == 0);

  // A limit with no parts may only change it by rounding.
  deductions[0].held_by.is_some = false;
  netpay_BonusOrNone unlimited = find_in_time("The same with no limit", &pay, 930000);
  EXPECT(unlimited.is_some && llabs(found.value.amount - unlimited.value.amount) < 100);
  EXPECT(found.value.statement.taxable_wages.data[0] < pay.regular / 4);
  free_bonus(NULL, &found);
  free_bonus(NULL, &unlimited);
}

static netpay_Amount random_amount(void) {
  switch (rand() % 3) {
    case 0: return (netpay_Amount){.kind = netpay_Amount_fixed, .fixed = rand() % 500000};
    case 1: return (netpay_Amount){.kind = netpay_Amount_of_gross, .of_gross = rand() % 400000};
    default: return (netpay_Amount){.kind = netpay_Amount_of_disposable, .of_disposable = rand() % 400000};
  }
}

// Puts the plan before one tax or both, among other deductions that share its money or its limit.
static netpay_Paycheck random_paycheck(void) {
  netpay_Paycheck pay = with_rising_wages(ROWS, true);
  pay.regular = 500000 + rand() % 1000000;
  pay.protection.of_disposable = rand() % 600000;
  pay.deductions.size = 1 + rand() % 4;
  pay.limits.size = 2;
  limits[1] = (netpay_Limit){.paycheck_cap = {true, random_amount()}, .floor = {true, rand() % 500000}};
  deductions[0].before_taxes.size = 1 + rand() % 2;
  deductions[0].held_by.value = rand() % 2;
  for (size_t i = 1; i < pay.deductions.size; i++) {
    netpay_Deduction *other = &deductions[i];
    *other = (netpay_Deduction){.priority = rand() % 3, .amount = random_amount()};
    other->before_taxes = (netpay_IntList){.data = positions, .size = rand() % 3};
    if (other->priority == 0) other->counted_toward = (netpay_IntList){.data = positions, .size = rand() % 3};
    else other->held_by = (netpay_IntOrNone){rand() % 2, 1};
  }
  return pay;
}

static double seconds(void) {
  struct timespec now;
  clock_gettime(CLOCK_MONOTONIC, &now);
  return now.tv_sec + now.tv_nsec / 1e9;
}

// The best of many tries, so that a busy machine doesn't matter.
static double time_to_calculate(const netpay_Paycheck *pay) {
  double best = 0;
  for (int i = 0; i < 30; i++) {
    double start = seconds();
    netpay_Statement statement = calculate(NULL, pay);
    double time = seconds() - start;
    if (i == 0 || time < best) best = time;
    free_statement(NULL, &statement);
  }
  return best;
}

// A search for a bonus works out some dozens of paychecks for each bracket that it crosses. So what a
// paycheck costs mustn't also grow with the brackets that its pre-tax deductions cross.
static void test_pre_tax_costs_little_more(void) {
  double worst = 0;
  for (int i = 0; i < 200; i++) {
    netpay_Paycheck pay = random_paycheck();
    double with = time_to_calculate(&pay);
    for (size_t k = 0; k < pay.deductions.size; k++) deductions[k].before_taxes.size = 0;
    double ratio = with / time_to_calculate(&pay);
    if (ratio > worst) worst = ratio;
  }
  fprintf(stderr, "Pre-tax deductions make a paycheck with 2,000 brackets up to %.0f times as slow\n", worst);
  EXPECT(worst < 50);
}

int main(void) {
  test_pre_tax_costs_little_more();
  test_bonus("A bonus with 2,000 brackets and a pre-tax plan under a limit", ROWS, true, 1143745);
  test_bonus("The same with no limit", ROWS, false, 1143745);
  test_bonus("The same with the limit and 1,000 brackets", ROWS / 2, true, 1091120);
  test_falling_wages();
}
