// Runs a large payroll, and one paycheck that's far larger than any real one, and prints their times.
#include <stdio.h>
#include <time.h>
#include "testing.h"

enum { TAXES = 20, BRACKETS = 1000, DEDUCTIONS = 100000 };

static netpay_Bracket brackets[BRACKETS];
static netpay_Tax taxes[TAXES];
static int64_t tax_positions[TAXES];
static netpay_Deduction deductions[DEDUCTIONS];
static netpay_Limit limits[DEDUCTIONS];
static int64_t limit_positions[DEDUCTIONS];

// Builds a paycheck whose deductions come to about `wanted`. Half of them are pre-tax.
static netpay_Paycheck paycheck_sized(size_t tax_count, size_t bracket_count, size_t deduction_count, int64_t wanted) {
  for (size_t i = 0; i < bracket_count; i++) {
    brackets[i] = (netpay_Bracket){.over = i * 1000000, .rate = (200000 + i % 10 * 20000) / tax_count};
  }
  for (size_t i = 0; i < tax_count; i++) {
    taxes[i] = (netpay_Tax){.method = i % 2, .brackets = {.data = brackets, .size = bracket_count}};
    tax_positions[i] = i;
  }
  for (size_t i = 0; i < deduction_count; i++) {
    deductions[i] = (netpay_Deduction){.priority = i % 3,
                                       .amount = {.kind = netpay_Amount_fixed, .fixed = wanted / deduction_count + i},
                                       .before_taxes = {.data = tax_positions, .size = i % 2 * tax_count}};
  }
  return (netpay_Paycheck){.periods_per_year = 26, .taxes = {.data = taxes, .size = tax_count},
                           .deductions = {.data = deductions, .size = deduction_count},
                           .protection = {.minimum = 43500}};
}

// Divides the deductions among some limits, and counts each toward the limit that holds the next few.
// The limits are listed in the opposite order, and have a cent too little annual room.
static void add_limits(netpay_Paycheck *pay, size_t limit_count) {
  size_t each = pay->deductions.size / limit_count;
  for (size_t at = 0; at < limit_count; at++) {
    limits[at] = (netpay_Limit){.paycheck_cap = {true, {.kind = netpay_Amount_of_disposable, .of_disposable = 250000}},
                                .floor = {true, 43500 + at}, .annual_cap = {true, -1}};
    limit_positions[at] = at;
  }
  for (size_t i = 0; i < pay->deductions.size; i++) {
    size_t at = limit_count - 1 - i / each;
    deductions[i].priority = i / each;
    deductions[i].held_by = (netpay_IntOrNone){true, at};
    if (at > 0) deductions[i].counted_toward = (netpay_IntList){.data = &limit_positions[at - 1], .size = 1};
    limits[at].annual_cap.value += deductions[i].amount.fixed;
  }
  pay->limits = (netpay_LimitList){.data = limits, .size = limit_count};
}

static void check_paycheck(const netpay_Paycheck *pay) {
  netpay_Statement statement = calculate(NULL, pay);
  int64_t total = statement.take_home;
  for (size_t i = 0; i < statement.taxes.size; i++) total += statement.taxes.data[i].withheld;
  for (size_t i = 0; i < statement.deductions.size; i++) total += statement.deductions.data[i].withheld;
  EXPECT(total == pay->regular);
  for (size_t at = 0; at < pay->limits.size; at++) EXPECT(statement.limit_totals.data[at] <= statement.disposable / 4);
  EXPECT(statement.take_home >= pay->protection.minimum);
  free_statement(NULL, &statement);
}

static void check_bonus(const netpay_Paycheck *pay, int64_t promised) {
  netpay_BonusOrNone found = find_bonus(NULL, pay, netpay_Promise_take_home, promised);
  EXPECT(found.is_some && found.value.statement.take_home == promised);
  free_bonus(NULL, &found);
}

static void check_round_bonus(const netpay_Paycheck *pay, int64_t promised, int64_t step) {
  netpay_BonusOrNone found = find_round_bonus(NULL, pay, netpay_Promise_take_home, promised, step);
  EXPECT(found.is_some && found.value.amount % step == 0);
  EXPECT(found.value.excess >= 0 && found.value.excess < step);
  EXPECT(found.value.statement.take_home == promised + found.value.excess);
  free_bonus(NULL, &found);
}

static void report(const char *what) {
  static clock_t last;
  printf("%s: %.2f s\n", what, (double)(clock() - last) / CLOCKS_PER_SEC);
  last = clock();
}

int main(void) {
  netpay_Paycheck pay = paycheck_sized(5, 7, 8, 100000);
  for (int i = 0; i < 100000; i++) {
    pay.regular = 80000 + 4 * i;
    check_paycheck(&pay);
  }
  report("100,000 paychecks, about a quarter of them short");

  pay.regular = 80000;
  for (int i = 0; i < 1000; i++) check_bonus(&pay, 50000 + 100 * i);
  report("1,000 bonuses on a short paycheck");

  pay = paycheck_sized(TAXES, BRACKETS, DEDUCTIONS, netpay_max_cents);
  pay.regular = netpay_max_cents;
  check_paycheck(&pay);
  report("The largest pay, too small for its 100,000 deductions");

  pay = paycheck_sized(TAXES, BRACKETS, 100, netpay_max_cents / 4);
  check_bonus(&pay, 43501);
  report("A bonus that has to clear 100 huge deductions to leave one more cent");

  check_round_bonus(&pay, 43501, 5000);
  report("The same in steps of 50.00");

  pay = paycheck_sized(5, 7, 8, 100000);
  add_limits(&pay, 2);
  for (int i = 0; i < 100000; i++) {
    pay.regular = 80000 + 4 * i;
    check_paycheck(&pay);
  }
  report("100,000 paychecks with two limits");

  pay.regular = 50000;
  for (int i = 0; i < 100; i++) check_bonus(&pay, 50000 + 1000 * i);
  report("100 bonuses that pass their floors");

  size_t limit_counts[] = {2, DEDUCTIONS};
  for (size_t i = 0; i < 2; i++) {
    pay = paycheck_sized(TAXES, BRACKETS, DEDUCTIONS, netpay_max_cents / 2);
    add_limits(&pay, limit_counts[i]);
    pay.regular = netpay_max_cents;
    check_paycheck(&pay);
  }
  report("The largest pay, with 100,000 deductions under two limits, and then under one each");

  pay = paycheck_sized(5, 7, 100, 10000000);
  add_limits(&pay, 50);
  check_bonus(&pay, 10000000);
  report("A bonus that has to clear 100 deductions under 50 limits");
}
