// Tests what only a caller in C can show: the structs, refused input, memory and threads.
#include <pthread.h>
#include <stdio.h>
#include <stdlib.h>
#include <string.h>
#include "netpay.h"

#define COUNT(array) (sizeof(array) / sizeof *(array))
#define LIST(array) {.data = (array), .size = COUNT(array)}
#define EXPECT(condition) \
  do { \
    if (!(condition)) { \
      fprintf(stderr, "%s:%d: failed: %s\n", __FILE__, __LINE__, #condition); \
      exit(1); \
    } \
  } while (0)

static netpay_Bracket income[] = {{600000, 100000}, {1760000, 120000}, {5315000, 220000}};
static netpay_Bracket social_security[] = {{0, 62000}, {16860000, 0}};

static netpay_Tax taxes[] = {
  {.method = netpay_Method_annualized, .brackets = LIST(income)},
  {.method = netpay_Method_cumulative, .brackets = LIST(social_security), .wages_to_date = 16760000},
};

static const netpay_Paycheck sample = {.regular = 300000, .periods_per_year = 26, .taxes = LIST(taxes)};

static void test_taxes(void) {
  netpay_Statement statement = netpay_calculate(&sample);
  EXPECT(statement.gross == 300000);
  EXPECT(statement.taxes.size == 2 && statement.taxable_wages.size == 2);
  EXPECT(statement.taxes.data[0].withheld == 41896);
  EXPECT(statement.taxes.data[1].withheld == 6200);
  EXPECT(statement.taxable_wages.data[1] == 300000);
  EXPECT(statement.take_home == 251904);
  netpay_drop_Statement(&statement);
}

static void test_bonus(void) {
  netpay_BonusOrNone found = netpay_find_bonus(&sample, netpay_Promise_take_home, 329904);
  EXPECT(found.is_some && found.value.amount == 100000 && found.value.excess == 0);
  EXPECT(found.value.statement.take_home == 329904);
  netpay_drop_Bonus(&found.value);

  EXPECT(!netpay_find_bonus(&sample, netpay_Promise_take_home, netpay_max_cents).is_some);
  EXPECT(netpay_try_find_bonus(NULL, &sample, netpay_Promise_take_home, -1, &found) == netpay_PANICKED);
}

static bool is_refused(netpay_Paycheck pay, const char *reason) {
  netpay_Statement statement;
  return netpay_try_calculate(NULL, &pay, &statement) == netpay_PANICKED && strstr(netpay_stopped(), reason);
}

static bool is_tax_refused(netpay_Tax tax, const char *reason) {
  return is_refused((netpay_Paycheck){.periods_per_year = 26, .taxes = {.data = &tax, .size = 1}}, reason);
}

static bool is_deduction_refused(netpay_Deduction deduction, const char *reason) {
  netpay_Paycheck pay = sample;
  pay.deductions = (netpay_DeductionList){.data = &deduction, .size = 1};
  return is_refused(pay, reason);
}

static void test_bad_input(void) {
  EXPECT(is_refused((netpay_Paycheck){.regular = -1, .periods_per_year = 26}, "Cents"));
  EXPECT(is_refused((netpay_Paycheck){.regular = 100}, "Periods"));
  EXPECT(is_refused((netpay_Paycheck){.regular = 1, .bonus = netpay_max_cents, .periods_per_year = 1}, "max_cents"));

  netpay_Bracket unsorted[] = {{500, 1}, {100, 2}}, repeated[] = {{100, 1}, {100, 2}};
  netpay_Bracket too_high[] = {{0, netpay_whole_rate + 1}};
  EXPECT(is_tax_refused((netpay_Tax){.brackets = LIST(unsorted)}, "brackets"));
  EXPECT(is_tax_refused((netpay_Tax){.brackets = LIST(repeated)}, "brackets"));
  EXPECT(is_tax_refused((netpay_Tax){.brackets = LIST(too_high)}, "Rate"));
  EXPECT(is_tax_refused((netpay_Tax){.arrears = INT64_MAX}, "Cents"));

  int64_t unknown_tax[] = {COUNT(taxes)}, negative_tax[] = {-1};
  EXPECT(is_deduction_refused((netpay_Deduction){.before_taxes = LIST(unknown_tax)}, "before_taxes"));
  EXPECT(is_deduction_refused((netpay_Deduction){.before_taxes = LIST(negative_tax)}, "Size"));
  EXPECT(is_deduction_refused((netpay_Deduction){.amount = {.kind = netpay_Amount_fixed, .fixed = -1}}, "Cents"));
  EXPECT(is_deduction_refused((netpay_Deduction){.annual_cap = {.is_some = true, .value = -1}}, "Cents"));

  test_taxes();  // A refusal doesn't affect the next call.
}

// A leak of even a few bytes in each call would use up this heap.
static void test_nothing_leaks(void) {
  netpay_Heap heap = {.limit = 1 << 18};
  for (int i = 0; i < 100000; i++) {
    netpay_Statement statement;
    EXPECT(netpay_try_calculate(&heap, &sample, &statement) == netpay_RETURNED);
    EXPECT(netpay_try_drop_Statement(&heap, &statement) == netpay_RETURNED);
  }
  netpay_free_heap(&heap);
}

static void *calculate_often(void *unused) {
  for (int i = 0; i < 10000; i++) test_taxes();
  return unused;
}

static void test_threads_share_tables(void) {
  pthread_t threads[4];
  for (size_t i = 0; i < COUNT(threads); i++) EXPECT(pthread_create(&threads[i], NULL, calculate_often, NULL) == 0);
  for (size_t i = 0; i < COUNT(threads); i++) EXPECT(pthread_join(threads[i], NULL) == 0);
}

int main(void) {
  test_taxes();
  test_bonus();
  test_bad_input();
  test_nothing_leaks();
  test_threads_share_tables();
  puts("The C tests passed.");
}
