// Tests what only a caller in C can show: the structs, refused input, memory and threads.
#include <stdio.h>
#include <string.h>
#include "testing.h"

static netpay_Bracket income[] = {{600000, 100000}, {1760000, 120000}, {5315000, 220000}};
static netpay_Bracket social_security[] = {{0, 62000}, {16860000, 0}};

static netpay_Tax taxes[] = {
  {.method = netpay_Method_annualized, .brackets = LIST(income)},
  {.method = netpay_Method_cumulative, .brackets = LIST(social_security), .wages_to_date = 16760000},
};

static const netpay_Paycheck sample = {.regular = 300000, .periods_per_year = 26, .taxes = LIST(taxes)};

static void test_taxes(void) {
  netpay_Statement statement = calculate(NULL, &sample);
  EXPECT(statement.gross == 300000);
  EXPECT(statement.taxes.size == 2 && statement.taxable_wages.size == 2);
  EXPECT(statement.taxes.data[0].withheld == 41896);
  EXPECT(statement.taxes.data[1].withheld == 6200);
  EXPECT(statement.taxable_wages.data[1] == 300000);
  EXPECT(statement.take_home == 251904);
  free_statement(NULL, &statement);
}

static void test_bonus(void) {
  netpay_BonusOrNone found = find_bonus(NULL, &sample, netpay_Promise_take_home, 329904);
  EXPECT(found.is_some && found.value.amount == 100000 && found.value.excess == 0);
  EXPECT(found.value.statement.take_home == 329904);
  free_bonus(NULL, &found);

  found = find_bonus(NULL, &sample, netpay_Promise_take_home, netpay_max_cents);
  EXPECT(!found.is_some);
  free_bonus(NULL, &found);
}

// README.md steers callers away from these, but they're in the header, and take no heap.
static void test_plain_forms(void) {
  netpay_Statement statement = netpay_calculate(&sample);
  EXPECT(statement.take_home == 251904);
  netpay_drop_Statement(&statement);

  netpay_BonusOrNone found[] = {
    netpay_find_bonus(&sample, netpay_Promise_take_home, 329904),
    netpay_find_round_bonus(&sample, netpay_Promise_take_home, 329904, 30000),
    netpay_find_bonus(&sample, netpay_Promise_take_home, netpay_max_cents),
  };
  EXPECT(found[0].is_some && found[0].value.amount == 100000);
  EXPECT(found[1].is_some && found[1].value.amount == 120000);
  EXPECT(!found[2].is_some);
  for (size_t i = 0; i < COUNT(found); i++) netpay_drop_BonusOrNone(&found[i]);
}

// Words that are in just one rule's refusal. The generated header refuses an unknown case itself,
// and doesn't say which field has it.
typedef enum {
  CENTS, RATE, PERIODS, SIZE, GROSS, BRACKETS, BEFORE_TAXES, UNKNOWN_CASE, UNKNOWN_LIMIT, COUNTED_LATE, STEP
} Rule;
static const char *const rule_words[] = {
  [CENTS] = "valid Cents",       [RATE] = "valid Rate",       [PERIODS] = "valid Periods",
  [SIZE] = "valid Size",         [GROSS] = "regular + bonus", [BRACKETS] = "brackets",
  [BEFORE_TAXES] = "before_taxes", [UNKNOWN_CASE] = "at the boundary",
  [UNKNOWN_LIMIT] = "limits.size", [COUNTED_LATE] = "counted_come_first", [STEP] = "valid Step",
};

// Whether a call was refused in words that name this rule, and no other.
static bool broke(netpay_TryStatus status, Rule rule) {
  if (status != netpay_PANICKED) return false;
  for (size_t i = 0; i < COUNT(rule_words); i++) {
    if ((strstr(netpay_stopped(), rule_words[i]) != NULL) != (i == rule)) return false;
  }
  return true;
}

static bool is_refused(netpay_Paycheck pay, Rule rule) {
  netpay_Statement statement;
  netpay_BonusOrNone found;
  return broke(netpay_try_calculate(NULL, &pay, &statement), rule)
    && broke(netpay_try_find_bonus(NULL, &pay, netpay_Promise_take_home, 1, &found), rule)
    && broke(netpay_try_find_round_bonus(NULL, &pay, netpay_Promise_take_home, 1, 100, &found), rule);
}

// Whether both calls that find a bonus refuse this promise.
static bool is_promise_refused(netpay_Promise promise, int64_t promised, Rule rule) {
  netpay_BonusOrNone found;
  return broke(netpay_try_find_bonus(NULL, &sample, promise, promised, &found), rule)
    && broke(netpay_try_find_round_bonus(NULL, &sample, promise, promised, 100, &found), rule);
}

static bool is_tax_refused(netpay_Tax tax, Rule rule) {
  netpay_Tax second[] = {taxes[0], tax};
  return is_refused((netpay_Paycheck){.periods_per_year = 26, .taxes = LIST(second)}, rule);
}

static bool is_deduction_refused(netpay_Deduction deduction, Rule rule) {
  netpay_Deduction second[] = {{0}, deduction};
  netpay_Paycheck pay = sample;
  pay.deductions = (netpay_DeductionList)LIST(second);
  return is_refused(pay, rule);
}

static bool is_limit_refused(netpay_Limit limit, Rule rule) {
  netpay_Limit second[] = {{.floor = {0}}, limit};
  return is_refused((netpay_Paycheck){.periods_per_year = 26, .limits = LIST(second)}, rule);
}

// Tries it as a deduction's amount, as its paycheck cap, and as a limit's.
static bool is_amount_refused(netpay_Amount amount, Rule rule) {
  return is_deduction_refused((netpay_Deduction){.amount = amount}, rule)
    && is_deduction_refused((netpay_Deduction){.paycheck_cap = {.is_some = true, .value = amount}}, rule)
    && is_limit_refused((netpay_Limit){.paycheck_cap = {.is_some = true, .value = amount}}, rule);
}

static void test_numbers_out_of_range(void) {
  int64_t amounts[] = {-1, netpay_max_cents + 1, INT64_MIN, INT64_MAX};
  for (size_t i = 0; i < COUNT(amounts); i++) {
    int64_t bad = amounts[i];
    netpay_Bracket brackets[] = {{.over = bad}};
    EXPECT(is_refused((netpay_Paycheck){.regular = bad, .periods_per_year = 26}, CENTS));
    EXPECT(is_refused((netpay_Paycheck){.bonus = bad, .periods_per_year = 26}, CENTS));
    EXPECT(is_refused((netpay_Paycheck){.protection = {.minimum = bad}, .periods_per_year = 26}, CENTS));
    EXPECT(is_tax_refused((netpay_Tax){.brackets = LIST(brackets)}, CENTS));
    EXPECT(is_tax_refused((netpay_Tax){.wages_to_date = bad}, CENTS));
    EXPECT(is_tax_refused((netpay_Tax){.arrears = bad}, CENTS));
    EXPECT(is_amount_refused((netpay_Amount){.kind = netpay_Amount_fixed, .fixed = bad}, CENTS));
    EXPECT(is_deduction_refused((netpay_Deduction){.annual_cap = {.is_some = true, .value = bad}}, CENTS));
    EXPECT(is_deduction_refused((netpay_Deduction){.withheld_to_date = bad}, CENTS));
    EXPECT(is_deduction_refused((netpay_Deduction){.arrears = bad}, CENTS));
    EXPECT(is_limit_refused((netpay_Limit){.floor = {.is_some = true, .value = bad}}, CENTS));
    EXPECT(is_limit_refused((netpay_Limit){.annual_cap = {.is_some = true, .value = bad}}, CENTS));
    EXPECT(is_limit_refused((netpay_Limit){.withheld_to_date = bad}, CENTS));
    EXPECT(is_promise_refused(netpay_Promise_take_home, bad, CENTS));
  }

  int64_t rates[] = {-1, netpay_whole_rate + 1};
  for (size_t i = 0; i < COUNT(rates); i++) {
    int64_t bad = rates[i];
    netpay_Bracket brackets[] = {{.rate = bad}};
    EXPECT(is_refused((netpay_Paycheck){.protection = {.of_disposable = bad}, .periods_per_year = 26}, RATE));
    EXPECT(is_tax_refused((netpay_Tax){.brackets = LIST(brackets)}, RATE));
    EXPECT(is_amount_refused((netpay_Amount){.kind = netpay_Amount_of_gross, .of_gross = bad}, RATE));
    EXPECT(is_amount_refused((netpay_Amount){.kind = netpay_Amount_of_disposable, .of_disposable = bad}, RATE));
  }

  EXPECT(is_refused((netpay_Paycheck){.regular = 100}, PERIODS));
  EXPECT(is_refused((netpay_Paycheck){.regular = 100, .periods_per_year = 367}, PERIODS));
}

static void test_shortfall_too_large_to_pass_back(void) {
  netpay_Deduction debt[] = {{.amount = {.kind = netpay_Amount_fixed, .fixed = 10000}, .arrears = netpay_max_cents}};
  netpay_Paycheck pay = {.periods_per_year = 26, .deductions = LIST(debt)};
  netpay_Statement statement = calculate(NULL, &pay);
  debt[0].arrears = statement.deductions.data[0].shortfall;
  free_statement(NULL, &statement);

  EXPECT(debt[0].arrears == netpay_max_cents + 10000);
  EXPECT(is_refused(pay, CENTS));
}

static void test_fields_that_disagree(void) {
  EXPECT(is_refused((netpay_Paycheck){.regular = 1, .bonus = netpay_max_cents, .periods_per_year = 1}, GROSS));

  netpay_Bracket unsorted[] = {{500, 1}, {100, 2}}, repeated[] = {{100, 1}, {100, 2}};
  EXPECT(is_tax_refused((netpay_Tax){.brackets = LIST(unsorted)}, BRACKETS));
  EXPECT(is_tax_refused((netpay_Tax){.brackets = LIST(repeated)}, BRACKETS));

  int64_t unknown_tax[] = {0, COUNT(taxes)}, negative_tax[] = {-1};
  EXPECT(is_deduction_refused((netpay_Deduction){.before_taxes = LIST(unknown_tax)}, BEFORE_TAXES));
  EXPECT(is_deduction_refused((netpay_Deduction){.before_taxes = LIST(negative_tax)}, SIZE));

  EXPECT(is_deduction_refused((netpay_Deduction){.held_by = {.is_some = true, .value = 0}}, UNKNOWN_LIMIT));
  EXPECT(is_deduction_refused((netpay_Deduction){.held_by = {.is_some = true, .value = -1}}, SIZE));
}

static netpay_Limit limits[] = {
  {.paycheck_cap = {true, {.kind = netpay_Amount_of_disposable, .of_disposable = 500000}}},
  {.paycheck_cap = {true, {.kind = netpay_Amount_of_disposable, .of_disposable = 250000}}, .floor = {true, 43500}},
};
static int64_t creditors[] = {1};
static netpay_Deduction orders[] = {
  {.priority = 1, .amount = {.fixed = 25000}, .held_by = {true, 0}, .counted_toward = LIST(creditors)},
  {.priority = 2, .arrears = 500000, .held_by = {true, 1}},
};

// Support, and then a creditor, on 1,500.00 that's taxed at 20%.
static netpay_Paycheck garnished(void) {
  netpay_Paycheck pay = taxed_a_fifth(150000);
  pay.deductions = (netpay_DeductionList)LIST(orders);
  pay.limits = (netpay_LimitList)LIST(limits);
  return pay;
}

static void check_limits(netpay_Heap *heap) {
  netpay_Paycheck pay = garnished();
  netpay_Statement statement = calculate(heap, &pay);
  EXPECT(statement.limit_totals.size == 2 && statement.take_home == 90000);
  EXPECT(statement.limit_totals.data[0] == 25000 && statement.limit_totals.data[1] == 5000);
  free_statement(heap, &statement);

  netpay_BonusOrNone found = find_bonus(heap, &pay, netpay_Promise_take_home, 96000);
  EXPECT(found.is_some && found.value.statement.take_home == 96000);
  free_bonus(heap, &found);
}

static bool are_orders_refused(uint32_t support_priority, int64_t counted_toward, int64_t debt_held_by, Rule rule) {
  netpay_Deduction changed[] = {orders[0], orders[1]};
  changed[0].priority = support_priority;
  changed[0].counted_toward.data = &counted_toward;
  changed[1].held_by.value = debt_held_by;
  netpay_Paycheck pay = garnished();
  pay.deductions = (netpay_DeductionList)LIST(changed);
  return is_refused(pay, rule);
}

static void test_limits_that_disagree(void) {
  EXPECT(are_orders_refused(1, 1, 2, UNKNOWN_LIMIT));
  EXPECT(are_orders_refused(1, 2, 1, UNKNOWN_LIMIT));
  EXPECT(are_orders_refused(1, 1, -1, SIZE));
  EXPECT(are_orders_refused(1, -1, 1, SIZE));
  EXPECT(are_orders_refused(2, 1, 1, COUNTED_LATE));
  EXPECT(are_orders_refused(1, 0, 1, COUNTED_LATE));
}

static void test_unknown_cases(void) {
  EXPECT(is_tax_refused((netpay_Tax){.base = netpay_Base_bonus_pay + 1}, UNKNOWN_CASE));
  EXPECT(is_tax_refused((netpay_Tax){.method = netpay_Method_cumulative + 1}, UNKNOWN_CASE));
  EXPECT(is_amount_refused((netpay_Amount){.kind = netpay_Amount_of_disposable + 1}, UNKNOWN_CASE));
  EXPECT(is_promise_refused(netpay_Promise_take_home + 1, 1, UNKNOWN_CASE));
}

static void check_round_bonus(netpay_Heap *heap) {
  netpay_Paycheck pay = taxed_a_fifth(100000);
  netpay_BonusOrNone found = find_round_bonus(heap, &pay, netpay_Promise_more_after_tax, 33300, 5000);
  EXPECT(found.is_some && found.value.amount == 45000 && found.value.excess == 2700);
  EXPECT(found.value.statement.taxes.data[0].withheld == 29000 && found.value.statement.take_home == 116000);
  free_bonus(heap, &found);

  found = find_round_bonus(heap, &pay, netpay_Promise_more_after_tax, 33300, netpay_max_cents);
  EXPECT(!found.is_some);
  free_bonus(heap, &found);
}

static bool is_step_refused(netpay_Paycheck pay, netpay_Promise promise, int64_t promised, int64_t step) {
  netpay_BonusOrNone found;
  return broke(netpay_try_find_round_bonus(NULL, &pay, promise, promised, step, &found), STEP);
}

static void test_steps_out_of_range(void) {
  int64_t steps[] = {0, -1, netpay_max_cents + 1, INT64_MIN, INT64_MAX};
  for (size_t i = 0; i < COUNT(steps); i++) {
    EXPECT(is_step_refused(taxed_a_fifth(100000), netpay_Promise_more_after_tax, 33300, steps[i]));

    // It's refused even where no bonus is needed.
    EXPECT(is_step_refused(sample, netpay_Promise_take_home, 0, steps[i]));
  }
}

// Too little for two equal deductions, one of them pre-tax, so that a call takes its longest path.
static int64_t both_taxes[] = {0, 1};
static netpay_Deduction too_much[] = {
  {.amount = {.kind = netpay_Amount_fixed, .fixed = 200000}, .before_taxes = LIST(both_taxes)},
  {.amount = {.kind = netpay_Amount_fixed, .fixed = 200000}},
};
static const netpay_Paycheck short_sample = {.regular = 300000, .periods_per_year = 26, .taxes = LIST(taxes),
                                             .deductions = LIST(too_much), .protection = {.minimum = 50000}};

static void check_short_paycheck(netpay_Heap *heap) {
  netpay_Statement statement = calculate(heap, &short_sample);
  EXPECT(statement.take_home == 50000 && statement.deductions.data[0].shortfall > 0);
  free_statement(heap, &statement);

  netpay_BonusOrNone found = find_bonus(heap, &short_sample, netpay_Promise_take_home, 100000);
  EXPECT(found.is_some && found.value.statement.take_home == 100000);
  free_bonus(heap, &found);
}

// A leak of even a few bytes in each call would use up this heap.
static void test_nothing_leaks(void) {
  netpay_Heap heap = {.limit = 1 << 18};
  for (int i = 0; i < 100000; i++) {
    netpay_Statement statement = calculate(&heap, &sample);
    free_statement(&heap, &statement);
  }
  for (int i = 0; i < 20000; i++) check_short_paycheck(&heap);
  for (int i = 0; i < 20000; i++) check_limits(&heap);
  for (int i = 0; i < 20000; i++) check_round_bonus(&heap);
  netpay_free_heap(&heap);
}

static void *calculate_often(void *unused) {
  for (int i = 0; i < 10000; i++) test_taxes();
  for (int i = 0; i < 1000; i++) {
    test_plain_forms();
    check_short_paycheck(NULL);
    check_limits(NULL);
    check_round_bonus(NULL);
    test_fields_that_disagree();  // Each thread is told about its own refusals.
  }
  return unused;
}

static void test_threads_share_tables(void) { run_on_threads(calculate_often); }

int main(void) {
  test_taxes();
  test_bonus();
  test_plain_forms();
  test_numbers_out_of_range();
  test_shortfall_too_large_to_pass_back();
  test_fields_that_disagree();
  test_limits_that_disagree();
  test_unknown_cases();
  test_steps_out_of_range();
  test_taxes();  // A refusal doesn't affect the next call.
  test_nothing_leaks();
  test_threads_share_tables();
  puts("The C tests passed.");
}
