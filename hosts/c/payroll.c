// A small payroll: one employee's full paycheck, a short one, the one that catches up, and two bonuses.
// The tables are only examples. This program keeps the records, and the library does the sums.
#include <inttypes.h>
#include <stdio.h>
#include <stdlib.h>
#include "netpay.h"

#define LIST(array) {.data = (array), .size = sizeof(array) / sizeof *(array)}
#define DOLLARS(n) ((int64_t)(n) * 100)
#define BASIS_POINTS(n) ((n) * (netpay_whole_rate / 10000))

static netpay_Bracket income_brackets[] = {
  {.over = DOLLARS(14600), .rate = BASIS_POINTS(1000)},
  {.over = DOLLARS(26200), .rate = BASIS_POINTS(1200)},
  {.over = DOLLARS(61750), .rate = BASIS_POINTS(2200)},
};
static netpay_Bracket bonus_brackets[] = {
  {.over = 0, .rate = BASIS_POINTS(2200)},
  {.over = DOLLARS(1000000), .rate = BASIS_POINTS(3700)},
};
static netpay_Bracket social_brackets[] = {
  {.over = 0, .rate = BASIS_POINTS(620)},
  {.over = DOLLARS(168600), .rate = 0},
};

enum { INCOME_TAX, BONUS_TAX, SOCIAL_SECURITY };
static const char *const tax_names[] = {"Income tax", "Tax on bonuses", "Social security"};
static netpay_Tax taxes[] = {
  [INCOME_TAX] = {.base = netpay_Base_regular_pay, .method = netpay_Method_annualized,
                  .brackets = LIST(income_brackets)},
  [BONUS_TAX] = {.base = netpay_Base_bonus_pay, .method = netpay_Method_cumulative,
                 .brackets = LIST(bonus_brackets)},
  [SOCIAL_SECURITY] = {.base = netpay_Base_all_pay, .method = netpay_Method_cumulative,
                       .brackets = LIST(social_brackets)},
};

static int64_t every_tax[] = {INCOME_TAX, BONUS_TAX, SOCIAL_SECURITY};
static int64_t income_taxes[] = {INCOME_TAX, BONUS_TAX};

// Support orders share half of the pay after tax. Creditors get a quarter of it less the support,
// and nothing from the first 435.00.
enum { ORDERS, CREDITORS };
static netpay_Limit limits[] = {
  [ORDERS] = {.paycheck_cap = {.is_some = true,
                               .value = {.kind = netpay_Amount_of_disposable, .of_disposable = BASIS_POINTS(5000)}}},
  [CREDITORS] = {.paycheck_cap = {.is_some = true,
                                  .value = {.kind = netpay_Amount_of_disposable, .of_disposable = BASIS_POINTS(2500)}},
                 .floor = {.is_some = true, .value = DOLLARS(435)}},
};
static int64_t toward_creditors[] = {CREDITORS};

enum { SUPPORT, HEALTH, DENTAL, DEBT, RETIREMENT };
static const char *const deduction_names[] = {"Child support", "Health plan", "Dental plan", "Creditor", "Retirement"};
static netpay_Deduction deductions[] = {
  [SUPPORT] = {.priority = 1,
               .amount = {.kind = netpay_Amount_fixed, .fixed = DOLLARS(300)},
               .held_by = {.is_some = true, .value = ORDERS},
               .counted_toward = LIST(toward_creditors)},
  [HEALTH] = {.priority = 2,
              .amount = {.kind = netpay_Amount_fixed, .fixed = DOLLARS(120)},
              .before_taxes = LIST(every_tax)},
  [DENTAL] = {.priority = 2,
              .amount = {.kind = netpay_Amount_fixed, .fixed = DOLLARS(30)},
              .before_taxes = LIST(every_tax)},
  [DEBT] = {.priority = 3,
            .amount = {.kind = netpay_Amount_fixed, .fixed = 0},
            .arrears = DOLLARS(5000),
            .held_by = {.is_some = true, .value = CREDITORS}},
  [RETIREMENT] = {.priority = 4,
                  .amount = {.kind = netpay_Amount_of_gross, .of_gross = BASIS_POINTS(500)},
                  .annual_cap = {.is_some = true, .value = DOLLARS(23000)},
                  .withheld_to_date = DOLLARS(22800),
                  .before_taxes = LIST(income_taxes)},
};

static netpay_Paycheck paycheck_of(int64_t regular) {
  return (netpay_Paycheck){.regular = regular, .periods_per_year = 26, .taxes = LIST(taxes),
                           .deductions = LIST(deductions), .protection = {.minimum = DOLLARS(435)},
                           .limits = LIST(limits)};
}

static void print_row(const char *name, int64_t cents, int64_t shortfall) {
  printf("  %-16s%6" PRId64 ".%02" PRId64, name, cents / 100, cents % 100);
  if (shortfall > 0) printf("   %" PRId64 ".%02" PRId64 " carried forward", shortfall / 100, shortfall % 100);
  putchar('\n');
}

static void print_lines(const char *const *names, netpay_LineList lines) {
  for (size_t i = 0; i < lines.size; i++) {
    if (lines.data[i].owed > 0) print_row(names[i], lines.data[i].withheld, lines.data[i].shortfall);
  }
}

static void print_statement(const char *title, const netpay_Statement *statement) {
  puts(title);
  print_row("Gross pay", statement->gross, 0);
  print_lines(tax_names, statement->taxes);
  print_lines(deduction_names, statement->deductions);
  print_row("Take-home pay", statement->take_home, 0);
}

// The library remembers nothing, so the totals and shortfalls are kept here for the next paycheck.
static void record(const netpay_Statement *statement) {
  for (size_t i = 0; i < statement->taxes.size; i++) {
    taxes[i].wages_to_date += statement->taxable_wages.data[i];
    taxes[i].arrears = statement->taxes.data[i].shortfall;
  }
  for (size_t i = 0; i < statement->deductions.size; i++) {
    deductions[i].withheld_to_date += statement->deductions.data[i].withheld;
    deductions[i].arrears = statement->deductions.data[i].shortfall;
  }
  for (size_t i = 0; i < statement->limit_totals.size; i++) {
    limits[i].withheld_to_date += statement->limit_totals.data[i];
  }
}

static void give_up(const char *reason) {
  fprintf(stderr, "Can't run the payroll: %s\n", reason);
  exit(1);
}

static void pay(const char *title, int64_t regular) {
  netpay_Paycheck paycheck = paycheck_of(regular);
  netpay_Statement statement;
  if (netpay_try_calculate(NULL, &paycheck, &statement) != netpay_RETURNED) give_up(netpay_stopped());

  print_statement(title, &statement);
  record(&statement);
  netpay_try_drop_Statement(NULL, &statement);
}

static void pay_found(const char *title, netpay_BonusOrNone *found) {
  if (!found->is_some) give_up("no bonus leaves that much");

  print_statement(title, &found->value.statement);
  print_row("The bonus was", found->value.amount, 0);
  if (found->value.excess > 0) print_row("Past the promise", found->value.excess, 0);
  record(&found->value.statement);
  netpay_try_drop_BonusOrNone(NULL, found);
}

static void pay_with_bonus(const char *title, int64_t regular, int64_t promised) {
  netpay_Paycheck paycheck = paycheck_of(regular);
  netpay_BonusOrNone found;
  if (netpay_try_find_bonus(NULL, &paycheck, netpay_Promise_more_after_tax, promised, &found) != netpay_RETURNED) {
    give_up(netpay_stopped());
  }
  pay_found(title, &found);
}

static void pay_with_round_bonus(const char *title, int64_t regular, int64_t promised, int64_t step) {
  netpay_Paycheck paycheck = paycheck_of(regular);
  netpay_BonusOrNone found;
  netpay_TryStatus status =
    netpay_try_find_round_bonus(NULL, &paycheck, netpay_Promise_more_after_tax, promised, step, &found);
  if (status != netpay_RETURNED) give_up(netpay_stopped());
  pay_found(title, &found);
}

int main(void) {
  pay("A full paycheck", DOLLARS(2400));
  pay("A short one", DOLLARS(900));
  pay("Catching up, and reaching the retirement cap", DOLLARS(2400));
  pay_with_bonus("With a bonus that leaves 1000.00 after tax", DOLLARS(2400), DOLLARS(1000));
  pay_with_round_bonus("The same promise, in steps of 50.00", DOLLARS(2400), DOLLARS(1000), DOLLARS(50));
}
