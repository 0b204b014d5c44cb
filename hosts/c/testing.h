// What the C tests share. The helpers call the library, and free its results, as README.md says to.
#pragma once
#include <pthread.h>
#include <stdio.h>
#include <stdlib.h>
#include "netpay.h"

#define COUNT(array) (sizeof(array) / sizeof *(array))
#define LIST(array) {.data = (array), .size = COUNT(array)}

// Unlike assert, this is never compiled out.
#define EXPECT(condition) \
  do { \
    if (!(condition)) { \
      fprintf(stderr, "%s:%d: failed: %s\n", __FILE__, __LINE__, #condition); \
      exit(1); \
    } \
  } while (0)

static inline void expect_returned(const char *call, netpay_TryStatus status) {
  if (status == netpay_RETURNED) return;
  fprintf(stderr, "%s gave status %d: %s\n", call, (int)status, netpay_stopped());
  exit(1);
}

static inline netpay_Statement calculate(netpay_Heap *heap, const netpay_Paycheck *pay) {
  netpay_Statement statement;
  expect_returned(__func__, netpay_try_calculate(heap, pay, &statement));
  return statement;
}

static inline netpay_BonusOrNone find_bonus(netpay_Heap *heap, const netpay_Paycheck *pay, netpay_Promise promise,
                                            int64_t promised) {
  netpay_BonusOrNone found;
  expect_returned(__func__, netpay_try_find_bonus(heap, pay, promise, promised, &found));
  return found;
}

static inline netpay_BonusOrNone find_round_bonus(netpay_Heap *heap, const netpay_Paycheck *pay,
                                                  netpay_Promise promise, int64_t promised, int64_t step) {
  netpay_BonusOrNone found;
  expect_returned(__func__, netpay_try_find_round_bonus(heap, pay, promise, promised, step, &found));
  return found;
}

static inline void free_statement(netpay_Heap *heap, netpay_Statement *statement) {
  expect_returned(__func__, netpay_try_drop_Statement(heap, statement));
}

static inline void free_bonus(netpay_Heap *heap, netpay_BonusOrNone *found) {
  expect_returned(__func__, netpay_try_drop_BonusOrNone(heap, found));
}

static inline netpay_Paycheck taxed_a_fifth(int64_t regular) {
  static netpay_Bracket fifth[] = {{.over = 0, .rate = 200000}};
  static netpay_Tax taxes[] = {{.method = netpay_Method_cumulative, .brackets = LIST(fifth)}};
  return (netpay_Paycheck){.regular = regular, .periods_per_year = 26, .taxes = LIST(taxes)};
}

// Runs a function on four threads at once.
static inline void run_on_threads(void *(*work)(void *)) {
  pthread_t threads[4];
  for (size_t i = 0; i < COUNT(threads); i++) {
    int error = pthread_create(&threads[i], NULL, work, NULL);
    EXPECT(error == 0);
  }
  for (size_t i = 0; i < COUNT(threads); i++) {
    int error = pthread_join(threads[i], NULL);
    EXPECT(error == 0);
  }
}
