// Follows README.md's instructions for freeing results and heaps. count_blocks.c finds any leak.
// The arguments are the freeing functions that README.md and the sample payroll name. Each has to be
// safe on every result of its type, with a heap and without.
#include <assert.h>
#include <pthread.h>
#include <stdio.h>
#include <string.h>
#include "netpay.h"

static netpay_Bracket fifth = {.over = 0, .rate = 200000};
static netpay_Tax tax = {.method = netpay_Method_cumulative, .brackets = {.data = &fifth, .size = 1}};

static netpay_Paycheck paycheck_of(int64_t regular) {
  return (netpay_Paycheck){.regular = regular, .periods_per_year = 26, .taxes = {.data = &tax, .size = 1}};
}

static netpay_Statement statement_from(netpay_Heap *heap) {
  netpay_Paycheck pay = paycheck_of(100000);
  netpay_Statement statement;
  assert(netpay_try_calculate(heap, &pay, &statement) == netpay_RETURNED && statement.take_home == 80000);
  return statement;
}

// A bonus and no answer, and then the same in steps of 50.00.
enum { BONUSES = 4 };

static void bonuses_from(netpay_Heap *heap, netpay_BonusOrNone found[BONUSES]) {
  netpay_Paycheck pay = paycheck_of(100000), largest = paycheck_of(netpay_max_cents - 3000);
  netpay_Promise more = netpay_Promise_more_after_tax;
  assert(netpay_try_find_bonus(heap, &pay, more, 33300, &found[0]) == netpay_RETURNED);
  assert(netpay_try_find_bonus(heap, &largest, more, 33300, &found[1]) == netpay_RETURNED);
  assert(netpay_try_find_round_bonus(heap, &pay, more, 33300, 5000, &found[2]) == netpay_RETURNED);
  assert(netpay_try_find_round_bonus(heap, &largest, more, 800, 5000, &found[3]) == netpay_RETURNED);
  assert(found[0].is_some && found[0].value.amount == 41625 && !found[1].is_some);
  assert(found[2].is_some && found[2].value.amount == 45000 && !found[3].is_some);
}

static void test_freeing_by(const char *name, netpay_Heap *heap) {
  fprintf(stderr, "%s, with %s\n", name, heap ? "a heap" : "no heap");
  if (strstr(name, "_Statement")) {
    netpay_Statement statement = statement_from(heap);
    if (strstr(name, "_try_")) assert(netpay_try_drop_Statement(heap, &statement) == netpay_RETURNED);
    else netpay_drop_Statement(&statement);
  } else {
    assert(strstr(name, "_BonusOrNone") && "no other function fits every result of a call");
    netpay_BonusOrNone found[BONUSES];
    bonuses_from(heap, found);
    for (size_t i = 0; i < BONUSES; i++) {
      if (strstr(name, "_try_")) assert(netpay_try_drop_BonusOrNone(heap, &found[i]) == netpay_RETURNED);
      else netpay_drop_BonusOrNone(&found[i]);
    }
  }
  assert(!heap || heap->size == 0);
}

static void refuse(netpay_Heap *heap) {
  netpay_Paycheck pay = paycheck_of(100000);
  netpay_BonusOrNone found;
  assert(netpay_try_find_round_bonus(heap, &pay, netpay_Promise_take_home, 1, 0, &found) == netpay_PANICKED);
}

static void test_refusal_with_no_heap(void) {
  netpay_Statement earlier = statement_from(NULL);
  refuse(NULL);
  assert(earlier.taxes.data[0].withheld == 20000);
  assert(netpay_try_drop_Statement(NULL, &earlier) == netpay_RETURNED);
}

// Leaves one of each result in a heap.
static void fill(netpay_Heap *heap) {
  netpay_BonusOrNone found[BONUSES];
  bonuses_from(heap, found);
  statement_from(heap);
  assert(heap->size > 0);
}

static void start_again(netpay_Heap *heap) {
  netpay_free_heap(heap);
  *heap = (netpay_Heap){0};
}

static void *test_ending_a_heap(void *unused) {
  netpay_Paycheck pay = paycheck_of(100000);
  netpay_Statement statement;
  netpay_Heap heap = {0};
  start_again(&heap);  // It has never been used.

  fill(&heap);
  start_again(&heap);

  fill(&heap);
  refuse(&heap);
  assert(heap.size == 0 && netpay_try_calculate(&heap, &pay, &statement) == netpay_HEAP_LOST);
  start_again(&heap);

  fill(&heap);
  heap.limit = heap.size;
  netpay_TryStatus status;
  do status = netpay_try_calculate(&heap, &pay, &statement);
  while (status == netpay_RETURNED);
  assert(status == netpay_OUT_OF_MEMORY);
  assert(heap.size == 0 && netpay_try_calculate(&heap, &pay, &statement) == netpay_HEAP_LOST);
  start_again(&heap);

  fill(&heap);
  netpay_free_heap(&heap);
  return unused;
}

static void test_a_heap_for_each_thread(void) {
  pthread_t threads[4];
  for (size_t i = 0; i < 4; i++) assert(pthread_create(&threads[i], NULL, test_ending_a_heap, NULL) == 0);
  for (size_t i = 0; i < 4; i++) assert(pthread_join(threads[i], NULL) == 0);
}

int main(int count, char **names) {
  netpay_Heap heap = {0};
  for (int i = 1; i < count; i++) {
    test_freeing_by(names[i], NULL);
    test_freeing_by(names[i], &heap);
  }
  netpay_free_heap(&heap);

  test_refusal_with_no_heap();
  test_ending_a_heap(NULL);
  test_a_heap_for_each_thread();
}
