// Follows README.md's instructions for freeing results and heaps. count_blocks.c finds any leak.
// The arguments are the freeing functions that README.md and the sample payroll name. Each has to be
// safe on every result of its type, with a heap and without.
#include <stdio.h>
#include <string.h>
#include "testing.h"

static netpay_Statement statement_from(netpay_Heap *heap) {
  netpay_Paycheck pay = taxed_a_fifth(100000);
  netpay_Statement statement = calculate(heap, &pay);
  EXPECT(statement.take_home == 80000);
  return statement;
}

// A bonus and no answer, and then the same in steps of 50.00.
enum { BONUSES = 4 };

static void bonuses_from(netpay_Heap *heap, netpay_BonusOrNone found[BONUSES]) {
  netpay_Paycheck pay = taxed_a_fifth(100000), largest = taxed_a_fifth(netpay_max_cents - 3000);
  netpay_Promise more = netpay_Promise_more_after_tax;
  found[0] = find_bonus(heap, &pay, more, 33300);
  found[1] = find_bonus(heap, &largest, more, 33300);
  found[2] = find_round_bonus(heap, &pay, more, 33300, 5000);
  found[3] = find_round_bonus(heap, &largest, more, 800, 5000);
  EXPECT(found[0].is_some && found[0].value.amount == 41625 && !found[1].is_some);
  EXPECT(found[2].is_some && found[2].value.amount == 45000 && !found[3].is_some);
}

static void test_freeing_by(const char *name, netpay_Heap *heap) {
  fprintf(stderr, "%s, with %s\n", name, heap ? "a heap" : "no heap");
  if (strstr(name, "_Statement")) {
    netpay_Statement statement = statement_from(heap);
    if (strstr(name, "_try_")) free_statement(heap, &statement);
    else netpay_drop_Statement(&statement);
  } else {
    EXPECT(strstr(name, "_BonusOrNone") && "no other function fits every result of a call");
    netpay_BonusOrNone found[BONUSES];
    bonuses_from(heap, found);
    for (size_t i = 0; i < BONUSES; i++) {
      if (strstr(name, "_try_")) free_bonus(heap, &found[i]);
      else netpay_drop_BonusOrNone(&found[i]);
    }
  }
  EXPECT(!heap || heap->size == 0);
}

static void refuse(netpay_Heap *heap) {
  netpay_Paycheck pay = taxed_a_fifth(100000);
  netpay_BonusOrNone found;
  netpay_TryStatus status = netpay_try_find_round_bonus(heap, &pay, netpay_Promise_take_home, 1, 0, &found);
  EXPECT(status == netpay_PANICKED);
}

static void test_refusal_with_no_heap(void) {
  netpay_Statement earlier = statement_from(NULL);
  refuse(NULL);
  EXPECT(earlier.taxes.data[0].withheld == 20000);
  free_statement(NULL, &earlier);
}

// Leaves one of each result in a heap.
static void fill(netpay_Heap *heap) {
  netpay_BonusOrNone found[BONUSES];
  bonuses_from(heap, found);
  statement_from(heap);
  EXPECT(heap->size > 0);
}

static void expect_lost(netpay_Heap *heap) {
  EXPECT(heap->size == 0);
  netpay_Paycheck pay = taxed_a_fifth(100000);
  netpay_Statement statement;
  netpay_TryStatus status = netpay_try_calculate(heap, &pay, &statement);
  EXPECT(status == netpay_HEAP_LOST);
}

static void start_again(netpay_Heap *heap) {
  netpay_free_heap(heap);
  *heap = (netpay_Heap){0};
}

static void *test_ending_a_heap(void *unused) {
  netpay_Paycheck pay = taxed_a_fifth(100000);
  netpay_Statement statement;
  netpay_Heap heap = {0};
  start_again(&heap);  // It has never been used.

  fill(&heap);
  start_again(&heap);

  fill(&heap);
  refuse(&heap);
  expect_lost(&heap);
  start_again(&heap);

  fill(&heap);
  heap.limit = heap.size;
  netpay_TryStatus status;
  do status = netpay_try_calculate(&heap, &pay, &statement);
  while (status == netpay_RETURNED);
  EXPECT(status == netpay_OUT_OF_MEMORY);
  expect_lost(&heap);
  start_again(&heap);

  fill(&heap);
  netpay_free_heap(&heap);
  return unused;
}

static void test_a_heap_for_each_thread(void) { run_on_threads(test_ending_a_heap); }

int main(int count, char **names) {
  netpay_Heap heap = {0};
  for (int i = 1; i < count; i++) {
    test_freeing_by(names[i], NULL);
    test_freeing_by(names[i], &heap);
  }
  netpay_free_heap(&heap);

  test_refusal_with_no_heap();
  test_ending_a_heap(NULL);
  test_a_heap_for_each_thread();
}
