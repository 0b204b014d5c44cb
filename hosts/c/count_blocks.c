// Link this into a test to make it fail if the library still holds any memory when it exits.
#include <stdatomic.h>
#include <stdio.h>
#include <stdlib.h>
#include "netpay.h"

static atomic_long made, freed;

static void *counted(void *block) {
  made += block != NULL;
  return block;
}

static void *allocate(size_t size) { return counted(malloc(size)); }
static void *allocate_zeros(size_t size) { return counted(calloc(1, size)); }
static void *resize(void *block, size_t size) { return block ? realloc(block, size) : allocate(size); }

static void release(void *block) {
  freed += block != NULL;
  free(block);
}

__attribute__((constructor)) static void start_counting(void) {
  static const netpay_Allocator counting = {allocate, allocate_zeros, resize, release};
  netpay_use_allocator(&counting);
}

__attribute__((destructor)) static void check_count(void) {
  if (made > 0 && made == freed) return;
  fprintf(stderr, "The library made %ld blocks, and freed %ld.\n", (long)made, (long)freed);
  _Exit(1);
}
