#include "allocator.h"
#include "lib/riskbands.h"

#include <stdlib.h>
#ifdef __GLIBC__
#include <malloc.h>
#endif

static _Thread_local riskbands_Requests requests;

// errno can't stand in for was_refused, since a call that succeeds may set it too.
static void *record(void *block, size_t size) {
  requests.bytes += size;
  if (!block) requests.was_refused = true;
  return block;
}

static void *allocate(size_t size) { return record(malloc(size), size); }
static void *allocate_zeros(size_t size) { return record(calloc(1, size), size); }
static void *resize(void *block, size_t size) { return record(realloc(block, size), size); }

void riskbands_watch_requests(void) {
  static const riskbands_Allocator allocator = {
      .allocate = allocate, .allocate_zeros = allocate_zeros, .resize = resize, .release = free};
  riskbands_use_allocator(&allocator);
}

riskbands_Requests riskbands_take_requests(void) {
  riskbands_Requests taken = requests;
  requests = (riskbands_Requests){0};
  return taken;
}

void riskbands_return_freed_memory(void) {
#ifdef __GLIBC__
  malloc_trim(0);
#endif
}
