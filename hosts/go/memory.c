#include <stdlib.h>
#ifdef __GLIBC__
#include <malloc.h>
#endif

// glibc keeps what a thread frees for that thread's later use. It still counts against the job, and
// neither Go nor a fit on another thread can use it.
void riskbands_return_freed_memory(void) {
#ifdef __GLIBC__
  malloc_trim(0);
#endif
}
