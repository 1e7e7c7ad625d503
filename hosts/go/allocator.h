#include <stdbool.h>
#include <stddef.h>

// What the library has asked of malloc on one thread.
typedef struct {
  size_t bytes;  // This includes the blocks that have since been freed.
  bool was_refused;
} riskbands_Requests;

// Starts to record the requests. Call it before the library's first call.
void riskbands_watch_requests(void);

// Returns this thread's requests since the last time that it asked.
riskbands_Requests riskbands_take_requests(void);

// glibc keeps what a thread frees for that thread's later use. It still counts against the job, and
// neither Go nor a fit on another thread can use it. This returns it to the system.
void riskbands_return_freed_memory(void);
