// For tests. A caller that's compiled with this in front finds that each call stops, with the status
// STOP. The call isn't made, so as with a heap that's lost, bellproof_stopped() is NULL.
#include "bellproof.h"

static volatile bellproof_TryStatus stop = STOP;

#undef bellproof_TRY
#define bellproof_TRY(heap, ...) ((void)(heap), stop == bellproof_RETURNED ? (void)(__VA_ARGS__) : (void)0, stop)
