#include "lib/waitlist_rt.c"
#include "lib/waitlist_try.c"
