#include "lib/threaddump_rt.c"
#include "lib/threaddump_try.c"
