#include "lib/typhoon_rt.c"
#include "lib/typhoon_try.c"
