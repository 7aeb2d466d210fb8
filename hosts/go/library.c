#include "lib/classlist_rt.c"
#include "lib/classlist_try.c"
