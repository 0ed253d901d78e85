// cgo only compiles the C files beside the package, so this brings in the generated ones.
#include "lib/restate_rt.c"
#include "lib/restate_try.c"
