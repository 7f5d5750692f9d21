// cgo only compiles the C files that are beside the Go files.
#include "lib/backyard_rt.c"
#include "lib/backyard_try.c"
