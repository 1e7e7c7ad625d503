// cgo only compiles the C files in this folder, so this one brings in the generated ones.
#include "lib/riskbands_rt.c"
#include "lib/riskbands_try.c"
