// Has cgo compile the C files that are built along with the library.
#include "lib/collator_rt.c"
#include "lib/collator_try.c"
