// Wears out one byte of the sample toy's save file, for test/hosts.sh. Link it with --wrap=fwrite.
// Whatever is written to byte number STUCK_AT of the file, it gets the value STUCK_VALUE.
#include <stdio.h>
#include <stdlib.h>

size_t __wrap_fwrite(const void *items, size_t size, size_t count, FILE *file) {
  const unsigned char *bytes = items;
  long stuck_at = atol(getenv("STUCK_AT"));
  for (size_t done = 0; done < size * count; done++) {
    int is_stuck = file != stdout && file != stderr && ftell(file) == stuck_at;
    if (fputc(is_stuck ? atoi(getenv("STUCK_VALUE")) : bytes[done], file) == EOF) return done / size;
  }

  return count;
}
