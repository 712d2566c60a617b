#!/bin/sh
# Compiles the printed header, and checks its lookup of every size against a linear search.
set -eu

command -v cc > /dev/null || { echo "there's no C compiler" > "$SKIP_FILE"; exit 0; }

cat > check.c <<'END'
#include "classes.h"

int main(void) {
  if (SIZE_CLASS_COUNT != EXPECTED_COUNT || SIZE_CLASS_MAX < 19999) return 1;
  unsigned smallest = 0;
  for (uint64_t size = 0; size <= SIZE_CLASS_MAX; size++) {
    while (size_class_bytes[smallest] < size) smallest++;
    if (size_class_of(size) != smallest) return 2;
    if (size_class_bytes[smallest] % SIZE_CLASS_ALIGNMENT != 0) return 3;
    if (size_class_pages[smallest] * SIZE_CLASS_PAGE < size_class_bytes[smallest]) return 4;
  }
  return 0;
}
END

# Takes the number of classes, and then the other options.
check_header() {
  "$PROGRAM" in --format c --classes "$@" > classes.h
  cc -std=c99 -Wall -Wextra -Werror -DEXPECTED_COUNT="$1" check.c -o check
  ./check
}

# Entries get wider above 256 classes, and again above 65,536.
awk 'BEGIN { for (size = 0; size < 20000; size += 7) print size, 1 + int(5000 / (size + 1)) }' > in
for count in 1 40 256 257; do check_header "$count" --align 8; done

awk 'BEGIN { for (size = 1; size <= 70000; size++) print size }' > in
for count in 65536 65537; do check_header "$count" --align 1 --max-table 1M --no-test; done
