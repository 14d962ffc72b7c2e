#!/bin/sh
# Proves the claims at the limits of the sizes, and at a large card's. It takes a few minutes.
set -eu

prove_size="$(dirname "$0")/../prove_size.sh"

"$prove_size" 1 2 1
"$prove_size" 3 255 2
"$prove_size" 65533 2 2
"$prove_size" 4096 128 16

# The map's fields have no room for these.
for size in "3 256 2" "65534 2 2"; do
  if "$prove_size" $size > /dev/null 2>&1; then
    echo "$size was proved, and should have been refused" >&2
    exit 1
  fi
done
