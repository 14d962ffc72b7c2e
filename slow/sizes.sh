#!/bin/sh
# Proves the claims and releases a user's program, at the limits of the sizes and at ordinary ones.
# Stet checks each size separately, so either could fail for one alone. It takes several minutes.
set -eu

package="$(dirname "$0")/.."

for size in "1 2 1" "3 255 2" "65533 2 2" "512 32 4" "1024 64 8" "4096 128 16"; do
  "$package/test/release.sh" $size
  "$package/prove_size.sh" $size
done

# The map's fields have no room for these.
for size in "3 256 2" "65534 2 2"; do
  if "$package/prove_size.sh" $size > /dev/null 2>&1; then
    echo "$size was proved, and should have been refused" >&2
    exit 1
  fi
done
