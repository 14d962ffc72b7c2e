#!/bin/sh
# Checks the RAM that a card takes against README.md's limits, as a field and as a local variable.
# `test/memory.sh BLOCKS PAGES LOGS` checks that size. With no arguments, it checks each size in
# memory/sizes.txt.
#
# Figures are passed as words such as `map=6336`, in bytes. memory/measure.sh says what each means.
set -eu

helpers=$(dirname "$0")/memory

# figure NAME FIGURES prints the bytes of one of the figures.
figure() { printf '%s\n' $2 | sed -n "s/^$1=//p"; }

# check BLOCKS PAGES LOGS [LIMIT...] prints a line for a size, and fails if it's over a limit.
check() (
  card="Mapping<$1, $2, $3>"
  measured=$("$helpers/measure.sh" "$1" "$2" "$3")
  limits=$("$helpers/limits.sh" "$1" "$2" "$3")
  shift 3

  show() { echo "$(figure "$1" "$measured") of $(figure "$1" "$limits")"; }
  echo "$card as a field: map $(show map), stack $(show stack), mounting $(show mount_stack)," \
    "mounting over another card $(show remount_stack). In a local variable: $(show in_local)."

  for limit in $limits "$@"; do
    name=${limit%=*} allowed=${limit#*=}
    bytes=$(figure "$name" "$measured")
    [ "$bytes" -le "$allowed" ] || {
      echo "$card is over a limit: $name takes $bytes bytes, and $allowed are allowed." >&2
      exit 1
    }
  done
)

case $# in
  3) check "$@" ;;
  0)
    sizes=$(grep '^[0-9]' "$helpers/sizes.txt")
    echo "$sizes" | while read -r size; do check $size; done
    ;;
  *) echo "usage: $0 [BLOCKS PAGES LOGS]" >&2; exit 2 ;;
esac
