#!/bin/sh
# `measure.sh BLOCKS PAGES LOGS` builds C libraries that have a card of that size. Their headers
# give the RAM that the built code takes, on the worst path through it. This prints, in bytes:
#
#   map            the card itself, as a field
#   stack          the deepest of a format, a read, a write and a cleanup, with its scratch space
#   mount_stack    a mount
#   remount_stack  a mount that's assigned over another card
#   in_field       the map and the larger of the first two stacks
#   in_local       the map and the stack together, for a card in a local variable
set -eu

card="Mapping<$1, $2, $3>"

cd "$(dirname "$0")/../.."
mkdir -p tmp/memory

# build NAME builds the library that's on standard input, and prints the path of its header. It only
# shows the compiler's messages if that fails.
build() (
  source=tmp/memory/$1.stet
  cat > "$source"
  messages=$(stet build "$source" --lib c -o "tmp/memory/$1" 2>&1) || {
    echo "$messages" >&2
    exit 1
  }

  echo "tmp/memory/$1/$1.h"
)

# largest prints the largest of the numbers on standard input, and fails if there are none.
largest() { sort -n | tail -1 | grep .; }

# own_stack HEADER prints the stack of a library's deepest call.
own_stack() { sed -n 's/^#define [a-z]*_stet_own_stack //p' "$1" | largest; }

# frames HEADER PATTERN prints the most that the frames of the matching methods take.
frames() { sed -n -E "s/^.. Card.($2) .* frames take about ([0-9]+) bytes.*/\2/p" "$1" | largest; }

# stack_of HEADER PATTERN prints the stack of the deepest matching method. A header adds the same
# few bytes to any call's frames, but only gives that total for the deepest of all.
stack_of() (
  total=$(own_stack "$1")
  deepest=$(frames "$1" '[a-z_]+')
  matching=$(frames "$1" "$2")
  echo $((total - deepest + matching))
)

field_header=$(build card <<END
import ../../hybridflash { Cleanup, CopyLimit, Mapping, Refusal, Report, WrongCard, WrongChip }

pub type Card { mapping: $card }

export fn Card.format() -> Card fails WrongChip { Card { mapping: $card.format() } }

export fn Card.mount(edit repair: Report) -> Card fails WrongChip | WrongCard {
  Card { mapping: $card.mount(edit repair) }
}

export fn Card.remount(edit self, edit repair: Report) fails WrongChip | WrongCard {
  @mapping = $card.mount(edit repair)
}

export fn Card.write(edit self, sector: Int, contents: [u8]) -> Report fails Refusal {
  @mapping.write(sector, contents)
}

export fn Card.read(self, sector: Int, edit buffer: [u8]) fails Refusal {
  @mapping.read(sector, edit buffer)
}

export fn Card.clean_up(edit self, limit: CopyLimit) -> Cleanup { @mapping.clean_up(limit) }
END
)

# Each of these functions has a library to itself, since that's when most is inlined, and since a
# type is laid out differently once C can see it.
mounted_header=$(test/memory/store.sh ../../hybridflash "$card" | build mounted)
formatted_header=$(build formatted <<END
import ../../hybridflash { CopyLimit, Mapping, Refusal, WrongChip }

export fn start_afresh(sector: Int, contents: [u8], limit: CopyLimit) fails WrongChip | Refusal {
  var card = $card.format()
  _ = card.write(sector, contents)
  _ = card.clean_up(limit)
}
END
)

words=$(sed -n 's/.* uint64_t stet_private\[\([0-9]*\)\]; } card_Card;$/\1/p' "$field_header")
map=$((8 * ${words:?}))
stack=$(stack_of "$field_header" 'format|read|write|clean_up')
mount_stack=$(stack_of "$field_header" mount)
remount_stack=$(stack_of "$field_header" remount)
mounted=$(own_stack "$mounted_header")
formatted=$(own_stack "$formatted_header")

echo "map=$map"
echo "stack=$stack"
echo "mount_stack=$mount_stack"
echo "remount_stack=$remount_stack"
echo "in_field=$((map + (stack > mount_stack ? stack : mount_stack)))"
echo "in_local=$((mounted > formatted ? mounted : formatted))"
