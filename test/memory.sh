#!/bin/sh
# Measures all the RAM that a card takes: its map, and the stack of its deepest call, which has the
# scratch space of a merge or a mount. A C library's header gives both, from the built code. The
# limits are those in README.md. `test/memory.sh BLOCKS PAGES LOGS` measures just that size.
set -eu

cd "$(dirname "$0")/.."
mkdir -p tmp/memory

measure() {
  blocks=$1 pages=$2 logs=$3
  cat > tmp/memory/card.stet <<END
import ../../hybridflash { Cleanup, CopyLimit, Mapping, Refusal, Report, WrongCard, WrongChip }

pub type Card { mapping: Mapping<$blocks, $pages, $logs> }

export fn Card.format() -> Card fails WrongChip {
  Card { mapping: Mapping<$blocks, $pages, $logs>.format() }
}

export fn Card.mount(edit repair: Report) -> Card fails WrongChip | WrongCard {
  Card { mapping: Mapping<$blocks, $pages, $logs>.mount(edit repair) }
}

export fn Card.write(edit self, sector: Int, contents: [u8]) -> Report fails Refusal {
  @mapping.write(sector, contents)
}

export fn Card.read(self, sector: Int, edit buffer: [u8]) fails Refusal {
  @mapping.read(sector, edit buffer)
}

export fn Card.clean_up(edit self, limit: CopyLimit) -> Cleanup { @mapping.clean_up(limit) }
END
  stet build tmp/memory/card.stet --lib c -o tmp/memory/c

  header=tmp/memory/c/card.h
  words=$(sed -n 's/.* uint64_t stet_private\[\([0-9]*\)\]; } card_Card;$/\1/p' $header)
  map=$((8 * ${words:?}))
  stack=$(sed -n 's/^#define card_stet_own_stack //p' $header)

  # The header lists each call's frames, and adds the same few bytes to the deepest for the total.
  frames() {
    sed -n -E "s/^.. Card.($1) .* frames take about ([0-9]+) bytes.*/\2/p" $header | sort -n | tail -1
  }
  deepest=$(frames '[a-z_]+') others=$(frames 'format|read|write|clean_up') mount=$(frames mount)
  use_stack=$((stack - ${deepest:?} + ${others:?}))
  mount_stack=$((stack - deepest + ${mount:?}))

  map_limit=$((4 * blocks + blocks / 8 + logs * (4 * pages + 4) + 48))
  case $pages in 8 | 16) map_limit=$((map_limit + 8 * pages)) ;; esac
  use_limit=$((6 * pages + blocks / 8 + 1280))
  mount_limit=$((10 * pages + (blocks + 2 * logs) / 8 + 1280))
  echo "Mapping<$blocks, $pages, $logs>: map $map of $map_limit, stack $use_stack of $use_limit," \
    "mounting $mount_stack of $mount_limit"
  [ "$map" -le "$map_limit" ]
  [ "$use_stack" -le "$use_limit" ]
  [ "$mount_stack" -le "$mount_limit" ]
}

if [ $# -gt 0 ]; then
  measure "$@"
  exit
fi

measure 1024 64 8
[ $((map + stack)) -lt 8192 ]

# Holds the last size to what its users were promised, whatever becomes of the formulas.
promised() {
  [ "$map" -le "$1" ]
  [ "$use_stack" -le "$2" ]
  [ "$mount_stack" -le "$3" ]
}

measure 512 128 8
promised 6288 2112 2626
measure 512 64 24
promised 8400 1728 1990
measure 256 255 16
promised 17488 2842 3866
measure 512 64 10
promised 4760 1728 1986

measure 16 4 2
measure 256 255 4
measure 65533 2 2

# These logs are small enough for the compiler to unroll a loop over all of their pages.
measure 512 32 4
measure 64 4 32

# Few blocks leave the least room for a merge's scratch space.
measure 1 255 32

# The compiler pads these maps.
measure 7 8 16
measure 15 16 16
