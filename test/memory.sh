#!/bin/sh
# Measures all the RAM that a card takes: its map, and the stack of its deepest call, which has the
# scratch space of a merge or a mount. A C library's header gives both, from the built code, for the
# worst path through it. It fails if a card is over README.md's limits as a field or as a local
# variable. `test/memory.sh BLOCKS PAGES LOGS` measures just that size.
set -eu

cd "$(dirname "$0")/.."
mkdir -p tmp/memory

# Sets $map, $use_stack, $mount_stack and $remount_stack.
measure_field() {
  cat > tmp/memory/card.stet <<END
import ../../hybridflash { Cleanup, CopyLimit, Mapping, Refusal, Report, WrongCard, WrongChip }

pub type Card { mapping: Mapping<$blocks, $pages, $logs> }

export fn Card.format() -> Card fails WrongChip {
  Card { mapping: Mapping<$blocks, $pages, $logs>.format() }
}

export fn Card.mount(edit repair: Report) -> Card fails WrongChip | WrongCard {
  Card { mapping: Mapping<$blocks, $pages, $logs>.mount(edit repair) }
}

export fn Card.remount(edit self, edit repair: Report) fails WrongChip | WrongCard {
  @mapping = Mapping<$blocks, $pages, $logs>.mount(edit repair)
}

export fn Card.write(edit self, sector: Int, contents: [u8]) -> Report fails Refusal {
  @mapping.write(sector, contents)
}

export fn Card.read(self, sector: Int, edit buffer: [u8]) fails Refusal {
  @mapping.read(sector, edit buffer)
}

export fn Card.clean_up(edit self, limit: CopyLimit) -> Cleanup { @mapping.clean_up(limit) }
END
  stet build tmp/memory/card.stet --lib c -o tmp/memory/c

  header=tmp/memory/c/card.h
  words=$(sed -n 's/.* uint64_t stet_private\[\([0-9]*\)\]; } card_Card;$/\1/p' $header)
  map=$((8 * ${words:?}))
  stack=$(sed -n 's/^#define card_stet_own_stack //p' $header)

  # The header lists each call's frames, and adds the same few bytes to the deepest for the total.
  frames() {
    sed -n -E "s/^.. Card.($1) .* frames take about ([0-9]+) bytes.*/\2/p" $header | sort -n | tail -1
  }
  deepest=$(frames '[a-z_]+') others=$(frames 'format|read|write|clean_up')
  mount=$(frames mount) remount=$(frames remount)
  use_stack=$((stack - ${deepest:?} + ${others:?}))
  mount_stack=$((stack - deepest + ${mount:?}))
  remount_stack=$((stack - deepest + ${remount:?}))
}

# Prints the stack of a library whose one function is on standard input. It has to be alone, since
# that's when most is inlined, and since a type is laid out differently once C can see it.
stack_alone() {
  cat > tmp/memory/local.stet
  stet build tmp/memory/local.stet --lib c -o tmp/memory/local >&2 || return
  sed -n 's/^#define local_stet_own_stack //p' tmp/memory/local/local.h
}

# Sets $in_local, which counts the map.
measure_local() {
  mounted=$(stack_alone <<END
import ../../hybridflash { Mapping, Refusal, Report, WrongCard, WrongChip }

export fn store(sector: Int, edit buffer: [u8]) fails WrongChip | WrongCard | Refusal {
  var repair = Report {}
  var card = Mapping<$blocks, $pages, $logs>.mount(edit repair)
  _ = card.write(sector, buffer)
  card.read(sector, edit buffer)
}
END
  )

  formatted=$(stack_alone <<END
import ../../hybridflash { CopyLimit, Mapping, Refusal, WrongChip }

export fn start_afresh(sector: Int, contents: [u8], limit: CopyLimit) fails WrongChip | Refusal {
  var card = Mapping<$blocks, $pages, $logs>.format()
  _ = card.write(sector, contents)
  _ = card.clean_up(limit)
}
END
  )

  in_local=$((${mounted:?} > ${formatted:?} ? mounted : formatted))
}

# Fails unless the last size is within these limits, on its map, its two stacks and its whole.
within() {
  [ "$map" -le "$1" ]
  [ "$use_stack" -le "$2" ]
  [ "$mount_stack" -le "$3" ]
  [ "$in_local" -le "$4" ]
}

measure() {
  blocks=$1 pages=$2 logs=$3
  measure_field
  measure_local

  map_limit=$((4 * blocks + blocks / 8 + logs * (4 * pages + 4) + 48))
  use_limit=$((6 * pages + blocks / 8 + 1280))
  mount_limit=$((10 * pages + (blocks + 2 * logs) / 8 + 1280))
  remount_limit=$((map_limit + mount_limit))
  local_limit=$((map_limit + mount_limit + (blocks <= 256 && pages < 32 ? 384 : 0)))
  echo "Mapping<$blocks, $pages, $logs> as a field: map $map of $map_limit," \
    "stack $use_stack of $use_limit, mounting $mount_stack of $mount_limit," \
    "mounting over another card $remount_stack of $remount_limit." \
    "In a local variable: $in_local of $local_limit."
  within $map_limit $use_limit $mount_limit $local_limit
  [ "$remount_stack" -le "$remount_limit" ]
}

if [ $# -gt 0 ]; then
  measure "$@"
  exit
fi

measure 1024 64 8
[ $((map + use_stack)) -lt 8192 ]
[ $((map + mount_stack)) -lt 8192 ]
[ "$in_local" -lt 8192 ]

# Users were promised these figures, whatever becomes of the formulas.
measure 1024 64 16
within 8432 1792 2052 10484
measure 64 64 32
within 8632 1672 1936 10568
measure 512 128 8
within 6288 2112 2626 8914
measure 512 64 24
within 8400 1728 1990 10390
measure 256 255 16
within 17488 2842 3866 21354
measure 512 64 10
within 4760 1728 1986 6746

measure 16 4 2
measure 256 255 4
measure 65533 2 2

# These logs are small enough for the compiler to unroll a loop over all of their pages.
measure 512 32 4
measure 64 4 32

# Few blocks leave the least room for a merge's scratch space.
measure 1 255 32

# The tables of these logs are as long as a vector, which the compiler likes to align.
measure 7 8 16
measure 15 16 16

# The calls of a small card are inlined into its owner, where their frames add up. The first of
# these is the worst that's been found, and the last two are just too large to be allowed for that.
measure 64 16 1
measure 100 16 1
measure 257 16 1
measure 64 32 1
