#!/bin/sh
# Adds the package to a new program, releases that, and runs it. A user's release checks the mapping
# again at their size, with less help from its claims than `stet prove` has here.
# `test/release.sh BLOCKS PAGES LOGS` tries another size.
set -eu

blocks=${1:-4} pages=${2:-4} logs=${3:-2}
package=$(cd "$(dirname "$0")/.." && pwd)

scratch=$(mktemp -d)
trap 'rm -rf "$scratch"' EXIT
cd "$scratch"
stet new user tool empty > /dev/null
cd user
stet add "$package" cards/hybridflash

rm -f src/main.tests
cat > src/main.stet <<END
import cards/hybridflash { Mapping, Report }
import cards/hybridflash/flash { Flash, Geometry }
import cards/hybridflash/simulated { SimulatedFlash }

// A user's own claims can have these earlier names.
pub proof fn earlier_names(card: Mapping<$blocks, $pages, $logs>, log: Size) {
  claim if card.has_run(log, 0, 1) { card.is_in_use(log) }
  claim card.keeps_runs_of(card)
}

fn main() {
  geometry = Geometry { blocks: $((blocks + logs + 1)), pages_per_block: $pages, page_size: 1 }
  var chip = SimulatedFlash(geometry), buffer = [u8(0)], repair = Report {}
  with Flash = edit chip {
    var card = Mapping<$blocks, $pages, $logs>.format()
    for sector in 0..$pages { _ = card.write(sector, ['a']) }
    for sector in 0..$((pages - 1)) { _ = card.write(sector, ['b']) }
    report = card.write($((pages - 1)), ['b'])
    card.read(0, edit buffer)
    Console.print("{report}; {Char(buffer[0])}")
  }

  // This rewrite is cut off before the erasure of its promotion.
  chip.cut_power_after($pages)
  with Flash = edit chip {
    var card = Mapping<$blocks, $pages, $logs>.mount(edit repair)
    for sector in 0..$pages { _ = card.write(sector, ['c']) }
  }

  chip.restore_power()
  with Flash = edit chip {
    var card = Mapping<$blocks, $pages, $logs>.mount(edit repair)
    card.read(0, edit buffer)
    Console.print("{repair}; {Char(buffer[0])}")

    for sector in 0..$((pages - 1)) { _ = card.write(sector, ['d']) }
    cleanup = card.clean_up(1)
    card.read(0, edit buffer)
    Console.print("{cleanup}; {Char(buffer[0])}")
  }
}
END

stet release
[ "$(out/main)" = "promoted a log: 0 copies, 1 erasure; b
promoted a log: 0 copies, 1 erasure; c
emptied 1 log: 1 copy, 1 erasure, 0 still in use; d" ]
