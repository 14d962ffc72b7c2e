#!/bin/sh
# `store.sh PACKAGE CARD [PROVIDER]` prints a library that keeps a card in a local variable.
# measure.sh reads its stack from a header, and firmware.sh runs it. With no provider, Flash is left
# to the host.
set -eu

package=$1 card=$2 with_provider=${3:+with Flash = $3 }

cat <<END
import $package { Mapping, Refusal, Report, WrongCard, WrongChip }

// Mounts the card, writes a sector and reads it back.
export fn store(sector: Int, edit buffer: [u8]) fails WrongChip | WrongCard | Refusal {
  $with_provider{
    var repair = Report {}
    var card = $card.mount(edit repair)
    _ = card.write(sector, buffer)
    card.read(sector, edit buffer)
  }
}
END
