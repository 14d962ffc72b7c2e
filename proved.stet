// This file is only here for its proofs. The package's users can't import it.

import ./flash { Flash }
import ./hybridflash { CopyLimit, Mapping, Report }
import ./simulated { SimulatedFlash }

// Stet proves each size separately. prove_size.sh rewrites these lines in a copy of this file.
const blocks = 1024
const pages = 64
const logs = 8

type Card = Mapping<blocks, pages, logs>

// The mapping needs no heap. That's claimed here, and not on its methods, because there it would
// also forbid a user's own chip to allocate.
pub fn write_and_read(edit card: Card, edit chip: SimulatedFlash, sector: Int, edit buffer: [u8]) {
  claim never allocates

  with Flash = edit chip {
    _ = card.write(sector, buffer)
    card.read(sector, edit buffer)
  }
}

pub fn mount_without_a_heap(edit chip: SimulatedFlash, edit repair: Report) -> Card {
  claim never allocates

  with Flash = edit chip { Card.mount(edit repair) }
}

pub fn clean_up_without_a_heap(edit card: Card, edit chip: SimulatedFlash, limit: CopyLimit) {
  claim never allocates

  with Flash = edit chip { _ = card.clean_up(limit) }
}

// The mapping never panics. That's claimed here for the same reason: a chip's driver may. Each call
// has a function to itself, since after another it would only be proved for what that one accepts.
pub fn format_never_panics() -> Card uses Flash {
  claim never panics

  Card.format()
}

pub fn mount_never_panics(edit repair: Report) -> Card uses Flash {
  claim never panics

  Card.mount(edit repair)
}

pub fn read_never_panics(card: Card, sector: Int, edit buffer: [u8]) uses Flash {
  claim never panics

  card.read(sector, edit buffer)
}

pub fn write_never_panics(edit card: Card, sector: Int, contents: [u8]) uses Flash {
  claim never panics

  _ = card.write(sector, contents)
}

pub fn clean_up_never_panics(edit card: Card, limit: CopyLimit) uses Flash {
  claim never panics

  _ = card.clean_up(limit)
}

// Rewriting a block in order ends in a promotion, whatever the logs hold. Only the first write may
// copy, to empty a log. Returns the last report, with the copies of all the writes but the first.
pub fn rewrite_in_order(edit card: Card, block: Size, contents: [u8]) -> Report uses Flash {
  require block < blocks, contents.size == card.sector_size
  claim succeeds
  claim if succeeds and card.chip_is_truthful() and (old card).begins_a_rewrite(block * pages) {
    result.merge == :promoted and result.copies == 0
  }

  _ = card.write(block * pages, contents)
  var total = Report {}
  for position in 1..pages {
    invariant if card.chip_is_truthful() and (old card).begins_a_rewrite(block * pages) {
      total.copies == 0
        and if position == pages {
          total.merge == :promoted
        } else {
          any log in 0..logs { card.is_ordered_up_to(log, block, position) }
        }
    }

    report = card.write(block * pages + position, contents)
    total = Report { ..report, copies: total.copies + report.copies }
  }

  total
}
