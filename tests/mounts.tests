// Mounting after a stop between calls, and the chips that are refused.

import ../flash { Address, Flash }
import ../hybridflash { Mapping, Report, WrongCard, WrongChip }
import ./card { Card, blank_chip, completed, full_card, promoted, sector_size }

test "a rewrite goes on after a mount" {
  var card = full_card()
  card.absorb([5, 9, 5, 0, 1])
  card.restart()
  expect card.reads_back()
  card.absorb([2])
  expect card.write(3) == promoted
}

test "an old copy in a log stays dead" {
  var card = full_card()
  card.absorb([5, 9, 4, 5, 6])
  expect card.write(7) == promoted
  card.restart()
  expect card.reads_back()
}

test "a tie falls as it would have without the mount" {
  var card = full_card()
  card.absorb([0, 4])
  expect card.write(8).merge == :completed
  card.restart()
  expect card.write(12) == completed(copies: 3)
  card.absorb([5, 6])
  expect card.write(7) == promoted and card.reads_back()
}

test "an old copy stays dead, however long its log is left alone" {
  var card = full_card()
  card.absorb([1, 5, 9, 13])
  for step in 0..200_000 {
    _ = card.write(1)
    if step % 997 == 0 {
      card.restart()
      expect card.reads_back()
    }
  }
}

test "a new chip mounts as a blank card" {
  var card = Card<4, 4, 2>.new()
  card.chip = blank_chip(7, 4)
  card.restart()
  expect card.reads_back() and card.mapping.sector_size == sector_size
  card.fill()
  expect card.reads_back()
}

test "a card that was formatted again mounts as a blank one" {
  var used = full_card(), card = Card<4, 4, 2>.new()
  with Flash = edit used.chip { _ = Mapping<4, 4, 2>.format() }
  card.chip = used.chip
  card.restart()
  expect card.reads_back()
}

test "a sector of erased bytes hides its earlier contents after a mount" {
  var card = full_card(), buffer = [u8(0); sector_size]
  with Flash = edit card.chip { _ = card.mapping.write(5, [0xff; sector_size]) }
  card.restart()
  with Flash = edit card.chip { card.mapping.read(5, edit buffer) }
  expect buffer == [0xff; sector_size]
}

test "a mount with other sizes is refused, and changes nothing" {
  var card = Card<4, 4, 2>.new(), repair = Report {}
  card.chip = blank_chip(9, 4)
  with Flash = edit card.chip { card.mapping = Mapping<4, 4, 2>.format() }
  card.fill()
  with Flash = edit card.chip {
    Flash.program(Address { block: 8, page: 0 }, "hand", [0; 16])
  }

  before = card.chip.work
  with Flash = edit card.chip {
    expect Mapping<7, 4, 2>.mount(edit repair) fails WrongChip {
      blocks_needed: 10,
      pages_needed: 4,
    }

    expect Mapping<4, 8, 2>.mount(edit repair) fails WrongChip { blocks_needed: 7, pages_needed: 8 }
    expect Mapping<3, 4, 3>.mount(edit repair) fails WrongCard {}
    expect Mapping<5, 4, 2>.mount(edit repair) fails WrongCard {}
    expect Mapping<4, 4, 1>.mount(edit repair) fails WrongCard {}
  }

  expect card.chip.work == before
  card.restart()
  expect card.reads_back()
}

test "a mount with too few blocks to reach any write gives a blank card, and changes nothing" {
  var large = Card<16, 4, 2>.new(), small = Card<4, 4, 2>.new()
  large.absorb([40])

  small.chip = large.chip
  small.restart()
  expect small.mapping.sector_count() == 16 and small.reads_back()

  large.chip = small.chip
  large.restart()
  expect large.reads_back()
}

test "one page that something else wrote is enough for a refusal, wherever it is" {
  var chip = blank_chip(7, 4), repair = Report {}
  byte: u8 = each(0, 0xff, 1)
  address = Address { block: each(0..7), page: each(0..4) }
  with Flash = edit chip {
    Flash.program(address, [byte; sector_size], [byte; 16])
    expect Mapping<4, 4, 2>.mount(edit repair) fails WrongCard {}
  }

  expect chip.work.copies == 0 and chip.work.erasures == 0
}
