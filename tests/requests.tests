// Formatting, reading and writing, and the requests that are refused.

import ../flash { Flash }
import ../hybridflash { Mapping, Report, WrongChip }
import ./card { Card, blank_chip, sector_size }

test "a chip that doesn't fit is refused before it's erased" {
  var chip = each(blank_chip(6, 4), blank_chip(7, 3), blank_chip(7, 8))
  with Flash = edit chip {
    expect Mapping<4, 4, 2>.format() fails WrongChip { blocks_needed: 7, pages_needed: 4 }
  }

  expect chip.work.erasures == 0
}

test "formatting blanks a used card, and leaves the chip's other blocks alone" {
  var chip = blank_chip(8, 4, page_size: 2), buffer = [u8(0); 2]
  with Flash = edit chip {
    for _ in 0..2 {
      var mapping = Mapping<4, 4, 2>.format()
      expect mapping.sector_count() == 16 and mapping.sector_size == 2
      mapping.read(5, edit buffer)
      expect buffer == [0xff, 0xff]
      for _ in 0..20 { _ = mapping.write(5, [1, 2]) }
    }
  }

  expect chip.wear(7) == 0
}

test "a sector outside the card is refused" {
  var card = Card<4, 4, 2>.new(), buffer = [u8(7); sector_size]
  sector = each(-1, 16, 1 << 32, Int.min_value(), Int.max_value())
  with Flash = edit card.chip {
    expect card.mapping.write(sector, buffer) fails :no_such_sector(_)
    expect card.mapping.read(sector, edit buffer) fails :no_such_sector(_)
  }

  expect buffer == [7, 7, 7, 7] and card.reads_back()
}

test "a write of the wrong size is refused before it causes a merge" {
  var card = Card<4, 4, 1>.new(), buffer = List.filled(each(0, 3, 5), u8(7))
  card.absorb([1, 1, 1, 1, 1])
  before = card.chip.work
  with Flash = edit card.chip {
    expect card.mapping.write(1, buffer) fails :wrong_size(_)
    expect card.mapping.read(1, edit buffer) fails :wrong_size(_)
  }

  expect card.chip.work == before and card.reads_back()
}

test "a request that's wrong twice is refused for its sector" {
  var card = Card<4, 4, 2>.new(), short = [u8(0); 3], refusals = List<Text>()
  with Flash = edit card.chip {
    _ = card.mapping.write(16, short) catch refusal { refusals.push("{refusal}") }
    card.mapping.read(-1, edit short) catch refusal { refusals.push("{refusal}") }
    _ = card.mapping.write(15, short) catch refusal { refusals.push("{refusal}") }
    card.mapping.read(15, edit short) catch refusal { refusals.push("{refusal}") }
  }

  expect refusals == [
    "there's no sector 16",
    "there's no sector -1",
    "a sector isn't 3 bytes long",
    "a sector isn't 3 bytes long",
  ]
}

test "a report, a wrong chip and a wrong card can be shown"
    with Flash = blank_chip(19, 4, page_size: 2) {
  var mapping = Mapping<4, 4, 2>.format(), repair = Report {}, refusals = List<Text>()
  expect "{mapping.write(0, [1, 2])}" == "no merge"

  _ = Mapping<32, 4, 2>.format() catch refusal { refusals.push("{refusal}") }
  _ = Mapping<5, 4, 2>.mount(edit repair) catch refusal { refusals.push("{refusal}") }
  expect refusals == [
    "the chip needs at least 35 blocks, of exactly 4 pages",
    "the chip doesn't hold a card of these sizes",
  ]
}

test "a sector of erased bytes is a write like any other"
    with Flash = blank_chip(4, 4, page_size: 2) {
  var mapping = Mapping<2, 4, 1>.format(), buffer = [u8(0); 2]
  _ = mapping.write(1, [1, 2])
  _ = mapping.write(1, [0xff, 0xff])
  for _ in 0..20 { _ = mapping.write(2, [3, 4]) }
  mapping.read(1, edit buffer)
  expect buffer == [0xff, 0xff]
}
