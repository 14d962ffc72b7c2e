// Which log is merged, how, and at what cost. These cards have 4 sectors in a block, so block 1 is
// sectors 4 to 7.

import ../hybridflash { Report }
import ./card { Card }

fn full_card() -> Card<4, 4, 2> {
  var card = Card<4, 4, 2>.new()
  card.fill()
  card
}

fn gathered(copies: Int, erasures: Int) -> Report { Report { merge: :gathered, copies, erasures } }

test "the logs absorb overwrites of any blocks until they're full" {
  var card = full_card()
  card.absorb([1, 5, 9, 13, 2, 6, 10, 14])
  expect card.reads_back()
  expect card.write(3) == gathered(copies: 16, erasures: 5)
  expect card.reads_back()
}

test "the log that needs fewer copies is merged, whether it's older or newer" {
  costly: List<Int> = [1, 5, 9, 10]
  cheap: List<Int> = [15, 14, 13, 15]
  var card = full_card()
  card.absorb(each(costly + cheap, cheap + costly))
  expect card.write(2) == gathered(copies: 4, erasures: 2)
  expect card.reads_back()
}

test "a log whose pages have all been superseded is only erased" {
  var card = full_card()
  card.absorb([1, 5, 9, 13, 13, 9, 5, 1])
  expect card.write(2) == gathered(copies: 0, erasures: 1)
  expect card.reads_back()
}

test "gathering a block takes its sectors out of the other logs too" {
  var card = full_card()
  card.absorb([1, 1, 5, 5, 2, 3, 6, 7])
  expect card.write(9) == gathered(copies: 8, erasures: 3)
  card.absorb([9, 9, 9])
  expect card.write(9) == gathered(copies: 0, erasures: 1)
  expect card.reads_back()
}

test "sectors that were never written aren't copied or counted" {
  var card = Card<4, 4, 2>.new()
  card.absorb([0, 1, 2, 3, 7, 11])

  // Sector 5 was skipped, so even its first write needs a log.
  card.absorb([1, 2, 1, 2, 7, 11, 5, 5])
  expect card.write(3) == gathered(copies: 3, erasures: 3)
  expect card.reads_back()
}
