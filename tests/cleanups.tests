// Which logs a cleanup empties, and at what cost. Most of these cards have 4 sectors in a block, so
// block 1 is sectors 4 to 7.

import random
import ../hybridflash { Cleanup, Report }
import ./card { Card, erased, full_card, promoted }

test "a card with empty logs is left alone" {
  var card = Card<4, 4, 2>.new()
  if each(false, true) { card.fill() }
  expect card.clean_up(100) == Cleanup {}
}

test "a log is only merged if the limit covers all of it, and later rewrites then copy nothing" {
  var card = full_card()
  card.absorb([1, 5, 9, 13])
  expect card.clean_up(15) == Cleanup { still_in_use: 1 }
  expect card.clean_up(16) == Cleanup { emptied: 1, copies: 16, erasures: 5 }

  if each(false, true) { card.restart() }
  for sector in [0, 4, 1, 5, 2, 6, 3, 7] {
    expect card.write(sector) == if sector is 3 | 7 { promoted } else { Report {} }
    expect card.reads_back()
  }
}

test "one cleanup empties a shared log and an ordered one" {
  var card = full_card()
  card.absorb([5, 9, 0, 1])
  expect card.clean_up(each(10, Int.max_value())) == Cleanup { emptied: 2, copies: 10, erasures: 4 }
}

test "a log that's too costly is left for the next cleanup" {
  var card = full_card()
  card.absorb([5, 9, 0, 1])
  limit = each(7, 8, 9)
  expect card.clean_up(limit) == Cleanup { emptied: 1, copies: 2, erasures: 1, still_in_use: 1 }
  expect card.clean_up(8) == Cleanup { emptied: 1, copies: 8, erasures: 3 }
}

test "of two logs that cost the same, the first is emptied" {
  var card = full_card()
  card.absorb([8, 4])
  expect card.clean_up(3) == Cleanup { emptied: 1, copies: 3, erasures: 1, still_in_use: 1 }
  card.absorb([5, 6])
  expect card.write(7) == promoted
}

test "a limit of 0 empties a log whose pages have all been superseded" {
  var card = full_card()
  card.absorb([5, 4, 5, 6])
  expect card.write(7) == promoted
  expect card.clean_up(0) == Cleanup { emptied: 1, erasures: 1 }
}

test "a hole in a block isn't copied or counted" {
  var card = Card<4, 4, 2>.new()
  card.absorb([0, 1, 3, 0])
  expect card.clean_up(2) == Cleanup { emptied: 1, copies: 2, erasures: 1 }
  expect card.latest[2] == erased and card.reads_back()
}

test "a merge can bring another log within the limit" {
  var card = full_card()

  // The first log needs 12 copies, until the second has taken two of its blocks.
  card.absorb([1, 5, 9, 9, 2, 6])
  expect card.clean_up(12) == Cleanup { emptied: 2, copies: 12, erasures: 5 }
}

test "an ordered log is completed before a log that has more of its block is gathered" {
  var card = full_card()
  card.absorb([7, 4, 5])
  expect card.clean_up(4) == Cleanup { emptied: 2, copies: 2, erasures: 2 }
}

test "cleaning up in the middle of a rewrite costs it its promotion" {
  var card = full_card()
  card.absorb([4, 5])
  expect card.clean_up(2) == Cleanup { emptied: 1, copies: 2, erasures: 1 }
  card.absorb([6, 7])
  expect card.clean_up(4) == Cleanup { emptied: 1, copies: 4, erasures: 2 }
}

test "the worst cleanup copies a whole block for each page of each log" {
  var card = Card<1024, 64, 8>.new()
  card.fill()
  card.absorb(List.filled_by(8 * 64, block => block * 64 + 1))
  limit = 8 * 64 * 64
  expect card.clean_up(limit) == Cleanup { emptied: 8, copies: limit, erasures: 8 * 65 }
}

// Rewrites two files of 100 blocks side by side, and returns the number of copies.
fn write_two_files(edit card: Card<1024, 64, 8>) -> Int {
  var copies = 0
  for sector in 0..100 * 64 {
    copies += card.write(sector).copies + card.write(512 * 64 + sector).copies
  }

  copies
}

test "after scattered writes, a cleanup makes two files as cheap as on a fresh card" {
  var card = Card<1024, 64, 8>.new(), rng = random.new(1)
  card.fill()
  for _ in 0..3000 { _ = card.write(rng.below(1024 * 64)) }

  expect write_two_files(edit card) > 0
  expect card.clean_up(8 * 64 * 64).still_in_use == 0
  expect write_two_files(edit card) == 0 and card.reads_back()
}

test "a cleanup's report can be shown" {
  report = Cleanup { emptied: 1, copies: 2, erasures: 1, still_in_use: 3 }
  expect "{report}" == "emptied 1 log: 2 copies, 1 erasure, 3 still in use"
}
