// Which log is merged, how, and at what cost. These cards have 4 sectors in a block, so block 1 is
// sectors 4 to 7.

import ../hybridflash { Report }
import ./card { Card, completed, full_card, gathered, promoted }

test "the logs absorb overwrites of any blocks until they're full" {
  var card = full_card()
  card.absorb([1, 5, 9, 13, 2, 6, 10, 14])
  expect card.reads_back()
  expect card.write(3) == gathered(copies: 16, erasures: 5)
  expect card.reads_back()
}

// Fills the only log with one sector from each of `pages` full blocks.
fn worst_write<pages>() -> Report {
  var card = Card<pages, pages, 1>.new()
  card.fill()
  card.absorb(List.filled_by(pages, block => block * pages + 1))
  report = card.write(1)
  expect card.reads_back()
  report
}

test "the worst write copies a whole block for each page of a log" {
  expect worst_write<2>() == gathered(copies: 2 * 2, erasures: 3)
  expect worst_write<64>() == gathered(copies: 64 * 64, erasures: 65)
  expect worst_write<255>() == gathered(copies: 255 * 255, erasures: 256)
}

test "the log that needs fewer copies is merged, whether it's older or newer" {
  costly: List<Int> = [1, 5, 9, 10]
  cheap: List<Int> = [15, 14, 13, 15]
  var card = full_card()
  card.absorb(each(costly + cheap, cheap + costly))
  expect card.write(2) == gathered(copies: 4, erasures: 2)
  expect card.reads_back()
}

test "a log whose pages have all been superseded is only erased" {
  var card = full_card()
  card.absorb([1, 5, 9, 13, 13, 9, 5, 1])
  expect card.write(2) == gathered(copies: 0, erasures: 1)
  expect card.reads_back()
}

test "gathering a block takes its sectors out of the other logs too" {
  var card = full_card()
  card.absorb([1, 1, 5, 5, 2, 3, 6, 7])
  expect card.write(9) == gathered(copies: 8, erasures: 3)
  card.absorb([9, 9, 9])
  expect card.write(9) == gathered(copies: 0, erasures: 1)
  expect card.reads_back()
}

test "sectors that were never written aren't copied or counted" {
  var card = Card<4, 4, 2>.new()
  card.absorb([0, 1, 2, 3, 7, 11])

  // Sector 5 was skipped, so even its first write needs a log.
  card.absorb([1, 2, 1, 2, 7, 11, 5, 5])
  expect card.write(3) == gathered(copies: 3, erasures: 3)
  expect card.reads_back()
}

test "a log that's filled in order is promoted at once, without a copy" {
  var card = full_card()
  card.absorb([4, 5, 6])
  expect card.write(7) == promoted
  expect card.reads_back()
}

test "two blocks can be rewritten in order at the same time" {
  var card = full_card()
  card.absorb([4, 8, 5, 9, 6, 10])
  expect card.write(7) == promoted and card.write(11) == promoted
  expect card.reads_back()
}

test "scattered writes don't spoil an ordered log" {
  var card = full_card()
  card.absorb([7, 4, 13, 5, 7, 6, 2])
  expect card.write(7) == promoted
  expect card.reads_back()
}

test "a rewrite stays in its log when it passes the end of what was written" {
  var card = Card<4, 4, 2>.new()
  card.absorb([4, 4, 5, 6])
  expect card.write(7) == promoted
  expect card.reads_back()
}

test "an ordered log is completed, with sectors from home and other logs" {
  var card = full_card()
  card.absorb([4, 5, 7, 9, 9, 9])
  expect card.write(1) == completed(copies: 2)
  expect card.reads_back()
}

test "the ordered log that's furthest along is completed first" {
  var card = full_card()
  card.absorb([4, 8, 9, 10])
  expect card.write(13) == completed(copies: 1)
  expect card.reads_back()
}

test "gathering a sparse block can be cheaper than completing a full one" {
  var card = Card<4, 4, 2>.new()
  card.absorb([0, 1, 2, 3, 7, 0, 7, 7, 7, 7])
  expect card.write(7) == gathered(copies: 1, erasures: 2)
  expect card.reads_back()
}

test "a log that repeats a sector is never promoted" {
  var card = full_card()
  card.absorb([4, 5, 4, 7, 1, 9, 13, 2])
  expect card.write(3) == gathered(copies: 4, erasures: 2)
  expect card.reads_back()
}

test "a block's first sector gets a log of its own, even if that takes a merge" {
  var card = full_card()
  card.absorb([1, 5, 9, 10, 13])
  expect card.write(4) == gathered(copies: 4, erasures: 2)
  card.absorb([5, 6])
  expect card.write(7) == promoted
  expect card.reads_back()
}

test "a first sector that's in a log already joins a log of one page" {
  var card = full_card()
  card.absorb([0, 0, 1, 2, 4, 0, 5, 6])
  expect card.write(7) == gathered(copies: 4, erasures: 2)
  expect card.reads_back()
}

test "a first sector that's rewritten all the time is never copied" {
  var card = full_card()
  before = card.chip.work
  for _ in 0..400 { _ = card.write(0) }
  expect card.chip.work.copies == 0 and card.chip.work.erasures - before.erasures <= 100
  expect card.reads_back()
}

test "hot first sectors share the logs, even if there are more of them than logs" {
  var card = Card<12, 32, 3>.new()
  card.fill()

  // Each is taken for the start of a rewrite until it's written again while it's still in a log.
  for step in 0..20 * 12 { _ = card.write(step % 12 * 32) }

  settled = card.chip.work
  for step in 0..100 * 12 { _ = card.write(step % 12 * 32) }
  expect card.chip.work.copies == settled.copies
  expect card.reads_back()
}
