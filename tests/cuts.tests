// Mounting after the power was cut. The chip stops any of these tests if a page is programmed
// twice, or out of order.

import random
import ../flash { Address, Flash }
import ../hybridflash { Cleanup, Mapping, Report, WrongCard }
import ./card { Card, completed, erased, full_card, gathered, promoted }
import ./traffic { mixed_traffic }

// Writing sector 3 now takes 16 copies, 5 erasures and its own program.
fn card_due_for_gathering() -> Card<4, 4, 2> {
  var card = full_card()
  card.absorb([1, 5, 9, 13, 2, 6, 10, 14])
  card
}

test "a cut while gathering, and another while mounting" {
  var card = card_due_for_gathering()
  changes = each(0..=22)
  earlier = card.latest[3]
  expect card.cut_write(3, changes) == (changes == 22)
  expect (card.latest[3] == earlier) == (changes <= 21)

  // A mount has at most 3 copies and an erasure left to make.
  if each(none, 0, 1, 2, 3, 4) is some(mount_changes) { _ = card.cut_mount(mount_changes) }

  _ = card.mount()
  expect card.reads_back()
  card.restart()
  for step in 0..32 {
    _ = card.write(step % 16)
    expect card.reads_back()
  }
}

test "a mount finishes only the block that was being gathered" {
  var card = card_due_for_gathering()
  _ = card.cut_write(3, 6)
  expect card.mount() == gathered(copies: 3, erasures: 1)
  expect card.write(3) == gathered(copies: 8, erasures: 3)
}

test "a cut between two blocks of a gathering leaves the mount nothing to do" {
  var card = card_due_for_gathering()
  earlier = card.latest[3]
  _ = card.cut_write(3, 5)
  expect card.mount() == Report {}
  expect card.latest[3] == earlier and card.reads_back()
  expect card.write(3) == gathered(copies: 12, erasures: 4)
}

test "mounts that are each cut after one change finish the move between them" {
  var card = card_due_for_gathering()
  _ = card.cut_write(3, 1)
  for _ in 0..3 { expect not card.cut_mount(1) }
  expect card.cut_mount(1)
  card.restart()
  expect card.reads_back()
}

test "a cut while completing a block with a hole" {
  var card = Card<4, 4, 2>.new()
  card.absorb([0, 1, 3, 4, 5, 6, 7, 8, 9, 10, 11, 0, 4])
  changes = each(0..=3)
  earlier = card.latest[8]
  expect not card.cut_write(8, changes) and card.latest[8] == earlier

  finished = completed(copies: 2 - changes)
  expect card.mount() == if changes is 1 | 2 { finished } else { Report {} }
  expect card.reads_back()

  _ = card.write(2)
  card.restart()
  expect card.reads_back()
}

test "a cut before a promotion's erasure" {
  var card = full_card()
  card.absorb([0, 1, 2])
  expect not card.cut_write(3, 1)
  expect card.mount() == promoted and card.reads_back()
  card.restart()
  expect card.reads_back()

  card.absorb([4, 5, 6])
  expect card.write(7) == promoted
}

test "a cleanup that's cut anywhere can be taken up again" {
  var card = full_card()
  card.absorb([1, 5, 9, 13])
  changes = each(0..=21)
  expect card.cut_clean_up(16, changes) == (changes == 21)

  repair = card.mount()
  expect card.reads_back()
  report = card.clean_up(16)
  expect report.still_in_use == 0
  if changes == 7 {
    expect repair == gathered(copies: 2, erasures: 1)
    expect report == Cleanup { emptied: 1, copies: 8, erasures: 3 }
  }
}

test "a mount that's refused leaves an unfinished merge alone" {
  var card = Card<4, 4, 2>.new(), repair = Report {}
  card.absorb([0, 1, 2, 3, 0, 1, 2])
  _ = card.cut_write(3, 1)
  card.chip.restore_power()
  with Flash = edit card.chip {
    Flash.program(Address { block: 6, page: 3 }, "hand", [0; 16])
  }

  before = card.chip.work
  with Flash = edit card.chip {
    expect Mapping<4, 4, 2>.mount(edit repair) fails WrongCard {}
  }

  expect card.chip.work == before and repair == Report {}
}

test "a format that's cut after one erasure loses just the first block" {
  var card = full_card()
  earlier = card.latest
  card.cut_format(1)
  expect card.mount() == Report {}
  card.accept_contents()
  expect card.latest[..4] == [erased; 4] and card.latest[4..] == earlier[4..]
}

test "a format that's cut is refused if a log has a sector whose home it erased" {
  var card = full_card()
  card.absorb([1])
  card.cut_format(1)
  expect card.mount() fails WrongCard {}
}

// Uses a card, cuts its last write, and then cuts a format after some erasures.
fn half_formatted(seed: Int, erasures: Size) -> Card<4, 4, 3> {
  var card = Card<4, 4, 3>.new(), rng = random.new(seed)
  for sector in mixed_traffic(seed, 4, 4, rng.below(80)) { _ = card.write(sector) }
  _ = card.cut_write(rng.below(16), rng.below(5))

  card.chip.restore_power()
  card.cut_format(erasures)
  card.chip.restore_power()
  card
}

// Returns false if the mount is refused. A card that's given has to work like any other, so one
// copy of it is stopped after every write, and has to agree with another that never is.
fn mounts_after_cut_format(seed: Int, erasures: Size) -> Bool {
  var card = half_formatted(seed, erasures), stopped = half_formatted(seed, erasures)
  before = card.chip.work
  _ = card.mount() catch WrongCard(_) {
    expect card.chip.work == before
    with Flash = edit card.chip { _ = Mapping<4, 4, 3>.format() }
    card.restart()
    card.accept_contents()
    expect card.latest.all(number => number == erased)
    return false
  }

  card.accept_contents()
  _ = stopped.mount()
  stopped.accept_contents()
  for sector in mixed_traffic(~seed, 4, 4, 40) {
    expect card.write(sector) == stopped.write(sector)
    stopped.restart()
    expect card.reads_back() and stopped.reads_back()
  }

  true
}

test "a cut during formatting leaves a card that works, or one that's refused" {
  set_time_limit(120s)
  var refused = 0
  for seed in 0..2000 {
    expect mounts_after_cut_format(seed, 0) and mounts_after_cut_format(seed, 8)
    for erasures in 1..8 { refused += Int(not mounts_after_cut_format(seed, erasures)) }
  }

  expect 0 < refused < 2000 * 7
}
