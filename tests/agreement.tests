// Each write has to report what the plain version does, and each sector has to read back. The chip
// stops any of these tests if a page is programmed twice. The plain version never stops, so a card
// that's mounted again has to carry on as if it hadn't either.

import random
import ../hybridflash { Merge }
import ./card { Card }
import ./plain { Plain }
import ./traffic { mixed_traffic }

// Returns the kinds of merge that the writes caused. A second card takes the same writes, and is
// mounted again each time before it's read.
fn compare<blocks, pages, logs>(traffic: [Int], read_interval: Int) -> Set<Merge> {
  var card = Card<blocks, pages, logs>.new(), plain = Plain(pages, logs), merges = Set<Merge>()
  var stopped = Card<blocks, pages, logs>.new()
  for step, sector in traffic {
    report = card.write(sector)
    expect report == plain.write(sector) and report == stopped.write(sector)
    if report.merge is some(merge) { merges.add(merge) }
    if step % read_interval == 0 {
      stopped.restart()
      expect card.reads_back() and stopped.reads_back()
    }
  }

  stopped.restart()
  expect card.reads_back() and stopped.reads_back()
  merges
}

test "small cards agree with the plain version" (seed: Int) {
  _ = compare<1, 2, 1>(mixed_traffic(seed, 1, 2, 30), 1)
  _ = compare<3, 3, 1>(mixed_traffic(seed, 3, 3, 100), 1)
  _ = compare<2, 4, 5>(mixed_traffic(seed, 2, 4, 100), 1)
  _ = compare<9, 4, 3>(mixed_traffic(seed, 9, 4, 200), 1)
}

test "a larger card agrees through every kind of merge" {
  expect compare<40, 8, 4>(mixed_traffic(each(0..4), 40, 8, 4000), 50).size == Merge.all.size
}

test "blocks of the most pages agree with the plain version" {
  twice_in_order = List.filled_by(6 * 255, step => step % (3 * 255))
  expect compare<3, 255, 2>(twice_in_order + mixed_traffic(1, 3, 255, 1500), 500).has(:promoted)
}

test "a card of the most blocks works at its far end" {
  far_end = mixed_traffic(1, 5, 2, 300).map(sector => 2 * 65_533 - 1 - sector)
  expect compare<65_533, 2, 2>(far_end, 1000).has(:gathered)
}

// Cleans up now and then, with limits that are often too low. A second card is mounted again before
// and after each cleanup. Returns how many cleanups emptied some logs, but not all.
fn compare_with_cleanups<blocks, pages, logs>(seed: Int, count: Size) -> Int {
  var card = Card<blocks, pages, logs>.new(), stopped = Card<blocks, pages, logs>.new()
  var plain = Plain(pages, logs), rng = random.new(seed), partial = 0
  for sector in mixed_traffic(seed, blocks, pages, count) {
    report = card.write(sector)
    expect report == plain.write(sector) and report == stopped.write(sector)
    if rng.below(pages * logs) > 0 { continue }

    limit = rng.below(1 + rng.below(2 * blocks * pages))
    stopped.restart()
    cleanup = card.clean_up(limit)
    expect cleanup == plain.clean_up(limit) and cleanup == stopped.clean_up(limit)
    stopped.restart()
    expect stopped.reads_back()
    partial += Int(cleanup.emptied > 0 and cleanup.still_in_use > 0)
  }

  partial
}

test "cleanups of small cards agree with the plain version" (seed: Int) {
  _ = compare_with_cleanups<1, 2, 1>(seed, 60)
  _ = compare_with_cleanups<3, 3, 1>(seed, 200)
  _ = compare_with_cleanups<2, 4, 5>(seed, 200)
  _ = compare_with_cleanups<9, 4, 3>(seed, 400)
}

test "cleanups of larger cards agree, even if they stop part of the way" {
  expect compare_with_cleanups<40, 8, 4>(each(0..4), 4000) > 0
  _ = compare_with_cleanups<3, 255, 2>(1, 3000)
}

// Cuts half of the writes, and some of the mounts after them. Returns the kinds of merge that
// mounts finished.
fn compare_with_cuts<blocks, pages, logs>(seed: Int, count: Size) -> Set<Merge> {
  var card = Card<blocks, pages, logs>.new(), plain = Plain(pages, logs), merges = Set<Merge>()
  var rng = random.new(seed)
  for sector in mixed_traffic(seed, blocks, pages, count) {
    if rng.below(2) == 0 {
      expect card.write(sector) == plain.write(sector)
      continue
    }

    changes = rng.below(1 + rng.below(3 * pages))
    _ = card.cut_write(sector, changes)
    var repair = plain.cut_write(sector, changes)
    while rng.below(2) == 0 {
      copies = rng.below(repair.copies + 1)
      _ = card.cut_mount(copies)
      repair.copies -= copies
    }

    expect card.mount() == repair and card.reads_back()
    if repair.merge is some(merge) { merges.add(merge) }
  }

  merges
}

test "small cards agree with the plain version, however often the power is cut" (seed: Int) {
  _ = compare_with_cuts<1, 2, 1>(seed, 60)
  _ = compare_with_cuts<3, 3, 1>(seed, 200)
  _ = compare_with_cuts<2, 4, 5>(seed, 200)
  _ = compare_with_cuts<9, 4, 3>(seed, 400)
}

test "mounts of larger cards finish every kind of merge" {
  expect compare_with_cuts<12, 6, 4>(each(0..4), 8000).size == Merge.all.size
  _ = compare_with_cuts<3, 255, 2>(1, 500)
}

// Cuts a cleanup now and then. Returns the kinds of merge that mounts finished.
fn compare_with_cut_cleanups<blocks, pages, logs>(seed: Int, count: Size) -> Set<Merge> {
  var card = Card<blocks, pages, logs>.new(), plain = Plain(pages, logs), merges = Set<Merge>()
  var rng = random.new(seed)
  for sector in mixed_traffic(seed, blocks, pages, count) {
    expect card.write(sector) == plain.write(sector)
    if rng.below(pages * logs) > 0 { continue }

    limit = rng.below(2 * blocks * pages)
    changes = rng.below(1 + limit + logs)
    _ = card.cut_clean_up(limit, changes)
    repair = card.mount()
    expect repair == plain.cut_clean_up(limit, changes) and card.reads_back()
    if repair.merge is some(merge) { merges.add(merge) }
  }

  merges
}

test "small cards agree with the plain version, wherever a cleanup is cut" (seed: Int) {
  _ = compare_with_cut_cleanups<1, 2, 1>(seed, 60)
  _ = compare_with_cut_cleanups<3, 3, 1>(seed, 200)
  _ = compare_with_cut_cleanups<2, 4, 5>(seed, 200)
  _ = compare_with_cut_cleanups<9, 4, 3>(seed, 400)
}

test "mounts of a larger card finish both kinds of merge that a cleanup makes" {
  merges = compare_with_cut_cleanups<12, 6, 4>(each(0..4), 8000)
  expect merges == Set.of([Merge.completed, Merge.gathered])
}
