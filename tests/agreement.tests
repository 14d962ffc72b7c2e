// Each call has to report what the plain version does, and each sector has to read back. The chip
// stops any of these tests if a page is programmed twice. The plain version never stops, so a card
// that's mounted again has to carry on as if it hadn't either.

import random
import ../hybridflash { Merge, Report }
import ./card { Card }
import ./plain { Plain }
import ./traffic { mixed_traffic }

// What happens to a card besides its writes. In the first two, a twin gets the same calls, and is
// the only one that's stopped and mounted again. In the last two, the card's own power is cut.
type Scenario = stops_every(Int) | cleanups | cut_writes | cut_cleanups

// What a comparison came across, so that a test can tell that it reached the hard cases.
type Seen {
  merges_by_writes: Set<Merge> = Set(),
  merges_by_mounts: Set<Merge> = Set(),
  partial_cleanups: Int = 0,  // These emptied some logs, but not all.
}

type Comparison<blocks, pages, logs> {
  card: Card<blocks, pages, logs>,
  twin: Card<blocks, pages, logs>?,
  plain: Plain,
  rng: random.Rng,
  seen: Seen = Seen {},
}

fn compare<blocks, pages, logs>(scenario: Scenario, seed: Int, traffic: [Int]) -> Seen {
  has_twin = scenario is :stops_every(_) | :cleanups
  var comparison = Comparison<blocks, pages, logs> {
    card: Card<blocks, pages, logs>.new(),
    twin: if has_twin { Card<blocks, pages, logs>.new() } else { none },
    plain: Plain(pages, logs),
    rng: random.new(seed),
  }

  for step, sector in traffic {
    is_cut = scenario == :cut_writes and not comparison.one_in(2)
    if is_cut { comparison.cut_write(sector) } else { comparison.write(sector) }

    match scenario {
      :stops_every(writes) => if step % writes == 0 or step == traffic.size - 1 {
        comparison.stop()
      }
      :cleanups => if comparison.one_in(pages * logs) { comparison.clean_up() }
      :cut_writes => {}
      :cut_cleanups => if comparison.one_in(pages * logs) { comparison.cut_clean_up() }
    }
  }

  comparison.seen
}

fn Comparison.one_in<blocks, pages, logs>(edit self, odds: Int) -> Bool { @rng.below(odds) == 0 }

fn Comparison.write<blocks, pages, logs>(edit self, sector: Int) {
  report = @card.write(sector)
  expect report == @plain.write(sector)
  if edit @twin is some(twin) { expect report == twin.write(sector) }
  if report.merge is some(merge) { @seen.merges_by_writes.add(merge) }
}

// Mounts the twin again, and reads both cards.
fn Comparison.stop<blocks, pages, logs>(edit self) {
  edit twin = @twin else panic("this scenario has no twin")
  twin.restart()
  expect twin.reads_back() and @card.reads_back()
}

// Cleans up between two stops, with a limit that's often too low.
fn Comparison.clean_up<blocks, pages, logs>(edit self) {
  limit = @rng.below(1 + @rng.below(2 * blocks * pages))
  @stop()
  cleanup = @card.clean_up(limit)
  expect cleanup == @plain.clean_up(limit)
  if edit @twin is some(twin) { expect cleanup == twin.clean_up(limit) }
  @stop()
  @seen.partial_cleanups += Int(cleanup.emptied > 0 and cleanup.still_in_use > 0)
}

// Cuts a write, and then any number of mounts, each of which leaves fewer copies for the next.
fn Comparison.cut_write<blocks, pages, logs>(edit self, sector: Int) {
  changes = @rng.below(1 + @rng.below(3 * pages))
  _ = @card.cut_write(sector, changes)
  var repair = @plain.cut_write(sector, changes)
  while @one_in(2) {
    copies = @rng.below(repair.copies + 1)
    _ = @card.cut_mount(copies)
    repair.copies -= copies
  }

  @mount_expecting(repair)
}

fn Comparison.cut_clean_up<blocks, pages, logs>(edit self) {
  limit = @rng.below(2 * blocks * pages)
  changes = @rng.below(1 + limit + logs)
  _ = @card.cut_clean_up(limit, changes)
  repair = @plain.cut_clean_up(limit, changes)
  @mount_expecting(repair)
}

fn Comparison.mount_expecting<blocks, pages, logs>(edit self, repair: Report) {
  expect @card.mount() == repair and @card.reads_back()
  if repair.merge is some(merge) { @seen.merges_by_mounts.add(merge) }
}

fn compare_mixed<blocks, pages, logs>(scenario: Scenario, seed: Int, writes: Size) -> Seen {
  compare<blocks, pages, logs>(scenario, seed, mixed_traffic(seed, blocks, pages, writes))
}

fn compare_small_cards(scenario: Scenario, seed: Int) {
  _ = compare_mixed<1, 2, 1>(scenario, seed, 60)
  _ = compare_mixed<3, 3, 1>(scenario, seed, 200)
  _ = compare_mixed<2, 4, 5>(scenario, seed, 200)
  _ = compare_mixed<9, 4, 3>(scenario, seed, 400)
}

test "small cards agree with the plain version" (seed: Int) {
  compare_small_cards(:stops_every(1), seed)
}

test "a larger card agrees through every kind of merge" {
  seen = compare_mixed<40, 8, 4>(:stops_every(50), each(0..4), 4000)
  expect seen.merges_by_writes.size == Merge.all.size
}

test "blocks of the most pages agree with the plain version" {
  twice_in_order = List.filled_by(6 * 255, step => step % (3 * 255))
  traffic = twice_in_order + mixed_traffic(1, 3, 255, 1500)
  expect compare<3, 255, 2>(:stops_every(500), 1, traffic).merges_by_writes.has(:promoted)
}

test "a card of the most blocks works at its far end" {
  far_end = mixed_traffic(1, 5, 2, 300).map(sector => 2 * 65_533 - 1 - sector)
  expect compare<65_533, 2, 2>(:stops_every(1000), 1, far_end).merges_by_writes.has(:gathered)
}

test "cleanups of small cards agree with the plain version" (seed: Int) {
  compare_small_cards(:cleanups, seed)
}

test "cleanups of larger cards agree, even if they stop part of the way" {
  expect compare_mixed<40, 8, 4>(:cleanups, each(0..4), 4000).partial_cleanups > 0
  _ = compare_mixed<3, 255, 2>(:cleanups, 1, 3000)
}

test "small cards agree with the plain version, however often the power is cut" (seed: Int) {
  compare_small_cards(:cut_writes, seed)
}

test "mounts of larger cards finish every kind of merge" {
  seen = compare_mixed<12, 6, 4>(:cut_writes, each(0..4), 8000)
  expect seen.merges_by_mounts.size == Merge.all.size
  _ = compare_mixed<3, 255, 2>(:cut_writes, 1, 500)
}

test "small cards agree with the plain version, wherever a cleanup is cut" (seed: Int) {
  compare_small_cards(:cut_cleanups, seed)
}

test "mounts of a larger card finish both kinds of merge that a cleanup makes" {
  seen = compare_mixed<12, 6, 4>(:cut_cleanups, each(0..4), 8000)
  expect seen.merges_by_mounts == Set.of([Merge.completed, Merge.gathered])
}
