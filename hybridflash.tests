// An audit of each merge against SPEC.md. The plain version knows where writes are meant to go, so
// it could share a mistake in that design. The audit only asks the mapping which blocks are logs,
// and learns the rest from what's on the chip.

import random
import ./flash { Address }
import ./tests/card { Card, erased }
import ./tests/traffic { every_sequence, mixed_traffic }

// The numbers that are stored in a block's pages, up to the first page that's erased.
fn numbers_in<blocks, pages, logs>(edit card: Card<blocks, pages, logs>, block: Size) -> List<u32> {
  var numbers = List<u32>(), buffer = [u8(0); 4]
  for page in 0..pages {
    with Flash = edit card.chip { Flash.read(Address { block, page }, edit buffer) }
    if buffer.load_le32(0) == erased { break }
    numbers.push(buffer.load_le32(0))
  }

  numbers
}

fn is_ordered(sectors: [Int], pages: Int) -> Bool {
  sectors.size > 0
    and sectors[0] % pages == 0
    and sectors == List.filled_by(sectors.size, page => sectors[0] + page)
}

// What the audit knows of a log.
data Sighting { home: Size, wear: Int, sectors: List<Int>, fewest_copies: Int }

// Tries each way of merging a log. A write is only its concern if it's still the sector's latest,
// and no merge has copied it to the sector's home.
fn inspect<blocks, pages, logs>(edit card: Card<blocks, pages, logs>, log: Size) -> Sighting {
  home = card.mapping.layout.log_blocks[log].home
  numbers = numbers_in(edit card, home)
  sectors = numbers.map(number => card.history[number])

  var to_gather = Set<Int>(), buffer = [u8(0); 4]
  for page, sector in sectors {
    with Flash = edit card.chip {
      Flash.read(card.mapping.layout.home_address(sector), edit buffer)
    }

    if numbers[page] == card.latest[sector] and numbers[page] != buffer.load_le32(0) {
      to_gather.add(sector / pages)
    }
  }

  var fewest_copies = 0
  for block in to_gather {
    fewest_copies += written_in(card.latest, block * pages, pages)
  }

  if is_ordered(sectors, pages) {
    to_complete = written_in(card.latest, sectors[0] + sectors.size, pages - sectors.size)
    fewest_copies = min(fewest_copies, to_complete)
  }

  Sighting { home, wear: card.chip.wear(home), sectors, fewest_copies }
}

fn written_in(latest: [u32], first: Int, count: Int) -> Int {
  latest[first..first + count].count(number => number != erased)
}

fn audit<blocks, pages, logs>(edit card: Card<blocks, pages, logs>, traffic: [Int]) {
  for sector in traffic {
    var before = List<Sighting>()
    for log in 0..logs { before.push(inspect(edit card, log)) }

    report = card.write(sector)
    expect card.reads_back()

    // A log has been merged if its block was erased, or isn't a log any more.
    merged = before.filter(
      log => card.chip.wear(log.home) > log.wear
        or card.mapping.layout.log_blocks.all(now => now.home != log.home)
    )
    expect merged.size == Int(report.merge is not none)

    if report.merge == :promoted {
      filled = merged[0].sectors + [sector]
      expect report.copies == 0 and filled.size == pages and is_ordered(filled, pages)
    } else if merged is [chosen] {
      expect report.copies == chosen.fewest_copies
      expect before.all(log => log.fewest_copies >= report.copies and log.sectors.size > 0)
    }

    // No log that's been filled in perfect order is left to be merged some other way.
    for log in 0..logs {
      sectors = inspect(edit card, log).sectors
      expect sectors.size < pages or not is_ordered(sectors, pages)
    }
  }
}

// Audits a cleanup, which has to stop for want of copies and for nothing else.
fn audit_cleanup<blocks, pages, logs>(edit card: Card<blocks, pages, logs>, limit: Int) {
  var before = List<Sighting>()
  for log in 0..logs { before.push(inspect(edit card, log)) }

  report = card.clean_up(limit)
  var emptied = 0, still_in_use = 0
  for log, was in before {
    now = inspect(edit card, log)
    if now.sectors.is_empty() and not was.sectors.is_empty() {
      emptied += 1
    } else {
      expect now.home == was.home and now.wear == was.wear and now.sectors == was.sectors
    }

    if not now.sectors.is_empty() {
      still_in_use += 1
      expect now.fewest_copies > limit - report.copies
    }
  }

  expect report.emptied == emptied and report.still_in_use == still_in_use
  if emptied == 0 { expect report.copies == 0 and report.erasures == 0 }
  if emptied == 1 {
    expect report.copies
      == before.filter(log => log.sectors.size > 0).map(log => log.fewest_copies).min()
  }
}

fn card_after<blocks, pages, logs>(writes: [Int]) -> Card<blocks, pages, logs> {
  var card = Card<blocks, pages, logs>.new()
  for sector in writes { _ = card.write(sector) }
  card
}

fn audit_every_sequence<blocks, pages, logs>(setup: [Int], length: Int) {
  for steps in every_sequence(blocks * pages, length) {
    var card = card_after<blocks, pages, logs>(setup)
    audit(edit card, steps)
  }
}

test "every 7 writes to the smallest blank card with a choice of logs" {
  set_time_limit(120s)
  audit_every_sequence<2, 2, 2>([], 7)
}

test "every 6 writes to a card that's full, or has gaps" {
  set_time_limit(120s)
  audit_every_sequence<2, 3, 2>(each([0, 1, 2, 3, 4, 5][..], [2, 3, 5][..]), 6)
}

test "mixed traffic passes the audit" (seed: Int) {
  var few_logs = Card<9, 4, 2>.new(), many_logs = Card<6, 5, 5>.new()
  audit(edit few_logs, mixed_traffic(seed, 9, 4, 200))
  audit(edit many_logs, mixed_traffic(seed, 6, 5, 200))
}

test "every cleanup after every 5 writes to a card that's blank, full, or has gaps" {
  set_time_limit(120s)
  setup: List<Int> = each([], [0, 1, 2, 3, 4, 5], [2, 3, 5])
  for steps in every_sequence(6, 5) {
    for limit in 0..=6 {
      var card = card_after<2, 3, 2>(setup + steps)
      audit_cleanup(edit card, limit)
      card.restart()
      expect card.reads_back()
    }
  }
}

test "mixed traffic passes the audit between cleanups" (seed: Int) {
  var card = Card<6, 4, 3>.new(), rng = random.new(seed)
  for batch in mixed_traffic(seed, 6, 4, 300).chunks(10) {
    audit(edit card, batch)
    audit_cleanup(edit card, rng.below(20))
  }
}

// Each step writes a sector. One of them is cut, after each number of its changes in turn.
fn audit_every_cut<blocks, pages, logs>(setup: [Int], steps: [Int], cut_step: Size) {
  for changes in 1..=pages * pages + pages + 2 {
    var card = card_after<blocks, pages, logs>(setup + steps[..cut_step])
    was_whole = card.cut_write(steps[cut_step], changes)
    _ = card.mount()
    expect card.reads_back()
    audit(edit card, steps[cut_step + 1..])
    card.restart()
    expect card.reads_back()
    if was_whole { return }
  }
}

test "every cut in every 5 writes to a card that's full, or has gaps" {
  set_time_limit(120s)
  setup: List<Int> = each([0, 1, 2, 3, 4, 5], [1, 3, 5])
  for steps in every_sequence(6, 5) {
    for cut_step in 0..5 { audit_every_cut<2, 3, 2>(setup, steps, cut_step) }
  }
}

test "mixed traffic passes the audit between cuts" (seed: Int) {
  var card = Card<6, 4, 3>.new(), rng = random.new(seed)
  for batch in mixed_traffic(seed, 6, 4, 300).chunks(3) {
    _ = card.cut_write(batch[0], 1 + rng.below(6))
    _ = card.mount()
    audit(edit card, batch[1..])
  }
}

test "every cut in the cleanup after every 5 writes to a card that's full, or has gaps" {
  set_time_limit(120s)
  setup: List<Int> = each([0, 1, 2, 3, 4, 5], [1, 3, 5])
  for steps in every_sequence(6, 5) {
    for changes in 1..=10 {
      var card = card_after<2, 3, 2>(setup + steps)
      was_whole = card.cut_clean_up(6, changes)
      _ = card.mount()
      expect card.reads_back()
      audit(edit card, steps[..2])
      audit_cleanup(edit card, 6)
      if was_whole { break }
    }
  }
}
