// A flash layer for controllers that have too little RAM to remember where every page lives.
//
// A sector is one page long, and each `pages` sectors in a row are a logical block. A logical block
// has a home on the chip, where each sector has its own position. A write that can't go there is
// appended to one of a few log blocks, which are mapped page by page. A log is *ordered* while it
// holds one block's first sectors, each in its own position, and nothing else. Any other log in use
// is *shared*. Merging a log moves its sectors back into position, and leaves it empty.
//
// This file decides where each write goes, and which log is merged. layout.stet has the map,
// and names the files that carry those decisions out.

pub module

// A controller couldn't recover from a panic in the middle of a merge. A user's release has to
// prove each guard again, from types, plain `require`s and short claims alone, so state bounds in
// those. proved.stet shows that no call of `panic` is reached.
must only panic explicitly

import ./chip { Chip, Contents, is_reading_of, questions }
import ./flash { Flash }
import ./layout { Layout, cheapest_spoils_no_order, one_log_fewer, one_ordered_log_each }

// How a log was merged.
// - promoted: it was ordered and full, and became its block's home.
// - completed: it was ordered, and became its block's home once the rest had been copied in.
// - gathered: it was shared, and each block that had a sector in it was copied to a fresh block.
pub type Merge = promoted | completed | gathered

// The work that a write caused, apart from programming its own page, or that a mount did.
pub data Report { merge: Merge? = none, copies: Int = 0, erasures: Int = 0 }

Report is Shown {
  fn text(self) -> Text {
    merge = @merge else return "no merge"
    copies = @copies.with_noun("copy", "copies")
    "{merge.name} a log: {copies}, {@erasures.with_noun("erasure", "erasures")}"
  }
}

// The most copies that a cleanup may make.
pub type CopyLimit = Int where it >= 0

// How many logs a cleanup emptied, the work that this took, and how many logs aren't empty yet.
pub data Cleanup { emptied: Int = 0, copies: Int = 0, erasures: Int = 0, still_in_use: Int = 0 }

Cleanup is Shown {
  fn text(self) -> Text {
    emptied = @emptied.with_noun("log", "logs")
    copies = @copies.with_noun("copy", "copies")
    erasures = @erasures.with_noun("erasure", "erasures")
    "emptied {emptied}: {copies}, {erasures}, {@still_in_use} still in use"
  }
}

pub type Refusal = no_such_sector(Int) | wrong_size(Size)

Refusal is Shown {
  fn text(self) -> Text {
    match self {
      :no_such_sector(sector) => "there's no sector {sector}"
      :wrong_size(size) => "a sector isn't {size} bytes long"
    }
  }
}

pub data WrongChip { blocks_needed: Int, pages_needed: Int }

WrongChip is Shown {
  fn text(self) -> Text {
    "the chip needs at least {@blocks_needed} blocks, of exactly {@pages_needed} pages"
  }
}

// The chip has pages that were written with other sizes, or by something else.
pub data WrongCard {}

WrongCard is Shown {
  fn text(self) -> Text { "the chip doesn't hold a card of these sizes" }
}

// The map of a card that offers `blocks` blocks of `pages` sectors, and has `logs` log blocks. It's
// unique because two copies of it would program the same pages.
pub unique type Mapping<blocks, pages, logs> {
  pub readonly sector_size: Size,
  layout: Layout<blocks, pages, logs>,
} where blocks >= 1 and pages >= 2 and logs >= 1
  claim @layout.is_valid()

  // A log that's filled in perfect order never waits to be promoted.
  claim every log in 0..logs { not @layout.log_blocks[log].can_be_promoted() }

// For claims: what was last written to a sector, or none if nothing has been. One that a mount
// found on the chip is `unseen` until it's written again.
pub spec fn Mapping.latest_write<blocks, pages, logs>(self, sector: Int) -> Contents {
  @layout.latest_write(sector)
}

// For claims: whether the chip has always been right about which of its pages are programmed.
pub spec fn Mapping.chip_is_truthful<blocks, pages, logs>(self) -> Bool { @layout.chip.is_truthful }

// For claims: whether a log has been written to since it was last emptied.
pub spec fn Mapping.is_in_use<blocks, pages, logs>(self, log: Size) -> Bool {
  log < logs and not @layout.log_blocks[log].is_empty()
}

// For claims: how many logs aren't empty.
pub spec fn Mapping.logs_in_use<blocks, pages, logs>(self) -> Int { @layout.logs_in_use() }

// For claims: how many copies it takes to merge a log, as layout_rules.stet works that out.
pub spec fn Mapping.copies_to_merge<blocks, pages, logs>(self, log: Size) -> Int {
  require log < logs

  @layout.copies_to_merge(log)
}

// For claims: whether a log is ordered, and has just a block's first `count` sectors.
pub spec fn Mapping.is_ordered_up_to<blocks, pages, logs>(
  self,
  log: Size,
  block: Int,
  count: Int,
) -> Bool {
  log < logs and @layout.log_blocks[log].is_ordered_up_to(block, count)
}

// For claims: whether each log that was ordered still is, unless it's now empty.
pub spec fn Mapping.keeps_ordered_logs_of<blocks, pages, logs>(
  self,
  before: Mapping<blocks, pages, logs>,
) -> Bool {
  every log in 0..logs {
    was = before.layout.log_blocks[log]
    if @is_in_use(log) and was.ordered_block() is some(block) {
      @is_ordered_up_to(log, block, was.size)
    }
  }
}

// These are earlier names for the two above, which users' own claims may still have.
pub spec fn Mapping.has_run<blocks, pages, logs>(self, log: Size, block: Int, count: Int) -> Bool {
  @is_ordered_up_to(log, block, count)
}

pub spec fn Mapping.keeps_runs_of<blocks, pages, logs>(
  self,
  before: Mapping<blocks, pages, logs>,
) -> Bool {
  @keeps_ordered_logs_of(before)
}

// For claims: whether a sector is the first of its block, has been written, and is at home.
pub spec fn Mapping.begins_a_rewrite<blocks, pages, logs>(self, sector: Int) -> Bool {
  sector % pages == 0 and @latest_write(sector) is not none and not @layout.is_in_a_log(sector)
}

// Erases the first `blocks + logs + 1` blocks of the chip, and returns the map of a blank card.
pub fn Mapping.format<blocks, pages, logs>() -> Mapping<blocks, pages, logs> fails WrongChip
    uses Flash {
  require blocks >= 1, pages >= 2, logs >= 1
  require pages <= 255, blocks + logs + 1 <= 1 << 16  // The map's fields have 8 and 16 bits.

  // Only a chip that doesn't fit is refused, and it's left alone.
  claim any Flash.geometry returned shape {
    succeeds == (shape.blocks >= blocks + logs + 1 and shape.pages_per_block == pages)
      and if succeeds { result.sector_size == shape.page_size }
  }

  claim if fails { Flash.erase never called }
  claim never uses Flash except [Flash.geometry, Chip.format]

  // The chip's other blocks may hold something else. A Chip only changes the blocks that it erased.
  claim before Flash.erase(block) { block < blocks + logs + 1 }

  // The card starts out blank.
  claim if succeeds { result.chip_is_truthful() }
  claim if succeeds {
    every sector in 0..blocks * pages { result.latest_write(sector) is none }
  }

  sector_size = check_chip<blocks, pages, logs>()
  Mapping { sector_size, layout: Layout<blocks, pages, logs>.format() }
}

// Rebuilds the map of a card from the chip alone. If a cut caught a merge moving a block, this
// finishes that move, and `repair` gets the work that it took. That isn't returned with the map,
// since taking a pair apart would put a second map on the caller's stack.
pub fn Mapping.mount<blocks, pages, logs>(edit repair: Report) -> Mapping<blocks, pages, logs>
    fails WrongChip | WrongCard uses Flash {
  require blocks >= 1, pages >= 2, logs >= 1
  require pages <= 255, blocks + logs + 1 <= 1 << 16

  // It refuses the same chips as formatting, and has another refusal for what's on one that fits.
  claim any Flash.geometry returned shape {
    (fails WrongChip) == (shape.blocks < blocks + logs + 1 or shape.pages_per_block != pages)
      and if succeeds { result.sector_size == shape.page_size }
  }

  // The report has all that the chip was asked to do, and a refusal changes nothing.
  claim Flash.copy_page.calls.size == if succeeds { repair.copies } else { 0 }
  claim Flash.erase.calls.size == if succeeds { repair.erasures } else { 0 }
  claim if succeeds { repair.copies < pages and repair.erasures <= 1 } else { repair == old repair }

  // A Chip makes its callers prove that they stay inside the card's blocks, and only copy to a page
  // that the chip has said is erased, as are all those after it.
  claim never uses Flash except [
    Flash.geometry,
    Chip.discover,
    Chip.is_programmed,
    Chip.read_spare,
    Chip.copy_page,
    Chip.erase,
  ]

  claim before Flash.is_programmed(address) { address.block <= blocks + logs }
  claim before Flash.read_spare(address) { address.block <= blocks + logs }
  claim before Flash.copy_page(source, target, _) {
    max(source.block, target.block) <= blocks + logs
  }

  claim before Flash.erase(block) { block <= blocks + logs }

  // With the changes, that's at most 136,065 calls for 1,024 blocks, 64 pages and 8 logs.
  claim Flash.geometry.calls.size == 1 and questions() <= pages * (2 * blocks + 9 * logs + 5)
  claim terminates

  sector_size = check_chip<blocks, pages, logs>()
  Mapping { sector_size, layout: Layout<blocks, pages, logs>.mount(edit repair) }
}

// Refuses a chip that doesn't fit, and returns the size of a sector.
fn check_chip<blocks, pages, logs>() -> Size fails WrongChip {
  geometry = Flash.geometry()
  blocks_needed = blocks + logs + 1
  if geometry.blocks < blocks_needed or geometry.pages_per_block != pages {
    fail WrongChip { blocks_needed, pages_needed: pages }
  }

  geometry.page_size
}

pub fn Mapping.sector_count<blocks, pages, logs>(self) -> Int { blocks * pages }

// Fills a buffer with a sector's latest write, or with 0xff if it has never been written.
pub fn Mapping.read<blocks, pages, logs>(self, sector: Int, edit buffer: [u8]) fails Refusal
    uses Flash {
  claim succeeds == (0 <= sector < blocks * pages and buffer.size == @sector_size)
  claim if fails { buffer == old buffer }

  // Every sector reads back its latest write, if the chip gives back what it was given.
  claim if succeeds and @chip_is_truthful() and @layout.chip.has_read_truly() {
    is_reading_of(@latest_write(sector), buffer)
  }

  claim never uses Flash except [Flash.read]
  claim before Flash.read(address, _) { address.block <= blocks + logs and address.page < pages }
  claim terminates

  @check_request(sector, buffer.size)
  Flash.read(@layout.locate(sector), edit buffer)
}

// Stores a sector, and reports the merge that this caused, if there was one.
pub fn Mapping.write<blocks, pages, logs>(edit self, sector: Int, contents: [u8]) -> Report
    fails Refusal uses Flash {
  claim succeeds == (0 <= sector < blocks * pages and contents.size == old @sector_size)

  // The contents become the sector's latest write, and each other sector keeps its own.
  claim if succeeds {
    every other in 0..blocks * pages {
      @latest_write(other)
        == if other == sector { contents } else { (old self).latest_write(other) }
    }
  }

  claim if @chip_is_truthful() { (old self).chip_is_truthful() }

  // The report has all that the chip was asked to do, and a refusal changes nothing.
  claim Flash.program.calls.size == if succeeds { 1 } else { 0 }
  claim Flash.copy_page.calls.size == if succeeds { result.copies } else { 0 }
  claim Flash.erase.calls.size == if succeeds { result.erasures } else { 0 }
  claim if fails { identical(self, old self) }

  // No page is programmed twice between erasures: a Chip makes its callers prove that.
  claim never uses Flash except [Chip.is_programmed, Chip.program, Chip.copy_page, Chip.erase]
  claim Chip.format never called

  // A write only copies in order to merge one log, and no other log would have taken fewer copies.
  claim Layout.merge.calls.size == Int(succeeds and result.merge is not none)
  claim if succeeds and result.merge is none { result.copies == 0 and result.erasures == 0 }
  claim if succeeds and result.merge is not none and @chip_is_truthful() {
    every log in 0..logs { result.copies <= (old self).copies_to_merge(log) }
  }

  // The logs absorb writes while they can. Only a block's first sector passes over a shared log.
  claim if succeeds and result.merge is some(:completed | :gathered) {
    every log in 0..logs {
      before = (old @layout).log_blocks[log]
      before.size > 0
        and (before.size == pages or before.ordered_block() is not none or sector % pages == 0)
    }
  }

  // An overwrite of a block's first sector starts an ordered log, unless it's in a log already.
  claim if succeeds and @chip_is_truthful() and (old self).begins_a_rewrite(sector) {
    any log in 0..logs { @is_ordered_up_to(log, sector / pages, 1) }
  }

  // The next sector of an ordered log goes to that log, and the last one promotes it.
  claim every log in 0..logs {
    if succeeds and (old self).is_ordered_up_to(log, sector / pages, sector % pages) {
      if sector % pages == pages - 1 {
        result.merge == :promoted
      } else {
        result.merge is none and @is_ordered_up_to(log, sector / pages, sector % pages + 1)
      }
    }
  }

  // An ordered log stays so, unless this write goes to it. It may be completed for that, but it's
  // never gathered.
  claim every log in 0..logs {
    before = (old @layout).log_blocks[log]
    if succeeds and @chip_is_truthful() and before.ordered_block() is some(block) {
      @is_ordered_up_to(log, block, before.size)
        or (Layout.append(log: log) called and result.merge != :gathered)
    }
  }

  // Once it has two sectors, no write to another block can spoil it, short of completing it.
  claim every log in 0..logs {
    before = (old @layout).log_blocks[log]
    if succeeds and result.merge is none and before.ordered_block() is some(block) {
      @is_ordered_up_to(log, block, before.size)
        or block == sector / pages
        or (before.size == 1 and sector % pages == 0)
    }
  }

  claim if succeeds and result.merge == :promoted { result.copies == 0 and result.erasures == 1 }
  claim if succeeds { result.copies <= pages * pages }
  claim terminates

  @check_request(sector, contents.size)

  proof one_ordered_log_each(@layout)
  ordered_log = @ordered_log_reaching(sector)
  if ordered_log is none and @layout.fits_at_home(sector) {
    @layout.write_at_home(sector, contents)
    return Report {}
  }

  if (ordered_log else @log_with_room(sector)) is some(log) {
    @layout.append(log, sector, contents)
    return if @layout.log_blocks[log].can_be_promoted() { @layout.merge(log) } else { Report {} }
  }

  log = @cheapest_log() else panic("a write found no room, though every log is empty")
  proof cheapest_spoils_no_order(@layout, log)
  report = @layout.merge(log)
  @layout.append(log, sector, contents)
  report
}

// Empties logs, the cheapest first, until none is left that the rest of the limit would pay for.
pub fn Mapping.clean_up<blocks, pages, logs>(edit self, limit: CopyLimit) -> Cleanup uses Flash {
  // Each sector keeps its latest write, which is what `read` gives.
  claim every sector in 0..blocks * pages {
    @latest_write(sector) == (old self).latest_write(sector)
  }

  claim if @chip_is_truthful() { (old self).chip_is_truthful() }

  // It keeps to its limit, and stops only when what's left of that won't pay for any log.
  claim if @chip_is_truthful() { result.copies <= limit }
  claim if @chip_is_truthful() {
    every log in 0..logs {
      if @is_in_use(log) { @copies_to_merge(log) > limit - result.copies }
    }
  }

  claim if limit >= logs * pages * pages { result.still_in_use == 0 }

  // The report has all that the chip was asked to do, and all that became of the logs.
  claim Flash.copy_page.calls.size == result.copies and Flash.erase.calls.size == result.erasures
  claim Layout.merge.calls.size == result.emptied
  claim result.still_in_use == @logs_in_use()
  claim result.emptied == (old self).logs_in_use() - @logs_in_use()
  claim if result.emptied == 0 {
    identical(self, old self) and result.copies + result.erasures == 0
  }

  // It only changes the chip by whole merges, each of the cheapest log in use.
  claim never uses Flash except [Layout.merge]
  claim never uses Flash except [Chip.is_programmed, Chip.copy_page, Chip.erase]
  claim before Layout<blocks, pages, logs>.merge(layout, merged) {
    not layout.log_blocks[merged].is_empty() and every log in 0..logs {
      if layout.chip.is_truthful and not layout.log_blocks[log].is_empty() {
        layout.copies_to_merge(merged) <= layout.copies_to_merge(log)
      }
    }
  }

  // An ordered log is never gathered, and if it isn't completed, its rewrite can go on.
  claim before Layout<blocks, pages, logs>.merge(layout, merged) {
    if layout.chip.is_truthful and (old @layout).log_blocks[merged].ordered_block() is some(block) {
      layout.log_blocks[merged].ordered_block() == block
    }
  }

  claim if @chip_is_truthful() { @keeps_ordered_logs_of(old self) }
  claim terminates

  var emptied = 0, copies = 0, erasures = 0

  // A merge can make the other logs cheaper, so they're compared again after each.
  for round in 0..logs {
    invariant 0 <= copies <= round * pages * pages and 0 <= erasures <= round * (pages + 1)
    invariant Flash.copy_page.calls.size == copies and Flash.erase.calls.size == erasures
    invariant emptied == round and Layout.merge.calls.size == emptied
    invariant emptied == (old self).logs_in_use() - @logs_in_use()
    invariant if emptied == 0 { identical(self, old self) }
    invariant @layout.has_same_writes(old @layout)
    invariant if @chip_is_truthful() { copies <= limit and @keeps_ordered_logs_of(old self) }

    log = @cheapest_log() else break
    if @layout.compute_copies_to_merge(log) > limit - copies { break }

    proof cheapest_spoils_no_order(@layout, log)
    spec before = @layout
    report = @layout.merge(log)
    proof one_log_fewer(before, @layout, log)
    emptied += 1
    copies += report.copies
    erasures += report.erasures
  }

  still_in_use = @layout.log_blocks.count(log => not log.is_empty())
  Cleanup { emptied, copies, erasures, still_in_use }
}

fn Mapping.check_request<blocks, pages, logs>(self, sector: Int, size: Size) fails Refusal {
  if not 0 <= sector < @sector_count() { fail :no_such_sector(sector) }
  if size != @sector_size { fail :wrong_size(size) }
}

// Returns the ordered log of a sector's block, if the sector is its next one or is already in it.
// The first keeps the log ordered. The second makes it a shared one, as it can't be promoted now.
fn Mapping.ordered_log_reaching<blocks, pages, logs>(self, sector: Size) -> Size? {
  require sector < blocks * pages
  claim if result is some(log) { log < logs }
  claim if result is some(log) { @reaches(log, sector) }
  claim if result is not none and sector % pages == 0 { @layout.is_in_a_log(sector) }
  claim if result is none {
    every log in 0..logs { not @reaches(log, sector) }
  }

  block = sector / pages
  if not @layout.logged.has(block) { return none }
  @layout.log_blocks.find_where(log => log.ordered_block() == block and sector % pages <= log.size)
}

spec fn Mapping.reaches<blocks, pages, logs>(self, log: Size, sector: Size) -> Bool {
  require log < logs

  @layout.log_blocks[log].ordered_block() == sector / pages
    and sector % pages <= @layout.log_blocks[log].size
}

// Returns a log for any other sector, or none if one has to be merged first. An ordered log is kept
// for the rest of its block.
fn Mapping.log_with_room<blocks, pages, logs>(self, sector: Size) -> Size? {
  require sector < blocks * pages
  claim if result is some(log) { log < logs }
  claim if result is some(log) { not @layout.log_blocks[log].is_full() }
  claim if result is some(log) and sector % pages == 0 and not @layout.is_in_a_log(sector) {
    @layout.log_blocks[log].is_empty()
  }

  claim if result is some(log) and @layout.log_blocks[log].ordered_block() is not none {
    @layout.log_blocks[log].size == 1 and sector % pages == 0
  }

  claim if result is none {
    every log in 0..logs {
      not @layout.log_blocks[log].is_empty()
        and (sector % pages == 0 or not @layout.log_blocks[log].is_shared_with_room())
    }
  }

  empty = @layout.log_blocks.find_where(log => log.is_empty())
  shared_log = @layout.log_blocks.find_where(log => log.is_shared_with_room())
  if sector % pages != 0 { return shared_log else empty }

  // A block's first sector may begin a rewrite of the whole block, which is worth a merge. But if
  // it's in a log already, it's more likely to be a header that's rewritten all the time.
  if empty is not none or @layout.find_in_logs(sector) is none { return empty }

  // A header that starts a log looks like a rewrite. If the next couldn't join it, each would take
  // a log of its own.
  shared_log else @layout.log_blocks.find_where(log => log.size == 1)
}

// Returns the first of the logs in use that need the fewest copies, or none if they're all empty.
fn Mapping.cheapest_log<blocks, pages, logs>(self) -> Size? {
  claim if result is some(cheapest) { cheapest < logs }
  claim if result is some(cheapest) { @is_in_use(cheapest) }
  claim every log in 0..logs {
    if @is_in_use(log) {
      result is some(cheapest)
        and @layout.compute_copies_to_merge(cheapest) <= @layout.compute_copies_to_merge(log)
        and if @chip_is_truthful() { @copies_to_merge(cheapest) <= @copies_to_merge(log) }
    }
  }

  var cheapest: Size? = none, fewest = 0
  for log in 0..logs {
    invariant if cheapest is some(found) {
      found < log and fewest == @layout.compute_copies_to_merge(found)
    }

    if @layout.log_blocks[log].is_empty() { continue }
    copies = @layout.compute_copies_to_merge(log)
    if cheapest is none or copies < fewest { (cheapest, fewest) = (log, copies) }
  }

  cheapest
}
