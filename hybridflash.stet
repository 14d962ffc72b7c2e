// A flash layer for controllers that have too little RAM to remember where every page lives.
//
// A sector is one page long, and each run of `pages` sectors is a logical block. A logical block
// has a home on the chip, where each sector has its own position. A write that can't go there is
// appended to one of a few log blocks, which are mapped page by page. Merging a log moves its
// sectors back into position, and leaves it empty.
//
// Each block of the chip is always a logical block's home, a log's home or the one spare. A merge
// only swaps those roles, so there's no list of free blocks.

pub module

import ./block_set { BlockSet }
import ./flash { Address, Flash }
import ./log_block { LogBlock }

// How a log was merged.
// - promoted: it had a whole block in order, and became that block's home.
// - completed: it had the start of a block in order, and the rest was copied in after that.
// - gathered: each block that had a sector in it was copied to a fresh block.
pub type Merge = promoted | completed | gathered

// The work that a write caused, apart from programming its own page.
pub data Report { merge: Merge? = none, copies: Int = 0, erasures: Int = 0 }

Report is Shown {
  fn text(self) -> Text {
    merge = @merge else return "no merge"
    copies = @copies.with_noun("copy", "copies")
    "{merge.name} a log: {copies}, {@erasures.with_noun("erasure", "erasures")}"
  }
}

pub type Refusal = no_such_sector(Int) | wrong_size(Size)

Refusal is Shown {
  fn text(self) -> Text {
    match self {
      :no_such_sector(sector) => "there's no sector {sector}"
      :wrong_size(size) => "a sector isn't {size} bytes long"
    }
  }
}

pub data WrongChip { blocks_needed: Int, pages_needed: Int }

WrongChip is Shown {
  fn text(self) -> Text {
    "the chip needs at least {@blocks_needed} blocks, of exactly {@pages_needed} pages"
  }
}

type LogicalBlock<pages> {
  home: u16,
  extent: u8 = 0,   // One more than the highest position that has ever been written.
  written: u8 = 0,  // How many of its sectors have ever been written.
} where extent <= pages

// The map of a card that offers `blocks` blocks of `pages` sectors, and has `logs` log blocks. It's
// unique because two copies of it would program the same pages.
pub unique type Mapping<blocks, pages, logs> {
  pub readonly sector_size: Size,
  logical_blocks: [LogicalBlock<pages>; blocks],
  log_blocks: [LogBlock<pages>; logs],
  logged: BlockSet<blocks>,  // The blocks that have a sector in a log. Others need no search.
  spare: u16,                // A block that's erased.
} where blocks >= 1 and pages >= 2 and logs >= 1

// Erases the first `blocks + logs + 1` blocks of the chip, and returns the map of a blank card.
pub fn Mapping.format<blocks, pages, logs>() -> Mapping<blocks, pages, logs> fails WrongChip
    uses Flash {
  require blocks >= 1, pages >= 2, logs >= 1
  require pages <= 255, blocks + logs + 1 <= 1 << 16  // The map's fields have 8 and 16 bits.

  geometry = Flash.geometry()
  blocks_needed = blocks + logs + 1
  if geometry.blocks < blocks_needed or geometry.pages_per_block != pages {
    fail WrongChip { blocks_needed, pages_needed: pages }
  }

  for block in 0..blocks_needed { Flash.erase(block) }

  var mapping = Mapping {
    sector_size: geometry.page_size,
    logical_blocks: [LogicalBlock<pages> { home: 0 }; blocks],
    log_blocks: [LogBlock<pages>.new(0); logs],
    logged: BlockSet<blocks>.new(),
    spare: u16(blocks + logs),
  }

  for block in 0..blocks { mapping.logical_blocks[block].home = u16(block) }
  for log in 0..logs {
    mapping.log_blocks[log] = LogBlock<pages>.new(u16(blocks + log))
  }

  mapping
}

pub fn Mapping.sector_count<blocks, pages, logs>(self) -> Int { blocks * pages }

// Fills a buffer with a sector's latest write, or with 0xff if it has never been written.
pub fn Mapping.read<blocks, pages, logs>(self, sector: Int, edit buffer: [u8]) fails Refusal
    uses Flash {
  claim succeeds == (0 <= sector < blocks * pages and buffer.size == @sector_size)
  claim if fails { buffer == old buffer }
  claim terminates

  @check_request(sector, buffer.size)
  Flash.read(@locate(sector), edit buffer)
}

// Stores a sector, and reports the merge that this caused, if there was one.
pub fn Mapping.write<blocks, pages, logs>(edit self, sector: Int, contents: [u8]) -> Report
    fails Refusal uses Flash {
  claim succeeds == (0 <= sector < blocks * pages and contents.size == old @sector_size)

  // The report has all that the chip was asked to do, and a refusal changes nothing.
  claim Flash.program.calls.size == if succeeds { 1 } else { 0 }
  claim Flash.copy_page.calls.size == if succeeds { result.copies } else { 0 }
  claim Flash.erase.calls.size == if succeeds { result.erasures } else { 0 }
  claim if fails { identical(self, old self) }

  claim if succeeds and result.merge == :promoted { result.copies == 0 and result.erasures == 1 }
  claim terminates

  @check_request(sector, contents.size)

  ordered_log = @ordered_log_reaching(sector)

  // Nothing at or after this position has been written, so the page at home can be programmed.
  if ordered_log is none and sector % pages >= @logical_blocks[sector / pages].extent {
    Flash.program(@home_address(sector), contents)
    @count_first_write(sector)
    return Report {}
  }

  if (ordered_log else @log_with_room(sector)) is some(log) {
    @append(log, sector, contents)
    return if @log_blocks[log].can_be_promoted() { @merge(log) } else { Report {} }
  }

  log = @cheapest_log()
  report = @merge(log)
  @append(log, sector, contents)
  report
}

fn Mapping.check_request<blocks, pages, logs>(self, sector: Int, size: Size) fails Refusal {
  if not 0 <= sector < @sector_count() { fail :no_such_sector(sector) }
  if size != @sector_size { fail :wrong_size(size) }
}

fn Mapping.locate<blocks, pages, logs>(self, sector: Size) -> Address {
  (log, page) = @find_in_logs(sector) else return @home_address(sector)
  Address { block: @log_blocks[log].home, page }
}

fn Mapping.home_address<blocks, pages, logs>(self, sector: Size) -> Address {
  Address { block: @logical_blocks[sector / pages].home, page: sector % pages }
}

// Returns the log and the page that have a sector's latest write. No other page is mapped to it.
fn Mapping.find_in_logs<blocks, pages, logs>(self, sector: Size) -> (Size, Size)? {
  if not @logged.has(sector / pages) { return none }
  for log, log_block in @log_blocks {
    if log_block.find(sector) is some(page) { return (log, page) }
  }

  none
}

// Returns the ordered log of a sector's block, if the sector is its next one or is already in it.
// The first keeps the log in order. The second opens it to any sector, as it can't be promoted now.
fn Mapping.ordered_log_reaching<blocks, pages, logs>(self, sector: Size) -> Size? {
  block = sector / pages
  if not @logged.has(block) { return none }
  @log_blocks.find_where(log => log.ordered_block() == block and sector % pages <= log.size)
}

// Returns a log for any other sector, or none if one has to be merged first. An ordered log is kept
// for the rest of its block.
fn Mapping.log_with_room<blocks, pages, logs>(self, sector: Size) -> Size? {
  empty = @log_blocks.find_where(log => log.is_empty())
  shared_log = @log_blocks.find_where(log => log.is_shared_with_room())
  if sector % pages != 0 { return shared_log else empty }

  // A block's first sector may begin a rewrite of the whole block, which is worth a merge. But if
  // it's in a log already, it's more likely to be a header that's rewritten all the time.
  if empty is not none or @find_in_logs(sector) is none { return empty }

  // A header that starts a log looks like a rewrite. If the next couldn't join it, each would take
  // a log of its own.
  shared_log else @log_blocks.find_where(log => log.size == 1)
}

fn Mapping.count_first_write<blocks, pages, logs>(edit self, sector: Size) {
  edit block = @logical_blocks[sector / pages]
  block.written += 1
  block.extent = max(block.extent, u8(sector % pages + 1))
}

fn Mapping.append<blocks, pages, logs>(edit self, log: Size, sector: Size, contents: [u8]) {
  if @find_in_logs(sector) is some((old_log, old_page)) {
    @log_blocks[old_log].supersede(old_page)
  } else if not Flash.is_programmed(@home_address(sector)) {
    @count_first_write(sector)
  }

  page = @log_blocks[log].append(sector)
  Flash.program(Address { block: @log_blocks[log].home, page }, contents)
  @logged.add(sector / pages)
}

// Returns the first of the logs that need the fewest copies.
fn Mapping.cheapest_log<blocks, pages, logs>(self) -> Size {
  claim every log in 0..logs { @copies_needed(result) <= @copies_needed(log) }

  var cheapest: Size = 0, fewest = @copies_needed(0)
  for log in 1..logs {
    copies = @copies_needed(log)
    if copies < fewest { (cheapest, fewest) = (log, copies) }
  }

  cheapest
}

// How many pages would be copied if a log were merged now.
fn Mapping.copies_needed<blocks, pages, logs>(self, log: Size) -> Int {
  log_block = @log_blocks[log]
  if log_block.ordered_block() is some(block) {
    return Int(@logical_blocks[block].written) - log_block.size
  }

  var counted = BlockSet<blocks>.new(), copies = 0
  for page in 0..pages {
    sector = log_block.sector_at(page) else continue
    block = sector / pages
    if not counted.has(block) { copies += @logical_blocks[block].written }
    counted.add(block)
  }

  copies
}

// Empties a log in the cheapest way that it allows.
fn Mapping.merge<blocks, pages, logs>(edit self, log: Size) -> Report {
  claim Flash.copy_page.calls.size == result.copies and Flash.erase.calls.size == result.erasures
  claim if result.merge == :promoted { result.copies == 0 and result.erasures == 1 }

  block = @log_blocks[log].ordered_block() else return @gather(log)
  var report = Report { merge: if @log_blocks[log].is_full() { :promoted } else { :completed } }
  old_home = @move_block(block, @log_blocks[log].home, @log_blocks[log].size, edit report)
  @log_blocks[log] = LogBlock<pages>.new(old_home)
  report
}

// Moves each block that has a sector in a log to the spare, whose role its old home then takes.
// None of those blocks has an ordered log that this would spoil, since that log would have been
// cheaper.
fn Mapping.gather<blocks, pages, logs>(edit self, log: Size) -> Report {
  claim Flash.copy_page.calls.size == result.copies and Flash.erase.calls.size == result.erasures
  claim result.merge == :gathered

  var report = Report { merge: :gathered }
  for page in 0..pages {
    invariant Flash.copy_page.calls.size == report.copies

    // Moving a block supersedes its other pages in this log, so no block is moved twice.
    sector = @log_blocks[log].sector_at(page) else continue
    @spare = @move_block(sector / pages, @spare, 0, edit report)
  }

  home = @log_blocks[log].home
  erase(home, edit report)
  @log_blocks[log] = LogBlock<pages>.new(home)
  report
}

// Copies the latest write of each of a block's sectors to a new home, which already has those
// before `first_missing`. Returns the old home, which has been erased.
fn Mapping.move_block<blocks, pages, logs>(
  edit self,
  block: Size,
  new_home: u16,
  first_missing: Size,
  edit report: Report,
) -> u16 {
  claim report.copies == old report.copies + Flash.copy_page.calls.size
  claim report.erasures == old report.erasures + 1 and Flash.erase.calls.size == 1
  claim if first_missing >= pages { Flash.copy_page.calls.size == 0 }

  // One pass over the logs finds all of the block's sectors.
  var newer: [Address?; pages] = [none; pages]
  for edit log_block in @log_blocks {
    if not log_block.has_block(block) { continue }
    for page in 0..pages {
      if log_block.sector_at(page) is some(sector) and sector / pages == block {
        newer[sector % pages] = Address { block: log_block.home, page }
        log_block.supersede(page)
      }
    }
  }

  LogicalBlock { home: old_home, extent, .. } = @logical_blocks[block]
  for page in first_missing..Int(extent) {
    at_home = Address { block: old_home, page }
    if newer[page] is none and not Flash.is_programmed(at_home) { continue }
    Flash.copy_page(newer[page] else at_home, Address { block: new_home, page })
    report.copies += 1
  }

  @logical_blocks[block].home = new_home
  @logged.remove(block)
  erase(old_home, edit report)
  old_home
}

fn erase(block: u16, edit report: Report) {
  Flash.erase(block)
  report.erasures += 1
}
