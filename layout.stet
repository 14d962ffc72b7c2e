// Where each sector is on the chip, and the steps that change that: writing a sector at home or in
// a log, and merging a log.
//
// Each block of the chip is always a logical block's home, a log's home or the one spare. A merge
// only swaps those roles, so there's no list of free blocks.

import ./block_set { BlockSet }
import ./flash { Address, Flash }
import ./hybridflash { Report }
import ./log_block { LogBlock, LogPage }

type LogicalBlock<pages> {
  home: u16,
  extent: u8 = 0,   // One more than the highest position that has ever been written.
  written: u8 = 0,  // How many of its sectors have ever been written.
} where extent <= pages

pub type Layout<blocks, pages, logs> {
  logical_blocks: [LogicalBlock<pages>; blocks],
  pub readonly log_blocks: [LogBlock<pages>; logs],

  // The blocks that have a sector in a log. Others need no search.
  pub readonly logged: BlockSet<blocks>,
  spare: u16,  // A block that's erased.
} where blocks >= 1 and pages >= 2 and logs >= 1

// Erases the blocks that it needs, and returns the layout of a blank card.
pub fn Layout.format<blocks, pages, logs>() -> Layout<blocks, pages, logs> {
  require blocks >= 1, pages >= 2, logs >= 1
  require pages <= 255, blocks + logs + 1 <= 1 << 16

  for block in 0..blocks + logs + 1 { Flash.erase(block) }

  var layout = Layout {
    logical_blocks: [LogicalBlock<pages> { home: 0 }; blocks],
    log_blocks: [LogBlock<pages>.new(0); logs],
    logged: BlockSet<blocks>.new(),
    spare: u16(blocks + logs),
  }

  for block in 0..blocks { layout.logical_blocks[block].home = u16(block) }
  for log in 0..logs {
    layout.log_blocks[log] = LogBlock<pages>.new(u16(blocks + log))
  }

  layout
}

pub fn Layout.locate<blocks, pages, logs>(self, sector: Size) -> Address {
  (log, page) = @find_in_logs(sector) else return @home_address(sector)
  Address { block: @log_blocks[log].home, page }
}

pub fn Layout.home_address<blocks, pages, logs>(self, sector: Size) -> Address {
  Address { block: @logical_blocks[sector / pages].home, page: sector % pages }
}

// Returns the log and the page that have a sector's latest write. No other page is mapped to it.
pub fn Layout.find_in_logs<blocks, pages, logs>(self, sector: Size) -> (Size, Size)? {
  if not @logged.has(sector / pages) { return none }
  for log, log_block in @log_blocks {
    if log_block.find(sector) is some(page) { return (log, page) }
  }

  none
}

// Whether nothing at or after a sector's position has been written, so that its page at home can be
// programmed.
pub fn Layout.fits_at_home<blocks, pages, logs>(self, sector: Size) -> Bool {
  sector % pages >= @logical_blocks[sector / pages].extent
}

pub fn Layout.write_at_home<blocks, pages, logs>(edit self, sector: Size, contents: [u8]) {
  Flash.program(@home_address(sector), contents)
  @count_first_write(sector)
}

fn Layout.count_first_write<blocks, pages, logs>(edit self, sector: Size) {
  edit block = @logical_blocks[sector / pages]
  block.written += 1
  block.extent = max(block.extent, u8(sector % pages + 1))
}

pub fn Layout.append<blocks, pages, logs>(edit self, log: Size, sector: Size, contents: [u8]) {
  if @find_in_logs(sector) is some((old_log, old_page)) {
    @log_blocks[old_log].supersede(old_page)
  } else if not Flash.is_programmed(@home_address(sector)) {
    @count_first_write(sector)
  }

  page = @log_blocks[log].append(sector)
  Flash.program(Address { block: @log_blocks[log].home, page }, contents)
  @logged.add(sector / pages)
}

// How many pages would be copied if a log were merged now.
pub fn Layout.copies_needed<blocks, pages, logs>(self, log: Size) -> Int {
  log_block = @log_blocks[log]
  if log_block.ordered_block() is some(block) {
    return Int(@logical_blocks[block].written) - log_block.size
  }

  var counted = BlockSet<blocks>.new(), copies = 0
  for page in 0..pages {
    sector = log_block.sector_at(page) else continue
    block = sector / pages
    if not counted.has(block) { copies += @logical_blocks[block].written }
    counted.add(block)
  }

  copies
}

// Empties a log in the cheapest way that it allows.
pub fn Layout.merge<blocks, pages, logs>(edit self, log: Size) -> Report {
  claim Flash.copy_page.calls.size == result.copies and Flash.erase.calls.size == result.erasures
  claim if result.merge == :promoted { result.copies == 0 and result.erasures == 1 }

  block = @log_blocks[log].ordered_block() else return @gather(log)
  var report = Report { merge: if @log_blocks[log].is_full() { :promoted } else { :completed } }
  old_home = @move_block(block, @log_blocks[log].home, @log_blocks[log].size, edit report)
  @log_blocks[log] = LogBlock<pages>.new(old_home)
  report
}

// Moves each block that has a sector in a log to the spare, whose role its old home then takes.
// None of those blocks has an ordered log that this would spoil, since that log would have been
// cheaper.
fn Layout.gather<blocks, pages, logs>(edit self, log: Size) -> Report {
  claim Flash.copy_page.calls.size == result.copies and Flash.erase.calls.size == result.erasures
  claim result.merge == :gathered

  var report = Report { merge: :gathered }
  for page in 0..pages {
    invariant Flash.copy_page.calls.size == report.copies

    // Moving a block supersedes its other pages in this log, so no block is moved twice.
    sector = @log_blocks[log].sector_at(page) else continue
    @spare = @move_block(sector / pages, @spare, 0, edit report)
  }

  home = @log_blocks[log].home
  erase(home, edit report)
  @log_blocks[log] = LogBlock<pages>.new(home)
  report
}

// Copies the latest write of each of a block's sectors to a new home, which already has those
// before `first_missing`. Returns the old home, which has been erased.
fn Layout.move_block<blocks, pages, logs>(
  edit self,
  block: Size,
  new_home: u16,
  first_missing: Size,
  edit report: Report,
) -> u16 {
  claim report.copies == old report.copies + Flash.copy_page.calls.size
  claim report.erasures == old report.erasures + 1 and Flash.erase.calls.size == 1
  claim if first_missing >= pages { Flash.copy_page.calls.size == 0 }

  newer = @take_from_logs(block)
  LogicalBlock { home: old_home, extent, .. } = @logical_blocks[block]
  for page in first_missing..Int(extent) {
    source = newer[page]?.address() else Address { block: old_home, page }
    if newer[page] is none and not Flash.is_programmed(source) { continue }
    Flash.copy_page(source, Address { block: new_home, page })
    report.copies += 1
  }

  @logical_blocks[block].home = new_home
  @logged.remove(block)
  erase(old_home, edit report)
  old_home
}

// Takes all of a block's sectors out of the logs, in one pass, and returns the page that had each.
fn Layout.take_from_logs<blocks, pages, logs>(edit self, block: Size) -> [LogPage?; pages] {
  var found: [LogPage?; pages] = [none; pages]
  for edit log_block in @log_blocks {
    if log_block.has_block(block) { log_block.give_up(block, edit found) }
  }

  found
}

fn erase(block: u16, edit report: Report) {
  Flash.erase(block)
  report.erasures += 1
}
