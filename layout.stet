// Where each sector is on the chip: the tables that say so, and how to find a sector in them.
//
// Each block of the chip is always a logical block's home, a log's home or the one spare. A merge
// only swaps those roles, so there's no list of free blocks.
//
// The parts of this module change the tables, and the chip along with them:
// - writing.stet writes a sector, at home or in a log.
// - merging.stet works out what it costs to empty a log, and does that.
// - mounting.stet rebuilds the tables from the chip.
//
// The other two parts are only for proofs.
//
// Some steps are separate functions only to keep their proofs small. Those are inline, so that they
// cost no stack.

part writing, merging, mounting, layout_rules, mounting_rules

import ./block_set { BlockSet }
import ./chip { Chip, Contents, all_erased, count_written, erased_pages, questions, unseen }
import ./flash { Address, Flash, Spare }
import ./hybridflash { Merge, Report, WrongCard }
import ./log_block { LogBlock, LogPage }
import ./survey { Survey, read_tag, survey }
import ./tag { LogEntry, Stamp, Tag, stamp_after }

type LogicalBlock<pages> {
  home: u16,
  extent: u8 = 0,   // One more than the highest position that has ever been written.
  written: u8 = 0,  // How many of its sectors have ever been written.
} where extent <= pages and written <= pages and pages <= 255

// Here and elsewhere, `blocks` counts logical blocks. The chip needs `blocks + logs + 1` of its
// own.
pub type Layout<blocks, pages, logs> {
  logical_blocks: [LogicalBlock<pages>; blocks],
  pub readonly log_blocks: [LogBlock<pages>; logs],

  // The blocks that have a sector in a log. Others need no search.
  pub readonly logged: BlockSet<blocks>,
  spare: u16,             // A block that's erased.
  next_stamp: Stamp = 0,  // It's later than that of any page on the chip.
  pub readonly chip: Chip<blocks + logs + 1, pages>,

  // What each sector should read as, by its block and position. Only proofs have this.
  pub readonly latest: ProofOnly<[[Contents; pages]; blocks]>,
} where blocks >= 1 and 2 <= pages <= 255 and logs >= 1 and blocks + logs + 1 <= 1 << 16

// Erases the blocks that it needs, and returns the layout of a blank card.
pub fn Layout.format<blocks, pages, logs>() -> Layout<blocks, pages, logs> {
  require blocks >= 1, pages >= 2, logs >= 1
  require pages <= 255, blocks + logs + 1 <= 1 << 16
  claim result.is_valid() and result.chip.is_truthful
  claim every sector in 0..blocks * pages { result.latest_write(sector) is none }
  claim every log in 0..logs { result.log_blocks[log].is_empty() }

  var layout = Layout<blocks, pages, logs>.blank(Chip<blocks + logs + 1, pages>.format())
  for block, edit logical in layout.logical_blocks { logical.home = u16(block) }

  for log in 0..logs {
    layout.log_blocks[log] = LogBlock<pages>.new(u16(blocks + log))
  }

  layout
}

// Returns a layout with nothing written, whose logical blocks and logs still need their homes.
fn Layout.blank<blocks, pages, logs>(
  take chip: Chip<blocks + logs + 1, pages>,
) -> Layout<blocks, pages, logs> {
  require blocks >= 1, pages >= 2, logs >= 1
  require pages <= 255, blocks + logs + 1 <= 1 << 16
  claim every block in 0..blocks {
    result.logical_blocks[block] == LogicalBlock<pages> { home: 0 }
  }

  claim every log in 0..logs { result.log_blocks[log].is_empty() }
  claim result.spare == blocks + logs and identical(result.chip, chip)
  claim every block in 0..blocks {
    every position in 0..pages { result.latest[block][position] is none }
  }

  Layout {
    logical_blocks: [LogicalBlock<pages> { home: 0 }; blocks],
    log_blocks: [LogBlock<pages>.new(0); logs],
    logged: BlockSet<blocks>.new(),
    spare: u16(blocks + logs),
    chip,
    latest: all_erased<blocks, pages>(),
  }
}

pub fn Layout.locate<blocks, pages, logs>(self, sector: Size) -> Address {
  require sector < blocks * pages
  proved require @is_consistent()
  claim if @chip.is_truthful { @chip.at(result.block, result.page) == @latest_write(sector) }
  claim result.block <= blocks + logs and result.page < pages

  (log, page) = @find_in_logs(sector) else return @home_address(sector)
  Address { block: @log_blocks[log].home, page }
}

pub fn Layout.home_address<blocks, pages, logs>(self, sector: Size) -> Address {
  require sector < blocks * pages

  Address { block: @logical_blocks[sector / pages].home, page: sector % pages }
}

// Returns the log and the page that have a sector's latest write. No other page is mapped to it.
pub fn Layout.find_in_logs<blocks, pages, logs>(self, sector: Size) -> (Size, Size)? {
  require sector < blocks * pages
  proved require @is_consistent()
  claim if result is some((log, page)) {
    log < logs and page < pages and @log_blocks[log].sector_at(page) == sector
  }

  claim (result is not none) == @is_in_a_log(sector)

  claim if result is none {
    every log in 0..logs {
      every page in 0..pages { @log_blocks[log].sector_at(page) != sector }
    }
  }

  if not @logged.has(sector / pages) { return none }
  for log, log_block in @log_blocks {
    if log_block.find(sector) is some(page) { return (log, page) }
  }

  none
}

// Checks a logical block that a log names, so that it can be an index without the help of
// `is_valid`, which a user's release can't see into.
fn checked_block<blocks>(block: Size) -> Size {
  claim result == block and result < blocks

  if block >= blocks { panic("a table names a block that's outside the card") }
  block
}

// The same for a block of the chip, which a table names as a home.
fn checked_home<chip_blocks>(home: u16) -> u16 {
  claim result == home and result < chip_blocks

  if home >= chip_blocks { panic("a table names a block that's outside the card") }
  home
}
