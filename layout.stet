// Where each sector is on the chip, and the steps that change that: writing a sector at home or in
// a log, and merging a log.
//
// Each block of the chip is always a logical block's home, a log's home or the one spare. A merge
// only swaps those roles, so there's no list of free blocks.
//
// Some steps are separate functions only to keep their proofs small. Those are inline, so that they
// cost no stack.

part layout_rules, mounting, mounting_rules

import ./block_set { BlockSet }
import ./chip { Chip, Contents, all_erased, count_written, erased_pages, questions, unseen }
import ./flash { Address, Flash, Spare }
import ./hybridflash { Merge, Report, WrongCard }
import ./log_block { LogBlock, LogPage }
import ./survey { Survey, read_tag, survey }
import ./tag { LogEntry, Stamp, Tag, stamp_after }

type LogicalBlock<pages> {
  home: u16,
  extent: u8 = 0,   // One more than the highest position that has ever been written.
  written: u8 = 0,  // How many of its sectors have ever been written.
} where extent <= pages and written <= pages and pages <= 255

pub type Layout<blocks, pages, logs> {
  logical_blocks: [LogicalBlock<pages>; blocks],
  pub readonly log_blocks: [LogBlock<pages>; logs],

  // The blocks that have a sector in a log. Others need no search.
  pub readonly logged: BlockSet<blocks>,
  spare: u16,             // A block that's erased.
  next_stamp: Stamp = 0,  // It's later than that of any page on the chip.
  pub readonly chip: Chip<blocks + logs + 1, pages>,

  // What each sector should read as, by its block and position. Only proofs have this.
  pub readonly latest: ProofOnly<[[Contents; pages]; blocks]>,
} where blocks >= 1 and 2 <= pages <= 255 and logs >= 1 and blocks + logs + 1 <= 1 << 16

// Erases the blocks that it needs, and returns the layout of a blank card.
pub fn Layout.format<blocks, pages, logs>() -> Layout<blocks, pages, logs> {
  require blocks >= 1, pages >= 2, logs >= 1
  require pages <= 255, blocks + logs + 1 <= 1 << 16
  claim result.is_valid() and result.chip.is_truthful
  claim every sector in 0..blocks * pages { result.latest_write(sector) is none }
  claim every log in 0..logs { result.log_blocks[log].is_empty() }

  var layout = Layout<blocks, pages, logs>.blank(Chip<blocks + logs + 1, pages>.format())
  for block, edit logical in layout.logical_blocks {
    invariant every other in 0..blocks {
      layout.logical_blocks[other]
        == LogicalBlock<pages> { home: if other < block { u16(other) } else { 0 } }
    }

    logical.home = u16(block)
  }

  for log in 0..logs {
    layout.log_blocks[log] = LogBlock<pages>.new(u16(blocks + log))
  }

  layout
}

// Returns a layout with nothing written, whose logical blocks and logs still need their homes.
fn Layout.blank<blocks, pages, logs>(
  take chip: Chip<blocks + logs + 1, pages>,
) -> Layout<blocks, pages, logs> {
  require blocks >= 1, pages >= 2, logs >= 1
  require pages <= 255, blocks + logs + 1 <= 1 << 16
  claim every block in 0..blocks {
    result.logical_blocks[block] == LogicalBlock<pages> { home: 0 }
  }

  claim every log in 0..logs { result.log_blocks[log].is_empty() }
  claim result.spare == blocks + logs and identical(result.chip, chip)
  claim every block in 0..blocks {
    every position in 0..pages { result.latest[block][position] is none }
  }

  Layout {
    logical_blocks: [LogicalBlock<pages> { home: 0 }; blocks],
    log_blocks: [LogBlock<pages>.new(0); logs],
    logged: BlockSet<blocks>.new(),
    spare: u16(blocks + logs),
    chip,
    latest: all_erased<blocks, pages>(),
  }
}

pub fn Layout.locate<blocks, pages, logs>(self, sector: Size) -> Address {
  require sector < blocks * pages
  proved require @is_consistent()
  claim if @chip.is_truthful { @chip.at(result.block, result.page) == @latest_write(sector) }
  claim result.block <= blocks + logs and result.page < pages

  (log, page) = @find_in_logs(sector) else return @home_address(sector)
  Address { block: @log_blocks[log].home, page }
}

pub fn Layout.home_address<blocks, pages, logs>(self, sector: Size) -> Address {
  require sector < blocks * pages

  Address { block: @logical_blocks[sector / pages].home, page: sector % pages }
}

// Returns the log and the page that have a sector's latest write. No other page is mapped to it.
pub fn Layout.find_in_logs<blocks, pages, logs>(self, sector: Size) -> (Size, Size)? {
  require sector < blocks * pages
  proved require @is_consistent()
  claim if result is some((log, page)) {
    log < logs and page < pages and @log_blocks[log].sector_at(page) == sector
  }

  claim (result is not none) == @is_in_a_log(sector)

  claim if result is none {
    every log in 0..logs {
      every page in 0..pages { @log_blocks[log].sector_at(page) != sector }
    }
  }

  if not @logged.has(sector / pages) { return none }
  for log, log_block in @log_blocks {
    if log_block.find(sector) is some(page) { return (log, page) }
  }

  none
}

// Whether nothing at or after a sector's position has been written, so that its page at home can be
// programmed.
pub fn Layout.fits_at_home<blocks, pages, logs>(self, sector: Size) -> Bool {
  require sector < blocks * pages
  proved require @is_valid()
  claim if result and @chip.is_truthful { @latest_write(sector) is none }

  proof nothing_past_extent(self, sector / pages, 0)
  sector % pages >= @logical_blocks[sector / pages].extent
}

pub fn Layout.write_at_home<blocks, pages, logs>(edit self, sector: Size, contents: [u8]) {
  require sector < blocks * pages
  proved require @is_valid(), @fits_at_home(sector)
  claim @is_valid() and @has_one_more_write(sector, contents, old self)
  claim identical(@log_blocks, old @log_blocks)
  claim Flash.program.calls.size == 1

  tag = @new_tag(sector / pages, none)
  @chip.program(@home_address(sector), contents, tag)
  @note_write(sector, contents, true)
  proof stays_in_a_log(old self, self, -1)
}

pub fn Layout.append<blocks, pages, logs>(edit self, log: Size, sector: Size, contents: [u8]) {
  require log < logs, sector < blocks * pages
  proved require not @log_blocks[log].is_full(), @is_valid()
  claim @is_valid() and @has_one_more_write(sector, contents, old self)
  claim @has_appended(log, sector, old self)
  claim Flash.program.calls.size == 1

  is_first = @map_to_log(log, sector) and not @chip.is_programmed(@home_address(sector))
  prove if @chip.is_truthful { is_first == ((old self).latest_write(sector) is none) }
  tag = @new_tag(sector / pages, LogEntry { log: u16(log), position: u8(sector % pages) })
  address = Address { block: @log_blocks[log].home, page: @log_blocks[log].size - 1 }
  @chip.program(address, contents, tag)
  @note_write(sector, contents, is_first)
  proof joins_a_log(old self, self, log, sector)
  prove if @chip.is_truthful { @logs_have_latest() }
  prove if @chip.is_truthful { @homes_have_the_rest() }
}

// Returns the spare bytes for a page of a block that's newer than all those before it.
inline fn Layout.new_tag<blocks, pages, logs>(edit self, block: Size, entry: LogEntry?) -> Spare {
  require block < blocks

  tag = Tag { stamp: @next_stamp, block: u16(block), entry }
  @next_stamp = stamp_after(@next_stamp)
  tag.encode<blocks, logs>()
}

// Maps a sector to a log's next page. Returns true if it wasn't in any log before.
inline fn Layout.map_to_log<blocks, pages, logs>(edit self, log: Size, sector: Size) -> Bool {
  require log < logs, sector < blocks * pages
  proved require not @log_blocks[log].is_full(), @is_consistent()
  claim @has_mapped(log, sector, old self) and result == not (old self).is_in_a_log(sector)
  claim every block in 0..blocks {
    @logged.has(block) == (block == sector / pages or (old @logged).has(block))
  }

  claim @has_appended(log, sector, old self)
    and @log_blocks[log].home == (old @log_blocks)[log].home

  earlier = @find_in_logs(sector)
  if earlier is some((old_log, old_page)) { @log_blocks[old_log].supersede(old_page) }
  _ = @log_blocks[log].append(sector)
  @logged.add(sector / pages)
  earlier is none
}

// Brings a block's extent and count up to date with a write, which may be its sector's first.
inline fn Layout.note_write<blocks, pages, logs>(
  edit self,
  sector: Size,
  contents: [u8],
  is_first: Bool,
) {
  require sector < blocks * pages
  proved require @counts_are_right()
  proved require if @chip.is_truthful { is_first == (@latest_write(sector) is none) }
  claim @has_one_more_write(sector, contents, old self) and @counts_are_right()
  claim every block in 0..blocks {
    before = (old @logical_blocks)[block]
    @logical_blocks[block].home == before.home
      and @logical_blocks[block].extent
        == max(before.extent, if block == sector / pages { sector % pages + 1 } else { 0 })
  }

  claim every block in 0..blocks {
    every position in 0..pages {
      @latest[block][position]
        == if block * pages + position == sector {
          contents
        } else {
          (old @latest)[block][position]
        }
    }
  }

  block = sector / pages
  position = sector % pages
  @latest = proof_only(@latest.with_item_at(block, @latest[block].with_item_at(position, contents)))

  edit logical = @logical_blocks[block]
  logical.extent = max(logical.extent, u8(position + 1))

  // Only a chip that misreports its pages could have more first writes than a block has sectors.
  if is_first and logical.written < pages { logical.written += 1 }
}

// Checks a block that one table names, so that it can index another without the help of `is_valid`.
fn on_card<blocks>(block: Size) -> Size {
  claim result == block and result < blocks

  if block >= blocks { panic("a table names a block that's outside the card") }
  block
}

// How many pages would be copied if a log were merged now.
pub fn Layout.copies_needed<blocks, pages, logs>(self, log: Size) -> Int {
  require log < logs
  proved require @is_valid()
  claim if @chip.is_truthful { result == @copies_to_merge(log) }
  claim result <= pages * pages

  log_block = @log_blocks[log]
  if log_block.ordered_block() is some(block) {
    proof rest_of_block(self, log, block)
    return Int(@logical_blocks[on_card<blocks>(block)].written) - log_block.size
  }

  var counted = BlockSet<blocks>.new(), copies = 0
  for page in 0..pages {
    invariant every block in 0..blocks {
      counted.has(block) == log_block.has_block_before(block, page)
    }

    invariant if @chip.is_truthful { copies == copies_to_gather(@latest, log_block, page) }

    proof gathering_one_more_page(@latest, log_block, page)
    sector = log_block.sector_at(page) else continue
    block = on_card<blocks>(sector / pages)
    if not counted.has(block) { copies += @logical_blocks[block].written }
    counted.add(block)
  }

  copies
}

// Empties a log in the cheapest way that it allows.
pub fn Layout.merge<blocks, pages, logs>(edit self, log: Size) -> Report {
  require log < logs
  proved require @is_valid()
  claim @is_valid() and @has_emptied(log, old self)
  claim Flash.copy_page.calls.size == result.copies and Flash.erase.calls.size == result.erasures
  claim if result.merge == :promoted { result.copies == 0 and result.erasures == 1 }
  claim 0 <= result.copies <= pages * pages and 0 <= result.erasures <= pages + 1
  claim @has_same_writes(old self)
  claim if @chip.is_truthful { result.copies == (old self).copies_to_merge(log) }
  claim (result.merge == :gathered) == ((old @log_blocks)[log].ordered_block() is none)
  claim result.merge is not none
    and (result.merge == :promoted) == (old @log_blocks)[log].can_be_promoted()

  block = @log_blocks[log].ordered_block() else return @gather(log)
  @complete(log, on_card<blocks>(block))
}

// Copies the rest of a block into the log that has its start, which then swaps roles with its home.
inline fn Layout.complete<blocks, pages, logs>(edit self, log: Size, block: Size) -> Report {
  require log < logs, block < blocks
  proved require @log_blocks[log].ordered_block() == block, @is_valid()
  claim @is_valid() and @has_emptied(log, old self)
  claim Flash.copy_page.calls.size == result.copies and Flash.erase.calls.size == result.erasures
  claim result.merge == if (old @log_blocks)[log].is_full() { :promoted } else { :completed }
  claim result.copies <= pages - (old @log_blocks)[log].size and result.erasures == 1
  claim @has_same_writes(old self)
  claim if @chip.is_truthful { result.copies == (old self).copies_to_merge(log) }

  proof rest_of_block(self, log, block)
  merge: Merge = if @log_blocks[log].is_full() { :promoted } else { :completed }
  old_home = @logical_blocks[block].home
  copies = @move_block(block, @log_blocks[log].home, @log_blocks[log].size)
  spec moved = self
  @log_blocks[log].reset(old_home)
  proof stays_in_a_log(moved, self, -1)
  prove @keeps_latest()
  Report { merge, copies, erasures: 1 }
}

// Moves each block that has a sector in a log to the spare, whose role its old home then takes.
// None of those blocks has an ordered log that this would spoil, since that log would have been
// cheaper.
fn Layout.gather<blocks, pages, logs>(edit self, log: Size) -> Report {
  spec before = (old @log_blocks)[log]

  require log < logs
  proved require @is_valid()
  claim @is_valid() and @has_emptied(log, old self) and @has_same_writes(old self)
  claim Flash.copy_page.calls.size == result.copies and Flash.erase.calls.size == result.erasures
  claim result.merge == :gathered
  claim 0 <= result.copies <= pages * pages and 0 <= result.erasures <= pages + 1
  claim if @chip.is_truthful { result.copies == copies_to_gather(@latest, before, pages) }

  var copies = 0, moved = 0
  proof gathering_starts_at_zero(@latest, before)
  for page in 0..pages {
    invariant Flash.copy_page.calls.size == copies and Flash.erase.calls.size == moved
    invariant 0 <= copies <= page * pages and 0 <= moved <= page
    invariant @is_valid() and @has_same_writes(old self)
    invariant @has_spared_the_rest(log, old self) and @log_blocks[log].has_only_lost(before)
    invariant @log_blocks[log].is_gathered_up_to(page, before)
    invariant if @chip.is_truthful { copies == copies_to_gather(@latest, before, page) }

    proof gathering_one_more_page(@latest, before, page)

    // Moving a block supersedes its other pages in this log, so no block is moved twice.
    sector = @log_blocks[log].sector_at(page) else continue
    copies += @move_to_spare(on_card<blocks>(sector / pages))
    moved += 1
  }

  @erase_log(log)
  Report { merge: :gathered, copies, erasures: moved + 1 }
}

inline fn Layout.erase_log<blocks, pages, logs>(edit self, log: Size) {
  require log < logs
  proved require @log_blocks[log].is_stale(), @is_valid()
  claim @is_valid() and @log_blocks[log].is_empty()
  claim every other in 0..logs {
    other == log or identical(@log_blocks[other], (old @log_blocks)[other])
  }

  claim @has_same_writes(old self)

  home = @log_blocks[log].home
  @chip.erase(home)
  @log_blocks[log].reset(home)
  proof stays_in_a_log(old self, self, -1)
}

// Returns the number of copies.
inline fn Layout.move_to_spare<blocks, pages, logs>(edit self, block: Size) -> u8 {
  require block < blocks
  proved require @is_valid()
  claim @is_valid() and @has_given_up(block, old self)
  claim Flash.copy_page.calls.size == result and Flash.erase.calls.size == 1
  claim 0 <= result <= pages
  claim if @chip.is_truthful { result == count_written(@latest[block]) }
  claim @has_same_writes(old self)

  old_home = @logical_blocks[block].home
  copies = @move_block(block, @spare, 0)
  spec moved = self
  @spare = old_home
  proof stays_in_a_log(moved, self, -1)
  prove @keeps_latest()
  copies
}

// Copies the latest write of each of a block's sectors to a new home, which already has those
// before `first_missing`, and erases the old home. Returns the number of copies.
fn Layout.move_block<blocks, pages, logs>(
  edit self,
  block: Size,
  new_home: u16,
  first_missing: Size,
) -> u8 {
  spec before = old @logical_blocks[block]

  require block < blocks
  proved require first_missing <= @logical_blocks[block].extent, @is_consistent()
  proved require @can_be_home(block, new_home, first_missing)
  claim @tables_know_the_logs() and @has_no_sector_twice() and @has_given_up(block, old self)
  claim @logical_blocks
    == (old @logical_blocks).with_item_at(block, LogicalBlock { ..before, home: new_home })
  claim @spare == old @spare and @has_same_writes(old self)
  claim if @chip.is_truthful {
    @keeps_latest_outside(block) and @has_sectors(new_home, block, first_missing, pages)
  }

  claim every page in 0..first_missing {
    @chip.at(new_home, page) == (old @chip).at(new_home, page)
  }

  claim if (old self).has_sectors(new_home, block, 0, first_missing) { @keeps_latest() }
  claim if @chip.is_truthful { result == count_written(@latest[block][first_missing..]) }
  claim @chip.is_erased_from(before.home, 0) and @chip.is_erased_from(new_home, before.extent)
  claim every other in 0..=blocks + logs {
    every page in 0..pages {
      other == before.home
        or other == new_home
        or @chip.at(other, page) == (old @chip).at(other, page)
    }
  }

  claim Flash.copy_page.calls.size == result and Flash.erase.calls.size == 1
  claim 0 <= result <= pages - first_missing
  claim result <= pages  // A user's release can't get this from the claim above.
  claim questions() <= pages

  newer = @take_from_logs(block)
  LogicalBlock { home: old_home, extent, .. } = @logical_blocks[block]
  proof newest_is_latest(old self, block, newer)
  proof nothing_past_extent(old self, block, first_missing)
  tag = @new_tag(block, none)
  copies = copy_pages(
    edit @chip,
    newer,
    old_home,
    new_home,
    first_missing,
    extent,
    tag,
    proof_only(@latest[block]),
  )
  @logical_blocks[block].home = new_home
  @logged.remove(block)
  @chip.erase(old_home)
  proof stays_in_a_log(old self, self, block)
  prove if @chip.is_truthful {
    every page in first_missing..Int(extent) { @chip.at(new_home, page) == @latest[block][page] }
  }

  prove if @chip.is_truthful {
    every page in Int(extent)..pages { @chip.at(new_home, page) == @latest[block][page] }
  }

  prove if @chip.is_truthful { @logs_have_latest() }
  prove every other in 0..blocks {
    home = @logical_blocks[other].home
    other == block
      or (home == (old @logical_blocks)[other].home and home != old_home and home != new_home)
  }

  prove every other in 0..blocks {
    home = @logical_blocks[other].home
    every page in 0..pages {
      other == block or @chip.at(home, page) == (old @chip).at(home, page)
    }
  }

  prove if @chip.is_truthful { @keeps_latest_outside(block) }
  copies
}

// Copies each page in `first..end` from the log page that `newer` gives for it, or else from the
// old home, if it's been programmed there. Returns the number of copies.
fn copy_pages<blocks, pages>(
  edit chip: Chip<blocks, pages>,
  newer: [LogPage?; pages],
  old_home: u16,
  new_home: u16,
  first: Size,
  end: Size,
  tag: Spare,
  latest: ProofOnly<[Contents; pages]>,
) -> u8 {
  require end <= pages <= 255
  proved require first <= end
  proved require old_home < blocks and new_home < blocks and chip.is_erased_from(new_home, first)
  proved require every page in 0..pages {
    if newer[page] is some(at) { at.home < blocks and at.page < pages }
  }

  proved require old_home != new_home
  proved require if chip.is_truthful {
    every page in 0..pages {
      if newer[page] is some(at) { chip.at(at.home, at.page) is not none }
    }
  }

  proved require if chip.is_truthful {
    every page in 0..pages { newest(chip, newer[page], old_home, page) == latest[page] }
  }

  claim chip.has_only_changed(new_home, first, end, old chip)
  claim if chip.is_truthful {
    (old chip).is_truthful
      and result == count_written(latest[first..end])
      and every page in first..end { chip.at(new_home, page) == latest[page] }
  }

  claim Flash.copy_page.calls.size == result and 0 <= result <= pages - first
  claim result <= pages
  claim questions() <= pages

  var copies: u8 = 0
  for page in first..end {
    invariant 0 <= copies <= page - first
    invariant Flash.copy_page.calls.size == copies and questions() <= page
    invariant chip.has_only_changed(new_home, first, page, old chip)
    invariant if chip.is_truthful {
      (old chip).is_truthful
        and copies == count_written(latest[first..page])
        and every done in first..page { chip.at(new_home, done) == latest[done] }
    }

    source = newer[page]?.address() else Address { block: old_home, page }
    if newer[page] is none and not chip.is_programmed(source) { continue }
    chip.copy_page(source, Address { block: new_home, page }, tag)
    copies += 1
  }

  copies
}

spec fn newest<blocks, pages>(
  chip: Chip<blocks, pages>,
  newer: LogPage?,
  home: u16,
  page: Int,
) -> Contents {
  if newer is some(at) { chip.at(at.home, at.page) } else { chip.at(home, page) }
}

// Takes all of a block's sectors out of the logs, in one pass, and returns the page that had each.
fn Layout.take_from_logs<blocks, pages, logs>(edit self, block: Size) -> [LogPage?; pages] {
  require block < blocks
  claim @has_given_up(block, old self)
  claim (old self).lists_block(block, result)

  var found: [LogPage?; pages] = [none; pages]
  for log, edit log_block in @log_blocks {
    // The logs so far have given up the block, and the rest are untouched.
    invariant every done in 0..log {
      @log_blocks[done].has_given_up(block, (old @log_blocks)[done])
    }

    invariant every left in log..logs { identical(@log_blocks[left], (old @log_blocks)[left]) }

    if log_block.has_block(block) { log_block.give_up(block, edit found) }
  }

  found
}
