// Empties a log, by moving each block that it has a sector of to a new home.
//
// - An ordered log is completed with the rest of its block, and becomes that block's home. If it's
//   full, there's nothing to copy, and that's a promotion.
// - A shared log is gathered: each of its blocks moves to the spare in turn, and then it's erased.

part of layout

// Empties a log in the cheapest way that it allows.
pub fn Layout.merge<blocks, pages, logs>(edit self, log: Size) -> Report {
  require log < logs
  proved require @is_valid()
  claim @is_valid() and @has_emptied(log, old self)
  claim Flash.copy_page.calls.size == result.copies and Flash.erase.calls.size == result.erasures
  claim if result.merge == :promoted { result.copies == 0 and result.erasures == 1 }
  claim 0 <= result.copies <= pages * pages and 0 <= result.erasures <= pages + 1
  claim @has_same_writes(old self)
  claim if @chip.is_truthful { result.copies == (old self).copies_to_merge(log) }
  claim (result.merge == :gathered) == ((old @log_blocks)[log].ordered_block() is none)
  claim result.merge is not none
    and (result.merge == :promoted) == (old @log_blocks)[log].can_be_promoted()

  block = @log_blocks[log].ordered_block() else return @gather(log)
  @complete(log, checked_block<blocks>(block))
}

// How many pages would be copied if a log were merged now, going by the tables' counts. It's proved
// against `copies_to_merge`, which defines that from what's been written, and never runs.
pub fn Layout.compute_copies_to_merge<blocks, pages, logs>(self, log: Size) -> Int {
  require log < logs
  proved require @is_valid()
  claim if @chip.is_truthful { result == @copies_to_merge(log) }
  claim result <= pages * pages

  log_block = @log_blocks[log]
  if log_block.ordered_block() is some(block) {
    proof rest_of_block(self, log, block)
    return Int(@logical_blocks[checked_block<blocks>(block)].written) - log_block.size
  }

  var counted = BlockSet<blocks>.new(), copies = 0
  for page in 0..pages {
    invariant every block in 0..blocks {
      counted.has(block) == log_block.has_block_before(block, page)
    }

    invariant if @chip.is_truthful { copies == copies_to_gather(@latest, log_block, page) }

    proof gathering_one_more_page(@latest, log_block, page)
    sector = log_block.sector_at(page) else continue
    block = checked_block<blocks>(sector / pages)
    if not counted.has(block) { copies += @logical_blocks[block].written }
    counted.add(block)
  }

  copies
}

// Copies the rest of a block into its ordered log, which then swaps roles with its home.
inline fn Layout.complete<blocks, pages, logs>(edit self, log: Size, block: Size) -> Report {
  require log < logs, block < blocks
  proved require @log_blocks[log].ordered_block() == block, @is_valid()
  claim @is_valid() and @has_emptied(log, old self)
  claim Flash.copy_page.calls.size == result.copies and Flash.erase.calls.size == result.erasures
  claim result.merge == if (old @log_blocks)[log].is_full() { :promoted } else { :completed }
  claim result.copies <= pages - (old @log_blocks)[log].size and result.erasures == 1
  claim @has_same_writes(old self)
  claim if @chip.is_truthful { result.copies == (old self).copies_to_merge(log) }

  proof rest_of_block(self, log, block)
  merge: Merge = if @log_blocks[log].is_full() { :promoted } else { :completed }
  old_home = @logical_blocks[block].home
  copies = @move_block(block, @log_blocks[log].home, @log_blocks[log].size)
  spec moved = self
  @log_blocks[log].reset(old_home)
  proof all_stay_in_logs(moved, self)
  prove @keeps_latest()
  Report { merge, copies, erasures: 1 }
}

// Moves each block that has a sector in a log to the spare, whose role its old home then takes.
// None of those blocks has an ordered log that this would spoil, since that log would have been
// cheaper.
fn Layout.gather<blocks, pages, logs>(edit self, log: Size) -> Report {
  spec before = (old @log_blocks)[log]

  require log < logs
  proved require @is_valid()
  claim @is_valid() and @has_emptied(log, old self) and @has_same_writes(old self)
  claim Flash.copy_page.calls.size == result.copies and Flash.erase.calls.size == result.erasures
  claim result.merge == :gathered
  claim 0 <= result.copies <= pages * pages and 0 <= result.erasures <= pages + 1
  claim if @chip.is_truthful { result.copies == copies_to_gather(@latest, before, pages) }

  var copies = 0, moved = 0
  proof gathering_starts_at_zero(@latest, before)
  for page in 0..pages {
    invariant Flash.copy_page.calls.size == copies and Flash.erase.calls.size == moved
    invariant 0 <= copies <= page * pages and 0 <= moved <= page
    invariant @is_valid() and @has_same_writes(old self)
    invariant @has_spared_the_rest(log, old self) and @log_blocks[log].has_only_lost(before)
    invariant @log_blocks[log].is_gathered_up_to(page, before)
    invariant if @chip.is_truthful { copies == copies_to_gather(@latest, before, page) }

    proof gathering_one_more_page(@latest, before, page)

    // Moving a block supersedes its other pages in this log, so no block is moved twice.
    sector = @log_blocks[log].sector_at(page) else continue
    copies += @gather_block(checked_block<blocks>(sector / pages))
    moved += 1
  }

  @erase_log(log)
  Report { merge: :gathered, copies, erasures: moved + 1 }
}

inline fn Layout.erase_log<blocks, pages, logs>(edit self, log: Size) {
  require log < logs
  proved require @log_blocks[log].is_stale(), @is_valid()
  claim @is_valid() and @log_blocks[log].is_empty()
  claim every other in 0..logs {
    other == log or identical(@log_blocks[other], (old @log_blocks)[other])
  }

  claim @has_same_writes(old self)

  home = @log_blocks[log].home
  @chip.erase(home)
  @log_blocks[log].reset(home)
  proof all_stay_in_logs(old self, self)
}

// Moves the whole of one block for `gather`. Returns the number of copies.
inline fn Layout.gather_block<blocks, pages, logs>(edit self, block: Size) -> u8 {
  require block < blocks
  proved require @is_valid()
  claim @is_valid() and @has_given_up(block, old self)
  claim Flash.copy_page.calls.size == result and Flash.erase.calls.size == 1
  claim 0 <= result <= pages
  claim if @chip.is_truthful { result == count_written(@latest[block]) }
  claim @has_same_writes(old self)

  copies = @move_to_spare(block, 0)
  prove @keeps_latest()
  copies
}

// Moves a block to the spare, as `move_block` does, and makes its old home the spare.
inline fn Layout.move_to_spare<blocks, pages, logs>(
  edit self,
  block: Size,
  first_missing: Size,
) -> u8 {
  require block < blocks
  proved require first_missing <= @logical_blocks[block].extent, @is_consistent()
  proved require @can_be_home(block, @spare, first_missing)

  old_home = @logical_blocks[block].home
  copies = @move_block(block, @spare, first_missing)
  spec moved = self
  @spare = old_home
  proof all_stay_in_logs(moved, self)
  copies
}

// Copies the latest write of each of a block's sectors to a new home, which already has those
// before `first_missing`, and erases the old home. Returns the number of copies.
fn Layout.move_block<blocks, pages, logs>(
  edit self,
  block: Size,
  new_home: u16,
  first_missing: Size,
) -> u8 {
  spec before = old @logical_blocks[block]

  require block < blocks
  proved require first_missing <= @logical_blocks[block].extent, @is_consistent()
  proved require @can_be_home(block, new_home, first_missing)
  claim @tables_know_the_logs() and @has_no_sector_twice() and @has_given_up(block, old self)
  claim @logical_blocks
    == (old @logical_blocks).with_item_at(block, LogicalBlock { ..before, home: new_home })
  claim @spare == old @spare and @has_same_writes(old self)
  claim if @chip.is_truthful {
    @keeps_latest_outside(block) and @has_sectors(new_home, block, first_missing, pages)
  }

  claim every page in 0..first_missing {
    @chip.at(new_home, page) == (old @chip).at(new_home, page)
  }

  claim if (old self).has_sectors(new_home, block, 0, first_missing) { @keeps_latest() }
  claim if @chip.is_truthful { result == count_written(@latest[block][first_missing..]) }
  claim @chip.is_erased_from(before.home, 0) and @chip.is_erased_from(new_home, before.extent)
  claim every other in 0..=blocks + logs {
    every page in 0..pages {
      other == before.home
        or other == new_home
        or @chip.at(other, page) == (old @chip).at(other, page)
    }
  }

  claim Flash.copy_page.calls.size == result and Flash.erase.calls.size == 1
  claim 0 <= result <= pages - first_missing
  claim result <= pages  // A user's release can't get this from the claim above.
  claim questions() <= pages

  newer = @take_from_logs(block)
  LogicalBlock { home: old_home, extent, .. } = @logical_blocks[block]
  proof newest_is_latest(old self, block, newer)
  proof nothing_past_extent(old self, block, first_missing)
  tag = @new_tag(block, none)
  copies = copy_pages(
    edit @chip,
    newer,
    old_home,
    new_home,
    first_missing,
    extent,
    tag,
    proof_only(@latest[block]),
  )
  @logical_blocks[block].home = new_home
  @logged.remove(block)
  @chip.erase(old_home)
  proof others_stay_in_logs(old self, self, block)

  // The rest only guides the prover. First, the new home has the block's latest writes: those up to
  // its extent were copied, and the pages after that are erased, as their sectors have had none.
  prove if @chip.is_truthful {
    every page in first_missing..Int(extent) { @chip.at(new_home, page) == @latest[block][page] }
  }

  prove if @chip.is_truthful {
    every page in Int(extent)..pages { @chip.at(new_home, page) == @latest[block][page] }
  }

  // No other block has lost a write: its log pages are as they were, and its home is neither of the
  // two that changed, so that has the same pages too.
  prove if @chip.is_truthful { @logs_have_latest() }
  prove every other in 0..blocks {
    home = @logical_blocks[other].home
    other == block
      or (home == (old @logical_blocks)[other].home and home != old_home and home != new_home)
  }

  prove every other in 0..blocks {
    home = @logical_blocks[other].home
    every page in 0..pages {
      other == block or @chip.at(home, page) == (old @chip).at(home, page)
    }
  }

  prove if @chip.is_truthful { @keeps_latest_outside(block) }
  copies
}

// Takes all of a block's sectors out of the logs, in one pass, and returns the page that had each.
fn Layout.take_from_logs<blocks, pages, logs>(edit self, block: Size) -> [LogPage?; pages] {
  require block < blocks
  claim @has_given_up(block, old self)
  claim (old self).lists_block(block, result)

  var found: [LogPage?; pages] = [none; pages]
  for log, edit log_block in @log_blocks {
    // The logs so far have given up the block, and the rest are untouched.
    invariant every done in 0..log {
      @log_blocks[done].has_given_up(block, (old @log_blocks)[done])
    }

    invariant every left in log..logs { identical(@log_blocks[left], (old @log_blocks)[left]) }

    if log_block.has_block(block) { log_block.give_up(block, edit found) }
  }

  found
}

// Copies each page in `first..end` from the log page that `newer` gives for it, or else from the
// old home, if it's been programmed there. Returns the number of copies.
fn copy_pages<chip_blocks, pages>(
  edit chip: Chip<chip_blocks, pages>,
  newer: [LogPage?; pages],
  old_home: u16,
  new_home: u16,
  first: Size,
  end: Size,
  tag: Spare,
  latest: ProofOnly<[Contents; pages]>,
) -> u8 {
  require end <= pages <= 255
  proved require first <= end
  proved require old_home < chip_blocks
    and new_home < chip_blocks
    and chip.is_erased_from(new_home, first)
  proved require every page in 0..pages {
    if newer[page] is some(at) { at.home < chip_blocks and at.page < pages }
  }

  proved require old_home != new_home
  proved require if chip.is_truthful {
    every page in 0..pages {
      if newer[page] is some(at) { chip.at(at.home, at.page) is not none }
    }
  }

  proved require if chip.is_truthful {
    every page in 0..pages { newest(chip, newer[page], old_home, page) == latest[page] }
  }

  claim chip.has_only_changed(new_home, first, end, old chip)
  claim if chip.is_truthful {
    (old chip).is_truthful
      and result == count_written(latest[first..end])
      and every page in first..end { chip.at(new_home, page) == latest[page] }
  }

  claim Flash.copy_page.calls.size == result and 0 <= result <= pages - first
  claim result <= pages
  claim questions() <= pages

  var copies: u8 = 0
  for page in first..end {
    invariant 0 <= copies <= page - first
    invariant Flash.copy_page.calls.size == copies and questions() <= page
    invariant chip.has_only_changed(new_home, first, page, old chip)
    invariant if chip.is_truthful {
      (old chip).is_truthful
        and copies == count_written(latest[first..page])
        and every done in first..page { chip.at(new_home, done) == latest[done] }
    }

    source = newer[page]?.address() else Address { block: old_home, page }
    if newer[page] is none and not chip.is_programmed(source) { continue }
    chip.copy_page(source, Address { block: new_home, page }, tag)
    copies += 1
  }

  copies
}
