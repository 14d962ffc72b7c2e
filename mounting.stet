// Rebuilds a layout from the tags on the chip.
//
// - A logical block's home is the oldest block of the chip that has only its sectors, each in its
//   own position. A newer one is its ordered log, or else a new home that a merge didn't finish.
// - Any other block that's in use is the log that its pages name.
// - A sector's latest write is its page with the latest stamp, at home or in a log.
// - Erased blocks are all alike, so they take the roles that are left.

part of layout

// What a mount has found so far, apart from the homes of logical blocks that have been written.
type Findings<blocks, pages, logs> {
  taken: BlockSet<blocks + logs + 1>,  // The blocks of the chip that have a role.
  logs_found: BlockSet<logs>,          // The logs whose pages have been found.

  // A new home whose old one hasn't been erased. It's the spare until it's been finished.
  unfinished: Survey<blocks, pages, logs>? = none,
}

pub fn Layout.mount<blocks, pages, logs>(edit repair: Report) -> Layout<blocks, pages, logs>
    fails WrongCard {
  require blocks >= 1, pages >= 2, logs >= 1
  require pages <= 255, blocks + logs + 1 <= 1 << 16
  claim if succeeds { result.is_valid() }
  claim if succeeds {
    every log in 0..logs { not result.log_blocks[log].can_be_promoted() }
  }

  claim Flash.copy_page.calls.size == if succeeds { repair.copies } else { 0 }
  claim Flash.erase.calls.size == if succeeds { repair.erasures } else { 0 }
  claim if succeeds { repair.copies < pages and repair.erasures <= 1 } else { repair == old repair }
  claim questions() <= pages * (2 * blocks + 9 * logs + 5)

  var layout = Layout<blocks, pages, logs>.blank(Chip<blocks + logs + 1, pages>.unread())
  var findings = Findings<blocks, pages, logs> {
    taken: BlockSet<blocks + logs + 1>.new(),
    logs_found: BlockSet<logs>.new(),
  }

  for home in 0..blocks + logs + 1 {
    invariant layout.agrees_with(findings) and layout.has_searched(findings, home)
    invariant questions() <= 2 * pages * (home + findings.non_home_count())

    layout.find_role(edit findings, u16(home))
  }

  layout.fill_other_roles(edit findings)
  for log in 0..logs {
    invariant layout.is_consistent() and layout.has_replayed(log)
    invariant layout.spare_has(findings.unfinished)
    invariant questions() <= pages * (2 * blocks + 4 * logs + 4 + 5 * log)

    layout.replay_log(log)
  }

  // Nothing is changed until the whole card has been accepted.
  repair = if findings.unfinished is some(found) { layout.finish_move(found) } else { Report {} }
  layout
}

// Gives a block of the chip the role that its pages show, unless it's erased.
fn Layout.find_role<blocks, pages, logs>(
  edit self,
  edit findings: Findings<blocks, pages, logs>,
  home: u16,
) fails WrongCard {
  require home <= blocks + logs
  proved require @agrees_with(findings), @has_searched(findings, home)
  claim if succeeds { @agrees_with(findings) and @has_searched(findings, home + 1) }

  claim questions() <= 4 * pages
  claim if succeeds {
    questions() <= 2 * pages * (1 + findings.non_home_count() - (old findings).non_home_count())
  }

  found = survey<blocks, pages, logs>(edit @chip, home) else return
  @next_stamp = max(@next_stamp, stamp_after(found.newest))
  prove @agrees_with(findings)
  if not found.is_in_position { return @place_non_home(edit findings, home, found) }

  block = found.first.block
  if @logical_blocks[block].extent == 0 { return @place_home(edit findings, block, home, found) }

  // There's no RAM to keep each home's stamp, so the one that was found earlier is read again.
  rival_home = @take_back_home(edit findings, block)
  rival = survey<blocks, pages, logs>(edit @chip, rival_home) else fail WrongCard {}
  prove @agrees_with(findings)
  if found.first.stamp < rival.first.stamp {
    @place_home(edit findings, block, home, found)
    @place_non_home(edit findings, rival_home, rival)
  } else {
    @place_home(edit findings, block, rival_home, rival)
    @place_non_home(edit findings, home, found)
  }
}

// Makes a block the home of a logical block that has none.
fn Layout.place_home<blocks, pages, logs>(
  edit self,
  edit findings: Findings<blocks, pages, logs>,
  block: Size,
  home: u16,
  found: Survey<blocks, pages, logs>,
) {
  require block < blocks, home <= blocks + logs
  proved require @agrees_with(findings), not findings.taken.has(home)
  proved require found.describes(@chip, home)
  claim @agrees_with(findings) and findings.has_only_taken(home, old findings)

  findings.taken.add(home)
  @logical_blocks[block] = LogicalBlock { home, extent: found.extent, written: found.count }
  @latest = proof_only(@latest.with_item_at(block, found.contents))
}

// Undoes `place_home`, and returns the home.
fn Layout.take_back_home<blocks, pages, logs>(
  edit self,
  edit findings: Findings<blocks, pages, logs>,
  block: Size,
) -> u16 {
  require block < blocks
  proved require @agrees_with(findings), @logical_blocks[block].extent > 0
  claim result <= blocks + logs and not findings.taken.has(result)
  claim @agrees_with(findings) and (old findings).has_only_taken(result, findings)

  home = checked_home<blocks + logs + 1>(@logical_blocks[block].home)
  findings.taken.remove(home)
  @logical_blocks[block] = LogicalBlock { home: 0 }
  @latest = proof_only(@latest.with_item_at(block, erased_pages<pages>()))
  home
}

// Places a block that's in use, and isn't a logical block's home.
fn Layout.place_non_home<blocks, pages, logs>(
  edit self,
  edit findings: Findings<blocks, pages, logs>,
  home: u16,
  found: Survey<blocks, pages, logs>,
) fails WrongCard {
  require home <= blocks + logs
  proved require @agrees_with(findings), not findings.taken.has(home)
  proved require found.describes(@chip, home)
  claim if succeeds {
    @agrees_with(findings) and findings.has_only_taken(home, old findings)
  }

  claim if succeeds {
    findings.non_home_count() == (old findings).non_home_count() + 1
  }

  findings.taken.add(home)
  was_being_promoted = found.is_in_position and found.extent == pages
  if found.log is some(log) and not was_being_promoted {
    if findings.logs_found.has(log) { fail WrongCard {} }
    findings.logs_found.add(log)
    proof one_more_log(old findings.logs_found, findings.logs_found, log)
    @log_blocks[log].reset(home)
  } else {
    if not found.is_in_position or findings.unfinished is not none { fail WrongCard {} }
    findings.unfinished = found
    @spare = home
  }
}

// Gives the erased blocks to the logical blocks that are blank, the empty logs and the spare.
fn Layout.fill_other_roles<blocks, pages, logs>(
  edit self,
  edit findings: Findings<blocks, pages, logs>,
) fails WrongCard {
  proved require @agrees_with(findings), @has_searched(findings, blocks + logs + 1)
  claim if succeeds {
    @is_consistent() and @has_replayed(0) and @spare_has(findings.unfinished)
  }

  var home: u16 = 0
  for block in 0..blocks {
    invariant @agrees_while_filling(findings, filled_blocks: block, filled_logs: 0)
    invariant @has_searched(findings, blocks + logs + 1)

    if @logical_blocks[block].extent == 0 {
      home = findings.take_erased(home)
      @logical_blocks[block].home = home
    }
  }

  for log in 0..logs {
    invariant @agrees_while_filling(findings, filled_blocks: blocks, filled_logs: log)
    invariant @has_searched(findings, blocks + logs + 1)

    if not findings.logs_found.has(log) {
      home = findings.take_erased(home)
      @log_blocks[log].reset(home)
    }
  }

  if findings.unfinished is none { @spare = findings.take_erased(home) }
}

// Takes the first block from `first` on that has no role. There are as many blocks as roles, so one
// is always left, but no claim counts them. A panic after the loop would have to be proved out of
// reach, so this refuses the card there instead.
fn Findings.take_erased<blocks, pages, logs>(edit self, first: u16) -> u16 fails WrongCard {
  require blocks + logs + 1 <= 1 << 16
  claim if succeeds {
    result <= blocks + logs and not (old @taken).has(result) and @has_only_taken(result, old self)
  }

  for home in Int(first)..blocks + logs + 1 {
    if not @taken.has(home) {
      @taken.add(home)
      return u16(home)
    }
  }

  fail WrongCard {}
}

// Fills in the table of a log, whose home has been found.
fn Layout.replay_log<blocks, pages, logs>(edit self, log: Size) fails WrongCard {
  spec home = (old @log_blocks)[log].home

  require log < logs
  proved require @is_consistent(), @has_replayed(log)
  claim questions() <= 5 * pages
  claim if succeeds { @is_consistent() and @has_replayed(log + 1) }
  claim if succeeds {
    @spare == old @spare
      and every page in 0..pages { @chip.at(@spare, page) == (old @chip).at(@spare, page) }
  }

  found = survey<blocks, pages, logs>(edit @chip, @log_blocks[log].home) else return
  if found.log != u16(log) { fail WrongCard {} }

  for page in 0..Int(found.extent) {
    invariant @is_consistent() and @log_blocks[log].size == page and @log_blocks[log].home == home
    invariant @spare == old @spare and @chip.has_only_changed(home, 0, pages, old @chip)
    invariant found.describes(@chip, home) and questions() <= 2 * pages + 3 * page
    invariant every other in 0..logs {
      other == log or @log_blocks[other].has_only_lost((old @log_blocks)[other])
    }

    @replay_page(log)
  }

  if @log_blocks[log].can_be_promoted() { fail WrongCard {} }
}

// Maps a log's next page to its sector, unless a newer copy of that has been found.
fn Layout.replay_page<blocks, pages, logs>(edit self, log: Size) fails WrongCard {
  require log < logs
  proved require @is_consistent(), not @log_blocks[log].is_full()
  proved require @chip.at(@log_blocks[log].home, @log_blocks[log].size) == unseen
  claim if succeeds { @is_consistent() and @has_one_more_page(log, old self) }
  claim questions() <= 3

  page = @log_blocks[log].size
  tag = read_tag<blocks, pages, logs>(@chip, Address { block: @log_blocks[log].home, page })
  entry = tag.entry else fail WrongCard {}

  // A block's first write goes to its home, so only a cut during formatting can leave that erased.
  // The card would seem to work, but the next mount would take an ordered log for the home.
  if @logical_blocks[tag.block].extent == 0 { fail WrongCard {} }

  sector = Int(tag.block) * pages + entry.position
  rival = @locate(sector)
  has_rival = @chip.is_programmed(rival)
  if has_rival and read_tag<blocks, pages, logs>(@chip, rival).stamp > tag.stamp {
    @skip_page(log)
  } else {
    @keep_page(log, sector, not has_rival)
  }
}

// Passes over a log's next page, whose sector has a newer copy.
inline fn Layout.skip_page<blocks, pages, logs>(edit self, log: Size) {
  require log < logs
  proved require @is_consistent(), not @log_blocks[log].is_full()
  claim @is_consistent() and @has_one_more_page(log, old self)

  @log_blocks[log].skip()
  proof all_stay_in_logs(old self, self)
}

// Maps a page that's on the chip already, by the two steps that `append` takes before and after it
// programs one. To share them as one step, a write would have to search the logs twice, or else
// take more stack.
inline fn Layout.keep_page<blocks, pages, logs>(
  edit self,
  log: Size,
  sector: Size,
  is_first: Bool,
) {
  require log < logs, sector < blocks * pages
  proved require @is_consistent(), not @log_blocks[log].is_full()
  proved require @chip.at(@log_blocks[log].home, @log_blocks[log].size) == unseen
  proved require if @chip.is_truthful { is_first == (@latest_write(sector) is none) }
  claim @is_consistent() and @has_one_more_page(log, old self)

  _ = @map_to_log(log, sector)
  @note_write(sector, unseen, is_first)
  proof log_write_keeps_latest(old self, self, log, sector, unseen)
}

// Carries on moving a block to the new home that's standing in as the spare. If that was a log, the
// log is empty already. A cut leaves the same move for the next mount, with fewer copies to make.
fn Layout.finish_move<blocks, pages, logs>(
  edit self,
  found: Survey<blocks, pages, logs>,
) -> Report {
  proved require @is_consistent(), @has_replayed(logs), @spare_has(found)
  claim @is_valid() and @has_replayed(logs)
  claim Flash.copy_page.calls.size == result.copies and Flash.erase.calls.size == result.erasures
  claim result.copies < pages and result.erasures == 1 and questions() <= pages

  // An ordered log may have sectors that are past the end of those at home.
  block = found.first.block
  @logical_blocks[block].extent = max(@logical_blocks[block].extent, found.extent)
  proof all_stay_in_logs(old self, self)
  prove @is_consistent()
  copies = @move_to_spare(block, found.extent)
  @recount(found, copies)
  Report { merge: found.interrupted_merge(), copies, erasures: 1 }
}

// Counts the sectors of a block whose move has been finished. Some may only ever have been in the
// pages that were found in its new home.
inline fn Layout.recount<blocks, pages, logs>(
  edit self,
  found: Survey<blocks, pages, logs>,
  copies: u8,
) {
  spec block = found.first.block
  spec home = (old @logical_blocks)[block].home

  proved require @tables_know_the_logs(), @has_no_sector_twice(), @has_distinct_homes()
  proved require @homes_are_erased_ahead(), @counts_are_right(), copies <= pages - found.extent
  proved require every log in 0..logs { not @log_blocks[log].has_block_before(block, pages) }
  proved require every page in 0..Int(found.extent) { @chip.at(home, page) == found.contents[page] }
  proved require if @chip.is_truthful {
    @keeps_latest_outside(block)
      and @has_sectors(home, block, found.extent, pages)
      and copies == count_written(@latest[block][found.extent..])
  }

  claim @is_consistent()

  written = Int(found.count) + copies
  if written > pages { panic("a block has more sectors than pages") }
  @logical_blocks[found.first.block].written = u8(written)
  @latest = proof_only(@latest.with_item_at(block, finished(found, @latest[block])))
  proof all_stay_in_logs(old self, self)
  prove @counts_are_right()
  prove if @chip.is_truthful { @logs_have_latest() }
  prove if @chip.is_truthful { @has_sectors(home, block, 0, pages) }
  prove if @chip.is_truthful { @homes_have_the_rest() }
}
