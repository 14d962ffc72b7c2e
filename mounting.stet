// Rebuilds a layout from the tags on the chip.
//
// - A logical block's home is the oldest block of the chip that has only its sectors, each in its
//   own position. A newer one is its ordered log, or else a new home that a merge didn't finish.
// - Any other block that's in use is the log that its pages name.
// - A sector's latest write is its page with the latest stamp, at home or in a log.
// - Erased blocks are all alike, so they take the roles that are left.

part of layout

// What a mount has found so far, apart from the homes of logical blocks that have been written.
type Findings<blocks, pages, logs> {
  taken: BlockSet<blocks + logs + 1>,  // The blocks of the chip that have a role.
  logs_in_use: BlockSet<logs>,

  // A new home whose old one hasn't been erased. It's the spare until it's been finished.
  unfinished: Survey<pages>? = none,
}

pub fn Layout.mount<blocks, pages, logs>(edit repair: Report) -> Layout<blocks, pages, logs>
    fails WrongCard {
  require blocks >= 1, pages >= 2, logs >= 1
  require pages <= 255, blocks + logs + 1 <= 1 << 16

  var layout = Layout<blocks, pages, logs>.blank(Chip<blocks + logs + 1, pages>.unread())
  var findings = Findings<blocks, pages, logs> {
    taken: BlockSet<blocks + logs + 1>.new(),
    logs_in_use: BlockSet<logs>.new(),
  }

  for home in 0..blocks + logs + 1 { layout.find_role(edit findings, u16(home)) }
  layout.fill_other_roles(edit findings)
  for log in 0..logs { layout.replay_log(log) }

  // Nothing is changed until the whole card has been accepted.
  repair = if findings.unfinished is some(found) { layout.finish_move(found) } else { Report {} }
  layout
}

// Gives a block of the chip the role that its pages show, unless it's erased.
fn Layout.find_role<blocks, pages, logs>(
  edit self,
  edit findings: Findings<blocks, pages, logs>,
  home: u16,
) fails WrongCard {
  require home <= blocks + logs

  found = survey<blocks, pages, logs>(edit @chip, home) else return
  findings.taken.add(home)
  @next_stamp = max(@next_stamp, stamp_after(found.newest))
  if not found.is_in_position { return @place_other(edit findings, home, found) }

  block = on_card<blocks>(found.first.block)
  if @logical_blocks[block].extent == 0 { return @place_home(block, home, found) }

  // There's no RAM to keep each home's stamp, so the one that was found earlier is read again.
  rival_home = @logical_blocks[block].home
  rival = survey<blocks, pages, logs>(edit @chip, rival_home) else fail WrongCard {}
  if found.first.stamp < rival.first.stamp {
    @place_home(block, home, found)
    @place_other(edit findings, rival_home, rival)
  } else {
    @place_home(block, rival_home, rival)
    @place_other(edit findings, home, found)
  }
}

fn Layout.place_home<blocks, pages, logs>(edit self, block: Size, home: u16, found: Survey<pages>) {
  require block < blocks

  @logical_blocks[block] = LogicalBlock { home, extent: found.extent, written: found.count }
}

// Places a block that's in use, and isn't a logical block's home.
fn Layout.place_other<blocks, pages, logs>(
  edit self,
  edit findings: Findings<blocks, pages, logs>,
  home: u16,
  found: Survey<pages>,
) fails WrongCard {
  was_being_promoted = found.is_in_position and found.extent == pages
  if found.log is some(log) and not was_being_promoted {
    if findings.logs_in_use.has(log) { fail WrongCard {} }
    findings.logs_in_use.add(log)
    @log_blocks[log].reset(home)
  } else {
    if not found.is_in_position or findings.unfinished is not none { fail WrongCard {} }
    findings.unfinished = found
    @spare = home
  }
}

// Gives the erased blocks to the logical blocks that are blank, the empty logs and the spare.
fn Layout.fill_other_roles<blocks, pages, logs>(
  edit self,
  edit findings: Findings<blocks, pages, logs>,
) fails WrongCard {
  var home: u16 = 0
  for edit logical in @logical_blocks {
    if logical.extent == 0 {
      home = findings.take_erased(home)
      logical.home = home
    }
  }

  for log in 0..logs {
    if not findings.logs_in_use.has(log) {
      home = findings.take_erased(home)
      @log_blocks[log].reset(home)
    }
  }

  if findings.unfinished is none { @spare = findings.take_erased(home) }
}

// Takes the first block from `first` on that has no role. There are as many blocks as roles, so
// this never fails.
fn Findings.take_erased<blocks, pages, logs>(edit self, first: u16) -> u16 fails WrongCard {
  require blocks + logs + 1 <= 1 << 16

  for home in Int(first)..blocks + logs + 1 {
    if not @taken.has(home) {
      @taken.add(home)
      return u16(home)
    }
  }

  fail WrongCard {}
}

// Fills in the table of a log, whose home has been found.
fn Layout.replay_log<blocks, pages, logs>(edit self, log: Size) fails WrongCard {
  require log < logs

  found = survey<blocks, pages, logs>(edit @chip, @log_blocks[log].home) else return
  if found.log != u16(log) { fail WrongCard {} }

  for _ in 0..found.extent { @replay_page(log) }
  if @log_blocks[log].can_be_promoted() { fail WrongCard {} }
}

// Maps a log's next page to its sector, unless a newer copy of that has been found.
fn Layout.replay_page<blocks, pages, logs>(edit self, log: Size) fails WrongCard {
  require log < logs

  page = @log_blocks[log].size
  tag = read_tag<blocks, pages, logs>(@chip, Address { block: @log_blocks[log].home, page })
  entry = tag.entry else fail WrongCard {}

  // A block's first write goes to its home, so only a cut during formatting can leave that erased.
  // The card would seem to work, but the next mount would take an ordered log for the home.
  if @logical_blocks[tag.block].extent == 0 { fail WrongCard {} }

  sector = Int(tag.block) * pages + entry.position
  rival = @locate(sector)
  has_rival = @chip.is_programmed(rival)
  if has_rival and read_tag<blocks, pages, logs>(@chip, rival).stamp > tag.stamp {
    @log_blocks[log].supersede(@log_blocks[log].append(sector))
  } else {
    _ = @map_to_log(log, sector)
    @note_write(sector, [], not has_rival)
  }
}

// Carries on moving a block to the new home that's standing in as the spare. If that was a log, the
// log is empty already. A cut leaves the same move for the next mount, with fewer copies to make.
fn Layout.finish_move<blocks, pages, logs>(edit self, found: Survey<pages>) -> Report {
  block = on_card<blocks>(found.first.block)
  old_home = @logical_blocks[block].home

  // An ordered log may have sectors that are past the end of those at home.
  @logical_blocks[block].extent = max(@logical_blocks[block].extent, found.extent)
  copies = @move_block(block, @spare, found.extent)
  @logical_blocks[block].written = found.count + copies
  @spare = old_home
  Report { merge: found.interrupted_merge(), copies, erasures: 1 }
}
