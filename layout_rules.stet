// What's true of a layout between its steps. Nothing here runs.

part of layout

pub spec fn Layout.is_valid<blocks, pages, logs>(self) -> Bool {
  opaque

  @is_consistent() and @logs_are_erased_ahead() and @chip.is_erased_from(@spare, 0)
}

// All that's true of it while a mount fills in the logs. They and the spare may then have pages
// that the tables don't know of yet.
pub spec fn Layout.is_consistent<blocks, pages, logs>(self) -> Bool {
  opaque

  @tables_know_the_logs()
    and @has_no_sector_twice()
    and @has_distinct_homes()
    and @homes_are_erased_ahead()
    and @keeps_latest()
    and @counts_are_right()
}

// The logs have only sectors of the card, which the other tables know of.
spec fn Layout.tables_know_the_logs<blocks, pages, logs>(self) -> Bool {
  every log in 0..logs {
    every page in 0..pages {
      if @log_blocks[log].sector_at(page) is some(sector) {
        sector < blocks * pages
          and @logged.has(sector / pages)
          and sector % pages < @logical_blocks[sector / pages].extent
      }
    }
  }
}

spec fn Layout.has_no_sector_twice<blocks, pages, logs>(self) -> Bool {
  every log in 0..logs {
    every page in 0..pages {
      every other_log in 0..logs {
        every other_page in 0..pages {
          if @log_blocks[log].sector_at(page) is some(sector)
              and @log_blocks[other_log].sector_at(other_page) == sector {
            log == other_log and page == other_page
          }
        }
      }
    }
  }
}

// The logical blocks, the logs and the spare each have a block of the chip to themselves.
spec fn Layout.has_distinct_homes<blocks, pages, logs>(self) -> Bool {
  (every block in 0..blocks {
    home = @logical_blocks[block].home
    home <= blocks + logs
      and home != @spare
      and (every other in 0..blocks { other == block or @logical_blocks[other].home != home })
      and (every log in 0..logs { @log_blocks[log].home != home })
  })
    and (every log in 0..logs {
      home = @log_blocks[log].home
      home <= blocks + logs
        and home != @spare
        and (every other in 0..logs { other == log or @log_blocks[other].home != home })
    })
    and @spare <= blocks + logs
}

// Each page that the tables take to be free is erased.
spec fn Layout.homes_are_erased_ahead<blocks, pages, logs>(self) -> Bool {
  every block in 0..blocks {
    @chip.is_erased_from(@logical_blocks[block].home, @logical_blocks[block].extent)
  }
}

spec fn Layout.logs_are_erased_ahead<blocks, pages, logs>(self) -> Bool {
  every log in 0..logs {
    @chip.is_erased_from(@log_blocks[log].home, @log_blocks[log].size)
  }
}

// Each sector's latest write is in the log page that's mapped to it, or at home if there's none.
spec fn Layout.keeps_latest<blocks, pages, logs>(self) -> Bool {
  if @chip.is_truthful { @logs_have_latest() and @homes_have_the_rest() }
}

spec fn Layout.logs_have_latest<blocks, pages, logs>(self) -> Bool {
  every log in 0..logs {
    every page in 0..pages {
      if @log_blocks[log].sector_at(page) is some(sector) {
        @latest_write(sector) is not none
          and @chip.at(@log_blocks[log].home, page) == @latest_write(sector)
      }
    }
  }
}

spec fn Layout.homes_have_the_rest<blocks, pages, logs>(self) -> Bool {
  every block in 0..blocks {
    every position in 0..pages {
      @chip.at(@logical_blocks[block].home, position) == @latest[block][position]
        or @is_in_a_log(block * pages + position)
    }
  }
}

pub spec fn Layout.is_in_a_log<blocks, pages, logs>(self, sector: Int) -> Bool {
  opaque

  any log in 0..logs {
    any page in 0..pages { @log_blocks[log].sector_at(page) == sector }
  }
}

spec fn Layout.counts_are_right<blocks, pages, logs>(self) -> Bool {
  if @chip.is_truthful {
    every block in 0..blocks {
      @logical_blocks[block].written == count_written(@latest[block])
    }
  }
}

// The copies that merging a log takes, going by what's been written and not by the layout's counts.
// An ordered log needs the rest of its block. A shared one needs the whole of each block that it
// has a sector of. Sectors that were never written are left out. This is the check on
// `compute_copies_to_merge` and on each merge, so it mustn't share their logic.
pub spec fn Layout.copies_to_merge<blocks, pages, logs>(self, log: Size) -> Int {
  opaque

  require log < logs
  claim result >= 0

  log_block = @log_blocks[log]
  if log_block.ordered_block() is some(block) and block < blocks {
    count_written(@latest[block][log_block.size..])
  } else {
    copies_to_gather(@latest, log_block, pages)
  }
}

// How many sectors have been written in the blocks that a log has in its pages before `end`.
spec fn copies_to_gather<blocks, pages>(
  latest: [[Contents; pages]; blocks],
  log_block: LogBlock<pages>,
  end: Int,
) -> Int {
  opaque

  claim result >= 0

  range_list(0, blocks).sum(block => if log_block.has_block_before(block, end) {
    count_written(latest[block])
  } else {
    0
  })
}

pub spec fn Layout.logs_in_use<blocks, pages, logs>(self) -> Int {
  @log_blocks.count(log => not log.is_empty())
}

// What was last written to a sector, or none if nothing has been.
pub spec fn Layout.latest_write<blocks, pages, logs>(self, sector: Int) -> Contents {
  if 0 <= sector < blocks * pages { @latest[sector / pages][sector % pages] } else { none }
}

// Whether one sector has been written since, and no other.
pub spec fn Layout.has_one_more_write<blocks, pages, logs>(
  self,
  sector: Int,
  contents: [u8],
  before: Layout<blocks, pages, logs>,
) -> Bool {
  (before.chip.is_truthful or not @chip.is_truthful) and every other in 0..blocks * pages {
    @latest_write(other) == if other == sector { contents } else { before.latest_write(other) }
  }
}

// What `has_one_more_write` says of the sectors, but by block and position. Proofs about homes need
// it in this form.
spec fn Layout.has_noted<blocks, pages, logs>(
  self,
  sector: Int,
  contents: [u8],
  before: Layout<blocks, pages, logs>,
) -> Bool {
  every block in 0..blocks {
    every position in 0..pages {
      @latest[block][position]
        == if block * pages + position == sector {
          contents
        } else {
          before.latest[block][position]
        }
    }
  }
}

// Whether a log's next page has been mapped to a sector, in place of any page that had it before.
spec fn Layout.has_mapped<blocks, pages, logs>(
  self,
  log: Int,
  sector: Size,
  before: Layout<blocks, pages, logs>,
) -> Bool {
  every other in 0..logs {
    every page in 0..pages {
      held = before.log_blocks[other].sector_at(page)
      @log_blocks[other].sector_at(page)
        == if other == log and page == before.log_blocks[other].size {
          sector
        } else if held == sector {
          none
        } else {
          held
        }
    }
  }
}

// Whether the logs are as they were before, but for the sectors of one block.
spec fn Layout.has_given_up<blocks, pages, logs>(
  self,
  block: Int,
  before: Layout<blocks, pages, logs>,
) -> Bool {
  every log in 0..logs { @log_blocks[log].has_given_up(block, before.log_blocks[log]) }
}

// Whether one log is now empty, and the others have only lost sectors of the blocks that it had.
pub spec fn Layout.has_emptied<blocks, pages, logs>(
  self,
  log: Size,
  before: Layout<blocks, pages, logs>,
) -> Bool {
  require log < logs

  @log_blocks[log].is_empty() and @has_spared_the_rest(log, before)
}

spec fn Layout.has_spared_the_rest<blocks, pages, logs>(
  self,
  log: Size,
  before: Layout<blocks, pages, logs>,
) -> Bool {
  require log < logs

  every other in 0..logs {
    other == log
      or (@log_blocks[other].has_only_lost(before.log_blocks[other])
        and if before.log_blocks[other].ordered_block() is some(block) {
          before.log_blocks[log].has_block_before(block, pages)
            or @log_blocks[other].ordered_block() == block
        })
  }
}

// Whether one log has taken a sector, and only a log that had it before has lost its order.
pub spec fn Layout.has_appended<blocks, pages, logs>(
  self,
  log: Size,
  sector: Int,
  before: Layout<blocks, pages, logs>,
) -> Bool {
  require log < logs

  was = before.log_blocks[log]
  @log_blocks[log].size == was.size + 1
    and @log_blocks[log].sector_at(was.size) == sector
    and (if was.is_continued_by(sector) { @log_blocks[log].ordered_block() == sector / pages })
    and every other in 0..logs {
      other == log
        or (@log_blocks[other].has_only_lost(before.log_blocks[other])
          and if before.log_blocks[other].ordered_block() is some(block) {
            (block == sector / pages and sector % pages < before.log_blocks[other].size)
              or @log_blocks[other].ordered_block() == block
          })
    }
}

// Whether each sector has the same latest write as before. Most claims only hold while the chip is
// truthful, so this also says that if it's truthful now, it was then. A caller can then go on using
// what it knew before.
pub spec fn Layout.has_same_writes<blocks, pages, logs>(
  self,
  before: Layout<blocks, pages, logs>,
) -> Bool {
  @latest == before.latest and (before.chip.is_truthful or not @chip.is_truthful)
}

spec fn Layout.has_same_homes<blocks, pages, logs>(
  self,
  before: Layout<blocks, pages, logs>,
) -> Bool {
  (every block in 0..blocks {
    @logical_blocks[block].home == before.logical_blocks[block].home
  }) and every log in 0..logs { @log_blocks[log].home == before.log_blocks[log].home }
}

// Whether a page of a log has a sector.
spec fn Layout.has_at<blocks, pages, logs>(self, at: LogPage, sector: Int) -> Bool {
  at.page < pages and any log in 0..logs {
    @log_blocks[log].home == at.home and @log_blocks[log].sector_at(at.page) == sector
  }
}

// Whether `newer` has a log page for each sector of a block that's in a log, and for no other.
spec fn Layout.lists_block<blocks, pages, logs>(
  self,
  block: Int,
  newer: [LogPage?; pages],
) -> Bool {
  (every position in 0..pages {
    if newer[position] is some(at) { @has_at(at, block * pages + position) }
  })
    and every log in 0..logs {
      every page in 0..pages {
        if @log_blocks[log].sector_at(page) is some(sector) and sector / pages == block {
          newer[sector % pages] is not none
        }
      }
    }
}

// What the newest copy of a sector holds: its log page if it has one, or else its page at home.
spec fn newest<chip_blocks, pages>(
  chip: Chip<chip_blocks, pages>,
  newer: LogPage?,
  home: u16,
  page: Int,
) -> Contents {
  if newer is some(at) { chip.at(at.home, at.page) } else { chip.at(home, page) }
}

// Whether a block of the chip is erased after its first pages, and has nothing else that's needed.
spec fn Layout.can_be_home<blocks, pages, logs>(self, block: Size, home: u16, size: Size) -> Bool {
  require block < blocks, size <= pages

  home <= blocks + logs
    and @chip.is_erased_from(home, size)
    and (every other in 0..blocks { @logical_blocks[other].home != home })
    and (every log in 0..logs {
      if @log_blocks[log].home == home { @log_blocks[log].ordered_block() == block }
    })
}

// Whether a block of the chip has the latest writes of a logical block's sectors in `first..end`.
spec fn Layout.has_sectors<blocks, pages, logs>(
  self,
  home: u16,
  block: Size,
  first: Size,
  end: Size,
) -> Bool {
  require block < blocks, end <= pages

  every page in first..end { @chip.at(home, page) == @latest[block][page] }
}

// Whether each sector's latest write is where the tables say, apart from those of one block.
spec fn Layout.keeps_latest_outside<blocks, pages, logs>(self, moved: Int) -> Bool {
  @logs_have_latest() and every block in 0..blocks {
    every position in 0..pages {
      block == moved
        or @chip.at(@logical_blocks[block].home, position) == @latest[block][position]
        or @is_in_a_log(block * pages + position)
    }
  }
}

// Each sector that was in a log still is, after a step that maps no page and supersedes none. The
// prover has to be told, since `is_in_a_log` is opaque.
proof fn all_stay_in_logs<blocks, pages, logs>(
  before: Layout<blocks, pages, logs>,
  after: Layout<blocks, pages, logs>,
) {
  require every log in 0..logs {
    every page in 0..pages {
      after.log_blocks[log].sector_at(page) == before.log_blocks[log].sector_at(page)
    }
  }

  claim every block in 0..blocks {
    every position in 0..pages {
      if before.is_in_a_log(block * pages + position) {
        after.is_in_a_log(block * pages + position)
      }
    }
  }
}

// When a block moves, each sector of another block that was in a log still is.
proof fn others_stay_in_logs<blocks, pages, logs>(
  before: Layout<blocks, pages, logs>,
  after: Layout<blocks, pages, logs>,
  moved: Size,
) {
  require every log in 0..logs {
    every page in 0..pages {
      after.log_blocks[log].sector_at(page) == before.log_blocks[log].kept_at(page, moved)
    }
  }

  claim every block in 0..blocks {
    every position in 0..pages {
      if block != moved and before.is_in_a_log(block * pages + position) {
        after.is_in_a_log(block * pages + position)
      }
    }
  }
}

proof fn joins_a_log<blocks, pages, logs>(
  before: Layout<blocks, pages, logs>,
  after: Layout<blocks, pages, logs>,
  log: Size,
  sector: Size,
) {
  require log < logs, not before.log_blocks[log].is_full(), after.has_mapped(log, sector, before)
  claim every block in 0..blocks {
    every position in 0..pages {
      other = block * pages + position
      if other == sector or before.is_in_a_log(other) { after.is_in_a_log(other) }
    }
  }

  prove after.log_blocks[log].sector_at(before.log_blocks[log].size) == sector
}

// No write is lost when a sector's new contents are in a log's next page, and the tables say so.
// That page may have just been programmed, or a mount may have found it.
proof fn log_write_keeps_latest<blocks, pages, logs>(
  before: Layout<blocks, pages, logs>,
  after: Layout<blocks, pages, logs>,
  log: Size,
  sector: Size,
  contents: [u8],
) {
  require log < logs, sector < blocks * pages

  spec was = before.log_blocks[log]

  require before.is_consistent(), not was.is_full(), after.has_same_homes(before)
  require after.has_mapped(log, sector, before), after.has_one_more_write(sector, contents, before)
  require after.has_noted(sector, contents, before), after.chip.at(was.home, was.size) == contents
  require after.chip.has_only_changed(was.home, was.size, was.size + 1, before.chip)

  claim after.keeps_latest()

  joins_a_log(before, after, log, sector)
  prove if after.chip.is_truthful { after.logs_have_latest() }

  // No home has changed, and the one sector whose latest write has is now in a log.
  prove if after.chip.is_truthful { after.homes_have_the_rest() }
}

proof fn newest_is_latest<blocks, pages, logs>(
  layout: Layout<blocks, pages, logs>,
  block: Size,
  newer: [LogPage?; pages],
) {
  require block < blocks, layout.keeps_latest(), layout.lists_block(block, newer)
  claim if layout.chip.is_truthful {
    every page in 0..pages {
      newest(layout.chip, newer[page], layout.logical_blocks[block].home, page)
        == layout.latest[block][page]
    }
  }

  claim if layout.chip.is_truthful {
    every page in 0..pages {
      if newer[page] is some(at) { layout.chip.at(at.home, at.page) is not none }
    }
  }
}

proof fn gathering_starts_at_zero<blocks, pages>(
  latest: [[Contents; pages]; blocks],
  log_block: LogBlock<pages>,
) {
  claim copies_to_gather(latest, log_block, 0) == 0
}

// A page adds its block's sectors, unless an earlier page is of the same block.
proof fn gathering_one_more_page<blocks, pages>(
  latest: [[Contents; pages]; blocks],
  log_block: LogBlock<pages>,
  page: Size,
) {
  require blocks >= 1,
    page < pages,
    if log_block.sector_at(page) is some(sector) { sector < blocks * pages }
  claim copies_to_gather(latest, log_block, page + 1) - copies_to_gather(latest, log_block, page)
    == if log_block.sector_at(page) is some(sector)
        and not log_block.has_block_before(sector / pages, page) {
          count_written(latest[sector / pages])
        } else {
          0
        }

  sum_differs_at(
    range_list(0, blocks),
    (log_block.sector_at(page) else 0) / pages,
    block => if log_block.has_block_before(block, page) { count_written(latest[block]) } else { 0 },
    block => if log_block.has_block_before(block, page + 1) {
      count_written(latest[block])
    } else {
      0
    },
  )
}

// An ordered log's sectors have all been written.
proof fn rest_of_block<blocks, pages, logs>(
  layout: Layout<blocks, pages, logs>,
  log: Size,
  block: Size,
) {
  require log < logs, layout.is_valid(), layout.log_blocks[log].ordered_block() == block
  claim block < blocks and layout.log_blocks[log].size <= layout.logical_blocks[block].extent
  claim if layout.chip.is_truthful {
    layout.copies_to_merge(log) == count_written(layout.latest[block]) - layout.log_blocks[log].size
  }

  size = Int(layout.log_blocks[log].size)
  prove layout.log_blocks[log].sector_at(size - 1) == block * pages + size - 1

  // Blocks of many pages need these steps.
  if layout.chip.is_truthful {
    prove every page in 0..size { layout.latest[block][page] is not none } by {
      prove layout.log_blocks[log].sector_at(page) == block * pages + page
    }

    prove count_written(layout.latest[block][..size]) == size
    prove count_written(layout.latest[block]) == size + count_written(layout.latest[block][size..])
  }
}

proof fn nothing_past_extent<blocks, pages, logs>(
  layout: Layout<blocks, pages, logs>,
  block: Size,
  first: Size,
) {
  require block < blocks, layout.is_consistent(), first <= layout.logical_blocks[block].extent

  spec extent = Int(layout.logical_blocks[block].extent)
  spec sectors = layout.latest[block]
  claim if layout.chip.is_truthful {
    every page in extent..pages { sectors[page] is none }
  }

  claim if layout.chip.is_truthful {
    count_written(sectors[first..]) == count_written(sectors[first..extent])
  }

  // Blocks of many pages need these steps.
  if layout.chip.is_truthful {
    prove every page in extent..pages { not layout.is_in_a_log(block * pages + page) }
    prove every page in extent..pages { sectors[page] is none }
    prove count_written(sectors[extent..]) == 0
  }
}

pub proof fn one_log_fewer<blocks, pages, logs>(
  before: Layout<blocks, pages, logs>,
  after: Layout<blocks, pages, logs>,
  log: Size,
) {
  require log < logs, not before.log_blocks[log].is_empty(), after.has_emptied(log, before)
  claim after.logs_in_use() == before.logs_in_use() - 1
}

// Two logs can't both have a block's first sector.
pub proof fn one_ordered_log_each<blocks, pages, logs>(layout: Layout<blocks, pages, logs>) {
  require layout.is_valid()
  claim every log in 0..logs {
    if layout.log_blocks[log].ordered_block() is some(block) {
      block < blocks and layout.logged.has(block) and every other in 0..logs {
        other == log or layout.log_blocks[other].ordered_block() != block
      }
    }
  }
}

// Merging the cheapest log in use moves no block that has an ordered log elsewhere.
pub proof fn cheapest_spoils_no_order<blocks, pages, logs>(
  layout: Layout<blocks, pages, logs>,
  cheapest: Size,
) {
  require layout.is_valid(), cheapest < logs
  require every log in 0..logs {
    if layout.chip.is_truthful and not layout.log_blocks[log].is_empty() {
      layout.copies_to_merge(cheapest) <= layout.copies_to_merge(log)
    }
  }

  claim every ordered in 0..logs {
    if layout.chip.is_truthful
        and ordered != cheapest
        and layout.log_blocks[ordered].ordered_block() is some(block) {
      not layout.log_blocks[cheapest].has_block_before(block, pages)
    }
  } by {
    completing_is_cheaper(layout, ordered, cheapest)
  }
}

// Completing a block's ordered log is cheaper than any other merge that would move that block.
proof fn completing_is_cheaper<blocks, pages, logs>(
  layout: Layout<blocks, pages, logs>,
  ordered: Size,
  other: Size,
) {
  require layout.is_valid(), layout.chip.is_truthful, ordered < logs, other < logs
  claim if ordered != other
      and layout.log_blocks[ordered].ordered_block() is some(block)
      and layout.log_blocks[other].has_block_before(block, pages) {
    layout.copies_to_merge(ordered) < layout.copies_to_merge(other)
  }

  if ordered != other
      and layout.log_blocks[ordered].ordered_block() is some(block)
      and layout.log_blocks[other].has_block_before(block, pages) {
    rest_of_block(layout, ordered, block)

    // A block has only one ordered log, so the other would be gathered.
    prove layout.log_blocks[other].ordered_block() is none
    gathering_copies_each_block(layout.latest, layout.log_blocks[other], block)
  }
}

proof fn gathering_copies_each_block<blocks, pages>(
  latest: [[Contents; pages]; blocks],
  log_block: LogBlock<pages>,
  block: Size,
) {
  require block < blocks, log_block.has_block_before(block, pages)
  claim copies_to_gather(latest, log_block, pages) >= count_written(latest[block])

  prove range_list(0, blocks)[block] == block
}
