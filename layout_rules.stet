// What's true of a layout between its steps. Nothing here runs.

part of layout

pub spec fn Layout.is_valid<blocks, pages, logs>(self) -> Bool {
  opaque

  @tables_know_the_logs()
    and @has_no_sector_twice()
    and @has_distinct_homes()
    and @is_erased_ahead()
}

// The logs have only sectors of the card, which the other tables know of.
spec fn Layout.tables_know_the_logs<blocks, pages, logs>(self) -> Bool {
  every log in 0..logs {
    every page in 0..pages {
      if @log_blocks[log].sector_at(page) is some(sector) {
        sector < blocks * pages
          and @logged.has(sector / pages)
          and sector % pages < @logical_blocks[sector / pages].extent
      }
    }
  }
}

spec fn Layout.has_no_sector_twice<blocks, pages, logs>(self) -> Bool {
  every log in 0..logs {
    every page in 0..pages {
      every other_log in 0..logs {
        every other_page in 0..pages {
          if @log_blocks[log].sector_at(page) is some(sector)
              and @log_blocks[other_log].sector_at(other_page) == sector {
            log == other_log and page == other_page
          }
        }
      }
    }
  }
}

// The logical blocks, the logs and the spare each have a block of the chip to themselves.
spec fn Layout.has_distinct_homes<blocks, pages, logs>(self) -> Bool {
  (every block in 0..blocks {
    home = @logical_blocks[block].home
    home <= blocks + logs
      and home != @spare
      and (every other in 0..blocks { other == block or @logical_blocks[other].home != home })
      and (every log in 0..logs { @log_blocks[log].home != home })
  })
    and (every log in 0..logs {
      home = @log_blocks[log].home
      home <= blocks + logs
        and home != @spare
        and (every other in 0..logs { other == log or @log_blocks[other].home != home })
    })
    and @spare <= blocks + logs
}

// Each page that the tables take to be free is erased.
spec fn Layout.is_erased_ahead<blocks, pages, logs>(self) -> Bool {
  (every block in 0..blocks {
    @chip.is_erased_from(@logical_blocks[block].home, @logical_blocks[block].extent)
  })
    and (every log in 0..logs {
      @chip.is_erased_from(@log_blocks[log].home, @log_blocks[log].size)
    })
    and @chip.is_erased_from(@spare, 0)
}

// Whether the logs are as they were before, but for the sectors of one block.
spec fn Layout.has_given_up<blocks, pages, logs>(
  self,
  block: Int,
  before: Layout<blocks, pages, logs>,
) -> Bool {
  every log in 0..logs { @log_blocks[log].has_given_up(block, before.log_blocks[log]) }
}

// Whether one log is now empty, and the others have only lost sectors.
pub spec fn Layout.has_emptied<blocks, pages, logs>(
  self,
  log: Size,
  before: Layout<blocks, pages, logs>,
) -> Bool {
  require log < logs

  @log_blocks[log].is_empty() and every other in 0..logs {
    other == log or @log_blocks[other].has_only_lost(before.log_blocks[other])
  }
}

// Whether a page of a log has a sector.
spec fn Layout.has_at<blocks, pages, logs>(self, at: LogPage, sector: Int) -> Bool {
  at.page < pages and any log in 0..logs {
    @log_blocks[log].home == at.home and @log_blocks[log].sector_at(at.page) == sector
  }
}
