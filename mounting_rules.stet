// What's true of a layout while it's being mounted. Nothing here runs.

part of layout

// Whether the blocks that have been given a role are all different, and hold what the tables say.
// Blank logical blocks and empty logs have no homes yet.
spec fn Layout.agrees_with<blocks, pages, logs>(
  self,
  findings: Findings<blocks, pages, logs>,
) -> Bool {
  @agrees_while_filling(findings, filled_blocks: 0, filled_logs: 0)
}

// The same, once the first `filled_blocks` logical blocks and `filled_logs` logs all have homes.
spec fn Layout.agrees_while_filling<blocks, pages, logs>(
  self,
  findings: Findings<blocks, pages, logs>,
  filled_blocks: Int,
  filled_logs: Int,
) -> Bool {
  opaque

  (every block in 0..blocks {
    logical = @logical_blocks[block]
    logical.written == count_written(@latest[block])
      and every page in Int(logical.extent)..pages { @latest[block][page] is none }
  })
    and (every block in 0..blocks {
      home = @logical_blocks[block].home
      if @has_home(block, filled_blocks) {
        findings.has_taken(home)
          and (findings.unfinished is none or home != @spare)
          and (every other in 0..blocks {
            other == block
              or not @has_home(other, filled_blocks)
              or @logical_blocks[other].home != home
          })
          and (every log in 0..logs {
            not findings.has_log(log, filled_logs) or @log_blocks[log].home != home
          })
          and every page in 0..pages { @chip.at(home, page) == @latest[block][page] }
      }
    })
    and (every log in 0..logs { @log_blocks[log].is_empty() })
    and (every log in 0..logs {
      home = @log_blocks[log].home
      if findings.has_log(log, filled_logs) {
        findings.has_taken(home)
          and (findings.unfinished is none or home != @spare)
          and every other in 0..logs {
            other == log
              or not findings.has_log(other, filled_logs)
              or @log_blocks[other].home != home
          }
      }
    })
    and if findings.unfinished is some(found) {
      findings.has_taken(@spare) and found.describes(@chip, @spare)
    }
}

spec fn Layout.has_home<blocks, pages, logs>(self, block: Size, filled: Int) -> Bool {
  require block < blocks

  block < filled or @logical_blocks[block].extent > 0
}

spec fn Findings.has_log<blocks, pages, logs>(self, log: Size, filled: Int) -> Bool {
  require log < logs

  log < filled or @logs_found.has(log)
}

spec fn Findings.has_taken<blocks, pages, logs>(self, home: u16) -> Bool {
  home <= blocks + logs and @taken.has(home)
}

// Whether one more block of the chip has a role than before, and no other has changed.
spec fn Findings.has_only_taken<blocks, pages, logs>(
  self,
  home: Int,
  before: Findings<blocks, pages, logs>,
) -> Bool {
  every block in 0..blocks + logs + 1 {
    @taken.has(block) == (block == home or before.taken.has(block))
  }
}

// Whether each block of the chip before `end` has a role or is erased, and no later one has a role.
spec fn Layout.has_searched<blocks, pages, logs>(
  self,
  findings: Findings<blocks, pages, logs>,
  end: Int,
) -> Bool {
  every block in 0..blocks + logs + 1 {
    if block < end {
      findings.taken.has(block) or @chip.is_erased_from(block, 0)
    } else {
      not findings.taken.has(block)
    }
  }
}

// Whether the spare has the pages of an unfinished move, or is erased if there's none.
spec fn Layout.spare_has<blocks, pages, logs>(
  self,
  unfinished: Survey<blocks, pages, logs>?,
) -> Bool {
  if unfinished is some(found) {
    found.describes(@chip, @spare)
  } else {
    @chip.is_erased_from(@spare, 0)
  }
}

// Whether the logs before `end` have their tables, and the rest are still empty.
spec fn Layout.has_replayed<blocks, pages, logs>(self, end: Int) -> Bool {
  every log in 0..logs {
    log_block = @log_blocks[log]
    if log < end {
      @chip.is_erased_from(log_block.home, log_block.size) and not log_block.can_be_promoted()
    } else {
      log_block.is_empty()
    }
  }
}

// Whether one log has one more page than before, and the others have at most lost a sector to it.
spec fn Layout.has_one_more_page<blocks, pages, logs>(
  self,
  log: Size,
  before: Layout<blocks, pages, logs>,
) -> Bool {
  require log < logs

  @spare == before.spare
    and @chip.has_same_pages(before.chip)
    and @log_blocks[log].home == before.log_blocks[log].home
    and @log_blocks[log].size == before.log_blocks[log].size + 1
    and every other in 0..logs {
      other == log or @log_blocks[other].has_only_lost(before.log_blocks[other])
    }
}

// What a block's sectors hold once its new home has been finished: the pages that were found there,
// and after those, the latest writes from elsewhere.
spec fn finished<blocks, pages, logs>(
  found: Survey<blocks, pages, logs>,
  latest: [Contents; pages],
) -> [Contents; pages] {
  opaque

  claim every page in 0..pages {
    result[page] == if page < found.extent { found.contents[page] } else { latest[page] }
  }

  claim count_written(result) == found.count + count_written(latest[found.extent..])

  prove count_written(found.contents[found.extent..]) == 0
  prove count_written(found.contents[..found.extent]) == found.count

  found.contents[..found.extent] + latest[found.extent..]
}

// How many blocks have been found that are in use and aren't a logical block's home: the logs, and
// any unfinished move. Only those make a mount read a block twice.
spec fn Findings.non_home_count<blocks, pages, logs>(self) -> Int {
  claim 0 <= result <= logs + 1

  count_logs(@logs_found) + Int(@unfinished is not none)
}

spec fn count_logs<logs>(set: BlockSet<logs>) -> Int {
  opaque

  claim 0 <= result <= logs

  range_list(0, logs).sum(log => Int(set.has(log)))
}

proof fn one_more_log<logs>(before: BlockSet<logs>, after: BlockSet<logs>, added: Size) {
  require added < logs, not before.has(added)
  require every log in 0..logs { after.has(log) == (log == added or before.has(log)) }
  claim count_logs(after) == count_logs(before) + 1

  sum_differs_at(
    range_list(0, logs),
    added,
    log => Int(before.has(log)),
    log => Int(after.has(log)),
  )
}
