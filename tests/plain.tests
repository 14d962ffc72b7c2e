// A slow, plain version of the mapping, written from SPEC.md and NOTES.md. It has no chip, and
// keeps no counts or flags: it works out each answer from a list of the writes in each log.

import ../hybridflash { Cleanup, Report }

type Page { sector: Int, is_latest: Bool = true }

pub type Plain { pages: Int, logs: List<List<Page>>, written: Set<Int> = Set() }

pub fn Plain.new(pages: Int, logs: Size) -> Plain { Plain { pages, logs: List.filled(logs, []) } }

pub fn Plain.write(edit self, sector: Int) -> Report {
  block = sector / @pages
  position = sector % @pages
  fits_at_home = not @sectors_of(block)[position..].any(later => @written.has(later))
  own_log = @logs.find_where(log => @ordered_block(log) == block and position <= log.size)
  if own_log is none and fits_at_home {
    @written.add(sector)
    return Report {}
  }

  var report = Report {}
  chosen = own_log else @other_log(sector) else {
    cheapest = @cheapest_log()
    report = @merge(cheapest)
    cheapest
  }

  @supersede(other => other == sector)
  @logs[chosen].push(Page { sector })
  @written.add(sector)
  if @report_for(@logs[chosen]).merge == :promoted { @merge(chosen) } else { report }
}

pub fn Plain.clean_up(edit self, limit: Int) -> Cleanup {
  var total = Cleanup {}
  while @can_afford_a_merge(limit - total.copies) {
    report = @merge(@cheapest_log())
    total.emptied += 1
    total.copies += report.copies
    total.erasures += report.erasures
  }

  Cleanup { ..total, still_in_use: @logs.count(log => not log.is_empty()) }
}

// A write that's cut after some changes, and the mount after it. Returns the mount's report.
pub fn Plain.cut_write(edit self, sector: Int, changes: Int) -> Report {
  if changes == 0 { return Report {} }

  var uncut = copy self
  report = uncut.write(sector)
  is_whole = changes > report.copies + report.erasures

  // A write programs its page before a promotion, and after any other merge.
  if is_whole or report.merge == :promoted {
    self = uncut
    return if is_whole { Report {} } else { report }
  }

  @cut_merge(changes)
}

// A cleanup that's cut after some changes, and the mount after it. Returns the mount's report.
pub fn Plain.cut_clean_up(edit self, limit: Int, changes: Int) -> Report {
  var copies_left = limit, changes_left = changes
  while changes_left > 0 and @can_afford_a_merge(copies_left) {
    report = @report_for(@logs[@cheapest_log()])
    if changes_left < report.copies + report.erasures { return @cut_merge(changes_left) }

    _ = @merge(@cheapest_log())
    copies_left -= report.copies
    changes_left -= report.copies + report.erasures
  }

  Report {}
}

// A merge of the cheapest log that's cut after at least one change. Returns the mount's report.
fn Plain.cut_merge(edit self, changes: Int) -> Report {
  report = @report_for(@logs[@cheapest_log()])
  if changes == report.copies + report.erasures or report.merge == :completed {
    _ = @merge(@cheapest_log())
    return left_of(report, changes)
  }

  // Each block is copied, and then its old home is erased. One that's been started is finished.
  var left = changes
  pages = @pages
  for block in @blocks_in(@logs[@cheapest_log()]) {
    copies = @sectors_of(block).count(other => @written.has(other))
    @supersede(other => other / pages == block)
    if left <= copies + 1 {
      return left_of(Report { merge: :gathered, copies, erasures: 1 }, left)
    }

    left -= copies + 1
  }

  panic("the cut came before the log was erased")
}

// What's left of some work after its first changes.
fn left_of(work: Report, changes: Int) -> Report {
  if changes > work.copies { Report {} } else { Report { ..work, copies: work.copies - changes } }
}

fn Plain.can_afford_a_merge(self, copies: Int) -> Bool {
  @logs.any(log => not log.is_empty() and @report_for(log).copies <= copies)
}

fn Plain.cheapest_log(self) -> Size {
  @logs.find_min_by(log => (log.is_empty(), @report_for(log).copies)) else panic("there's a log")
}

fn Plain.other_log(self, sector: Int) -> Size? {
  empty = @logs.find_where(log => log.is_empty())
  open = @logs.find_where(log => 0 < log.size < @pages and @ordered_block(log) is none)
  is_logged = @logs.any(log => log.has(Page { sector }))
  just_begun = @logs.find_where(log => log.size == 1)
  if sector % @pages != 0 { return open else empty }
  if is_logged { empty else open else just_begun } else { empty }
}

fn Plain.sectors_of(self, block: Int) -> List<Int> {
  List.filled_by(@pages, position => block * @pages + position)
}

fn Plain.ordered_block(self, log: [Page]) -> Int? {
  block = (try log.first()).sector / @pages
  is_ordered = log.map(page => page.sector) == @sectors_of(block)[..log.size]
  if is_ordered { block } else { none }
}

fn Plain.blocks_in(self, log: [Page]) -> Set<Int> {
  Set.of(log.filter(page => page.is_latest).map(page => page.sector / @pages))
}

fn Plain.report_for(self, log: [Page]) -> Report {
  blocks = @blocks_in(log)
  to_move =
    blocks.keys().flat_map(block => @sectors_of(block)).filter(sector => @written.has(sector))
  if @ordered_block(log) is none {
    return Report { merge: :gathered, copies: to_move.size, erasures: blocks.size + 1 }
  }

  copies = to_move.count(sector => not log.has(Page { sector }))
  Report { merge: if log.size == @pages { :promoted } else { :completed }, copies, erasures: 1 }
}

fn Plain.merge(edit self, chosen: Size) -> Report {
  report = @report_for(@logs[chosen])
  blocks = @blocks_in(@logs[chosen])
  pages = @pages
  @supersede(sector => blocks.has(sector / pages))
  @logs[chosen].clear()
  report
}

fn Plain.supersede(edit self, is_stale: fn(Int) -> Bool) {
  for edit log in @logs {
    for edit page in log {
      if is_stale(page.sector) { page.is_latest = false }
    }
  }
}
