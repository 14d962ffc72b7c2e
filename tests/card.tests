// A mapping on a simulated chip, for tests. Each write stores a number that no other write does.

import ../flash { Flash, Geometry }
import ../hybridflash { Cleanup, Mapping, Report }
import ../simulated { SimulatedFlash, Work }

pub const sector_size = 4

// What a sector holds if it has never been written.
pub const erased: u32 = 0xffff_ffff

pub const promoted = Report { merge: :promoted, copies: 0, erasures: 1 }

pub fn completed(copies: Int) -> Report { Report { merge: :completed, copies, erasures: 1 } }

pub fn gathered(copies: Int, erasures: Int) -> Report {
  Report { merge: :gathered, copies, erasures }
}

pub fn blank_chip(blocks: Size, pages: Size, page_size: Size = sector_size) -> SimulatedFlash {
  SimulatedFlash(Geometry { blocks, pages_per_block: pages, page_size })
}

pub type Card<blocks, pages, logs> {
  pub chip: SimulatedFlash,
  pub mapping: Mapping<blocks, pages, logs>,
  pub readonly latest: List<u32>,        // What each sector should hold.
  pub readonly history: List<Int> = [],  // The sector of each write, by the number that it stored.
}

pub fn Card.new<blocks, pages, logs>() -> Card<blocks, pages, logs> {
  var chip = blank_chip(blocks + logs + 1, pages)
  mapping = with Flash = edit chip { Mapping<blocks, pages, logs>.format() }
  Card { chip, mapping, latest: List.filled(blocks * pages, erased) }
}

pub fn full_card() -> Card<4, 4, 2> {
  var card = Card<4, 4, 2>.new()
  card.fill()
  card
}

fn Card.work_since<blocks, pages, logs>(self, before: Work) -> Work {
  Work {
    programs: @chip.work.programs - before.programs,
    copies: @chip.work.copies - before.copies,
    erasures: @chip.work.erasures - before.erasures,
  }
}

// Restores the power and mounts the card, and expects the report to match the chip's work.
pub fn Card.mount<blocks, pages, logs>(edit self) -> Report {
  @chip.restore_power()
  before = @chip.work
  var repair = Report { copies: -1 }
  @mapping = with Flash = edit @chip { Mapping<blocks, pages, logs>.mount(edit repair) }
  expect repair.copies < pages and repair.erasures <= 1
  expect @work_since(before) == Work { copies: repair.copies, erasures: repair.erasures }
  repair
}

// Mounts a card that stopped between calls, which mustn't change the chip.
pub fn Card.restart<blocks, pages, logs>(edit self) { expect @mount() == Report {} }

// With the power off already, the call that's meant to be cut would change nothing at all.
pub fn Card.cut_power_after<blocks, pages, logs>(edit self, changes: Size) {
  expect @chip.has_power()
  @chip.cut_power_after(changes)
}

// Starts a format, and cuts the power after some erasures.
pub fn Card.cut_format<blocks, pages, logs>(edit self, erasures: Size) {
  @cut_power_after(erasures)
  with Flash = edit @chip { _ = Mapping<blocks, pages, logs>.format() }
}

// Restores the power, starts a mount, and cuts it after some changes. Returns true if it made them
// all.
pub fn Card.cut_mount<blocks, pages, logs>(edit self, changes: Size) -> Bool {
  var repair = Report {}
  @chip.restore_power()
  @cut_power_after(changes)
  with Flash = edit @chip { _ = Mapping<blocks, pages, logs>.mount(edit repair) }
  changes >= repair.copies + repair.erasures
}

// Starts a write, and cuts the power after some changes. Returns true if it made them all. The
// sector should then have its new contents exactly if the write's own page was programmed.
pub fn Card.cut_write<blocks, pages, logs>(edit self, sector: Int, changes: Size) -> Bool {
  number = u32(@history.size)
  @history.push(sector)

  before = @chip.work
  @cut_power_after(changes)
  report = with Flash = edit @chip { @mapping.write(sector, number.le_bytes()) }
  if @chip.work.programs > before.programs { @latest[sector] = number }
  changes > report.copies + report.erasures
}

// Starts a cleanup, and cuts the power after some changes. Returns true if it made them all.
pub fn Card.cut_clean_up<blocks, pages, logs>(edit self, limit: Int, changes: Size) -> Bool {
  @cut_power_after(changes)
  report = with Flash = edit @chip { @mapping.clean_up(limit) }
  changes >= report.copies + report.erasures
}

// Writes a sector, and expects the report to match the work that the chip really did.
pub fn Card.write<blocks, pages, logs>(edit self, sector: Int) -> Report {
  number = u32(@history.size)
  @history.push(sector)
  @latest[sector] = number

  before = @chip.work
  report = with Flash = edit @chip { @mapping.write(sector, number.le_bytes()) }
  expect @work_since(before)
    == Work { programs: 1, copies: report.copies, erasures: report.erasures }
  report
}

// Cleans up, and expects the report to match the chip's work, and every sector to read back.
pub fn Card.clean_up<blocks, pages, logs>(edit self, limit: Int) -> Cleanup {
  before = @chip.work
  report = with Flash = edit @chip { @mapping.clean_up(limit) }
  expect report.copies <= limit and @reads_back()
  expect @work_since(before) == Work { copies: report.copies, erasures: report.erasures }
  report
}

// Writes sectors that shouldn't cause a merge.
pub fn Card.absorb<blocks, pages, logs>(edit self, sectors: [Int]) {
  for sector in sectors { expect @write(sector) == Report {} }
}

// Writes every sector of a blank card, so that each later write is an overwrite.
pub fn Card.fill<blocks, pages, logs>(edit self) {
  for sector in 0..blocks * pages { expect @write(sector) == Report {} }
}

// Takes whatever each sector now holds to be its latest write.
pub fn Card.accept_contents<blocks, pages, logs>(edit self) {
  var buffer = [u8(0); sector_size]
  for sector in 0..blocks * pages {
    with Flash = edit @chip { @mapping.read(sector, edit buffer) }
    @latest[sector] = buffer.load_le32(0)
  }
}

pub fn Card.reads_back<blocks, pages, logs>(edit self) -> Bool {
  var buffer = [u8(0); sector_size]
  for sector, latest in @latest {
    with Flash = edit @chip { @mapping.read(sector, edit buffer) }
    if buffer.le32(0) != latest { return false }
  }

  true
}
