// Runs a few workloads on a full card of 32 MiB, and prints what a write costs in each. It then
// reads the whole card, and exits with 1 if a sector is wrong.

import random
import ../flash { Address, Flash, Geometry, Spare }
import ../hybridflash { Mapping }
import ../simulated { SimulatedFlash }

const blocks = 1024
const pages = 64
const logs = 8
const sectors = blocks * pages
const sector_size = 512

const geometry = Geometry {
  blocks: blocks + logs + 1,
  pages_per_block: pages,
  page_size: sector_size,
}

type Card = Mapping<blocks, pages, logs>

table Workload | title: Str {
  in_order     | "the card in order"
  camera       | "files and their table"
  hot_sectors  | "100 hot sectors"
  hot_headers  | "20 blocks' first sectors"
  hot_blocks   | "anywhere in 8 blocks"
  anywhere     | "anywhere on the card"
}

// Returns enough writes to fill the card four times.
fn traffic(workload: Workload) -> List<Int> {
  var rng = random.new(1), writes = List<Int>()
  hot = List.filled_by(100, n => n * 617)
  for step in 0..4 * sectors {
    writes.push(match workload {
      :in_order => step % sectors
      :camera => pages + step % (sectors - pages)
      :hot_sectors => hot[rng.below(hot.size)]
      :hot_headers => step % 20 * pages
      :hot_blocks => rng.below(8 * pages)
      :anywhere => rng.below(sectors)
    })

    // The first block has the table, which is updated after each cluster of 32 sectors.
    if workload == :camera and step % 32 == 31 { writes.push(step / 4096 % pages) }
  }

  writes
}

// A full chip that does no work, for timing the mapping alone.
type IdleFlash {}

IdleFlash is Flash {
  fn geometry(self) -> Geometry { geometry }
  fn read(self, _address: Address, edit _buffer: [u8]) {}
  fn is_programmed(self, _address: Address) -> Bool { true }
  fn read_spare(self, _address: Address) -> Spare { [0; 16] }
  fn program(self, _address: Address, _contents: [u8], _spare: Spare) {}
  fn copy_page(self, _source: Address, _target: Address, _spare: Spare) {}
  fn erase(self, _block: Size) {}
}

data Outcome { copies: Int, erasures: Int, time: Duration, reads_back: Bool }

fn run(writes: [Int]) -> Outcome {
  var card = Card.format(), buffer = [u8(0); sector_size], latest = List.filled(sectors, u32(0))
  for sector in 0..sectors { _ = card.write(sector, buffer) }

  var copies = 0, erasures = 0
  start = Clock.monotonic()
  for step, sector in writes {
    latest[sector] = u32(step + 1)
    buffer.store_le32(0, latest[sector])
    report = card.write(sector, buffer)
    copies += report.copies
    erasures += report.erasures
  }

  time = Clock.monotonic() - start
  var reads_back = true
  for sector, number in latest {
    card.read(sector, edit buffer)
    if buffer.load_le32(0) != number { reads_back = false }
  }

  Outcome { copies, erasures, time, reads_back }
}

fn print_row(title: Str, cells: [Text]) {
  Console.print(title.pad_end(24) + cells.map(cell => cell.pad_start(14)).join(""))
}

fn main() -> u8 {
  print_row("For each write", ["copies", "erasures", "mapping ns", "simulated ns"])
  for workload in Workload.all {
    writes = traffic(workload)
    idle = with Flash = IdleFlash {} { run(writes) }
    simulated = with Flash = SimulatedFlash(geometry) { run(writes) }
    if not simulated.reads_back {
      Log.line("a sector didn't read back after {workload.name}")
      return 1
    }

    count = F64(writes.size)
    print_row(workload.title, [
      (F64(simulated.copies) / count).to_fixed(2),
      (F64(simulated.erasures) / count).to_fixed(3),
      (idle.time.float_seconds() * 1e9 / count).to_fixed(0),
      (simulated.time.float_seconds() * 1e9 / count).to_fixed(0),
    ])
  }

  0
}
