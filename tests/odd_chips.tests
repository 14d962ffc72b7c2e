// Chips that hold or answer what no card would, and what mounting asks of a chip.

import random
import ../flash { Address, Flash, Geometry, Spare }
import ../hybridflash { Mapping, Report, WrongCard }
import ../simulated { SimulatedFlash }
import ../tag { LogEntry, Tag }
import ./card { Card, blank_chip, sector_size }
import ./traffic { mixed_traffic }

fn at_home(stamp: u8, block: u16) -> Tag { Tag { stamp, block } }

fn in_log(stamp: u8, log: u16, sector: u8) -> Tag {
  Tag { stamp, block: sector / 4, entry: LogEntry { log, position: sector % 4 } }
}

// Makes a chip whose first blocks have these tags in their first pages. A none is skipped.
fn forged(blocks: [List<Tag?>]) -> SimulatedFlash {
  var chip = blank_chip(7, 4)
  with Flash = edit chip {
    for block, tags in blocks {
      for page, held in tags {
        tag = held else continue
        Flash.program(Address { block, page }, "page", tag.encode<4, 2>())
      }
    }
  }

  chip
}

fn is_refused(blocks: [List<Tag?>]) -> Bool {
  var chip = forged(blocks), repair = Report {}
  before = chip.work
  _ = with Flash = edit chip { Mapping<4, 4, 2>.mount(edit repair) } catch WrongCard(_) {
    expect chip.work == before
    return true
  }

  false
}

test "pages that no card would have put together are refused" {
  home: List<Tag?> = [at_home(0, 0), at_home(1, 0)]
  expect not is_refused([home, [in_log(2, 0, 1)], [in_log(3, 1, 1)], [at_home(4, 0)]])

  // One home for two blocks.
  expect is_refused([[at_home(0, 0), at_home(1, 1)]])

  // A log that skips a page.
  expect is_refused([home, [none, in_log(2, 0, 0)]])

  // Two logs in one block.
  expect is_refused([home, [in_log(2, 0, 1), in_log(3, 1, 1)]])

  // One log in two blocks.
  expect is_refused([home, [in_log(2, 0, 1)], [in_log(3, 0, 1)]])

  // A sector with no home.
  expect is_refused([home, [in_log(2, 0, 5)]])

  // Two unfinished moves.
  expect is_refused([home, [at_home(2, 0)], [at_home(3, 0)]])
}

// Passes each call on to a chip, but now and then answers about some other page, or changes a bit.
type Liar { rng: random.Rng, odds: Int }

fn Liar.misplace(edit self, address: Address) -> Address {
  if @rng.below(@odds) > 0 {
    address
  } else {
    Address { block: @rng.below(7), page: @rng.below(4) }
  }
}

Liar is Flash {
  forward geometry, read

  fn is_programmed(edit self, address: Address) -> Bool { Flash.is_programmed(@misplace(address)) }

  fn read_spare(edit self, address: Address) -> Spare {
    var spare = Flash.read_spare(@misplace(address))
    if @rng.below(@odds) == 0 { spare[@rng.below(12)] ^= u8(1) << @rng.below(3) }
    spare
  }

  // The simulated chip would panic on a change that its own wrong answers had led to.
  fn program(self, _address: Address, _contents: [u8], _spare: Spare) {}
  fn copy_page(self, _source: Address, _target: Address, _spare: Spare) {}
  fn erase(self, _block: Size) {}
}

test "a chip that lies can't make a mount panic, or the card that it gives" (seed: Int) {
  var card = Card<4, 4, 2>.new(), repair = Report {}, buffer = [u8(0); sector_size]
  var accepted = 0
  for sector in mixed_traffic(seed, 4, 4, 200) {
    _ = card.cut_write(sector, sector % 5 + 1)
    with Flash = edit card.chip {
      with Flash = Liar { rng: random.new(seed +% card.history.size), odds: 10 + 4 * sector } {
        {
          var mapping = Mapping<4, 4, 2>.mount(edit repair)
          accepted += 1
          expect repair.copies < 4 and repair.erasures <= 1
          for other in mixed_traffic(seed, 4, 4, 30) {
            expect mapping.write(other, buffer).copies <= 16
            mapping.read(other, edit buffer)
          }

          expect mapping.clean_up(2 * 4 * 4).still_in_use == 0
        } catch WrongCard(_) {}
      }
    }

    _ = card.mount()
  }

  expect 0 < accepted < 200
}

// Passes each call on to a chip, but says that no page has been programmed.
type LostMarks {}

LostMarks is Flash {
  forward geometry, read, read_spare, program, copy_page, erase

  fn is_programmed(self, _address: Address) -> Bool { false }
}

test "a chip that has lost its marks can't make a write panic"
    with Flash = blank_chip(4, 4, page_size: 2) {
  with Flash = LostMarks {} {
    var mapping = Mapping<2, 4, 1>.format()

    // Each sector keeps leaving the log, and then seems never to have been written.
    for step in 0..4000 {
      expect mapping.write(if step % 8 < 4 { 1 } else { 5 }, [1, 2]).copies <= 2
    }
  }
}

// Passes each call on to a chip, and counts it.
type Counter { calls: Int = 0, last_block: Size = 0 }

fn Counter.note(edit self, block: Size) {
  @calls += 1
  @last_block = max(@last_block, block)
}

Counter is Flash {
  fn geometry(edit self) -> Geometry {
    @note(0)
    Flash.geometry()
  }

  fn is_programmed(edit self, address: Address) -> Bool {
    @note(address.block)
    Flash.is_programmed(address)
  }

  fn read_spare(edit self, address: Address) -> Spare {
    @note(address.block)
    Flash.read_spare(address)
  }

  fn copy_page(edit self, source: Address, target: Address, spare: Spare) {
    @note(max(source.block, target.block))
    Flash.copy_page(source, target, spare)
  }

  fn erase(edit self, block: Size) {
    @note(block)
    Flash.erase(block)
  }

  fn read(self, _address: Address, edit _buffer: [u8]) { panic("a mount has no buffer") }
  fn program(self, _address: Address, _contents: [u8], _spare: Spare) { panic("nor any contents") }
}

test "mounting a full card of 65,536 sectors takes at most 150,000 calls" {
  var card = Card<1024, 64, 8>.new(), counter = Counter {}, repair = Report {}
  card.chip = blank_chip(1040, 64)
  card.fill()

  // Every log is then nearly full, and looks like a second home for its block.
  for block in 0..8 {
    card.absorb(List.filled_by(63, position => block * 64 + position))
  }

  _ = card.cut_write(9 * 64, 1)
  card.chip.restore_power()
  with Flash = edit card.chip {
    with Flash = edit counter { card.mapping = Mapping<1024, 64, 8>.mount(edit repair) }
  }

  expect counter.calls <= 150_000 and counter.last_block == 1032
  expect repair.merge == :completed and card.reads_back()
}
