import runtime
import sim
import tasks

const zeros: Spare = [0; 16]

fn small_chip() -> SimulatedFlash {
  SimulatedFlash(Geometry { blocks: 2, pages_per_block: 4, page_size: 2 })
}

fn at(block: Size, page: Size) -> Address { Address { block, page } }

fn contents(address: Address) -> [u8; 2] {
  var buffer = [u8(0); 2]
  Flash.read(address, edit buffer)
  buffer
}

test "a page is erased until it's programmed" with Flash = small_chip() {
  expect contents(at(1, 2)) == [0xff, 0xff] and not Flash.is_programmed(at(1, 2))
  Flash.program(at(1, 2), [7, 8], zeros)
  expect contents(at(1, 2)) == [7, 8] and Flash.is_programmed(at(1, 2))
  expect contents(at(1, 1)) == [0xff, 0xff] and contents(at(1, 3)) == [0xff, 0xff]
}

test "an erasure clears one block, whose pages can then be used again" {
  var chip = small_chip()
  with Flash = edit chip {
    Flash.program(at(0, 3), [1, 2], zeros)
    Flash.copy_page(at(0, 3), at(1, 0), zeros)
    Flash.erase(0)
    expect contents(at(0, 3)) == [0xff, 0xff] and contents(at(1, 0)) == [1, 2]

    Flash.program(at(0, 0), [3, 4], zeros)
    Flash.program(at(0, 3), [5, 6], zeros)
    expect contents(at(0, 3)) == [5, 6]
  }

  expect chip.work == Work { programs: 3, copies: 1, erasures: 1 }
  expect chip.wear(0) == 1 and chip.wear(1) == 0
}

test "a cut drops every change after the given number, until the power is restored" {
  var chip = small_chip()
  changes = each(0..=4)
  chip.cut_power_after(changes)
  with Flash = edit chip {
    Flash.program(at(0, 0), [1, 2], zeros)
    Flash.copy_page(at(0, 0), at(1, 0), zeros)
    Flash.erase(0)
    expect Flash.is_programmed(at(0, 0)) == (changes is 1 | 2)
    expect contents(at(1, 0)) == if changes >= 2 { [1, 2] } else { [0xff, 0xff] }
  }

  expect chip.work
    == Work { programs: Int(changes >= 1), copies: Int(changes >= 2), erasures: Int(changes >= 3) }
  expect chip.wear(0) == Int(changes >= 3) and chip.has_power() == (changes == 4)

  chip.restore_power()
  with Flash = edit chip {
    for page in 1..4 { Flash.program(at(1, page), [3, 4], zeros) }
    expect contents(at(1, 3)) == [3, 4]
  }

  expect chip.has_power()
}

test "another cut doesn't bring the power back" {
  var chip = small_chip()
  chip.cut_power_after(0)
  chip.cut_power_after(5)
  expect not chip.has_power()
  with Flash = edit chip {
    Flash.program(at(0, 0), [1, 2], zeros)
    expect not Flash.is_programmed(at(0, 0)) and contents(at(0, 0)) == [0xff, 0xff]
  }

  expect chip.work == Work {}

  chip.restore_power()
  with Flash = edit chip {
    for index in 0..7 { Flash.program(at(index / 4, index % 4), [1, 2], zeros) }
    for index in 0..7 { expect contents(at(index / 4, index % 4)) == [1, 2] }
  }

  expect chip.work == Work { programs: 7 }
}

test "a cut that's still due is replaced" {
  var chip = small_chip()
  chip.cut_power_after(5)
  with Flash = edit chip { Flash.program(at(0, 0), [1, 2], zeros) }

  chip.cut_power_after(1)
  with Flash = edit chip {
    for page in 1..3 { Flash.program(at(0, page), [1, 2], zeros) }
    expect Flash.is_programmed(at(0, 1)) and not Flash.is_programmed(at(0, 2))
  }

  chip.cut_power_after(3)
  expect not chip.has_power()
}

type BlockNumber = Size where it < 2
type PageNumber = Size where it < 4

type Step =
  | program(BlockNumber, PageNumber, u8)
  | copy_page(BlockNumber, PageNumber, BlockNumber, PageNumber, u8)
  | erase(BlockNumber)

// The proofs assume of a chip just what this expects. Steps that break a rule are skipped.
test "each page has what it was last given since its block was erased" (steps: List<Step>) {
  var model: [[u8?; 4]; 2] = [[none; 4]; 2], spares = [[u8(0xff); 4]; 2]
  with Flash = small_chip() {
    for step in steps {
      match step {
        :program(block, page, byte) => if model[block][page..].all(held => held is none) {
          Flash.program(at(block, page), [byte, byte], [~byte; 16])
          model[block][page] = byte
          spares[block][page] = ~byte
        }
        :copy_page(from_block, from_page, block, page, byte) => {
          source = model[from_block][from_page]
          if source is not none and model[block][page..].all(held => held is none) {
            Flash.copy_page(at(from_block, from_page), at(block, page), [byte; 16])
            model[block][page] = source
            spares[block][page] = byte
          }
        }
        :erase(block) => {
          Flash.erase(block)
          model[block] = [none; 4]
          spares[block] = [0xff; 4]
        }
      }

      for block in 0..2 {
        for page, held in model[block] {
          expect Flash.is_programmed(at(block, page)) == (held is not none)
          expect contents(at(block, page)) == [held else 0xff; 2]
          expect Flash.read_spare(at(block, page)) == [spares[block][page]; 16]
        }
      }
    }
  }
}

test "a chip that no memory could hold is refused" {
  sim.allow_panics(1)
  huge = Geometry { blocks: 1 << 40, pages_per_block: 1 << 40, page_size: 1 }
  expect tasks.isolated(() => { _ = SimulatedFlash(huge) }) fails tasks.StopReport { .. }
  expect runtime.last_stop() is some(stop) and stop.message.contains("too large")
}

// The mapping's tests rely on the chip to notice these.
table Misuse    | complaint: Str {
  program_twice | "programmed twice"
  copy_over     | "programmed twice"
  go_backward   | "out of order"
  copy_erased   | "erased page"
  past_block    | "outside the chip"
  past_chip     | "outside the chip"
  short_page    | "one page long"
  short_buffer  | "one page long"
}

fn commit(misuse: Misuse) {
  var short = [u8(0)]
  with Flash = small_chip() {
    Flash.program(at(0, 1), [0xff, 0xff], zeros)
    Flash.program(at(1, 1), [1, 2], zeros)
    match misuse {
      :program_twice => Flash.program(at(0, 1), [3, 4], zeros)
      :copy_over => Flash.copy_page(at(1, 1), at(0, 1), zeros)
      :go_backward => Flash.program(at(0, 0), [3, 4], zeros)
      :copy_erased => Flash.copy_page(at(0, 0), at(1, 2), zeros)
      :past_block => Flash.program(at(0, 6), [3, 4], zeros)
      :past_chip => Flash.erase(2)
      :short_page => Flash.program(at(0, 2), short, zeros)
      :short_buffer => Flash.read(at(0, 1), edit short)
    }
  }
}

test "the chip stops a caller that breaks a rule" {
  misuse = each(Misuse.all)
  sim.allow_panics(1)
  expect tasks.isolated(() => commit(misuse)) fails tasks.StopReport { .. }
  expect runtime.last_stop() is some(stop) and stop.message.contains(misuse.complaint)
}
