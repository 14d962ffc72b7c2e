import runtime
import sim
import tasks

fn small_chip() -> SimulatedFlash {
  SimulatedFlash(Geometry { blocks: 2, pages_per_block: 4, page_size: 2 })
}

fn at(block: Size, page: Size) -> Address { Address { block, page } }

fn contents(address: Address) -> [u8; 2] {
  var buffer = [u8(0); 2]
  Flash.read(address, edit buffer)
  buffer
}

test "a page is erased until it's programmed" with Flash = small_chip() {
  expect contents(at(1, 2)) == [0xff, 0xff] and not Flash.is_programmed(at(1, 2))
  Flash.program(at(1, 2), [7, 8])
  expect contents(at(1, 2)) == [7, 8] and Flash.is_programmed(at(1, 2))
  expect contents(at(1, 1)) == [0xff, 0xff] and contents(at(1, 3)) == [0xff, 0xff]
}

test "an erasure clears one block, whose pages can then be used again" {
  var chip = small_chip()
  with Flash = edit chip {
    Flash.program(at(0, 3), [1, 2])
    Flash.copy_page(at(0, 3), at(1, 0))
    Flash.erase(0)
    expect contents(at(0, 3)) == [0xff, 0xff] and contents(at(1, 0)) == [1, 2]

    Flash.program(at(0, 0), [3, 4])
    Flash.program(at(0, 3), [5, 6])
    expect contents(at(0, 3)) == [5, 6]
  }

  expect chip.work == Work { programs: 3, copies: 1, erasures: 1 }
  expect chip.wear(0) == 1 and chip.wear(1) == 0
}

// The mapping's tests rely on the chip to notice these.
table Misuse    | complaint: Str {
  program_twice | "programmed twice"
  copy_over     | "programmed twice"
  go_backward   | "out of order"
  copy_erased   | "erased page"
  past_block    | "outside the chip"
  past_chip     | "outside the chip"
  short_page    | "one page long"
  short_buffer  | "one page long"
}

fn commit(misuse: Misuse) {
  var short = [u8(0)]
  with Flash = small_chip() {
    Flash.program(at(0, 1), [0xff, 0xff])
    Flash.program(at(1, 1), [1, 2])
    match misuse {
      :program_twice => Flash.program(at(0, 1), [3, 4])
      :copy_over => Flash.copy_page(at(1, 1), at(0, 1))
      :go_backward => Flash.program(at(0, 0), [3, 4])
      :copy_erased => Flash.copy_page(at(0, 0), at(1, 2))
      :past_block => Flash.program(at(0, 6), [3, 4])
      :past_chip => Flash.erase(2)
      :short_page => Flash.program(at(0, 2), short)
      :short_buffer => Flash.read(at(0, 1), edit short)
    }
  }
}

test "the chip stops a caller that breaks a rule" {
  misuse = each(Misuse.all)
  sim.allow_panics(1)
  expect tasks.isolated(() => commit(misuse)) fails tasks.StopReport { .. }
  expect runtime.last_stop() is some(stop) and stop.message.contains(misuse.complaint)
}
