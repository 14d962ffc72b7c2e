// A flash chip in memory. It counts the work that it does, and panics if a caller breaks one of
// the rules of flash, where a real chip would silently corrupt its data. Its power can be cut.

pub module

must only panic explicitly

import ./flash { Address, Flash, Geometry, Spare, erased_byte }

// What a chip has done since it was made. A copy isn't counted as a program too.
pub data Work { programs: Int = 0, copies: Int = 0, erasures: Int = 0 }

type Block { next_page: Size = 0, erasures: Int = 0 }

// Its sizes are related by a `where`, so that no guard needs the prover of claims. One that did
// would make `stet add` take minutes.
pub type SimulatedFlash {
  shape: Geometry,
  pub readonly work: Work = Work {},
  blocks: List<Block>,
  programmed: List<Bool>,  // This has an item for each page.
  spares: List<Spare>,     // So has this.
  bytes: List<u8>,         // Only the bytes of programmed pages mean anything.

  // How many more changes it makes before it loses power, or none if no cut is due.
  changes_left: Size? = none,
}
  where blocks.size == shape.blocks
    and programmed.size == shape.blocks * shape.pages_per_block
    and spares.size == programmed.size
    and bytes.size == programmed.size * shape.page_size
  // Once the power is off, it stays off and nothing changes, until it's restored.
  claim every pub method except [restore_power] {
    if not (old self).has_power() { identical(self, old self) }
  }

// Makes a chip on which every page is erased.
pub fn SimulatedFlash.new(geometry: Geometry) -> SimulatedFlash {
  page_count = size_of(geometry.blocks, geometry.pages_per_block)
  SimulatedFlash {
    shape: geometry,
    blocks: List.filled(geometry.blocks, Block {}),
    programmed: List.filled(page_count, false),
    spares: List.filled(page_count, [u8(0); 16]),
    bytes: List.filled(size_of(page_count, geometry.page_size), u8(0)),
  }
}

fn size_of(count: Size, item_size: Size) -> Size {
  claim result == count * item_size

  if count.checked_mul(item_size) is some(total) and Size.of(total) is some(size) { return size }
  panic("the chip is too large for any memory")
}

// How many times a block has been erased.
pub fn SimulatedFlash.wear(self, block: Size) -> Int {
  if block >= @shape.blocks { panic("a block is outside the chip") }
  @blocks[block].erasures
}

// Makes the chip lose power after some more changes, each of which is a program, a copy or an
// erasure. It then drops every later change, and doesn't count it as work. It still answers reads.
// This replaces a cut that's still due, and does nothing if the power is off already.
pub fn SimulatedFlash.cut_power_after(edit self, changes: Size) {
  if @has_power() { @changes_left = changes }
}

// Ends a cut, or calls off one that's due.
pub fn SimulatedFlash.restore_power(edit self) { @changes_left = none }

// Whether the next change would be made.
pub fn SimulatedFlash.has_power(self) -> Bool { @changes_left != 0 }

pub SimulatedFlash is Flash {
  fn geometry(self) -> Geometry { @shape }

  fn read(self, address: Address, edit buffer: [u8]) {
    index = @page_index(address)
    size = @shape.page_size
    if buffer.size != size { panic("a buffer isn't one page long") }

    if @programmed[index] {
      buffer.copy_from(@bytes[index * size..(index + 1) * size])
    } else {
      buffer.fill(erased_byte)
    }
  }

  fn is_programmed(self, address: Address) -> Bool { @programmed[@page_index(address)] }

  fn read_spare(self, address: Address) -> Spare {
    index = @page_index(address)
    if @programmed[index] { @spares[index] } else { [erased_byte; 16] }
  }

  fn program(edit self, address: Address, contents: [u8], spare: Spare) {
    if not @draw_power() { return }

    size = @shape.page_size
    if contents.size != size { panic("a page's contents aren't one page long") }

    index = @use_page(address)
    @bytes[index * size..(index + 1) * size].copy_from(contents)
    @spares[index] = spare
    @work.programs += 1
  }

  fn copy_page(edit self, source: Address, target: Address, spare: Spare) {
    if not @draw_power() { return }

    source_index = @page_index(source)
    if not @programmed[source_index] { panic("an erased page was copied") }

    target_index = @use_page(target)
    size = @shape.page_size
    @bytes.copy_items(source_index * size, target_index * size, size)
    @spares[target_index] = spare
    @work.copies += 1
  }

  fn erase(edit self, block: Size) {
    if not @draw_power() { return }

    first = @page_index(Address { block, page: 0 })
    @programmed[first..first + @shape.pages_per_block].fill(false)
    @blocks[block].next_page = 0
    @blocks[block].erasures += 1
    @work.erasures += 1
  }
}

// Counts a change toward a cut. Returns false if it has to be dropped. Such a change isn't checked
// against the rules, since its caller takes the earlier ones to have been made.
fn SimulatedFlash.draw_power(edit self) -> Bool {
  left = @changes_left else return true
  if left == 0 { return false }

  @changes_left = left - 1
  true
}

// Marks a page as programmed, if the rules allow that, and returns its index.
fn SimulatedFlash.use_page(edit self, address: Address) -> Size {
  claim result < @programmed.size and (result + 1) * @shape.page_size <= @bytes.size

  index = @page_index(address)
  if @programmed[index] { panic("a page was programmed twice between erasures") }

  edit block = @blocks[address.block]
  if address.page < block.next_page { panic("a block's pages were programmed out of order") }

  block.next_page = address.page + 1
  @programmed[index] = true
  index
}

fn SimulatedFlash.page_index(self, address: Address) -> Size {
  claim address.block < @shape.blocks and address.page < @shape.pages_per_block
  claim result == address.block * @shape.pages_per_block + address.page
  claim result < @programmed.size and (result + 1) * @shape.page_size <= @bytes.size

  if address.block >= @shape.blocks or address.page >= @shape.pages_per_block {
    panic("an address is outside the chip")
  }

  address.block * @shape.pages_per_block + address.page
}
