// What the mapping needs of a flash chip. simulated.stet provides it in memory, and a driver for a
// real chip can provide it too.

pub module

// Every byte of an erased page reads as this.
pub const erased_byte: u8 = 0xff

// A chip's shape. The page size is in bytes.
pub data Geometry { blocks: Size, pages_per_block: Size, page_size: Size }

// Where a page is on the chip. Pages are numbered from 0 in each block.
pub data Address { block: Size, page: Size }

// The spare bytes that a page carries beside its contents.
pub type Spare = [u8; 16]

// A page can be programmed once, and then not again until its whole block has been erased. A
// block's pages are programmed in rising order, though some may be skipped. If the power fails,
// each program, copy or erasure has to happen whole or not at all, and in the order that they were
// asked.
//
// The mapping can't tell when a driver goes wrong, and loses data if it does. So a driver corrects
// bit errors, in the spare bytes too, and never returns from a change that failed. It, or the
// hardware, sees that a change which has begun is finished.
pub port Flash {
  geometry() readonly -> Geometry

  // Fills a buffer that's one page long.
  read(address: Address, edit buffer: [u8]) readonly

  // Whether a page has been programmed since its block was erased, even with nothing but erased
  // bytes. A real driver keeps a mark of its own for this in the page's spare area.
  is_programmed(address: Address) readonly -> Bool

  // The spare bytes that a page was programmed or copied with, or erased bytes if it's erased.
  read_spare(address: Address) readonly -> Spare

  program(address: Address, contents: [u8], spare: Spare)

  // Programs one page with the contents of another, and with new spare bytes. The chip or its
  // driver does this, so that the mapping needs no RAM for a page.
  copy_page(source: Address, target: Address, spare: Spare)

  erase(block: Size)
}
