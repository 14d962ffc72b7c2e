// What the mapping needs of a flash chip. simulated.stet provides it in memory, and a driver for a
// real chip can provide it too.

pub module

// Every byte of an erased page reads as this.
pub const erased_byte: u8 = 0xff

// A chip's shape. The page size is in bytes.
pub data Geometry { blocks: Size, pages_per_block: Size, page_size: Size }

// Where a page is on the chip. Pages are numbered from 0 in each block.
pub data Address { block: Size, page: Size }

// A page can be programmed once, and then not again until its whole block has been erased. A
// block's pages are programmed in rising order, though some may be skipped.
pub port Flash {
  geometry() readonly -> Geometry

  // Fills a buffer that's one page long.
  read(address: Address, edit buffer: [u8]) readonly

  // Whether a page has been programmed since its block was erased, even with nothing but erased
  // bytes. A real driver keeps a mark for this in the page's spare area.
  is_programmed(address: Address) readonly -> Bool

  program(address: Address, contents: [u8])

  // Programs one page with the contents of another. The chip or its driver does this, so that the
  // mapping needs no RAM for a page.
  copy_page(source: Address, target: Address)

  erase(block: Size)
}
