// The page-by-page map of one log block. Writes are appended to it, whichever sectors they're for.

// Marks a page that's unused, or whose sector has a newer copy somewhere else.
const no_sector: u32 = 0xffff_ffff

pub type LogBlock<pages> {
  pub readonly home: u16,     // The block on the chip that has these pages.
  pub readonly size: u8 = 0,  // How many pages have been programmed.

  // Whether its pages are the first sectors of one block, each in its own position.
  is_in_order: Bool = false,
  sectors: [u32; pages],
}

// Makes an empty log in a block that has been erased.
pub fn LogBlock.new<pages>(home: u16) -> LogBlock<pages> {
  LogBlock { home, sectors: [no_sector; pages] }
}

pub fn LogBlock.is_empty<pages>(self) -> Bool { @size == 0 }

pub fn LogBlock.is_full<pages>(self) -> Bool { @size >= pages }

pub fn LogBlock.can_be_promoted<pages>(self) -> Bool { @is_in_order and @is_full() }

// Whether it's been started, has no order left to spoil, and isn't full.
pub fn LogBlock.is_shared_with_room<pages>(self) -> Bool {
  not (@is_empty() or @is_in_order or @is_full())
}

// Returns the logical block whose first sectors this log holds in order, if it holds nothing else.
pub fn LogBlock.ordered_block<pages>(self) -> Size? {
  require pages > 0

  if @is_in_order { Int(@sectors[0]) / pages } else { none }
}

// Returns the sector whose latest write is in a page, if there's one.
pub fn LogBlock.sector_at<pages>(self, page: Size) -> Size? {
  require page < pages

  if @sectors[page] == no_sector { none } else { Int(@sectors[page]) }
}

// Returns the page that has a sector's latest write, if it's in this log.
pub fn LogBlock.find<pages>(self, sector: Size) -> Size? {
  if @is_empty() { none } else { @sectors.find(u32(sector)) }
}

// Whether it has the latest write of any sector of a block. It has no branches, so that it's far
// quicker than looking at each page.
pub fn LogBlock.has_block<pages>(self, block: Size) -> Bool {
  first = u32(block * pages)

  // A sector before the block wraps around to a large number.
  var nearest = no_sector
  for sector in @sectors { nearest = min(nearest, sector -% first) }
  nearest < pages
}

// Records a sector in the next page, and returns that page.
pub fn LogBlock.append<pages>(edit self, sector: Size) -> Size {
  require @size < pages

  page = Int(@size)
  @is_in_order = if page == 0 {
    sector % pages == 0
  } else {
    @is_in_order and sector == Int(@sectors[0]) + page
  }

  @sectors[page] = u32(sector)
  @size += 1
  page
}

// Records that a page's sector has a newer copy. The log is then out of order, since promoting it
// would bring the old copy back.
pub fn LogBlock.supersede<pages>(edit self, page: Size) {
  require page < pages

  @sectors[page] = no_sector
  @is_in_order = false
}
