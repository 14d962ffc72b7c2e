// The page-by-page map of one log block. Writes are appended to it, whichever sectors they're for.

import ./flash { Address }

// Marks a page that's unused, or whose sector has a newer copy somewhere else.
const no_sector: u32 = 0xffff_ffff

// Where a page of a log is on the chip. It's smaller than an Address, since a merge keeps a block's
// worth of them on the stack.
pub data LogPage { home: u16, page: u8 }

pub fn LogPage.address(self) -> Address { Address { block: @home, page: @page } }

// What a log knows of one page. As in BlockSet, it's a record so that the table isn't aligned,
// which would pad each log by up to 60 bytes.
type Slot { sector: u32 }

const empty_slot = Slot { sector: no_sector }

pub type LogBlock<pages> {
  pub readonly home: u16,     // The block on the chip that has these pages.
  pub readonly size: u8 = 0,  // How many pages have been programmed.

  // Whether its pages are the first sectors of one block, each in its own position.
  is_ordered: Bool = false,
  slots: [Slot; pages],
}
  claim 0 < pages <= 255 and @size <= pages
  claim every page in Int(@size)..pages { @slots[page].sector == no_sector }
  claim @is_ordered
    == (@size > 0 and @slots[0].sector % pages == 0 and every page in 0..Int(@size) {
      @slots[page].sector != no_sector and @slots[page].sector == @slots[0].sector + page
    })

// Makes an empty log in a block that has been erased.
pub fn LogBlock.new<pages>(home: u16) -> LogBlock<pages> {
  require 0 < pages <= 255

  LogBlock { home, slots: [empty_slot; pages] }
}

// Empties it, and gives it a block that has been erased. Assigning a new log would take a second
// table on the stack.
pub fn LogBlock.reset<pages>(edit self, home: u16) {
  claim @is_empty() and @is_stale() and @home == home

  @home = home
  @size = 0
  @is_ordered = false
  @slots.fill(empty_slot)
}

pub fn LogBlock.is_empty<pages>(self) -> Bool { @size == 0 }

pub fn LogBlock.is_full<pages>(self) -> Bool { @size >= pages }

pub fn LogBlock.can_be_promoted<pages>(self) -> Bool { @is_ordered and @is_full() }

// Whether it's in use, and is neither ordered nor full.
pub fn LogBlock.is_shared_with_room<pages>(self) -> Bool {
  not (@is_empty() or @is_ordered or @is_full())
}

// Whether it holds a block's first sectors, each in its own position, and has had no other write.
pub spec fn LogBlock.is_ordered_for<pages>(self, block: Int) -> Bool {
  @size > 0 and every page in 0..Int(@size) { @sector_at(page) == block * pages + page }
}

// Whether it's ordered, and has just a block's first `count` sectors.
pub spec fn LogBlock.is_ordered_up_to<pages>(self, block: Int, count: Int) -> Bool {
  @ordered_block() == block and @size == count
}

// Whether it would be ordered with this sector next.
pub spec fn LogBlock.is_continued_by<pages>(self, sector: Int) -> Bool {
  @size == sector % pages and (@is_empty() or @ordered_block() == sector / pages)
}

// If it's ordered, returns the logical block whose first sectors it holds.
pub fn LogBlock.ordered_block<pages>(self) -> Size? {
  require pages > 0
  claim if result is some(block) { @is_ordered_for(block) }
  claim every block: Size {
    if @is_ordered_for(block) { result == block }
  }

  if @is_ordered { Int(@slots[0].sector) / pages } else { none }
}

// Returns the sector whose latest write is in a page, if there's one.
pub fn LogBlock.sector_at<pages>(self, page: Size) -> Size? {
  require page < pages

  if @slots[page].sector == no_sector { none } else { Int(@slots[page].sector) }
}

// Returns the page that has a sector's latest write, if it's in this log.
pub fn LogBlock.find<pages>(self, sector: Size) -> Size? {
  require sector < no_sector
  claim if result is some(page) { page < pages and @sector_at(page) == sector }
  claim if result is none {
    every page in 0..pages { @sector_at(page) != sector }
  }

  if @is_empty() { none } else { @slots.find(Slot { sector: u32(sector) }) }
}

// Whether a page before `end` has the latest write of a sector of a block.
pub spec fn LogBlock.has_block_before<pages>(self, block: Int, end: Int) -> Bool {
  any page in 0..pages {
    page < end and @sector_at(page) is some(sector) and sector / pages == block
  }
}

// Whether it has the latest write of any sector of a block. It has no branches, so that it's far
// quicker than looking at each page.
pub fn LogBlock.has_block<pages>(self, block: Size) -> Bool {
  require (block + 1) * pages <= no_sector
  claim result == @has_block_before(block, pages)

  first = u32(block * pages)

  // A sector before the block wraps around to a large number.
  var nearest = no_sector
  for slot in @slots { nearest = min(nearest, slot.sector -% first) }
  nearest < pages
}

// Records a sector in the next page, and returns that page.
pub fn LogBlock.append<pages>(edit self, sector: Size) -> Size {
  require sector < no_sector
  claim result == old @size and @size == old @size + 1 and @home == old @home
  claim if (old self).is_continued_by(sector) { @ordered_block() == sector / pages }
  claim every page in 0..pages {
    @sector_at(page) == if page == result { sector } else { (old self).sector_at(page) }
  }

  if @is_full() { panic("a full log was appended to") }

  page = Int(@size)
  @is_ordered = if page == 0 {
    sector % pages == 0
  } else {
    @is_ordered and sector == Int(@slots[0].sector) + page
  }

  @slots[page].sector = u32(sector)
  @size += 1
  page
}

// Records that the next page has been programmed, with a sector that has a newer copy.
pub fn LogBlock.skip<pages>(edit self) {
  claim @size == old @size + 1 and @home == old @home
  claim every page in 0..pages { @sector_at(page) == (old self).sector_at(page) }

  if @is_full() { panic("a full log was appended to") }

  @is_ordered = false
  @size += 1
}

// Records that a page's sector has a newer copy. The log is then no longer ordered, since promoting
// it would bring the old copy back.
pub fn LogBlock.supersede<pages>(edit self, page: Size) {
  require page < pages
  proved require page < @size
  claim @has_only_lost(old self) and not @is_ordered
  claim every other in 0..pages {
    @sector_at(other) == if other == page { none } else { (old self).sector_at(other) }
  }

  @slots[page].sector = no_sector
  @is_ordered = false
}

// Whether no page has a sector's latest write.
pub spec fn LogBlock.is_stale<pages>(self) -> Bool {
  every page in 0..pages { @sector_at(page) is none }
}

// Whether it's as it was before, but for the blocks that it had in its pages before `end`.
pub spec fn LogBlock.is_gathered_up_to<pages>(self, end: Int, before: LogBlock<pages>) -> Bool {
  every page in 0..pages {
    @sector_at(page)
      == if before.sector_at(page) is some(sector)
          and not before.has_block_before(sector / pages, end) {
            sector
          } else {
            none
          }
  }
}

// What a page has once a block's sectors have been taken out.
pub spec fn LogBlock.kept_at<pages>(self, page: Size, block: Int) -> Size? {
  require page < pages

  if @sector_at(page) is some(sector) and sector / pages != block { sector } else { none }
}

// Whether it's as it was before, but for the sectors of one block.
pub spec fn LogBlock.has_given_up<pages>(self, block: Int, before: LogBlock<pages>) -> Bool {
  @has_only_lost(before)
    and (before.ordered_block() == block or @ordered_block() == before.ordered_block())
    and every page in 0..pages { @sector_at(page) == before.kept_at(page, block) }
}

// Whether it's as it was before, but for any pages that have been superseded.
pub spec fn LogBlock.has_only_lost<pages>(self, before: LogBlock<pages>) -> Bool {
  @size == before.size and @home == before.home and (before.is_ordered or not @is_ordered)
}

// Supersedes each sector that it has of a block, and notes its page in `found`, by its position.
pub fn LogBlock.give_up<pages>(edit self, block: Size, edit found: [LogPage?; pages]) {
  require (block + 1) * pages <= no_sector
  claim @has_given_up(block, old self)
  claim every position in 0..pages {
    if found[position] != (old found)[position] {
      found[position] is some(at)
        and at.home == @home
        and at.page < pages
        and (old self).sector_at(at.page) == block * pages + position
    }
  }

  claim every page in 0..pages {
    if (old self).sector_at(page) is some(sector) and sector / pages == block {
      found[sector % pages] is not none
    }
  }

  first = u32(block * pages)

  // With a fixed count, a merge would be unrolled over small logs, and all their tables would be
  // copied to the stack. The size is never more than `pages`, but a user's release can't see that.
  for page in 0..min(Int(@size), pages) {
    // As in `has_block`, one comparison rules out both other blocks and superseded pages.
    position = @slots[page].sector -% first
    if position < pages {
      found[position] = LogPage { home: @home, page: u8(page) }
      @supersede(page)
    }
  }
}
