// What one block of the chip holds, going by the tags of its pages.

import ./chip { Chip }
import ./flash { Address }
import ./hybridflash { Merge, WrongCard }
import ./tag { Stamp, Tag }

pub data Survey<pages> {
  first: Tag,  // That of its first programmed page.
  newest: Stamp,
  extent: u8,  // One more than its highest programmed page.
  count: u8,   // How many of its pages are programmed.

  // Whether its pages are all of one logical block, each in its own position.
  is_in_position: Bool,

  // The log that its pages were all written to, if they were, and if none was skipped.
  log: u16?,
} where 1 <= count <= extent <= pages

// For a new home that wasn't finished, the kind of merge that was making it.
pub fn Survey.interrupted_merge<pages>(self) -> Merge {
  if @log is not none {
    :promoted
  } else if @first.entry is not none {
    :completed
  } else {
    :gathered
  }
}

// Reads the tag of a page that's programmed.
pub fn read_tag<blocks, pages, logs>(chip: Chip<blocks + logs + 1, pages>, address: Address) -> Tag
    fails WrongCard {
  require blocks + logs + 1 <= 1 << 16
  claim if succeeds { result.block < blocks }
  claim if succeeds and result.entry is some(entry) { entry.log < logs and entry.position < pages }

  Tag.decode<blocks, pages, logs>(chip.read_spare(address)) else fail WrongCard {}
}

// Looks at every page of a block. Returns none if they're all erased.
pub fn survey<blocks, pages, logs>(
  edit chip: Chip<blocks + logs + 1, pages>,
  home: u16,
) -> Survey<pages>? fails WrongCard {
  require pages <= 255, blocks + logs + 1 <= 1 << 16

  var found: Survey<pages>? = none
  for page in 0..pages {
    address = Address { block: home, page }
    if chip.discover(address) {
      found = with_page(found, u8(page), read_tag<blocks, pages, logs>(chip, address))
    }
  }

  found
}

// Adds a programmed page to what was found in the pages before it.
fn with_page<pages>(found: Survey<pages>?, page: u8, tag: Tag) -> Survey<pages> {
  require page < pages <= 255, (found?.extent else 0) <= page

  first = found?.first else tag
  count = found?.count else 0
  log = tag.entry?.log
  Survey {
    first,
    newest: max(found?.newest else 0, tag.stamp),
    extent: page + 1,
    count: count + 1,
    is_in_position: (found?.is_in_position else true)
      and tag.block == first.block
      and (tag.entry?.position else page) == page,
    log: if count == page and (found is none or found?.log == log) { log } else { none },
  }
}
