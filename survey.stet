// What one block of the chip holds, going by the tags of its pages.

import ./chip { Chip, Contents, count_written, erased_pages, questions, unseen }
import ./flash { Address, Flash }
import ./hybridflash { Merge, WrongCard }
import ./tag { Stamp, Tag }

pub type Survey<blocks, pages, logs> {
  pub readonly first: Tag,  // That of its first programmed page.
  pub readonly newest: Stamp,
  pub readonly extent: u8,  // One more than its highest programmed page.
  pub readonly count: u8,   // How many of its pages are programmed.

  // Whether its pages are all of one logical block, each in its own position.
  pub readonly is_in_position: Bool,

  // The log that its pages were all written to, if they were, and if none was skipped.
  pub readonly log: u16?,

  pub readonly contents: ProofOnly<[Contents; pages]>,
}
  where 1 <= count <= extent <= pages
    and first.block < blocks
    and if log is some(number) { number < logs }
  claim @count == count_written(@contents)
  claim every page in Int(@extent)..pages { @contents[page] is none }
  claim if @log is not none {
    every page in 0..Int(@extent) { @contents[page] == unseen }
  }
  claim if @log is not none { @count == @extent }

// For claims: whether a block of the chip has the pages that were found, and no others.
pub spec fn Survey.describes<blocks, pages, logs>(
  self,
  chip: Chip<blocks + logs + 1, pages>,
  home: Int,
) -> Bool {
  every page in 0..pages { chip.at(home, page) == @contents[page] }
}

// For a new home that wasn't finished, the kind of merge that was making it.
pub fn Survey.interrupted_merge<blocks, pages, logs>(self) -> Merge {
  if @log is not none {
    :promoted
  } else if @first.entry is not none {
    :completed
  } else {
    :gathered
  }
}

// Reads the tag of a page that's programmed.
pub fn read_tag<blocks, pages, logs>(chip: Chip<blocks + logs + 1, pages>, address: Address) -> Tag
    fails WrongCard {
  require blocks + logs + 1 <= 1 << 16
  proved require address.block <= blocks + logs and address.page < pages
  claim questions() == 1
  claim if succeeds { result.block < blocks }
  claim if succeeds and result.entry is some(entry) { entry.log < logs and entry.position < pages }

  Tag.decode<blocks, pages, logs>(chip.read_spare(address)) else fail WrongCard {}
}

// Looks at every page of a block. Returns none if they're all erased.
pub fn survey<blocks, pages, logs>(
  edit chip: Chip<blocks + logs + 1, pages>,
  home: u16,
) -> Survey<blocks, pages, logs>? fails WrongCard {
  require pages <= 255, blocks + logs + 1 <= 1 << 16
  proved require home <= blocks + logs
  claim chip.has_only_changed(home, 0, pages, old chip) and chip.is_truthful == old chip.is_truthful
  claim questions() <= 2 * pages
  claim if succeeds and result is none { chip.is_erased_from(home, 0) }
  claim if succeeds and result is some(found) { found.describes(chip, home) }

  var found: Survey<blocks, pages, logs>? = none
  for page in 0..pages {
    invariant chip.has_only_changed(home, 0, page, old chip)
    invariant chip.is_truthful == old chip.is_truthful and questions() <= 2 * page
    invariant if found is some(so_far) { so_far.extent <= page }
    invariant every done in 0..page { chip.at(home, done) == contents_of(found)[done] }

    address = Address { block: home, page }
    if chip.discover(address) {
      found = with_page(found, u8(page), read_tag<blocks, pages, logs>(chip, address))
    }
  }

  found
}

spec fn contents_of<blocks, pages, logs>(found: Survey<blocks, pages, logs>?) -> [Contents; pages] {
  if found is some(so_far) { so_far.contents } else { erased_pages<pages>() }
}

// Adds a programmed page to what was found in the pages before it.
fn with_page<blocks, pages, logs>(
  found: Survey<blocks, pages, logs>?,
  page: u8,
  tag: Tag,
) -> Survey<blocks, pages, logs> {
  require page < pages <= 255, (found?.extent else 0) <= page
  require tag.block < blocks, if tag.entry is some(entry) { entry.log < logs }
  claim result.extent == page + 1
  claim result.contents == contents_of(found).with_item_at(page, unseen)

  first = found?.first else tag
  count = found?.count else 0
  log = tag.entry?.log
  Survey {
    first,
    newest: max(found?.newest else 0, tag.stamp),
    extent: page + 1,
    count: count + 1,
    is_in_position: (found?.is_in_position else true)
      and tag.block == first.block
      and (tag.entry?.position else page) == page,
    log: if count == page and (found is none or found?.log == log) { log } else { none },
    contents: proof_only(contents_of(found).with_item_at(page, unseen)),
  }
}
