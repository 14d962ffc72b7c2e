// The mapping's only way to change the chip. Each method makes one call of the port, and records
// its effect in a model that only proofs can see, so a Chip takes no RAM and no time.
//
// The rules of flash are what callers have to prove here. All that the proofs assume of a real chip
// is that it behaves like this model.

import ./flash { Address, Flash, Spare, erased_byte }

// What a page was programmed with, or none if it's erased.
pub type Contents = List<u8>?

// Stands for the contents of a programmed page, where the model can't know them: whatever it held
// before the card was mounted, or what a copy of an erased page gave it.
pub const unseen: List<u8> = []

pub spec fn count_written(sectors: [Contents]) -> Int {
  sectors.count(contents => contents is not none)
}

pub spec fn erased_pages<pages>() -> [Contents; pages] {
  opaque

  claim every page in 0..pages { result[page] is none }

  [none; pages]
}

spec fn erased_blocks<pages>(count: Size) -> List<[Contents; pages]> {
  opaque

  claim result.size == count and every block in 0..count { result[block] == erased_pages<pages>() }

  range_list(0, count).map(_ => erased_pages<pages>())
}

spec fn unseen_blocks<pages>(count: Size) -> List<[Contents; pages]> {
  opaque

  claim result.size == count
  claim every block in 0..count {
    every page in 0..pages { result[block][page] == unseen }
  }

  range_list(0, count).map(_ => [unseen; pages])
}

pub fn all_erased<count, pages>() -> ProofOnly<[[Contents; pages]; count]> {
  claim every block in 0..count {
    every page in 0..pages { result[block][page] is none }
  }

  // The prover would go through the items of `[[none; pages]; count]` one by one.
  proof_only(erased_blocks<pages>(count))
}

// The chip's first `chip_blocks` blocks: a home for each logical block and each log, and the spare.
pub unique type Chip<chip_blocks, pages> {
  contents: ProofOnly<[[Contents; pages]; chip_blocks]>,

  // Whether each answer from `Flash.is_programmed` has agreed with the model.
  pub readonly is_truthful: ProofOnly<Bool>,
}

pub spec fn Chip.at<chip_blocks, pages>(self, block: Int, page: Int) -> Contents {
  if 0 <= block < chip_blocks and 0 <= page < pages { @contents[block][page] } else { none }
}

// Whether a page, and all that come after it in its block, are erased.
pub spec fn Chip.is_erased_from<chip_blocks, pages>(self, block: Int, first: Int) -> Bool {
  every page in first..pages { @at(block, page) is none }
}

// No page is programmed twice between erasures, or after a later page of its block.
pub spec fn Chip.may_program<chip_blocks, pages>(self, address: Address) -> Bool {
  address.block < chip_blocks
    and address.page < pages
    and @is_erased_from(address.block, address.page)
}

pub spec fn Chip.has_same_pages<chip_blocks, pages>(
  self,
  before: Chip<chip_blocks, pages>,
) -> Bool {
  every block in 0..chip_blocks {
    every page in 0..pages { @at(block, page) == before.at(block, page) }
  }
}

// Whether it's as it was before, but for the pages `first..end` of one block.
pub spec fn Chip.has_only_changed<chip_blocks, pages>(
  self,
  changed: Int,
  first: Int,
  end: Int,
  before: Chip<chip_blocks, pages>,
) -> Bool {
  every block in 0..chip_blocks {
    every page in 0..pages {
      (block == changed and first <= page < end) or @at(block, page) == before.at(block, page)
    }
  }
}

// Whether a buffer has what reading a page with these contents should give.
pub spec fn is_reading_of(contents: Contents, buffer: [u8]) -> Bool {
  if contents is some(bytes) {
    buffer == bytes
  } else {
    every byte in buffer { byte == erased_byte }
  }
}

// Whether each read of this call has agreed with the model.
pub spec fn Chip.has_read_truly<chip_blocks, pages>(self) -> Bool {
  every Flash.read(address, buffer) returned _ {
    is_reading_of(@at(address.block, address.page), buffer)
  }
}

// How many times this call has asked the chip about a page's mark or its spare bytes.
pub spec fn questions() -> Int { Flash.is_programmed.calls.size + Flash.read_spare.calls.size }

// Erases each block, whatever it held.
pub fn Chip.format<chip_blocks, pages>() -> Chip<chip_blocks, pages> {
  claim Flash.erase.calls.size == chip_blocks
    and every block in 0..chip_blocks { Flash.erase(block) called }
  claim result.is_truthful and every block in 0..chip_blocks { result.is_erased_from(block, 0) }

  for block in 0..chip_blocks { Flash.erase(block) }

  Chip { contents: all_erased<chip_blocks, pages>(), is_truthful: proof_only(true) }
}

// A chip that may hold anything, so no page can be programmed until it's been found to be erased.
pub fn Chip.unread<chip_blocks, pages>() -> Chip<chip_blocks, pages> {
  claim result.is_truthful
  claim every block in 0..chip_blocks {
    every page in 0..pages { result.at(block, page) == unseen }
  }

  Chip { contents: proof_only(unseen_blocks<pages>(chip_blocks)), is_truthful: proof_only(true) }
}

// Asks whether a page is programmed, and takes the chip's word for it.
pub fn Chip.discover<chip_blocks, pages>(edit self, address: Address) -> Bool {
  proved require address.block < chip_blocks and address.page < pages
  claim Flash.is_programmed.calls.size == 1
  claim any Flash.is_programmed(asked) returned answer { asked == address and answer == result }
  claim @at(address.block, address.page) == if result { unseen } else { none }
  claim @has_only_changed(address.block, address.page, address.page + 1, old self)
  claim @is_truthful == old @is_truthful

  answer = Flash.is_programmed(address)
  @note_page(address, proof_only(if answer { unseen } else { none }))
  answer
}

pub fn Chip.read_spare<chip_blocks, pages>(self, address: Address) -> Spare {
  proved require address.block < chip_blocks and address.page < pages
  claim Flash.read_spare.calls.size == 1 and Flash.read_spare(address) called

  Flash.read_spare(address)
}

pub fn Chip.is_programmed<chip_blocks, pages>(edit self, address: Address) -> Bool {
  proved require address.block < chip_blocks and address.page < pages
  claim Flash.is_programmed.calls.size == 1
  claim any Flash.is_programmed(asked) returned answer { asked == address and answer == result }
  claim @is_truthful
    == (old @is_truthful and result == (@at(address.block, address.page) is not none))
  claim @contents == old @contents

  answer = Flash.is_programmed(address)
  @is_truthful =
    proof_only(@is_truthful and answer == (@at(address.block, address.page) is not none))
  answer
}

pub fn Chip.program<chip_blocks, pages>(edit self, address: Address, contents: [u8], spare: Spare) {
  proved require @may_program(address)
  claim Flash.program.calls.size == 1 and Flash.program(address, contents, spare) called
  claim @at(address.block, address.page) == contents and @is_truthful == old @is_truthful
  claim @has_only_changed(address.block, address.page, address.page + 1, old self)

  Flash.program(address, contents, spare)
  @note_page(address, proof_only(contents))
}

// The source can only be erased if the chip has given a wrong answer. The target is used up even
// then, so the model takes it to be programmed, with contents that it hasn't seen.
pub fn Chip.copy_page<chip_blocks, pages>(
  edit self,
  source: Address,
  target: Address,
  spare: Spare,
) {
  proved require @may_program(target)
  proved require source.block < chip_blocks and source.page < pages
  proved require if @is_truthful { @at(source.block, source.page) is not none }
  claim Flash.copy_page.calls.size == 1 and Flash.copy_page(source, target, spare) called
  claim @at(target.block, target.page) == ((old self).at(source.block, source.page) else unseen)
  claim @has_only_changed(target.block, target.page, target.page + 1, old self)
  claim @is_truthful == old @is_truthful

  Flash.copy_page(source, target, spare)
  @note_page(target, proof_only(@at(source.block, source.page) else unseen))
}

pub fn Chip.erase<chip_blocks, pages>(edit self, block: Size) {
  proved require block < chip_blocks
  claim Flash.erase.calls.size == 1 and Flash.erase(block) called
  claim @is_erased_from(block, 0) and @has_only_changed(block, 0, pages, old self)
  claim @is_truthful == old @is_truthful

  Flash.erase(block)
  @contents = proof_only(@contents.with_item_at(block, erased_pages<pages>()))
}

// Changes one page of the model.
inline fn Chip.note_page<chip_blocks, pages>(
  edit self,
  address: Address,
  held: ProofOnly<Contents>,
) {
  proved require address.block < chip_blocks and address.page < pages

  // A proof's lists can be of any size, but those in an array can't.
  proved require (held else unseen).size <= Size.max_items()

  spec block: [Contents; pages] = @contents[address.block].with_item_at(address.page, held)
  @contents = proof_only(@contents.with_item_at(address.block, block))
}
