// A set of block numbers that takes one bit for each block, and no heap.

// The compiler would align a bare array of numbers for vectors, at some sizes. That pads the map,
// and can make a function that returns one copy it. An array of records is left alone.
type Group { bits: u8 }

pub type BlockSet<blocks> { groups: [Group; (blocks + 7) / 8] }

pub fn BlockSet.new<blocks>() -> BlockSet<blocks> {
  claim every block in 0..blocks { not result.has(block) }

  BlockSet { groups: [Group { bits: 0 }; (blocks + 7) / 8] }
}

pub fn BlockSet.has<blocks>(self, block: Size) -> Bool {
  require block < blocks

  (@groups[block / 8].bits & mask(block)) != 0
}

pub fn BlockSet.add<blocks>(edit self, block: Size) {
  require block < blocks
  claim every other in 0..blocks { @has(other) == (other == block or (old self).has(other)) }

  @groups[block / 8].bits |= mask(block)
}

pub fn BlockSet.remove<blocks>(edit self, block: Size) {
  require block < blocks
  claim every other in 0..blocks { @has(other) == (other != block and (old self).has(other)) }

  @groups[block / 8].bits &= ~mask(block)
}

fn mask(block: Size) -> u8 { u8(1) << (block % 8) }
