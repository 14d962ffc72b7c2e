// A set of block numbers that takes one bit for each block, and no heap.

pub type BlockSet<blocks> { bits: [u8; (blocks + 7) / 8] }

pub fn BlockSet.new<blocks>() -> BlockSet<blocks> {
  claim every block in 0..blocks { not result.has(block) }

  BlockSet { bits: [0; (blocks + 7) / 8] }
}

pub fn BlockSet.has<blocks>(self, block: Size) -> Bool {
  require block < blocks

  (@bits[block / 8] & mask(block)) != 0
}

pub fn BlockSet.add<blocks>(edit self, block: Size) {
  require block < blocks
  claim every other in 0..blocks { @has(other) == (other == block or (old self).has(other)) }

  @bits[block / 8] |= mask(block)
}

pub fn BlockSet.remove<blocks>(edit self, block: Size) {
  require block < blocks
  claim every other in 0..blocks { @has(other) == (other != block and (old self).has(other)) }

  @bits[block / 8] &= ~mask(block)
}

fn mask(block: Size) -> u8 { u8(1) << (block % 8) }
