// A set of numbers below `count`, such as logical blocks, logs or blocks of the chip. It takes one
// bit for each, and no heap.

// The compiler would align a bare array of numbers for vectors, at some sizes. That pads the map,
// and can make a function that returns one copy it. An array of records is left alone.
type Group { bits: u8 }

pub type BlockSet<count> { groups: [Group; (count + 7) / 8] }

pub fn BlockSet.new<count>() -> BlockSet<count> {
  claim every block in 0..count { not result.has(block) }

  BlockSet { groups: [Group { bits: 0 }; (count + 7) / 8] }
}

pub fn BlockSet.has<count>(self, block: Size) -> Bool {
  require block < count

  (@groups[block / 8].bits & mask(block)) != 0
}

pub fn BlockSet.add<count>(edit self, block: Size) {
  require block < count
  claim every other in 0..count { @has(other) == (other == block or (old self).has(other)) }

  @groups[block / 8].bits |= mask(block)
}

pub fn BlockSet.remove<count>(edit self, block: Size) {
  require block < count
  claim every other in 0..count { @has(other) == (other != block and (old self).has(other)) }

  @groups[block / 8].bits &= ~mask(block)
}

fn mask(block: Size) -> u8 { u8(1) << (block % 8) }
