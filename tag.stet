// What each page says about itself in its spare bytes, so that the map can be rebuilt from the
// chip. Cards keep these bytes, so a change to their layout has to go on reading the old one.
//
//   Bytes   Little-endian number
//   0..7    the stamp
//   7       the sector's position in its block, or 0xff at home, where that's the page's own
//   8..10   the sector's logical block
//   10..12  the log, or 0xffff at home
//   12..16  the card's signature

import ./flash { Spare }

// Stamps put pages in order. Each write takes the next one, and so does each block that a merge
// moves. No chip lasts long enough to reach the last: that takes 2,000 years at a million a second.
pub type Stamp = u64 where it <= last_stamp

const last_stamp: u64 = (1 << 56) - 1

// Stamps never start again, since older contents would then pass for newer ones. They stay at the
// last, which `Tag.decode` refuses.
pub fn stamp_after(stamp: Stamp) -> Stamp { min(stamp + 1, last_stamp) }

// Which log a page was written to, and for which of its block's sectors.
pub data LogEntry { log: u16, position: u8 }

const no_entry = LogEntry { log: 0xffff, position: 0xff }

// A page with no entry was written or copied to its own position. One that has an entry keeps it
// when its log becomes a home.
pub data Tag { stamp: Stamp, block: u16, entry: LogEntry? = none }

// Each pair of sizes has its own. The constant keeps other people's small numbers from passing for
// it, and its halves add up to more than any card's blocks and logs, so a signature is never 0.
fn signature<blocks, logs>() -> u32 {
  require blocks < 1 << 16, logs < 1 << 16

  0xc8f1_a5b7 ^ u32(blocks + (logs << 16))
}

pub fn Tag.encode<blocks, logs>(self) -> Spare {
  require blocks < 1 << 16, logs < 1 << 16

  entry = @entry else no_entry
  var spare: Spare = [0; 16]
  spare.store_le64(0, @stamp | (u64(entry.position) << 56))
  spare.store_le16(8, @block)
  spare.store_le16(10, entry.log)
  spare.store_le32(12, signature<blocks, logs>())
  spare
}

// Returns none unless a card of these sizes could have written the bytes.
pub fn Tag.decode<blocks, pages, logs>(spare: Spare) -> Tag? {
  require blocks < 1 << 16, logs < 1 << 16
  claim if result is some(tag) { tag.block < blocks }
  claim if result is some(tag) and tag.entry is some(entry) {
    entry.log < logs and entry.position < pages
  }

  stamp = spare.load_le64(0) & last_stamp
  block = spare.load_le16(8)
  if spare.load_le32(12) != signature<blocks, logs>() or stamp == last_stamp or block >= blocks {
    return none
  }

  entry = LogEntry { log: spare.load_le16(10), position: spare[7] }
  if entry == no_entry { return Tag { stamp, block } }
  if entry.log < logs and entry.position < pages { Tag { stamp, block, entry } } else { none }
}
