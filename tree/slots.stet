// What every leaf has: a header, and then slots in order of their keys. All numbers are
// little-endian.
//
//   byte 0    u16       how many slots there are
//   byte 4    16 bytes  the rest of a leaf's header (leaf.stet)
//   byte 20             the slots. Each is a u64 key, and a u32 that says where the key leads
import ./entry_key { EntryKey }

const count_at = 0
const key_size = 8
const cache_line_size = 64
pub const header_size = 20
pub const slot_size = 12

// The smallest block holds three slots, so that an index block splits into two that both branch.
// The largest is as far as a leaf's 16-bit offsets reach.
pub type BlockSize = Int where 64 <= it <= 65536

// Only this package writes blocks, so their contents are trusted, where a name may be any bytes.
pub data Block { bytes: List<u8> }

pub fn format(edit block: Block) { block.bytes.fill(0) }

pub fn count(block: Block) -> Size { block.bytes.load_le16(count_at) }

// Returns the offset of the first byte after the slots.
pub fn end(block: Block) -> Int { offset_of(count(block)) }

pub fn key_at(block: Block, slot: Int) -> EntryKey { block.bytes.load_le64(offset_of(slot)) }

pub fn value_at(block: Block, slot: Int) -> u32 {
  block.bytes.load_le32(offset_of(slot) + key_size)
}

fn offset_of(slot: Int) -> Int { header_size + slot * slot_size }

// Returns the first slot whose key is at least `key`, or the count of slots if there's none.
pub fn first_from(block: Block, key: EntryKey) -> Size {
  var low: Size = 0, left = count(block)
  if left == 0 { return 0 }

  // Fetching all the slots at once is quicker than waiting for a cache miss at each probe.
  for at in 0..end(block) by cache_line_size { block.bytes.prefetch(at) }

  // Hashes make every comparison a coin toss, so this avoids branching on them.
  while left > 1 {
    half = left / 2
    low += half * Int(key_at(block, low + half - 1) < key)
    left -= half
  }

  low + Int(key_at(block, low) < key)
}

pub fn insert(edit block: Block, slot: Size, key: EntryKey, value: u32) {
  at = offset_of(slot)
  block.bytes.copy_items(at, at + slot_size, end(block) - at)
  block.bytes.store_le64(at, key)
  block.bytes.store_le32(at + key_size, value)
  block.bytes.store_le16(count_at, u16(count(block) + 1))
}

pub fn remove(edit block: Block, slot: Size) {
  next = offset_of(slot + 1)
  block.bytes.copy_items(next, next - slot_size, end(block) - next)
  truncate(edit block, count(block) - 1)
}

pub fn truncate(edit block: Block, kept: Size) {
  require kept <= count(block)

  block.bytes.store_le16(count_at, u16(kept))
}
