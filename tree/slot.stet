// One word of a leaf's table. From the top, it has an entry's hash (32 bits), its name's size (15),
// whether it has an ordinal other than 0 (1), and how far its record starts from the end of the
// block (16). So slots sort by hash.

pub type Slot = u64

// This sorts above every entry's slot, and no name is long enough to be confused with it.
pub const empty: Slot = u64.max_value()

pub type NameSize = Int where 0 <= it < 0x7fff

pub fn new(name_hash: u32, size: NameSize, with_ordinal: Bool, depth: u16) -> Slot {
  claim hash(result) == name_hash and name_size(result) == size
  claim has_ordinal(result) == with_ordinal

  lowest_with(name_hash) | (u64(size) << 17) | (u64(Int(with_ordinal)) << 16) | u64(depth)
}

// Whether a slot can't be taken for an empty one, wherever its record moves.
pub spec fn is_entry(slot: Slot) -> Bool { name_size(slot) < 0x7fff }

// Only the slots with lower hashes are below this.
pub fn lowest_with(hash: u32) -> Slot { u64(hash) << 32 }

pub fn hash(slot: Slot) -> u32 { u32(slot >> 32) }

pub fn name_size(slot: Slot) -> Size { Int((slot >> 17) & 0x7fff) }

pub fn has_ordinal(slot: Slot) -> Bool { (slot & 0x1_0000) != 0 }

pub fn depth(slot: Slot) -> Size { Int(slot & 0xffff) }

pub fn moved_to(slot: Slot, new_depth: u16) -> Slot {
  claim hash(result) == hash(slot) and name_size(result) == name_size(slot)
  claim has_ordinal(result) == has_ordinal(slot) and depth(result) == new_depth

  (slot & ~0xffff) | u64(new_depth)
}
