// A block that holds names. Its table grows from the front, and its records from the back:
//
//   | header | slots | limit ->     free     <- records, and gaps where records were removed |
//
// The slots (slot.stet) are in order of their keys, with empty ones between them. Each hash has a
// home in the table, in proportion to where it lies in the leaf's range, and an entry is in the
// first slot from its home on that keeps the order. The parent block has what's needed to find a
// home, so a lookup goes straight there without reading the header, and waits for memory only
// twice.
//
// The limit is the lowest key that belongs in the next leaf, or no_limit. It's stored doubled, so
// that it reads as a slot with its hash, and ends a search. A record is a u64 inode, the name, and
// a u32 ordinal unless that's 0. All numbers are little-endian. The header has:
//
//   byte 0   u16  the bytes that the entries count for (space_for)
//   byte 2   u16  the bytes taken by records and gaps
//   byte 4   u16  how many slots there are, which is at least two more than the last home
//   byte 6   u16  how many more entries the table takes before it's too crowded
//   byte 8   u32  the next leaf's block number

part leaf_refill

import ./entry_key { EntryKey, hash_below, hash_of, key_of, no_limit, ordinal_of, separator }
import ./index { BlockNumber, Reach }
import ./slot as slots { Slot, empty }

const used_at = 0
const heap_size_at = 2
const slot_count_at = 4
const spare_at = 6
const next_at = 8
const header_size = 12
const slot_size = 8
const inode_size = 8
const ordinal_size = 4

// The smallest block holds three children, so that an index block splits into two that both branch.
// The largest is as far as a slot's offset reaches.
pub type BlockSize = Int where 64 <= it <= 65536

// A slot's number in its table.
pub type Position = Int where 0 <= it < 1 << 33

pub data Entry { key: EntryKey, name: [u8], inode: u64 }

// A block that's being read. Only this package writes blocks, so their contents are trusted.
pub data Leaf { bytes: [u8] }

// An entry counts for an ordinal even if it needs none, and those bytes pay for the empty slots.
fn space_for(name_size: Size) -> Int { slot_size + inode_size + ordinal_size + name_size }

fn capacity(block_size: Size) -> Int { block_size - header_size - slot_size }

// An entry takes at most half of a leaf, so that a single split always makes room for it.
pub fn max_name_size(block_size: BlockSize) -> Size { capacity(block_size) / 2 - space_for(0) }

fn offset_of(at: Position) -> Size { header_size + at * slot_size }

fn record_size(slot: Slot) -> Size {
  inode_size + slots.name_size(slot) + ordinal_size * Int(slots.has_ordinal(slot))
}

fn home(reach: Reach, hash: u32) -> Position {
  Int((u64(hash - reach.low) * u64(reach.scale)) >> 32)
}

fn Leaf.field(self, at: Size) -> Size { @bytes.load_le16(at) }

pub fn Leaf.slot_count(self) -> Position { @field(slot_count_at) }

pub inline fn Leaf.slot(self, at: Position) -> Slot { @bytes.load_le64(offset_of(at)) }

pub fn Leaf.limit(self) -> EntryKey { @slot(@slot_count()) >> 1 }

pub fn Leaf.next(self) -> BlockNumber { @bytes.load_le32(next_at) }

pub inline fn Leaf.inode(self, slot: Slot) -> u64 { @bytes.load_le64(slots.offset(slot)) }

pub inline fn Leaf.name(self, slot: Slot) -> [u8] {
  start = slots.offset(slot) + inode_size
  @bytes[start..start + slots.name_size(slot)]
}

pub inline fn Leaf.key(self, slot: Slot) -> EntryKey {
  if not slots.has_ordinal(slot) { return key_of(slots.hash(slot), 0) }
  ordinal = @bytes.load_le32(slots.offset(slot) + inode_size + slots.name_size(slot))
  key_of(slots.hash(slot), ordinal)
}

pub inline fn Leaf.entry(self, slot: Slot) -> Entry {
  Entry { key: @key(slot), name: @name(slot), inode: @inode(slot) }
}

// Returns where a hash's first entry is, or else where it would go.
pub inline fn Leaf.position_of_hash(self, reach: Reach, hash: u32) -> Position {
  target = slots.lowest_with(hash)
  first = home(reach, hash)

  // Every slot from the answer on is at least the target, so counting those below it needs no
  // branch.
  near = @bytes[offset_of(first)..offset_of(first + 3)]
  var at = first
  for ahead in 0..3 { at += Int(near.load_le64(ahead * slot_size) < target) }
  while @slot(at) < target { at += 1 }
  at
}

// Returns where a key's entry is, or else where it would go.
pub fn Leaf.position_of_key(self, reach: Reach, key: EntryKey) -> Position {
  var at = @position_of_hash(reach, hash_of(key))
  while at < @slot_count() and @slot(at) != empty and @key(@slot(at)) < key { at += 1 }
  at
}

// Whether an entry with this name would fit once the gaps were closed.
pub fn Leaf.has_room(self, name: [u8]) -> Bool {
  @field(used_at) + space_for(name.size) <= capacity(@bytes.size)
}

// Whether an entry with this name can be added with the gaps and the homes left as they are.
pub fn Leaf.is_ready_for(self, name: [u8]) -> Bool {
  free_size = @bytes.size - @field(heap_size_at) - offset_of(@slot_count() + 1)
  space_for(name.size) <= free_size and @field(spare_at) > 0
}

inline fn add_to_field(edit block: [u8], at: Size, change: Int) {
  block.store_le16(at, u16(Int(block.load_le16(at)) + change))
}

// Makes an empty leaf for every key, with a table that suits names of about 30 bytes. Returns the
// scale of its homes.
pub fn format(edit block: [u8]) -> u32 {
  homes = block.size / 40
  block[..header_size].fill(0)
  write_table(edit block, [], homes, Bounds { low: 0, limit: no_limit, next: 0 })
}

// Adds an entry at the position where its key belongs, in a leaf that's ready for it.
pub inline fn insert(edit block: [u8], at: Position, entry: Entry) {
  slot = slot_for(entry)
  add_to_field(edit block, used_at, space_for(entry.name.size))
  add_to_field(edit block, heap_size_at, record_size(slot))
  add_to_field(edit block, spare_at, -1)
  start = block.size - block.load_le16(heap_size_at)
  write_record(edit block[start..start + record_size(slot)], entry)

  // The slots move up as far as the first empty one. If there's none, the table grows.
  var carried = slots.moved_to(slot, u16(start))
  count = Leaf { bytes: block }.slot_count()
  for position in at..=count {
    displaced = block.load_le64(offset_of(position))
    block.store_le64(offset_of(position), carried)
    if displaced == empty { return }
    carried = displaced
  }

  block.store_le64(offset_of(count + 1), carried)
  add_to_field(edit block, slot_count_at, 1)
}

inline fn slot_for(entry: Entry) -> Slot {
  slots.new(hash_of(entry.key), entry.name.size, ordinal_of(entry.key) != 0, 0)
}

inline fn write_record(edit record: [u8], entry: Entry) {
  name_end = inode_size + entry.name.size
  record.store_le64(0, entry.inode)
  record[inode_size..name_end].copy_from(entry.name)
  if ordinal_of(entry.key) != 0 { record.store_le32(name_end, ordinal_of(entry.key)) }
}

pub fn set_inode(edit block: [u8], at: Position, inode: u64) {
  block.store_le64(slots.offset(block.load_le64(offset_of(at))), inode)
}

// Removes an entry, and leaves a gap where its record was.
pub inline fn remove(edit block: [u8], reach: Reach, at: Position) {
  add_to_field(edit block, used_at, -space_for(slots.name_size(block.load_le64(offset_of(at)))))
  add_to_field(edit block, spare_at, 1)

  // The entries that it kept from their homes move back.
  var hole = at
  count = Leaf { bytes: block }.slot_count()
  while hole + 1 < count {
    following = block.load_le64(offset_of(hole + 1))
    if following == empty or home(reach, slots.hash(following)) > hole { break }
    block.store_le64(offset_of(hole), following)
    hole += 1
  }

  block.store_le64(offset_of(hole), empty)
}
