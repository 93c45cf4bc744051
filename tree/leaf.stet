// A block that holds names. Its slots grow from the front, and their records from the back:
//
//   | header | slots ->      free      <- records, and gaps where records were removed |
//
// A slot's value has its record's offset in the low 16 bits, and its size in the high 16. A record
// is a u64 inode and then the name. The header (slots.stet) goes on:
//
//   byte 4    u16  the bytes taken by records and gaps
//   byte 6    u16  the bytes taken by gaps
//   byte 8    u64  the limit: the lowest key that belongs in the next leaf, or no_limit
//   byte 16   u32  the next leaf's block number
import ./entry_key { EntryKey, no_limit, separator }
import ./index { BlockNumber }
import ./slots { Block, header_size, slot_size }

const heap_size_at = 4
const gap_size_at = 6
const limit_at = 8
const next_at = 16
const inode_size = 8

pub data Entry { key: EntryKey, name: [u8], inode: u64 }

pub fn format(edit block: Block) {
  slots.format(edit block)
  block.bytes.store_le64(limit_at, no_limit)
}

pub fn limit(block: Block) -> EntryKey { block.bytes.load_le64(limit_at) }

pub fn next(block: Block) -> BlockNumber { block.bytes.load_le32(next_at) }

// An entry takes at most half of a leaf, so that a single split always makes room for it.
pub fn max_name_size(block_size: slots.BlockSize) -> Size {
  (block_size - header_size) / 2 - slot_size - inode_size
}

pub fn entry_at(block: Block, slot: Size) -> Entry {
  (start, size) = record_of(block, slot)
  Entry {
    key: slots.key_at(block, slot),
    name: block.bytes[start + inode_size..start + size],
    inode: block.bytes.load_le64(start),
  }
}

// Whether an entry with this name would fit once the gaps were closed.
pub fn has_room(block: Block, name: [u8]) -> Bool {
  space_for(name) <= free_size(block) + gap_size(block)
}

// Adds an entry at the slot where its key belongs, and closes the gaps first if it has to.
pub fn insert(edit block: Block, slot: Size, entry: Entry) {
  require has_room(block, entry.name)

  if space_for(entry.name) > free_size(block) { close_gaps(edit block) }
  place(edit block, slot, entry)
}

pub fn set_inode(edit block: Block, slot: Size, inode: u64) {
  (start, _) = record_of(block, slot)
  block.bytes.store_le64(start, inode)
}

// Removes an entry, and leaves a gap where its record was.
pub fn remove(edit block: Block, slot: Size) {
  (_, size) = record_of(block, slot)
  block.bytes.store_le16(gap_size_at, u16(gap_size(block) + size))
  slots.remove(edit block, slot)
}

// Adds an entry to a leaf that has no room for it, by moving the upper half of its bytes to a new
// leaf, which is linked in after it. Returns the lowest key that belongs in the new one.
pub fn split(
  edit block: Block,
  edit upper: Block,
  upper_number: BlockNumber,
  entry: Entry,
) -> EntryKey {
  require not has_room(block, entry.name)

  before = copy block
  var all = entries(before)
  all.insert(slots.first_from(before, entry.key), entry)
  cut = balanced_cut(all)
  boundary = separator(all[cut - 1].key, all[cut].key)

  format(edit upper)
  refill(edit upper, all[cut..])
  link(edit upper, limit(before), next(before))
  refill(edit block, all[..cut])
  link(edit block, boundary, upper_number)
  boundary
}

// Puts each entry on the side that its middle byte is on. The entries come to at most one and a
// half leaves, and the cut is off by at most a quarter of one, so each side fits in a leaf.
fn balanced_cut(all: [Entry]) -> Size {
  total = all.sum(entry => space_for(entry.name))
  var cut: Size = 0, below = 0
  while 2 * below + space_for(all[cut].name) <= total {
    below += space_for(all[cut].name)
    cut += 1
  }

  cut
}

fn link(edit block: Block, new_limit: EntryKey, new_next: BlockNumber) {
  block.bytes.store_le64(limit_at, new_limit)
  block.bytes.store_le32(next_at, new_next)
}

pub fn entries(block: Block) -> List<Entry> {
  List.filled_by(slots.count(block), slot => entry_at(block, slot))
}

fn close_gaps(edit block: Block) {
  before = copy block
  refill(edit block, entries(before))
}

// Replaces a leaf's entries, and leaves no gaps.
fn refill(edit block: Block, sorted: [Entry]) {
  slots.truncate(edit block, 0)
  block.bytes.store_le16(heap_size_at, 0)
  block.bytes.store_le16(gap_size_at, 0)
  for slot, entry in sorted { place(edit block, slot, entry) }
}

fn place(edit block: Block, slot: Size, entry: Entry) {
  require space_for(entry.name) <= free_size(block)

  size = inode_size + entry.name.size
  start = block.bytes.size - heap_size(block) - size
  block.bytes.store_le64(start, entry.inode)
  block.bytes[start + inode_size..start + size].copy_from(entry.name)
  block.bytes.store_le16(heap_size_at, u16(block.bytes.size - start))
  slots.insert(edit block, slot, entry.key, u32((size << 16) | start))
}

// Returns the offset and size of a slot's record.
fn record_of(block: Block, slot: Size) -> (Int, Int) {
  value = slots.value_at(block, slot)
  (Int(value & 0xffff), Int(value >> 16))
}

fn space_for(name: [u8]) -> Int { slot_size + inode_size + name.size }

fn free_size(block: Block) -> Int { block.bytes.size - heap_size(block) - slots.end(block) }

fn heap_size(block: Block) -> Size { block.bytes.load_le16(heap_size_at) }

fn gap_size(block: Block) -> Size { block.bytes.load_le16(gap_size_at) }
