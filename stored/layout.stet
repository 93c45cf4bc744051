// A block's bytes on a caller's disk, as README.md gives them. They have just the entries or the
// children, and none of the gaps, homes and guides that a block has in memory.
import crc
import ../tree/entry_key { EntryKey, Ordinal, no_limit, ordinal_of }
import ../tree/index { BlockNumber, Child, max_children }
import ../tree/leaf { BlockSize, Entry, max_name_size, space_for_all, stored_all }

// Where each field of the header starts. The checksum comes first.
const level_at = 4
const count_at = 6
const limit_at = 8
const next_at = 16
const header_size = 20

const entry_size = 20  // Its name follows this.
const child_size = 12

// `limit` is the lowest key that belongs in the `next` leaf. The last has no_limit, and 0.
pub data StoredLeaf { entries: List<Entry>, limit: EntryKey, next: BlockNumber }

pub fn write_leaf(stored: StoredLeaf, number: BlockNumber, block_size: BlockSize) -> List<u8> {
  var block = header(0, stored.entries.size, stored.limit, stored.next, block_size)
  for entry in stored.entries {
    block.put_le64(entry.key)
    block.put_le64(entry.inode)
    block.put_le32(u32(entry.name.size))
    block.extend(entry.name)
  }

  sealed(block, number, block_size)
}

pub fn write_index(
  children: [Child],
  level: Size,
  number: BlockNumber,
  block_size: BlockSize,
) -> List<u8> {
  var block = header(level, children.size, 0, 0, block_size)
  for child in children {
    block.put_le64(child.lowest)
    block.put_le32(child.number)
  }

  sealed(block, number, block_size)
}

fn header(level: Size, count: Size, limit: u64, next: u32, block_size: BlockSize) -> List<u8> {
  var block = List<u8>()
  block.reserve_exact(block_size)
  block.put_le32(0)
  block.put_le16(u16(level))
  block.put_le16(u16(count))
  block.put_le64(limit)
  block.put_le32(next)
  block
}

// Fills the rest of a block with zeros, and sets its checksum.
fn sealed(take block: List<u8>, number: BlockNumber, block_size: BlockSize) -> List<u8> {
  require block.size <= block_size
  claim result.size == block_size

  block.grow_by(block_size - block.size, 0)
  block.store_le32(0, checksum(block, number))
  block
}

// It starts from the block's number, so a good block never passes at another number.
fn checksum(block: [u8], number: BlockNumber) -> u32 { crc.crc32(number, block[level_at..]) }

pub fn is_intact(block: [u8], number: BlockNumber, block_size: BlockSize) -> Bool {
  block.size == block_size and block.load_le32(0) == checksum(block, number)
}

// No block is still intact after one of its bytes has changed.
pub proof fn one_changed_byte_shows(block: [u8], changed: [u8], at: Size, number: BlockNumber) {
  require 64 <= block.size <= 65536, at < block.size, changed.size == block.size
  require changed[at] != block[at], changed == block.with_item_at(at, changed[at])
  claim not (is_intact(block, number, block.size) and is_intact(changed, number, block.size))

  if at >= level_at {
    crc.crc32_shows_change(number, block[level_at..], at - level_at, changed[at])
  }
}

// How many index blocks there are from this one down to a leaf.
pub fn level_of(block: [u8]) -> Size {
  require block.size >= header_size

  block.load_le16(level_at)
}

// Returns none for anything that `write_leaf` wouldn't make of a sound leaf.
pub fn read_leaf(block: [u8], block_size: BlockSize) -> StoredLeaf? {
  require block.size == block_size
  claim if result is some(stored) {
    leaf.can_share_leaf(stored.entries, stored.limit, block_size)
  }

  limit = try EntryKey.of(block.load_le64(limit_at))
  next = block.load_le32(next_at)
  if limit == no_limit and next != 0 { return none }

  var entries = List<Entry>(), at: Size = header_size
  for _ in 0..block.load_le16(count_at) {
    invariant at == 20 + space_for_all(stored_all(entries))
    invariant leaf.can_share_leaf(entries, limit, block_size)

    if block.size - at < entry_size { return none }
    key = try EntryKey.of(block.load_le64(at))
    if key >= limit or Ordinal.of(ordinal_of(key)) is none { return none }
    if entries.last() is some(previous) and key <= previous.key { return none }

    name_size = Int(block.load_le32(at + 16))
    if name_size > max_name_size(block_size) { return none }
    name = try block.slice(at + entry_size, at + entry_size + name_size)
    entries.push(Entry { key, name, inode: block.load_le64(at + 8) })
    at += entry_size + name_size
  }

  if is_blank(block[at..]) { StoredLeaf { entries, limit, next } } else { none }
}

// Returns none for anything that `write_index` wouldn't make of a sound index block.
pub fn read_index(block: [u8], block_size: BlockSize) -> List<Child>? {
  require block.size == block_size
  claim if result is some(children) {
    children.size >= 2 and 20 + 12 * children.size <= block_size and do_keys_rise(children)
  }

  count = Int(block.load_le16(count_at))
  if count < 2 or count > max_children(block_size) { return none }
  if not is_blank(block[limit_at..header_size]) { return none }

  var children = List<Child>()
  for slot in 0..count {
    at = header_size + slot * child_size
    lowest = try EntryKey.of(block.load_le64(at))
    if children.last() is some(previous) and lowest <= previous.lowest { return none }
    children.push(Child { lowest, number: block.load_le32(at + 8) })
  }

  if is_blank(block[header_size + count * child_size..]) { children } else { none }
}

pub spec fn do_keys_rise(children: [Child]) -> Bool {
  every j in 0..children.size {
    every i in 0..j { children[i].lowest < children[j].lowest }
  }
}

fn is_blank(bytes: [u8]) -> Bool { bytes.all(byte => byte == 0) }
