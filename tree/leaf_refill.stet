// Writes a leaf afresh, which closes its gaps and gives it a table that suits its names.

part of leaf

// An entry that's being moved. Its record is at `start`, and not at its slot's offset.
data Moved { slot: Slot, start: Size }

// A copy of a leaf's entries, and of one that's being added.
data Contents { records: List<u8>, sorted: List<Moved> }

data Bounds { low: u32, limit: EntryKey, next: BlockNumber }

pub data Split { boundary: EntryKey, lower_scale: u32, upper_scale: u32 }

// Adds an entry to a leaf that has room for it but isn't ready. Returns the new scale of its homes.
pub fn refill_with(edit block: [u8], reach: Reach, at: Position, entry: Entry) -> u32 {
  before = Leaf { bytes: block }
  bounds = Bounds { low: reach.low, limit: before.limit(), next: before.next() }
  var all = contents_with(before, at, entry)
  refill(edit block, all.records, edit all.sorted, bounds)
}

// Adds an entry to a leaf that has no room for it, by moving the upper half of its bytes to a new
// leaf, which is linked in after it.
pub fn split(
  edit block: [u8],
  reach: Reach,
  at: Position,
  entry: Entry,
  edit upper: [u8],
  upper_number: BlockNumber,
) -> Split {
  before = Leaf { bytes: block }
  var all = contents_with(before, at, entry)
  cut = balanced_cut(all.sorted)
  boundary = separator(all.key(cut - 1), all.key(cut))
  above = Bounds { low: hash_below(boundary), limit: before.limit(), next: before.next() }
  below = Bounds { low: reach.low, limit: boundary, next: upper_number }

  lower_scale = refill(edit block, all.records, edit all.sorted[..cut], below)
  upper_scale = refill(edit upper, all.records, edit all.sorted[cut..], above)
  Split { boundary, lower_scale, upper_scale }
}

fn contents_with(leaf: Leaf, at: Position, entry: Entry) -> Contents {
  added = Moved { slot: slot_for(entry), start: leaf.bytes.size }
  var records = List<u8>()
  records.reserve_exact(added.start + record_size(added.slot))
  records.extend(leaf.bytes)
  records.grow_by(record_size(added.slot), 0)
  write_record(edit records[added.start..], entry)

  // Whether a slot is empty is a coin toss, so each is stored, and then counted or overwritten.
  var sorted = List.filled(leaf.slot_count() + 2, added), count: Size = 0
  for position in 0..=leaf.slot_count() {
    if position == at {
      sorted[count] = added
      count += 1
    }

    slot = leaf.slot(position)
    sorted[count] = Moved { slot, start: slots.offset(slot) }
    count += Int(slot != empty)
  }

  sorted.truncate(count - 1)  // The last is the limit.
  Contents { records, sorted }
}

fn Contents.key(self, number: Size) -> EntryKey {
  Moved { slot, start } = @sorted[number]
  Leaf { bytes: @records[start..] }.key(slots.moved_to(slot, 0))
}

// Puts each entry on the side that its middle byte is on. The entries come to at most one and a
// half leaves, and the cut is off by at most a quarter of one, so each side fits in a leaf.
fn balanced_cut(all: [Moved]) -> Size {
  total = all.sum(entry => entry.space())
  var cut: Size = 0, below = 0
  while 2 * below + all[cut].space() <= total {
    below += all[cut].space()
    cut += 1
  }

  cut
}

fn Moved.space(self) -> Int { space_for(slots.name_size(@slot)) }

// Replaces a leaf's entries, and leaves no gaps. Returns the scale of its homes.
fn refill(edit block: [u8], records: [u8], edit sorted: [Moved], bounds: Bounds) -> u32 {
  var heap_start = block.size, used = 0
  for edit entry in sorted {
    size = record_size(entry.slot)
    copy_last(edit block[..heap_start], records[..entry.start + size], size)
    heap_start -= size
    used += entry.space()
    entry.slot = slots.moved_to(entry.slot, u16(heap_start))
  }

  heap_size = block.size - heap_start
  block.store_le16(used_at, u16(used))
  block.store_le16(heap_size_at, u16(heap_size))

  // If the leaf filled up with entries like these, this is what their records would leave. A tenth
  // is held back, in case the names get longer.
  table_size = capacity(block.size) * (used - heap_size) / used
  write_table(edit block[..heap_start], sorted, max(table_size * 9 / 10 / slot_size - 1, 1), bounds)
}

// Copies the last `size` bytes of `source` to the end of `target`, and may copy some before them
// too.
inline fn copy_last(edit target: [u8], source: [u8], size: Size) {
  // A fixed size is a few instructions, with no branch to mispredict.
  if size <= 80 and target.size >= 80 and source.size >= 80 {
    target[target.size - 80..].copy_from(source[source.size - 80..])
  } else {
    target[target.size - size..].copy_from(source[source.size - size..])
  }
}

// Writes the slots and the limit into the part of a block that's before its records, and returns
// the scale of their homes. If hashes crowd the end of the table, it makes do with fewer homes. One
// home always fits, as it leaves no slot empty.
fn write_table(edit front: [u8], sorted: [Moved], most_homes: Size, bounds: Bounds) -> u32 {
  var homes = most_homes
  loop {
    if try_table(edit front, sorted, homes, bounds) is some(scale) { return scale }
    homes /= 2
  }
}

fn try_table(edit front: [u8], sorted: [Moved], homes: Size, bounds: Bounds) -> u32? {
  require homes > 0

  // No hash gets more than one home.
  high = hash_below(bounds.limit)
  scale = u32(min((homes << 32) / (Int(high - bounds.low) + 1), u32.max_value()))
  reach = Reach { number: 0, low: bounds.low, high, scale }

  front[header_size..offset_of(homes + 1)].fill(0xff)
  var end: Position = 0
  for entry in sorted {
    at = max(end, home(reach, slots.hash(entry.slot)))
    if offset_of(at + 2) > front.size { return none }
    front.store_le64(offset_of(at), entry.slot)
    end = at + 1
  }

  slot_count = max(end, homes + 1)
  front.store_le64(offset_of(slot_count), bounds.limit << 1)
  front.store_le16(slot_count_at, u16(slot_count))
  front.store_le16(spare_at, u16(max(homes * 7 / 8 - sorted.size, sorted.size / 4 + 1)))
  front.store_le32(next_at, bounds.next)
  scale
}
