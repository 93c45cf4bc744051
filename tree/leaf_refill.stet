// Writes a leaf afresh, which closes its gaps and gives it a table that suits its names.

part of leaf

// An entry that's being moved. Its record is at `start`, and not where its slot says.
data Moved { slot: Slot, start: Int }

// A copy of a leaf's entries, and of one that's being added.
pub type Contents {
  records: List<u8>,
  sorted: List<Moved>,
  bounds: Bounds,
  next: BlockNumber,
  block_size: BlockSize,
}

// A leaf's lowest hash, as its parent has it, and its limit.
pub data Bounds { low: u32, limit: EntryKey }

// The entries from `first` up to `end` of some Contents, which are to go in one leaf.
pub data Share { first: Size, end: Size, bounds: Bounds, next: BlockNumber }

// Copies a leaf's entries, with a new one at the position where its key belongs.
pub fn Contents.new(leaf: Leaf, reach: Reach, at: Position, entry: Entry) -> Contents {
  added = Moved { slot: slot_for(entry), start: leaf.body.size }
  var records = List<u8>()
  records.reserve_exact(added.start + record_size(added.slot))
  records.extend(leaf.body)
  records.grow_by(record_size(added.slot), 0)
  write_record(edit records[added.start..], entry)

  // Whether a slot is empty is a coin toss, so each is stored, and then counted or overwritten.
  var sorted = List.filled(leaf.slot_count() + 2, added), count: Size = 0
  for position in 0..=leaf.slot_count() {
    if position == at {
      sorted[count] = added
      count += 1
    }

    slot = leaf.slot(position)
    sorted[count] = Moved { slot, start: start_of(slot, leaf.body) }
    count += Int(slot != empty)
  }

  sorted.truncate(count - 1)  // The last is the limit.
  Contents {
    records,
    sorted,
    bounds: Bounds { low: reach.low, limit: leaf.limit() },
    next: leaf.next(),
    block_size: leaf.block_size,
  }
}

// Keeps all the entries in one leaf, which has to have room for them.
pub fn Contents.whole(self) -> Share {
  Share { first: 0, end: @sorted.size, bounds: @bounds, next: @next }
}

// Gives the upper half of the bytes to a new leaf, which is linked in after the old one.
pub fn Contents.halves(self, upper_number: BlockNumber) -> (Share, Share) {
  cut = balanced_cut(@sorted)
  boundary = separator(@key(cut - 1), @key(cut))
  below = Bounds { ..@bounds, limit: boundary }
  above = Bounds { ..@bounds, low: hash_below(boundary) }
  lower = Share { first: 0, end: cut, bounds: below, next: upper_number }
  (lower, Share { ..@whole(), first: cut, bounds: above })
}

fn Contents.key(self, number: Size) -> EntryKey {
  Moved { slot, start } = @sorted[number]
  key_in(@records, start, slot)
}

// Puts each entry on the side that its middle byte is on. The entries come to at most one and a
// half leaves, and the cut is off by at most a quarter of one, so each side fits in a leaf.
fn balanced_cut(all: [Moved]) -> Size {
  total = all.sum(entry => entry.space())
  var cut: Size = 0, below = 0
  while 2 * below + all[cut].space() <= total {
    below += all[cut].space()
    cut += 1
  }

  cut
}

fn Moved.space(self) -> Int { space_for(slots.name_size(@slot)) }

// Returns the size of a short body for a share.
pub fn Contents.short_size(self, share: Share) -> Size {
  sorted = @sorted[share.first..share.end]
  heap_size = sorted.sum(entry => record_size(entry.slot))
  homes = homes_for(sorted.sum(entry => entry.space()), heap_size, @block_size)
  with_room_to_grow(offset_of(max(homes + 1, sorted.size) + 1) + heap_size, @block_size)
}

// If a leaf filled up with entries like those that it has, their records would leave a certain size
// for its table. A tenth of that is held back, in case the names get longer.
fn homes_for(used: Size, heap_size: Size, block_size: BlockSize) -> Size {
  table_size = capacity(block_size) * (used - heap_size) / used
  max(table_size * 9 / 10 / slot_size - 1, 1)
}

// Replaces a leaf's entries with a share of these, and leaves no gaps. Returns its scales.
pub fn Contents.write(edit self, share: Share, edit header: Header, edit body: [u8]) -> Scales {
  edit sorted = @sorted[share.first..share.end]
  var heap_start = body.size, used = 0
  for edit entry in sorted {
    size = record_size(entry.slot)
    copy_last(edit body[..heap_start], @records[..entry.start + size], size)
    heap_start -= size
    used += entry.space()
    entry.slot = slots.moved_to(entry.slot, u16(body.size - heap_start))
  }

  heap_size = body.size - heap_start
  header = Header { used: u16(used), heap_size: u16(heap_size), next: share.next }
  homes = homes_for(used, heap_size, @block_size)
  write_table(edit header, edit body[..heap_start], sorted, homes, share.bounds)
}

// Copies the last `size` bytes of `source` to the end of `target`, and may copy some before them
// too.
inline fn copy_last(edit target: [u8], source: [u8], size: Size) {
  // A fixed size is a few instructions, with no branch to mispredict.
  if size <= 80 and target.size >= 80 and source.size >= 80 {
    target[target.size - 80..].copy_from(source[source.size - 80..])
  } else {
    target[target.size - size..].copy_from(source[source.size - size..])
  }
}

// Writes the slots and the limit into the part of a block that's before its records, and returns
// the leaf's scales. If hashes crowd the end of the table, it makes do with fewer homes. One home
// always fits, as it leaves no slot empty.
fn write_table(
  edit header: Header,
  edit front: [u8],
  sorted: [Moved],
  most_homes: Size,
  bounds: Bounds,
) -> Scales {
  var homes = most_homes
  loop {
    if try_table(edit header, edit front, sorted, homes, bounds) is some(scales) { return scales }
    homes /= 2
  }
}

fn try_table(
  edit header: Header,
  edit front: [u8],
  sorted: [Moved],
  homes: Size,
  bounds: Bounds,
) -> Scales? {
  require homes > 0

  high = hash_below(bounds.limit)
  hashes = Int(high - bounds.low) + 1
  scales = Scales { home: scale_for(homes, hashes), depth: scale_for(header.heap_size, hashes) }
  reach = Reach { number: 0, low: bounds.low, high, scales }

  front[..offset_of(homes + 1)].fill(0xff)
  var end: Position = 0
  for entry in sorted {
    at = max(end, home(reach, slots.hash(entry.slot)))
    if offset_of(at + 2) > front.size { return none }
    front.store_le64(offset_of(at), entry.slot)
    end = at + 1
  }

  slot_count = max(end, homes + 1)
  front.store_le64(offset_of(slot_count), bounds.limit << 1)
  header.slot_count = u16(slot_count)
  header.spare_slots = u16(max(homes * 7 / 8 - sorted.size, sorted.size / 4 + 1))
  scales
}

// Returns the scale that spreads some hashes evenly over some places. No hash gets more than one.
fn scale_for(places: Size, hashes: Size) -> u32 {
  u32(min((places << 32) / hashes, u32.max_value()))
}
