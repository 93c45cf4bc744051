// Writes a leaf afresh, which closes its gaps and gives it a table that suits its names.

part of leaf

// A record of up to this size is moved by copying exactly this many bytes, which is a few
// instructions with no branch to mispredict. It covers a name of 72 bytes, and few are longer.
const fixed_copy_size = 80

// A table is crowded once its entries come to this many eighths of its homes. Beyond that, the runs
// of full slots that a probe or an insert has to pass grow quickly.
const crowded_eighths = 7

// Even a crowded table takes a new entry for every this many that it was written with. Otherwise a
// leaf with no room for more homes would be written afresh at every insert.
const entries_per_spare_slot = 4

// An entry that's being moved. Its record is at `start`, and not where its slot says.
data Moved { slot: Slot, start: Int }

// A copy of the entries that are to be written, such as a leaf's and one that's being added.
pub type Contents {
  records: List<u8>,
  sorted: List<Moved>,
  bounds: Bounds,
  next: BlockId,
  block_size: BlockSize,
}

// A leaf's lowest hash, as its parent has it, and its limit.
pub data Bounds { low: u32, limit: EntryKey }

// The entries from `first` up to `end` of some Contents, which are to go in one leaf.
pub data Share { first: Size, end: Size, bounds: Bounds, next: BlockId }

pub spec fn Contents.entries(self) -> [Stored] { entries_among(@records, @sorted) }

// Whether every entry has its record, and their keys rise.
pub spec fn Contents.is_sound(self) -> Bool {
  do_keys_rise(@entries()) and every entry in @sorted { entry.is_in(@records) }
}

spec fn entries_among(records: [u8], sorted: [Moved]) -> [Stored] {
  opaque

  claim result.size == sorted.size
  claim every i in 0..sorted.size { result[i] == sorted[i].stored(records) }

  sorted.map(entry => entry.stored(records))
}

spec fn slots_among(sorted: [Moved]) -> [Slot] {
  opaque

  claim result.size == sorted.size
  claim every i in 0..sorted.size { result[i] == sorted[i].slot }

  sorted.map(entry => entry.slot)
}

spec fn Moved.stored(self, records: [u8]) -> Stored {
  opaque

  claim hash_of(result.key) == slots.hash(@slot)
  claim if @is_in(records) { result.name.size == slots.name_size(@slot) }

  decoded(@slot, record_at(records, @start, @slot))
}

spec fn Moved.is_in(self, records: [u8]) -> Bool {
  slots.is_entry(@slot) and 0 <= @start <= records.size - record_size(@slot)
}

// Copies a leaf's entries, with a new one at the position where its key belongs.
pub fn Contents.new(leaf: Leaf, reach: Reach, at: Position, entry: Entry) -> Contents {
  spec page = leaf.page()
  proved require page.is_sound(homes_of(reach)) and page.is_vacancy(homes_of(reach), at, entry.key)
  claim result.is_sound()
  claim every each: Stored {
    result.entries().has(each) == (page.has(each) or each == entry.stored())
  }

  claim space_for_all(result.entries()) == page.used + 20 + entry.name.size
  claim result.whole().bounds == Bounds { low: reach.low, limit: page.limit() }
  claim result.whole().next == page.next

  added = Moved { slot: slot_for(entry), start: leaf.body.size }
  records = body_with_record(leaf.body, entry)
  proof {
    merging_keeps_order(page, homes_of(reach), at, entry.stored())
    merging_adds_entry(page, at, entry.stored())
    merging_adds_space(page, homes_of(reach), at, entry.stored())
  }

  sorted = merged_slots(leaf, at, added, proof_only(records))
  Contents {
    records,
    sorted,
    bounds: Bounds { low: reach.low, limit: leaf.limit() },
    next: leaf.next(),
    block_size: leaf.block_size,
  }
}

// Copies the entries of a leaf that's being loaded.
pub fn Contents.of(
  entries: [Entry],
  bounds: Bounds,
  next: BlockId,
  block_size: BlockSize,
) -> Contents {
  proved require do_keys_rise(stored_all(entries))
  claim result.is_sound() and result.entries() == stored_all(entries)
  claim result.whole().bounds == bounds and result.whole().next == next

  var records = List<u8>(), sorted = List<Moved>()
  for done, entry in entries {
    invariant sorted.size == done and every i in 0..done {
      sorted[i].is_in(records) and sorted[i].stored(records) == entries[i].stored()
    }

    sorted.push(append_record(edit records, entry))
  }

  Contents { records, sorted, bounds, next, block_size }
}

inline fn append_record(edit records: List<u8>, entry: Entry) -> Moved {
  claim result.is_in(records) and result.stored(records) == entry.stored()
  claim every earlier: Moved {
    if earlier.is_in(old records) {
      earlier.is_in(records) and earlier.stored(records) == earlier.stored(old records)
    }
  }

  added = Moved { slot: slot_for(entry), start: records.size }
  records.grow_by(record_size(added.slot), 0)
  write_record(edit records[added.start..], entry)
  added
}

// Returns a copy of a body, followed by an entry's record.
inline fn body_with_record(body: [u8], entry: Entry) -> List<u8> {
  claim result.size == body.size + record_size(slot_for(entry)) and result[..body.size] == body
  claim decoded(slot_for(entry), record_at(result, body.size, slot_for(entry))) == entry.stored()

  size = record_size(slot_for(entry))
  var records = List<u8>()
  records.reserve_exact(body.size + size)
  records.extend(body)
  records.grow_by(size, 0)
  write_record(edit records[body.size..], entry)
  records
}

// Lists a leaf's entries, with a new one before the slot `at`.
inline fn merged_slots(
  leaf: Leaf,
  at: Position,
  added: Moved,
  records: ProofOnly<List<u8>>,
) -> List<Moved> {
  spec page = leaf.page()
  proved require page.is_whole and has_own_records(page.table, page.heap.size)
  proved require at <= page.table.size and page.limit_slot != empty and added.is_in(records)
  proved require leaf.body.size <= records.size and records[..leaf.body.size] == leaf.body
  claim entries_among(records, result) == page.merged(at, added.stored(records))
  claim every entry in result { entry.is_in(records) }

  var sorted = List.filled(leaf.slot_count() + 1, added), count: Size = 0
  copy_slots(leaf, 0, at, edit sorted, edit count, records)
  sorted[count] = added
  count += 1
  copy_slots(leaf, at, leaf.slot_count(), edit sorted, edit count, records)
  sorted.truncate(count)
  sorted
}

// Adds the entries in some of a leaf's slots to the first `count` of `sorted`.
inline fn copy_slots(
  leaf: Leaf,
  first: Position,
  end: Position,
  edit sorted: [Moved],
  edit count: Size,
  records: ProofOnly<List<u8>>,
) {
  spec page = leaf.page()
  proved require page.is_whole and has_own_records(page.table, page.heap.size)
  proved require first <= end <= page.table.size
  proved require leaf.body.size <= records.size and records[..leaf.body.size] == leaf.body
  proved require count <= sorted.size and every i in 0..count { sorted[i].is_in(records) }
  spec earlier = entries_among(records, (old sorted)[..old count])
  claim count <= sorted.size and every i in 0..count { sorted[i].is_in(records) }
  claim entries_among(records, sorted[..count])
    == earlier + entries_in(page.table[first..end], page.heap)

  // Whether a slot is empty is a coin toss, so each is stored, and then counted or overwritten.
  for position in first..end {
    // Those that are counted are the entries of the slots so far.
    invariant entries_among(records, sorted[..count])
      == earlier + entries_in(page.table[first..position], page.heap)

    slot = leaf.slot(position)
    moved = Moved { slot, start: start_of(slot, leaf.body) }
    sorted[count] = moved
    count += Int(slot != empty)
    proof if slot != empty {
      copied_record_reads_back(leaf.body, leaf.header.heap_size, records, moved)
    }
  }
}

// Keeps all the entries in one leaf, which has to have room for them.
pub fn Contents.whole(self) -> Share {
  claim result.first == 0 and result.end == @entries().size

  Share { first: 0, end: @sorted.size, bounds: @bounds, next: @next }
}

// Gives the upper half of the bytes to a new leaf, which is linked in after the old one.
pub fn Contents.halves(self, upper_id: BlockId) -> (Share, Share) {
  proved require @is_sound()
  claim are_halves(result.0, result.1, @whole(), @entries()) and result.0.next == upper_id
  claim is_balanced(@entries(), result.0.end)

  cut = balanced_cut(@sorted, proof_only(@entries()))
  boundary = separator(@key(cut - 1), @key(cut))
  below = Bounds { ..@bounds, limit: boundary }
  above = Bounds { ..@bounds, low: hash_below(boundary) }
  lower = Share { first: 0, end: cut, bounds: below, next: upper_id }
  (lower, Share { ..@whole(), first: cut, bounds: above })
}

// Whether two shares divide some entries between them, at a key that's above all of the lower
// one's.
pub spec fn are_halves(lower: Share, upper: Share, whole: Share, entries: [Stored]) -> Bool {
  boundary = lower.bounds.limit
  lower.first == 0
    and 0 < lower.end < entries.size
    and entries[lower.end - 1].key < boundary <= entries[lower.end].key
    and lower.bounds.low == whole.bounds.low
    and upper == Share {
      ..whole,
      first: lower.end,
      bounds: Bounds { ..whole.bounds, low: hash_below(boundary) },
    }
}

fn Contents.key(self, number: Size) -> EntryKey {
  proved require @is_sound()
  claim number < @sorted.size and result == @entries()[number].key

  Moved { slot, start } = @sorted[number]
  key_in(@records, start, slot)
}

// Puts each entry on the side that its middle byte is on. The entries come to at most one and a
// half leaves, and the cut is off by at most a quarter of one, so each side fits in a leaf.
fn balanced_cut(all: [Moved], entries: ProofOnly<List<Stored>>) -> Size {
  proved require are_sized_like(all, entries)
  claim is_balanced(entries, result)

  proof moved_keep_space(all, entries)
  total = all.sum(entry => entry.space())
  var cut: Size = 0, below = 0
  while 2 * below + all[cut].space() <= total {
    invariant cut <= all.size and below == space_for_all(entries[..cut])

    below += all[cut].space()
    cut += 1
  }

  cut
}

spec fn are_sized_like(sorted: [Moved], entries: [Stored]) -> Bool {
  sorted.size == entries.size
    and every i in 0..sorted.size { slots.name_size(sorted[i].slot) == entries[i].name.size }
}

// Whether each side of a cut outweighs the other by at most its entry that's next to the cut.
pub spec fn is_balanced(entries: [Stored], cut: Int) -> Bool {
  if not (0 <= cut < entries.size) { return false }
  excess = 2 * space_for_all(entries[..cut]) - space_for_all(entries)
  -excess <= 20 + entries[cut].name.size and (cut == 0 or excess <= 20 + entries[cut - 1].name.size)
}

fn Moved.space(self) -> Int { space_for(slots.name_size(@slot)) }

// Returns the size of a short body for a share.
pub fn Contents.short_size(self, share: Share) -> Size {
  sorted = @sorted[share.first..share.end]
  heap_size = sorted.sum(entry => record_size(entry.slot))
  homes = homes_for(sorted.sum(entry => entry.space()), heap_size, @block_size)
  with_room_to_grow(offset_of(max(homes + 1, sorted.size) + 1) + heap_size, @block_size)
}

// If a leaf filled up with entries like those that it has, their records would leave a certain size
// for its table. A tenth of that is held back, in case the names get longer.
fn homes_for(used: Size, heap_size: Size, block_size: BlockSize) -> Size {
  if used == 0 { return homes_when_empty(block_size) }
  table_size = capacity(block_size) * (used - heap_size) / used
  max(table_size * 9 / 10 / slot_size - 1, 1)
}

// Replaces a leaf's entries with a share of these, and leaves no gaps. Returns its scales.
pub fn Contents.write(edit self, share: Share, edit header: Header, edit body: [u8]) -> Scales {
  proved require @is_sound() and share.is_part_of(@entries())
  claim @is_sound() and @entries() == (old self).entries()
  claim page_of(header, body).holds_share(share, @entries(), result)

  spec entries = @entries()[share.first..share.end]
  edit sorted = @sorted[share.first..share.end]
  prove entries_among(@records, sorted) == entries
  (heap_start, used) = pack_records(@records, edit sorted, edit body)
  heap_size = body.size - heap_start
  header = Header { used: u16(used), heap_size: u16(heap_size), next: share.next }
  homes = homes_for(used, heap_size, @block_size)
  scales = write_table(edit header, edit body[..heap_start], sorted, homes, share.bounds)
  proof {
    same_front_same_table(body, body[..heap_start], header.slot_count)
    fresh_page_is_sound(
      page_of(header, body),
      Homes { low: share.bounds.low, scale: scales.home },
      entries,
    )
  }

  scales
}

pub spec fn Share.is_part_of(self, entries: [Stored]) -> Bool {
  @first <= @end <= entries.size and every i in @first..@end { entries[i].key < @bounds.limit }
}

// Whether this is a sound leaf with just that share of the entries.
pub spec fn Page.holds_share(self, share: Share, entries: [Stored], scales: Scales) -> Bool {
  @is_sound(Homes { low: share.bounds.low, scale: scales.home })
    and share.first <= share.end <= entries.size
    and @entries() == entries[share.first..share.end]
    and @used == space_for_all(entries[share.first..share.end])
    and @limit() == share.bounds.limit
    and @next == share.next
}

// Copies some entries' records to the end of a body, with no gaps, and points their slots there.
// Returns where those records start, and the bytes that the entries count for.
inline fn pack_records(records: [u8], edit sorted: [Moved], edit body: [u8]) -> (Int, Int) {
  spec entries = entries_among(records, old sorted)
  proved require every entry in sorted { entry.is_in(records) }
  claim entries_among(records, sorted) == entries and every entry in sorted { entry.is_in(records) }
  claim 0 <= result.0 <= body.size and are_packed(body[result.0..], slots_among(sorted), entries)
  claim result.1 == space_for_all(entries)

  var heap_start = body.size, used = 0
  for at in 0..sorted.size {
    invariant every i in 0..sorted.size {
      sorted[i].is_in(records) and sorted[i].stored(records) == entries[i]
    }

    invariant 0 <= heap_start <= body.size and used == space_for_all(entries[..at])
    invariant are_packed(body[heap_start..], slots_among(sorted)[..at], entries[..at])

    spec packed = slots_among(sorted)[..at]
    entry = pack_record(
      records,
      sorted[at],
      edit body,
      heap_start,
      proof_only(packed),
      proof_only(entries[..at]),
    )
    heap_start -= record_size(entry.slot)
    used += entry.space()
    sorted[at] = entry
  }

  (heap_start, used)
}

// Copies an entry's record to just before `heap_start`, and returns it with a slot that leads
// there.
inline fn pack_record(
  records: [u8],
  entry: Moved,
  edit body: [u8],
  heap_start: Int,
  packed: ProofOnly<List<Slot>>,
  entries: ProofOnly<List<Stored>>,
) -> Moved {
  proved require entry.is_in(records) and 0 <= heap_start <= body.size
  proved require are_packed(body[heap_start..], packed, entries)
  claim result.is_in(records) and result.stored(records) == entry.stored(records)
  claim result.space() == 20 + entry.stored(records).name.size
  claim record_size(result.slot) <= heap_start
    and are_packed(
      body[heap_start - record_size(result.slot)..],
      packed + [result.slot],
      entries + [entry.stored(records)],
    )

  size = record_size(entry.slot)
  copy_last(edit body[..heap_start], records[..entry.start + size], size)
  depth = u16(body.size - heap_start + size)
  moved = Moved { ..entry, slot: slots.moved_to(entry.slot, depth) }
  proof {
    record = record_at(records, entry.start, entry.slot)
    packing_one_more(
      body[heap_start - size..],
      (old body)[heap_start..],
      packed,
      entries,
      entry.slot,
      record,
    )
  }

  moved
}

// Copies the last `size` bytes of `source` to the end of `target`, and may copy some before them
// too.
inline fn copy_last(edit target: [u8], source: [u8], size: Size) {
  claim size <= min(target.size, source.size)
    and target[target.size - size..] == source[source.size - size..]

  if size <= fixed_copy_size and target.size >= fixed_copy_size and source.size >= fixed_copy_size {
    target[target.size - fixed_copy_size..].copy_from(source[source.size - fixed_copy_size..])
  } else {
    target[target.size - size..].copy_from(source[source.size - size..])
  }
}

// Writes the slots and the limit into the part of a block that's before its records, and returns
// the leaf's scales. If hashes crowd the end of the table, it makes do with fewer homes. One home
// always fits, as it leaves no slot empty.
fn write_table(
  edit header: Header,
  edit front: [u8],
  sorted: [Moved],
  most_homes: Size,
  bounds: Bounds,
) -> Scales {
  proved require do_hashes_rise(sorted, hash_below(bounds.limit))
  claim header
    == Header { ..old header, slot_count: header.slot_count, spare_slots: header.spare_slots }
  claim is_table_for(front, header.slot_count, sorted, bounds, result)

  var homes = most_homes
  loop {
    if try_table(edit header, edit front, sorted, homes, bounds) is some(scales) { return scales }
    homes /= 2
  }
}

spec fn do_hashes_rise(sorted: [Moved], highest: u32) -> Bool {
  every j in 0..sorted.size {
    sorted[j].slot != empty
      and slots.hash(sorted[j].slot) <= highest
      and every i in 0..j { slots.hash(sorted[i].slot) <= slots.hash(sorted[j].slot) }
  }
}

// Whether these bytes start with a table of just these entries' slots, and then the limit.
spec fn is_table_for(
  front: [u8],
  count: Int,
  sorted: [Moved],
  bounds: Bounds,
  scales: Scales,
) -> Bool {
  homes = Homes { low: bounds.low, scale: scales.home }
  slot_size * (count + 1) <= front.size
    and slot_at(front, count) == 2 * bounds.limit
    and homes.home(hash_below(bounds.limit)) + 2 <= count
    and is_placed(table_of(front, count), homes)
    and live_slots(table_of(front, count)) == slots_among(sorted)
}

fn try_table(
  edit header: Header,
  edit front: [u8],
  sorted: [Moved],
  homes: Size,
  bounds: Bounds,
) -> Scales? {
  require homes > 0
  proved require do_hashes_rise(sorted, hash_below(bounds.limit))
  claim header
    == Header { ..old header, slot_count: header.slot_count, spare_slots: header.spare_slots }
  claim if result is some(found) {
    is_table_for(front, header.slot_count, sorted, bounds, found)
  }

  high = hash_below(bounds.limit)
  hashes = Int(high - bounds.low) + 1
  scales = Scales { home: scale_for(homes, hashes), depth: scale_for(header.heap_size, hashes) }
  reach = Reach { id: 0, low: bounds.low, high, scales }

  prove homes_of(reach).home(high) < homes
  clear_slots(edit front, homes + 1)
  var end: Position = 0
  for done, entry in sorted {
    invariant end == 0 or (done > 0 and slot_at(front, end - 1) == sorted[done - 1].slot)
    invariant every i in end..homes + 1 { slot_at(front, i) == empty }
    invariant is_placed(table_of(front, end), homes_of(reach))
    invariant live_slots(table_of(front, end)) == slots_among(sorted)[..done]

    spec before = table_of(front, end)
    at = max(end, home(reach, slots.hash(entry.slot)))
    if offset_of(at + 2) > front.size { return none }
    store_slot(edit front, at, entry.slot)
    end = at + 1
    proof appending_keeps_places(table_of(front, end), before, entry.slot, homes_of(reach))
  }

  spec filled = table_of(front, end)
  slot_count = max(end, homes + 1)
  store_slot(edit front, slot_count, bounds.limit << 1)
  prove table_of(front, slot_count)[..end] == filled
  proof empty_slots_add_nothing(table_of(front, slot_count), end)
  header.slot_count = u16(slot_count)
  header.spare_slots = u16(spare_slots_for(homes, sorted.size))
  scales
}

// How many more entries a new table takes before its leaf is written afresh.
fn spare_slots_for(homes: Size, entries: Size) -> Int {
  max(homes * crowded_eighths / 8 - entries, entries / entries_per_spare_slot + 1)
}

inline fn clear_slots(edit front: [u8], count: Position) {
  claim every at in 0..count { slot_at(front, at) == empty }

  front[..offset_of(count)].fill(0xff)
}

// Returns the scale that spreads some hashes evenly over some places. No hash gets more than one.
fn scale_for(places: Size, hashes: Size) -> u32 {
  claim if places > 0 and hashes > 0 { ((hashes - 1) * result) >> 32 < places }

  u32(min((places << 32) / hashes, u32.max_value()))
}
