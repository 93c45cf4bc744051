// A block that holds names. Its table grows from the front, and its records from the back:
//
//   | header | slots | limit ->     free     <- records, and gaps where records were removed |
//
// The slots (slot.stet) are in order of their keys, with empty ones between them. Each hash has a
// home in the table, in proportion to where it lies in the leaf's range, and an entry is in the
// first slot from its home on that keeps the order. The parent block has what's needed to find a
// home, so a lookup goes straight there without reading the header.
//
// When a leaf is written afresh, its records go in order too. So the parent can also say roughly
// where one of those is, and a lookup fetches it while it waits for the slot. Records that were
// added since then cost a second wait.
//
// The limit is the lowest key that belongs in the next leaf, or no_limit. It's stored doubled, so
// that it reads as a slot with its hash, and ends a search. A record is a u64 inode, the name, and
// a u32 ordinal unless that's 0. All numbers are little-endian.

part leaf_model, leaf_refill, proofs/leaf_search, proofs/leaf_edits, proofs/leaf_lists

import ./entry_key {
  EntryKey, hash_below, hash_of, key_of, no_limit, ordinal_of, ordinal_span, separator,
}
import ./index { BlockId, Reach, Scales }
import ./sizes { BlockSize, capacity, space_for }
import ./slot as slots { Slot, empty }

const slot_size = 8
const inode_size = 8
const ordinal_size = 4
const cache_line_size = 64

// A leaf has to hold all that its saved form does, so an entry can't take more than it counts for.
// It counts for an ordinal even if it needs none, and those bytes pay for the empty slots.
claim slot_size + inode_size + ordinal_size <= sizes.entry_size

// How many slots `probe` reads at once from a hash's home, and so how many `prefetch_entry`
// fetches. Most entries are among them. More could pass the end of a body, where the last home need
// only be followed by one slot, the limit and one word.
const probe_width = 4

// An entry is seldom this far from its home, unless a caller's own hash is uneven.
const long_run = 16

// A record is usually within this many bytes of its likely depth, in a block of 4,096.
const depth_margin = 3 * cache_line_size

// An empty leaf has a home for this many bytes of its block, so 20 in a block of 4,096. That's a
// few times fewer than it would need when full, since most directories stay small, and a listing
// has to pass every empty slot.
const bytes_per_first_home = 200

// A short body grows to its full size in this many steps. Each costs a copy, so there are few.
const growth_steps = 4

// How many slots a listing looks at together.
pub const group_size = 32

pub type BodySize = Int where 0 <= it < 65536

// A slot's number in its table.
pub type Position = Int where 0 <= it < 1 << 33

pub data Entry { key: EntryKey, name: [u8], inode: u64 }

pub type Header {
  used: u16 = 0,         // The bytes that the entries count for (space_for).
  heap_size: u16 = 0,    // The bytes taken by records and gaps.
  slot_count: u16 = 0,   // This is at least two more than the last home.
  spare_slots: u16 = 0,  // How many more entries the table takes before it's too crowded.
  next: BlockId = 0,     // The next leaf, or 0 in the last, since leaf 0 is always the first.
}

// A block that's being read. `body` is all that follows its header and may be short, which means
// that some of its free middle is left out.
pub data Leaf { header: read Header, body: [u8], block_size: BlockSize }

pub fn Header.blank() -> Header { Header {} }

// A body has the bytes that the entries share, and a slot for the limit.
pub fn body_size(block_size: BlockSize) -> BodySize { capacity(block_size) + slot_size }

fn offset_of(at: Position) -> Size { at * slot_size }

fn start_of(slot: Slot, body: [u8]) -> Int { body.size - slots.depth(slot) }

fn record_size(slot: Slot) -> Size {
  inode_size + slots.name_size(slot) + ordinal_size * Int(slots.has_ordinal(slot))
}

inline fn home(reach: Reach, hash: u32) -> Position {
  claim result == homes_of(reach).home(hash)

  scaled(hash - reach.low, reach.scales.home)
}

inline fn likely_depth(reach: Reach, hash: u32) -> Size {
  scaled(hash - reach.low, reach.scales.depth)
}

inline fn scaled(hashes: u32, scale: u32) -> u32 { u32((u64(hashes) * u64(scale)) >> 32) }

pub fn Leaf.slot_count(self) -> Position { @header.slot_count }

pub inline fn Leaf.slot(self, at: Position) -> Slot {
  claim if at < @slot_count() { result == @page().table[at] }

  load_slot(@body, at)
}

pub fn Leaf.limit(self) -> EntryKey { @slot(@slot_count()) >> 1 }

pub fn Leaf.next(self) -> BlockId { @header.next }

pub fn Leaf.is_last(self) -> Bool { @header.next == 0 }

pub fn Leaf.is_empty(self) -> Bool {
  claim if @page().counts_its_entries() { result == not @page().has_entries() }

  prove every slot in @page().table { slot == empty or @page().has(@page().entry(slot)) }
  @header.used == 0
}

// Returns a bit for each entry in the group of slots that starts here.
pub inline fn Leaf.entries_in_group(self, first: Position) -> u64 {
  claim every k in 0..64 {
    has_bit(result, k) == (k < group_size and @page().is_live(first + k))
  }

  var bits: u64 = 0
  group = @body[offset_of(first)..offset_of(min(first + group_size, @slot_count()))]
  for at in reverse 0..group.size / slot_size {
    invariant every k in 0..64 {
      has_bit(bits, k) == (at + k < group_size and @page().is_live(first + at + k))
    }

    slot = group.load_le64(at * slot_size)
    prove slot == @page().table[first + at]
    bits = shifted_in(bits, slot != empty)
  }

  bits
}

inline fn shifted_in(bits: u64, lowest: Bool) -> u64 {
  claim every k in 0..64 {
    has_bit(result, k) == if k == 0 { lowest } else { has_bit(bits, k - 1) }
  }

  (bits <<% 1) | u64(Int(lowest))
}

// Starts fetching a group of slots, and as large a part of the records as that is of `slot_count`.
pub inline fn Leaf.prefetch_part(self, group: Position, slot_count: Position) {
  for at in 0..offset_of(group_size) by cache_line_size { @body.prefetch(offset_of(group) + at) }

  part = Int(@header.heap_size) * group_size / slot_count
  start = @heap_start() + part * (group / group_size)
  for at in start..min(start + part, @body.size) by cache_line_size { @body.prefetch(at) }
}

pub inline fn Leaf.inode(self, slot: Slot) -> u64 { @body.load_le64(start_of(slot, @body)) }

pub inline fn Leaf.name(self, slot: Slot) -> [u8] {
  start = start_of(slot, @body) + inode_size
  @body[start..start + slots.name_size(slot)]
}

// Whether a slot leads to a record in this leaf's heap.
pub spec fn Leaf.can_read(self, slot: Slot) -> Bool {
  @page().is_whole and is_in_heap(slot, @page().heap.size)
}

// Returns an entry's inode if it has this name.
pub inline fn Leaf.inode_if_named(self, slot: Slot, name: [u8]) -> u64? {
  spec entry = @page().entry(slot)
  proved require @can_read(slot)
  claim result == if entry.name == name { some(entry.inode) } else { none }

  if slots.name_size(slot) != name.size { return none }
  start = start_of(slot, @body)
  record = @body[start..start + inode_size + name.size]
  if record[inode_size..] == name { record.load_le64(0) } else { none }
}

pub inline fn Leaf.key(self, slot: Slot) -> EntryKey {
  proved require @can_read(slot)
  claim result == @page().entry(slot).key

  key_in(@body, start_of(slot, @body), slot)
}

inline fn key_in(records: [u8], start: Int, slot: Slot) -> EntryKey {
  proved require 0 <= start <= records.size - record_size(slot)
  claim result == decoded(slot, record_at(records, start, slot)).key

  if not slots.has_ordinal(slot) { return key_of(slots.hash(slot), 0) }
  ordinal = records.load_le32(start + inode_size + slots.name_size(slot))
  key_of(slots.hash(slot), ordinal)
}

pub inline fn Leaf.entry(self, slot: Slot) -> Entry {
  proved require @can_read(slot)
  claim result.stored() == @page().entry(slot)

  Entry { key: @key(slot), name: @name(slot), inode: @inode(slot) }
}

// Returns where a hash's first entry is, or else where it would go, and the slot that's there.
pub inline fn Leaf.probe(self, reach: Reach, hash: u32) -> (Position, Slot) {
  spec page = @page()
  proved require page.is_sound(homes_of(reach)) and hash <= hash_below(page.limit())
  claim page.is_place_for(homes_of(reach), result.0, key_of(hash, 0))
  claim result.1 == (page.table.get(result.0) else page.limit_slot)

  target = slots.lowest_with(hash)
  first = home(reach, hash)
  near = @body[first * slot_size..(first + probe_width) * slot_size]
  proof lower_hashes_come_first(page, homes_of(reach), hash)
  prove page.limit_slot >= target
  prove every ahead in 0..probe_width {
    near.load_le64(ahead * slot_size) == slot_at(@body, first + ahead)
  }

  // Every slot from the answer on is at least the target, so this counts those below it, which
  // needs no branch. The last only matters if the others are entries.
  var passed: Size = 0
  for ahead in 0..probe_width - 1 { passed += Int(near.load_le64(ahead * slot_size) < target) }
  var at = first + passed, slot = near.load_le64(passed * slot_size)
  while slot < target {
    decreases page.table.size - at
    invariant first <= at <= page.table.size and slot == slot_at(@body, at)
    invariant at == first or slot_at(@body, at - 1) < target

    at = if at - first < long_run { at + 1 } else { end_of_long_run(@header, @body, at, target) }
    slot = @slot(at)
  }

  proof run_ends_at_place(page, homes_of(reach), hash, at)
  (at, slot)
}

// Returns the first slot after `below` that's at least the target, by a binary search.
fn end_of_long_run(header: Header, body: [u8], below: Position, target: Slot) -> Position {
  proved require below < header.slot_count
  proved require slot_at(body, below) < target <= slot_at(body, header.slot_count)
  claim below < result <= header.slot_count
  claim slot_at(body, result - 1) < target <= slot_at(body, result)

  var low = below, high: Position = header.slot_count
  while high - low > 1 {
    middle = (low + high) / 2
    if body.load_le64(offset_of(middle)) < target { low = middle } else { high = middle }
  }

  high
}

pub fn Leaf.position_of_hash(self, reach: Reach, hash: u32) -> Position {
  proved require @page().is_sound(homes_of(reach)) and hash <= hash_below(@page().limit())
  claim @page().is_place_for(homes_of(reach), result, key_of(hash, 0))

  @probe(reach, hash).0
}

// Returns where a key's entry is, or else where it would go.
pub fn Leaf.position_of_key(self, reach: Reach, key: EntryKey) -> Position {
  spec page = @page()
  proved require page.is_sound(homes_of(reach)) and hash_of(key) <= hash_below(page.limit())
  claim page.is_place_for(homes_of(reach), result, key)

  var at = @position_of_hash(reach, hash_of(key))
  while at < @slot_count() and @slot(at) != empty and @key(@slot(at)) < key { at += 1 }

  at
}

// Whether an entry with this name would fit once the gaps were closed, and an entry that counts for
// `freed` bytes had gone.
pub fn Leaf.has_room(self, name: [u8], freed: Size = 0) -> Bool {
  // This is exact. Only the live entries count, and not the gaps that others have left.
  claim every homes: Homes {
    if @page().is_sound(homes) {
      result == (20 + space_for_all(@page().entries()) - freed + 20 + name.size <= @block_size)
    }
  } by {
    if has_own_records(@page().table, @page().heap.size) {
      list_keeps_space(@page().table, @page().heap)
    }
  }

  Int(@header.used) - freed + space_for(name.size) <= capacity(@block_size)
}

// The bytes that the entry at this position counts for.
pub fn Leaf.space_at(self, at: Position) -> Size {
  spec page = @page()
  proved require page.is_live(at) and @can_read(page.table[at])
  claim result == 20 + page.entry(page.table[at]).name.size

  space_for(slots.name_size(@slot(at)))
}

// Whether an entry with this name can be added with the gaps and the homes left as they are.
pub fn Leaf.is_ready_for(self, name: [u8]) -> Bool {
  claim if result { has_free_space(@header, @body, name) }

  space_for(name.size) <= @free_size() and @header.spare_slots > 0
}

fn Leaf.heap_start(self) -> Int { @body.size - @header.heap_size }

fn Leaf.free_size(self) -> Int { @heap_start() - offset_of(@slot_count() + 1) }

// Starts fetching the slots that `probe` reads for a hash, and where its record is likely to be.
pub inline fn Leaf.prefetch_entry(self, reach: Reach, hash: u32) {
  first = home(reach, hash)
  @body.prefetch(offset_of(first))
  @body.prefetch(offset_of(first + probe_width - 1))

  start = @body.size - likely_depth(reach, hash) - depth_margin
  for line in 0..=2 * depth_margin / cache_line_size {
    @body.prefetch(start + line * cache_line_size)
  }
}

// Starts fetching the memory that this name's record would be written to.
pub inline fn Leaf.prefetch_new_record(self, name: [u8]) {
  @body.prefetch(@heap_start() - 1)
  @body.prefetch(@heap_start() - inode_size - name.size)
}

// Returns an empty leaf for every key, with a short body, and its scales. Its table
// is small, as most directories are, and is replaced once there are names to judge by.
pub fn first(block_size: BlockSize) -> (Header, List<u8>, Scales) {
  spec page = page_of(result.0, result.1)
  claim page.is_sound(Homes { low: 0, scale: result.2.home })
  claim page.entries().is_empty() and page.limit() == no_limit and page.next == 0

  homes = homes_when_empty(block_size)
  var body = List.filled(with_room_to_grow(offset_of(homes + 2), block_size), u8(0))
  var header = Header {}
  scales = write_table(edit header, edit body, [], homes, Bounds { low: 0, limit: no_limit })
  proof fresh_page_is_sound(page_of(header, body), Homes { low: 0, scale: scales.home }, [])
  (header, body, scales)
}

fn homes_when_empty(block_size: BlockSize) -> Size { max(block_size / bytes_per_first_home, 2) }

// Returns the size for a short body that needs this many bytes. It has at least a word to spare,
// which `probe` may read.
fn with_room_to_grow(needed: Size, block_size: BlockSize) -> Size {
  min((needed + slot_size).round_up(block_size / growth_steps), body_size(block_size))
}

// Adds enough of a short body's free middle for this name, or as much as there is.
pub fn widen_for(header: Header, edit body: List<u8>, name: [u8], block_size: BlockSize) {
  proved require page_of(header, body).is_whole
  claim page_of(header, body) == page_of(header, old body)

  lacking = space_for(name.size) - Leaf { header, body, block_size }.free_size()
  if lacking <= 0 { return }

  added = with_room_to_grow(body.size + lacking, block_size) - body.size
  if added == 0 { return }

  heap_start = body.size - header.heap_size
  var wider = List<u8>()
  wider.reserve_exact(body.size + added)
  wider.extend(body[..heap_start])
  wider.grow_by(added, 0)
  wider.extend(body[heap_start..])
  body = wider
}

// Adds an entry at the position where its key belongs, in a leaf that's ready for it.
pub inline fn insert(
  edit header: Header,
  edit body: [u8],
  homes: ProofOnly<Homes>,
  at: Position,
  entry: Entry,
) {
  spec before = page_of(old header, old body)
  proved require before.is_sound(homes) and before.is_vacancy(homes, at, entry.key)
  proved require has_free_space(header, body, entry.name)
  claim page_of(header, body).is_sound(homes) and page_of(header, body).is_linked_like(before)
  claim page_of(header, body).adds(before, entry.stored())

  slot = push_record(edit header, edit body, entry)
  header.used += u16(space_for(entry.name.size))
  header.spare_slots -= 1
  gap = shift_up(edit header, edit body, at, slot)
  proof inserting_is_sound(page_of(header, body), before, homes, at, gap, slot)
}

// Whether an entry with this name fits between the table and the heap.
pub spec fn has_free_space(header: Header, body: [u8], name: [u8]) -> Bool {
  slot_size * (header.slot_count + 1) + space_for(0) + name.size + header.heap_size <= body.size
}

// Adds an entry's record to the heap, and returns its slot.
inline fn push_record(edit header: Header, edit body: [u8], entry: Entry) -> Slot {
  spec before = page_of(old header, old body)
  proved require has_free_space(header, body, entry.name)
  claim page_of(header, body) == Page { ..before, heap: page_of(header, body).heap }
  claim header.heap_size == old header.heap_size + record_size(result)
  claim page_of(header, body).heap[record_size(result)..] == before.heap
  claim slots.is_entry(result) and slots.name_size(result) == entry.name.size
  claim slots.depth(result) == header.heap_size
  claim page_of(header, body).entry(result) == entry.stored()

  slot = slot_for(entry)
  end = body.size - header.heap_size
  write_record(edit body[end - record_size(slot)..end], entry)
  header.heap_size += u16(record_size(slot))
  proof {
    same_front_same_table(body, old body, header.slot_count)
    moving_keeps_entry(slot, header.heap_size, body[end - record_size(slot)..end])
  }

  slots.moved_to(slot, header.heap_size)
}

// Puts a slot in the table. The others move up as far as the first empty one, whose position is
// returned. If there's none, the table grows.
inline fn shift_up(
  edit header: Header,
  edit body: [u8],
  at: Position,
  slot: Slot,
) -> ProofOnly<Int> {
  spec before = page_of(old header, old body)
  proved require at <= before.table.size and before.limit_slot != empty
  proved require slot_size * (before.table.size + 2) + header.heap_size <= body.size
  claim page_of(header, body) == Page { ..before, table: page_of(header, body).table }
  claim is_shifted_up(page_of(header, body).table, before.table, at, result, slot)

  var carried = slot
  for position in at..Int(header.slot_count) + 1 {
    invariant body[body.size - header.heap_size..] == before.heap
    invariant carried == if position == at { slot } else { slot_at(old body, position - 1) }
    invariant every i in at..position { slot_at(old body, i) != empty }
    invariant every i in 0..header.slot_count + 1 {
      slot_at(body, i)
        == if i < at or i >= position {
          slot_at(old body, i)
        } else if i == at {
          slot
        } else {
          slot_at(old body, i - 1)
        }
    }

    displaced = load_slot(body, position)
    store_slot(edit body, position, carried)
    if displaced == empty { return proof_only(position) }
    carried = displaced
  }

  header.slot_count += 1
  store_slot(edit body, header.slot_count, carried)
  proof_only(before.table.size)
}

inline fn load_slot(body: [u8], at: Position) -> Slot {
  claim result == slot_at(body, at)

  body.load_le64(offset_of(at))
}

inline fn store_slot(edit body: [u8], at: Position, slot: Slot) {
  claim slot_at(body, at) == slot
  claim every other: Position {
    other == at or slot_at(body, other) == slot_at(old body, other)
  }

  claim every i in slot_size * (at + 1)..body.size { body[i] == (old body)[i] }

  body.store_le64(offset_of(at), slot)
}

inline fn slot_for(entry: Entry) -> Slot {
  claim slots.is_entry(result) and slots.name_size(result) == entry.name.size

  slots.new(hash_of(entry.key), entry.name.size, ordinal_of(entry.key) != 0, 0)
}

inline fn write_record(edit record: [u8], entry: Entry) {
  proved require entry.name.size < 0x7fff and record.size == record_size(slot_for(entry))
  claim decoded(slot_for(entry), record) == entry.stored()

  name_end = inode_size + entry.name.size
  record.store_le64(0, entry.inode)
  record[inode_size..name_end].copy_from(entry.name)
  if ordinal_of(entry.key) != 0 { record.store_le32(name_end, ordinal_of(entry.key)) }
}

pub fn set_inode(
  header: Header,
  edit body: [u8],
  homes: ProofOnly<Homes>,
  at: Position,
  inode: u64,
) {
  spec before = page_of(header, old body)
  proved require before.is_sound(homes) and before.is_live(at)
  claim page_of(header, body).is_sound(homes) and page_of(header, body).is_linked_like(before)
  claim page_of(header, body).repoints(before, before.entry(before.table[at]), inode)
  claim page_of(header, body).keeps_others(before, at)

  start = start_of(load_slot(body, at), body)
  body.store_le64(start, inode)
  proof {
    same_front_same_table(body, old body, header.slot_count)
    repointing_is_sound(page_of(header, body), before, homes, at, inode)
  }
}

// Removes an entry, and leaves a gap where its record was.
pub inline fn remove(edit header: Header, edit body: [u8], reach: Reach, at: Position) {
  spec before = page_of(old header, old body)
  spec homes = homes_of(reach)
  proved require before.is_sound(homes) and before.is_live(at)
  claim page_of(header, body).is_sound(homes) and page_of(header, body).is_linked_like(before)
  claim page_of(header, body).drops(before, before.entry(before.table[at]))

  header.used -= u16(space_for(slots.name_size(load_slot(body, at))))
  header.spare_slots += 1
  hole = shift_back(header, edit body, reach, at)
  proof removing_is_sound(page_of(header, body), before, homes, at, hole)
}

// Takes a slot out of the table. The entries that it kept from their homes move back. Returns the
// position that's left empty.
inline fn shift_back(
  header: Header,
  edit body: [u8],
  reach: Reach,
  at: Position,
) -> ProofOnly<Int> {
  spec before = page_of(header, old body)
  proved require before.is_whole and at < before.table.size
  claim page_of(header, body) == Page { ..before, table: page_of(header, body).table }
  claim is_shifted_back(page_of(header, body).table, before.table, at, result)
  claim is_displaced_run(before.table, homes_of(reach), at, result)

  var hole = at
  while hole + 1 < header.slot_count {
    invariant at <= hole < header.slot_count and body[body.size - header.heap_size..] == before.heap
    invariant every i in 0..header.slot_count + 1 {
      slot_at(body, i)
        == if at <= i < hole { slot_at(old body, i + 1) } else { slot_at(old body, i) }
    }

    following = load_slot(body, hole + 1)
    if following == empty or home(reach, slots.hash(following)) > hole { break }
    store_slot(edit body, hole, following)
    hole += 1
  }

  store_slot(edit body, hole, empty)
  proof_only(hole)
}
