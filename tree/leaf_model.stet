// What a leaf's bytes mean, and what has to be true of them. Only claims use this.

part of leaf

// An entry, as claims see it.
pub spec data Stored { key: EntryKey, name: List<u8>, inode: u64 }

pub spec fn Entry.stored(self) -> Stored { Stored { key: @key, name: @name, inode: @inode } }

// A leaf without its free middle.
pub spec data Page {
  table: List<Slot>,
  limit_slot: Slot,
  heap: List<u8>,
  used: Int,
  next: BlockId,
  is_whole: Bool,  // The table and the limit end before the heap starts.
}

pub spec fn page_of(header: Header, body: [u8]) -> Page {
  Page {
    table: table_of(body, header.slot_count),
    limit_slot: slot_at(body, header.slot_count),
    heap: body[max(body.size - header.heap_size, 0)..],
    used: header.used,
    next: header.next,
    is_whole: slot_size * (header.slot_count + 1) + header.heap_size <= body.size,
  }
}

pub spec fn Leaf.page(self) -> Page { page_of(@header, @body) }

spec fn slot_at(body: [u8], at: Int) -> Slot {
  opaque

  if 0 <= at and slot_size * (at + 1) <= body.size { body.load_le64(slot_size * at) } else { empty }
}

spec fn table_of(body: [u8], count: Int) -> [Slot] {
  opaque

  claim result.size == max(count, 0)
  claim every at in 0..count { result[at] == slot_at(body, at) }

  range_list(0, count).map(at => slot_at(body, at))
}

spec fn record_at(bytes: [u8], start: Int, slot: Slot) -> [u8] {
  end = start + record_size(slot)
  if 0 <= start and end <= bytes.size { bytes[start..end] } else { [] }
}

// The entry that a slot and its record stand for.
spec fn decoded(slot: Slot, record: [u8]) -> Stored {
  opaque

  claim hash_of(result.key) == slots.hash(slot)
  claim if record.size == record_size(slot) { result.name.size == slots.name_size(slot) }

  if record.size != record_size(slot) {
    return Stored { key: key_of(slots.hash(slot), 0), name: [], inode: 0 }
  }

  name_end = inode_size + slots.name_size(slot)
  ordinal = if slots.has_ordinal(slot) { record.load_le32(name_end) } else { 0 }
  key = key_of(slots.hash(slot), 0) + u64(ordinal) % ordinal_span
  Stored { key, name: record[inode_size..name_end], inode: record.load_le64(0) }
}

spec fn entry_in(heap: [u8], slot: Slot) -> Stored {
  opaque

  claim hash_of(result.key) == slots.hash(slot)

  decoded(slot, record_at(heap, heap.size - slots.depth(slot), slot))
}

pub spec fn Page.limit(self) -> EntryKey { @limit_slot / 2 }

pub spec fn Page.entry(self, slot: Slot) -> Stored { entry_in(@heap, slot) }

pub spec fn Page.has_at(self, at: Int, entry: Stored) -> Bool {
  0 <= at < @table.size and @table[at] != empty and @entry(@table[at]) == entry
}

pub spec fn Page.has(self, entry: Stored) -> Bool {
  any at in 0..@table.size { @table[at] != empty and @entry(@table[at]) == entry }
}

pub spec fn Page.has_entries(self) -> Bool {
  any entry: Stored { @has(entry) }
}

// What a leaf's parent knows of where its hashes have their homes.
pub spec data Homes { low: u32, scale: u32 }

pub spec fn homes_of(reach: Reach) -> Homes { Homes { low: reach.low, scale: reach.scales.home } }

pub spec fn Homes.home(self, hash: u32) -> Int {
  opaque

  claim result >= 0
  claim if hash <= @low { result == 0 }

  (max(Int(hash) - @low, 0) * @scale) >> 32
}

// Every change to a leaf keeps this true.
pub spec fn Page.is_sound(self, homes: Homes) -> Bool {
  @is_whole
    and @limit_slot % 2 == 0
    and homes.home(hash_below(@limit())) + 2 <= @table.size
    and is_placed(@table, homes)
    and has_own_records(@table, @heap.size)
    and is_in_order(@table, @heap)
    and is_below(@table, @heap, @limit())
    and @counts_its_entries()
}

pub spec fn Page.counts_its_entries(self) -> Bool { @used == space_of(@table) }

// Each entry is at or after its home, with no empty slot between.
spec fn is_placed(table: [Slot], homes: Homes) -> Bool {
  every at in 0..table.size {
    if table[at] != empty {
      homes.low <= slots.hash(table[at])
        and homes.home(slots.hash(table[at])) <= at
        and every gap in 0..at {
          table[gap] != empty or gap < homes.home(slots.hash(table[at]))
        }
    }
  }
}

// Each entry's record is in the heap, and no two overlap.
spec fn has_own_records(table: [Slot], heap_size: Int) -> Bool {
  (every slot in table { slot == empty or is_in_heap(slot, heap_size) }) and every a in table {
    every b in table { a == empty or b == empty or a == b or are_apart(a, b) }
  }
}

spec fn is_in_heap(slot: Slot, heap_size: Int) -> Bool {
  slots.is_entry(slot) and record_size(slot) <= slots.depth(slot) <= heap_size
}

spec fn are_apart(a: Slot, b: Slot) -> Bool {
  slots.depth(a) <= slots.depth(b) - record_size(b)
    or slots.depth(b) <= slots.depth(a) - record_size(a)
}

spec fn is_in_order(table: [Slot], heap: [u8]) -> Bool {
  every j in 0..table.size {
    every i in 0..j {
      table[i] == empty
        or table[j] == empty
        or entry_in(heap, table[i]).key < entry_in(heap, table[j]).key
    }
  }
}

spec fn is_below(table: [Slot], heap: [u8], limit: EntryKey) -> Bool {
  every slot in table { slot == empty or entry_in(heap, slot).key < limit }
}

spec fn space_of(table: [Slot]) -> Int { table.sum(slot => space_of_slot(slot)) }

spec fn space_of_slot(slot: Slot) -> Int {
  if slot == empty { 0 } else { space_for(slots.name_size(slot)) }
}

// Whether this is where a key's entry is, or else where it would go.
pub spec fn Page.is_place_for(self, homes: Homes, at: Int, key: EntryKey) -> Bool {
  first = homes.home(hash_of(key))
  first <= at <= @table.size
    and (every i in 0..at {
      if @table[i] == empty { i < first } else { @entry(@table[i]).key < key }
    })
    and every i in at..@table.size { @table[i] == empty or key <= @entry(@table[i]).key }
}

// Whether a key is new, and belongs in this leaf at this position.
pub spec fn Page.is_vacancy(self, homes: Homes, at: Int, key: EntryKey) -> Bool {
  @is_place_for(homes, at, key)
    and homes.low <= hash_of(key)
    and key < @limit()
    and every slot in @table { slot == empty or @entry(slot).key != key }
}

// Whether a change has left a leaf's place in the chain alone.
pub spec fn Page.is_linked_like(self, other: Page) -> Bool {
  @limit_slot == other.limit_slot and @next == other.next
}

// Whether this has the entries of an earlier page, and one more.
pub spec fn Page.adds(self, before: Page, added: Stored) -> Bool {
  @used == before.used + 20 + added.name.size
    and every entry: Stored { @has(entry) == (before.has(entry) or entry == added) }
}

// Whether this has the entries of an earlier page, but for one.
pub spec fn Page.drops(self, before: Page, dropped: Stored) -> Bool {
  @used == before.used - 20 - dropped.name.size
    and every entry: Stored { @has(entry) == (before.has(entry) and entry != dropped) }
}

// Whether this has the entries of an earlier page, with a new inode in one.
pub spec fn Page.repoints(self, before: Page, changed: Stored, inode: u64) -> Bool {
  @used == before.used and every entry: Stored {
    @has(entry)
      == ((before.has(entry) and entry != changed) or entry == Stored { ..changed, inode })
  }
}

// Whether every entry of an earlier page is still in its slot, but for the one at `changed`.
pub spec fn Page.keeps_others(self, before: Page, changed: Int) -> Bool {
  every at in 0..before.table.size {
    if at != changed and before.is_live(at) { @has_at(at, before.entry(before.table[at])) }
  }
}

pub spec fn Page.is_live(self, at: Int) -> Bool { 0 <= at < @table.size and @table[at] != empty }

// The entries in the order of their slots.
pub spec fn Page.entries(self) -> [Stored] { entries_in(@table, @heap) }

spec fn entries_in(table: [Slot], heap: [u8]) -> [Stored] {
  last = table.last() else return []
  earlier = entries_in(table[..table.size - 1], heap)
  if last == empty { earlier } else { earlier + [entry_in(heap, last)] }
}

pub spec fn do_keys_rise(entries: [Stored]) -> Bool {
  every j in 0..entries.size {
    every i in 0..j { entries[i].key < entries[j].key }
  }
}

// The bytes of a block that some entries count for.
// It spells out README.md's 20 bytes, so that it doesn't share a slip in space_for.
pub spec fn space_for_all(entries: [Stored]) -> Int { entries.sum(entry => 20 + entry.name.size) }

pub spec fn Page.has_room(self, name: [u8], block_size: Int) -> Bool {
  20 + @used + 20 + name.size <= block_size
}

// Whether two entries with this name would fit in a block, beside its own 20 bytes.
pub spec fn fits_twice(name: [u8], block_size: Int) -> Bool {
  20 + 2 * (20 + name.size) <= block_size
}

// Whether a block of this size can hold the page, and split it for any name that `fits_twice`.
pub spec fn Page.fits(self, block_size: Int) -> Bool {
  20 + @used <= block_size and every entry: Stored {
    if @has(entry) { fits_twice(entry.name, block_size) }
  }
}

pub spec fn stored_all(entries: [Entry]) -> [Stored] {
  opaque

  claim result.size == entries.size
  claim every i in 0..entries.size { result[i] == entries[i].stored() }

  entries.map(entry => entry.stored())
}

// Whether these entries could be all of a leaf that's for the keys from `lowest` up to `limit`.
pub spec fn can_fill(entries: [Entry], lowest: Int, limit: Int, block_size: Int) -> Bool {
  lowest < limit
    and (every entry in entries { lowest <= entry.key })
    and can_share_leaf(entries, limit, block_size)
}

pub spec fn can_share_leaf(entries: [Entry], limit: Int, block_size: Int) -> Bool {
  do_keys_rise(stored_all(entries))
    and 20 + space_for_all(stored_all(entries)) <= block_size
    and every entry in entries { entry.key < limit and fits_twice(entry.name, block_size) }
}

// Whether two pages have an earlier one's entries and one more, divided at the lower one's limit.
pub spec fn is_split_of(lower: Page, upper: Page, before: Page, added: Stored) -> Bool {
  upper.is_linked_like(before)
    and lower.limit() < upper.limit()
    and (any entry: Stored { lower.has(entry) })
    and (every entry: Stored {
      lower.has(entry) == ((before.has(entry) or entry == added) and entry.key < lower.limit())
    })
    and every entry: Stored {
      upper.has(entry) == ((before.has(entry) or entry == added) and entry.key >= lower.limit())
    }
}
