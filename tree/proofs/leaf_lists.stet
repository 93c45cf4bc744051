// Lemmas that relate a leaf's table to the list of its entries, which a refill works on.

part of leaf

proof fn list_has_entries(table: [Slot], heap: [u8]) {
  claim every entry in entries_in(table, heap) {
    any slot in table { slot != empty and entry_in(heap, slot) == entry }
  }

  claim every slot in table {
    slot == empty or entries_in(table, heap).has(entry_in(heap, slot))
  }

  if table.size > 0 { list_has_entries(table[..table.size - 1], heap) }
}

pub proof fn page_has_its_entries(page: Page) {
  claim every entry: Stored { page.has(entry) == page.entries().has(entry) }
}

pub proof fn page_counts_its_entries(page: Page, homes: Homes) {
  require page.is_sound(homes)
  claim page.used == space_for_all(page.entries())

  list_keeps_space(page.table, page.heap)
}

proof fn list_keeps_order(table: [Slot], heap: [u8]) {
  claim is_in_order(table, heap) == do_keys_rise(entries_in(table, heap))

  if table.last() is some(last) {
    rest = table[..table.size - 1]
    list_keeps_order(rest, heap)
    list_has_entries(rest, heap)
  }
}

proof fn list_keeps_space(table: [Slot], heap: [u8]) {
  require every slot in table { slot == empty or is_in_heap(slot, heap.size) }
  claim space_of(table) == space_for_all(entries_in(table, heap))

  if table.last() is some(last) { list_keeps_space(table[..table.size - 1], heap) }
}

proof fn copied_record_reads_back(body: [u8], heap_size: Int, records: [u8], moved: Moved) {
  require heap_size <= body.size <= records.size, records[..body.size] == body
  require is_in_heap(moved.slot, heap_size), moved.start == body.size - slots.depth(moved.slot)
  claim moved.stored(records) == entry_in(body[body.size - heap_size..], moved.slot)
}

proof fn moved_keep_space(sorted: [Moved], entries: [Stored]) {
  require are_sized_like(sorted, entries)
  claim sorted.sum(entry => entry.space()) == space_for_all(entries)

  if sorted.size > 0 {
    moved_keep_space(sorted[..sorted.size - 1], entries[..sorted.size - 1])
  }
}

// A page's entries, with a new one before the slot `at`.
spec fn Page.merged(self, at: Int, added: Stored) -> [Stored] {
  require 0 <= at <= @table.size

  entries_in(@table[..at], @heap) + [added] + entries_in(@table[at..], @heap)
}

proof fn merging_keeps_order(page: Page, homes: Homes, at: Int, added: Stored) {
  require page.is_sound(homes), page.is_vacancy(homes, at, added.key)
  claim do_keys_rise(page.merged(at, added))

  list_keeps_order(page.table[..at], page.heap)
  list_keeps_order(page.table[at..], page.heap)
  list_has_entries(page.table[..at], page.heap)
  list_has_entries(page.table[at..], page.heap)
}

proof fn merging_adds_entry(page: Page, at: Int, added: Stored) {
  require 0 <= at <= page.table.size
  claim every entry: Stored {
    page.merged(at, added).has(entry) == (page.has(entry) or entry == added)
  }

  page_has_its_entries(page)
}

proof fn merging_adds_space(page: Page, homes: Homes, at: Int, added: Stored) {
  require page.is_sound(homes), 0 <= at <= page.table.size
  claim space_for_all(page.merged(at, added)) == page.used + 20 + added.name.size

  list_keeps_space(page.table[..at], page.heap)
}

// The slots that aren't empty.
spec fn live_slots(table: [Slot]) -> [Slot] {
  claim every slot in result { slot != empty }
  claim every slot in table { slot == empty or result.has(slot) }

  last = table.last() else return []
  earlier = live_slots(table[..table.size - 1])
  if last == empty { earlier } else { earlier + [last] }
}

proof fn empty_slots_add_nothing(table: [Slot], end: Int) {
  require 0 <= end <= table.size, every i in end..table.size { table[i] == empty }
  claim live_slots(table) == live_slots(table[..end])

  if end < table.size { empty_slots_add_nothing(table[..table.size - 1], end) }
}

proof fn list_follows_live_slots(table: [Slot], heap: [u8]) {
  claim entries_in(table, heap) == live_slots(table).map(slot => entry_in(heap, slot))

  if table.size > 0 { list_follows_live_slots(table[..table.size - 1], heap) }
}

// A table stays well placed if a slot is added at its home, or at the end if that's later.
proof fn appending_keeps_places(after: [Slot], before: [Slot], slot: Slot, homes: Homes) {
  require is_placed(before, homes), slot != empty, homes.low <= slots.hash(slot)
  require after.size == max(before.size, homes.home(slots.hash(slot))) + 1
  require every i in 0..after.size - 1 { after[i] == (before.get(i) else empty) }
  require after[after.size - 1] == slot
  require if before.last() is some(last) { last != empty and slots.hash(last) <= slots.hash(slot) }
  claim is_placed(after, homes) and live_slots(after) == live_slots(before) + [slot]

  empty_slots_add_nothing(after[..after.size - 1], before.size)
}

// These slots lead to these entries, by records that don't overlap.
spec fn are_packed(heap: [u8], packed: [Slot], entries: [Stored]) -> Bool {
  packed.size == entries.size
    and (every i in 0..packed.size {
      is_in_heap(packed[i], heap.size) and entry_in(heap, packed[i]) == entries[i]
    })
    and every j in 0..packed.size {
      every i in 0..j { are_apart(packed[i], packed[j]) }
    }
}

proof fn packing_one_more(
  after: [u8],
  before: [u8],
  packed: [Slot],
  entries: [Stored],
  slot: Slot,
  record: [u8],
) {
  require are_packed(before, packed, entries), after == record + before, after.size < 1 << 16
  require slots.is_entry(slot), record.size == record_size(slot)
  claim are_packed(
    after,
    packed + [slots.moved_to(slot, u16(after.size))],
    entries + [decoded(slot, record)],
  )
}

proof fn fresh_page_is_sound(page: Page, homes: Homes, entries: [Stored]) {
  require page.is_whole, page.limit_slot % 2 == 0, is_placed(page.table, homes)
  require homes.home(hash_below(page.limit())) + 2 <= page.table.size
  require are_packed(page.heap, live_slots(page.table), entries)
  require do_keys_rise(entries), every entry in entries { entry.key < page.limit() }
  require page.used == space_for_all(entries)
  claim page.is_sound(homes) and page.entries() == entries

  prove page.entries() == entries by { list_follows_live_slots(page.table, page.heap) }
  prove has_own_records(page.table, page.heap.size)

  list_keeps_order(page.table, page.heap)
  list_keeps_space(page.table, page.heap)
}

pub proof fn halves_keep_entries(
  lower: Page,
  upper: Page,
  before: Page,
  added: Stored,
  all: [Stored],
  cut: Int,
) {
  require do_keys_rise(all), 0 < cut < all.size, upper.is_linked_like(before)
  require every entry: Stored { all.has(entry) == (before.has(entry) or entry == added) }
  require lower.entries() == all[..cut], upper.entries() == all[cut..]
  require all[cut - 1].key < lower.limit() <= all[cut].key < upper.limit()
  claim is_split_of(lower, upper, before, added)

  page_has_its_entries(lower)
  page_has_its_entries(upper)
}

pub proof fn halves_fit(all: [Stored], cut: Int, before: Page, added: Stored, block_size: Int) {
  require 0 < cut < all.size, is_balanced(all, cut)
  require space_for_all(all) == before.used + 20 + added.name.size
  require every entry: Stored { all.has(entry) == (before.has(entry) or entry == added) }
  claim if before.fits(block_size) and fits_twice(added.name, block_size) {
    20 + space_for_all(all[..cut]) <= block_size and 20 + space_for_all(all[cut..]) <= block_size
  }
}
