// Lemmas that each edit of a leaf keeps it sound, and changes just one entry.

part of leaf

// The first empty slot from `at` on, or else the end of the table.
spec fn is_next_gap(table: [Slot], at: Int, gap: Int) -> Bool {
  0 <= at <= gap <= table.size
    and (gap == table.size or table[gap] == empty)
    and every i in at..gap { table[i] != empty }
}

// A slot has gone in at `at`, and moved the others up as far as `gap`.
spec fn is_shifted_up(after: [Slot], before: [Slot], at: Int, gap: Int, slot: Slot) -> Bool {
  is_next_gap(before, at, gap)
    and after.size == max(before.size, gap + 1)
    and every i in 0..after.size {
      after[i] == if i == at { slot } else if at < i <= gap { before[i - 1] } else { before[i] }
    }
}

proof fn shifting_up_keeps_slots(after: [Slot], before: [Slot], at: Int, gap: Int, slot: Slot) {
  require is_shifted_up(after, before, at, gap, slot)
  claim every each in after { each == slot or before.has(each) }
  claim every each in before { each == empty or after.has(each) }
  claim space_of(after) == space_of(before) + space_of_slot(slot)

  rest = before[min(gap + 1, before.size)..]
  prove after == before[..at] + [slot] + before[at..gap] + rest
  prove space_of(after)
    == space_of(before[..at]) + space_of_slot(slot) + space_of(before[at..gap]) + space_of(rest)
}

proof fn shifting_up_keeps_places(
  after: [Slot],
  before: [Slot],
  at: Int,
  gap: Int,
  slot: Slot,
  homes: Homes,
) {
  require is_shifted_up(after, before, at, gap, slot), is_placed(before, homes), slot != empty
  require homes.low <= slots.hash(slot), homes.home(slots.hash(slot)) <= at
  require every i in homes.home(slots.hash(slot))..at { before[i] != empty }
  claim is_placed(after, homes)
}

proof fn shifting_up_keeps_order(
  after: [Slot],
  before: [Slot],
  at: Int,
  gap: Int,
  slot: Slot,
  heap: [u8],
) {
  require is_shifted_up(after, before, at, gap, slot), is_in_order(before, heap)
  require every i in 0..at {
    before[i] == empty or entry_in(heap, before[i]).key < entry_in(heap, slot).key
  }

  require every i in at..before.size {
    before[i] == empty or entry_in(heap, before[i]).key > entry_in(heap, slot).key
  }

  claim is_in_order(after, heap)
}

proof fn inserting_is_sound(
  after: Page,
  before: Page,
  homes: Homes,
  at: Int,
  gap: Int,
  slot: Slot,
) {
  require before.is_sound(homes), before.is_vacancy(homes, at, after.entry(slot).key)
  require after.is_whole, after.is_linked_like(before)
  require is_shifted_up(after.table, before.table, at, gap, slot)
  require slots.is_entry(slot), slots.depth(slot) == after.heap.size
  require after.heap.size == before.heap.size + record_size(slot)
  require after.heap[record_size(slot)..] == before.heap
  require after.used == before.used + space_for(slots.name_size(slot))
  claim after.is_sound(homes) and after.adds(before, after.entry(slot))

  prove slot != empty and after.table[at] == slot
  prove every each in before.table {
    if each != empty { after.entry(each) == before.entry(each) }
  }

  // Each part of a sound page has a step of its own.
  prove is_placed(after.table, homes) by {
    shifting_up_keeps_places(after.table, before.table, at, gap, slot, homes)
  }

  prove is_in_order(after.table, after.heap) by {
    shifting_up_keeps_order(after.table, before.table, at, gap, slot, after.heap)
  }

  shifting_up_keeps_slots(after.table, before.table, at, gap, slot)

  prove every each in before.table { each == empty or are_apart(each, slot) }
  prove has_own_records(after.table, after.heap.size)
  prove is_below(after.table, after.heap, after.limit())
  prove every entry: Stored {
    if after.has(entry) { before.has(entry) or entry == after.entry(slot) }
  }
}

// The slot at `at` has gone, and the others have moved back as far as `hole`.
spec fn is_shifted_back(after: [Slot], before: [Slot], at: Int, hole: Int) -> Bool {
  0 <= at <= hole < before.size and after.size == before.size and every i in 0..after.size {
    after[i] == if i == hole { empty } else if at <= i < hole { before[i + 1] } else { before[i] }
  }
}

// The entries after `at` up to `hole` are past their homes, and the next one isn't.
spec fn is_displaced_run(table: [Slot], homes: Homes, at: Int, hole: Int) -> Bool {
  0 <= at <= hole < table.size
    and (every i in at + 1..hole + 1 { is_displaced(table[i], homes, i) })
    and (hole + 1 == table.size or not is_displaced(table[hole + 1], homes, hole + 1))
}

spec fn is_displaced(slot: Slot, homes: Homes, at: Int) -> Bool {
  slot != empty and homes.home(slots.hash(slot)) < at
}

proof fn shifting_back_keeps_slots(after: [Slot], before: [Slot], at: Int, hole: Int) {
  require is_shifted_back(after, before, at, hole)
  claim every each in after { each == empty or before.has(each) }
  claim every each in before { each == before[at] or after.has(each) }
  claim space_of(after) == space_of(before) - space_of_slot(before[at])

  prove after == before[..at] + before[at + 1..hole + 1] + [empty] + before[hole + 1..]
}

proof fn shifting_back_keeps_places(
  after: [Slot],
  before: [Slot],
  at: Int,
  hole: Int,
  homes: Homes,
  heap: [u8],
) {
  require is_shifted_back(after, before, at, hole), is_displaced_run(before, homes, at, hole)
  require is_placed(before, homes), is_in_order(before, heap)
  claim is_placed(after, homes)
}

proof fn removing_is_sound(after: Page, before: Page, homes: Homes, at: Int, hole: Int) {
  require before.is_sound(homes), before.is_live(at)
  require after.is_whole, after.is_linked_like(before), after.heap == before.heap
  require is_shifted_back(after.table, before.table, at, hole)
  require is_displaced_run(before.table, homes, at, hole)
  require after.used == before.used - space_of_slot(before.table[at])
  claim after.is_sound(homes) and after.drops(before, before.entry(before.table[at]))

  prove is_in_order(after.table, before.heap)
  prove every each in after.table {
    each == empty or before.entry(each).key != before.entry(before.table[at]).key
  }

  shifting_back_keeps_places(after.table, before.table, at, hole, homes, before.heap)
  shifting_back_keeps_slots(after.table, before.table, at, hole)
}

// A slot's depth plays no part in what its record means.
proof fn moving_keeps_entry(slot: Slot, depth: u16, record: [u8]) {
  claim decoded(slots.moved_to(slot, depth), record) == decoded(slot, record)
}

// The heaps differ only in the inode of this slot's record.
spec fn has_new_inode(after: [u8], before: [u8], slot: Slot, inode: u64) -> Bool {
  start = before.size - slots.depth(slot)
  after.size == before.size
    and is_in_heap(slot, before.size)
    and after.load_le64(start) == inode
    and every i in 0..after.size { start <= i < start + inode_size or after[i] == before[i] }
}

proof fn new_inode_reads_back(after: [u8], before: [u8], slot: Slot, inode: u64) {
  require has_new_inode(after, before, slot, inode)
  claim entry_in(after, slot) == Stored { ..entry_in(before, slot), inode }
}

proof fn new_inode_spares_others(after: [u8], before: [u8], slot: Slot, inode: u64, other: Slot) {
  require has_new_inode(after, before, slot, inode)
  require is_in_heap(other, before.size), are_apart(slot, other)
  claim entry_in(after, other) == entry_in(before, other)
}

proof fn repointing_is_sound(after: Page, before: Page, homes: Homes, at: Int, inode: u64) {
  require before.is_sound(homes), before.is_live(at), after == Page { ..before, heap: after.heap }
  require has_new_inode(after.heap, before.heap, before.table[at], inode)
  claim after.is_sound(homes) and after.repoints(before, before.entry(before.table[at]), inode)
  claim after.keeps_others(before, at)

  slot = before.table[at]
  new_inode_reads_back(after.heap, before.heap, slot, inode)
  prove every other in before.table {
    if other != empty and other != slot { after.entry(other) == before.entry(other) }
  } by {
    new_inode_spares_others(after.heap, before.heap, slot, inode, other)
  }
}

// Bodies that start with the same bytes have the same table and limit.
proof fn same_front_same_table(after: [u8], before: [u8], count: Int) {
  require 0 <= count, slot_size * (count + 1) <= min(after.size, before.size)
  require every i in 0..slot_size * (count + 1) { after[i] == before[i] }
  claim every at in 0..count + 1 { slot_at(after, at) == slot_at(before, at) }
  claim table_of(after, count) == table_of(before, count)
}
