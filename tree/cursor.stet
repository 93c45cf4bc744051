// Goes through the entries in order of their keys, a group of slots at a time.
import masks
import ./index { BlockId }
import ./leaf { Entry, Leaf, Position, Stored, group_size }
import ./leaves as chain { Leaves }
import ./occupied as occupancy { Occupied }
import ./shape { Area }

pub type Cursor {
  leaves: read Leaves,
  occupied: read Occupied,
  block: Leaf,
  group: Position,  // The group's first slot.
  unlisted: u64,    // A bit for each of the group's entries that's still to come.
  progress: ProofOnly<Progress>,
}
  claim @progress.is_on(@leaves) and @block.page() == @leaves.page(@progress.id)
  claim @occupied.is_for(@leaves)
  claim @group <= @progress.at <= @group + group_size
  claim every k in 0..64 {
    has_bit(@unlisted, k)
      == (k < group_size and @group + k >= @progress.at and @block.page().is_live(@group + k))
  }

// How far a cursor has got: its leaf, the first slot that it hasn't passed, and the lowest key.
pub spec data Progress { areas: List<Area>, id: Int, at: Int, key: Int }

pub spec fn Progress.is_on(self, leaves: Leaves) -> Bool {
  leaves.is_chain(@areas) and leaves.divides_at(@areas, @id, @at, @key)
}

// Whether an entry is still to come.
pub spec fn Cursor.has(self, entry: Stored) -> Bool {
  @leaves.has(entry) and entry.key >= @progress.key
}

spec fn Cursor.has_more_in_leaf(self) -> Bool {
  any at in @progress.at..@block.page().table.size { @block.page().is_live(at) }
}

// Returns a cursor at the first entry from this position on.
pub fn Cursor.new(
  leaves: Leaves,
  occupied: Occupied,
  block: Leaf,
  at: Position,
  progress: ProofOnly<Progress>,
) -> Cursor {
  proved require progress.is_on(leaves)
    and occupied.is_for(leaves)
    and progress.at == at
    and block.page() == leaves.page(progress.id)
  claim every entry: Stored {
    result.has(entry) == (leaves.has(entry) and entry.key >= progress.key)
  }

  passed = at % group_size
  group = at - passed
  Cursor {
    leaves,
    occupied,
    block,
    group,
    unlisted: without_lowest(block.entries_in_group(group), passed),
    progress,
  }
}

inline fn without_lowest(bits: u64, count: Size) -> u64 {
  claim every k in 0..64 { has_bit(result, k) == (k >= count and has_bit(bits, k)) }

  (bits >> count) << count
}

pub inline fn Cursor.next(edit self) -> Entry? {
  claim if result is some(listed) {
    (old self).has(listed.stored()) and every entry: Stored {
      @has(entry) == ((old self).has(entry) and entry != listed.stored())
        and if @has(entry) { entry.key > listed.key }
    }
  }

  claim if result is none {
    every entry: Stored { not (old self).has(entry) and not @has(entry) }
  }

  while @unlisted == 0 {
    decreases (Int(not @has_more_in_leaf()), max(@block.slot_count() - @group, 0))

    if not @next_group() { return none }
  }

  at = @group + masks.first_set_bit(@unlisted)
  slot = @block.slot(at)

  proof chain.passing_an_entry(@leaves, @progress.areas, @progress.id, at, @progress.key)
  next = @block.entry(slot)
  @unlisted = masks.clear_first_set_bit(@unlisted)
  @progress = proof_only(Progress { ..@progress, at: at + 1, key: Int(next.key) + 1 })
  next
}

// Returns false at the end of the directory.
fn Cursor.next_group(edit self) -> Bool {
  proved require @unlisted == 0
  claim @progress.key == old @progress.key and identical(@leaves, old @leaves)
  claim result or every entry: Stored { not @has(entry) }

  // It moves on within its leaf, or else to one that has entries. It never stops at an emptied one.
  claim if result {
    (@block.page() == (old @block).page()
        and @group > old @group
        and @has_more_in_leaf() == (old self).has_more_in_leaf())
      or (@has_more_in_leaf() and not (old self).has_more_in_leaf())
  }

  spec now = @progress
  spec var id = now.id
  if @group + group_size < @block.slot_count() {
    @group += group_size
  } else {
    next = next_with_entries(@leaves, @occupied, @block, proof_only(now)) else return false
    spec id = Int(next)
    @block = @leaves.read(next)
    @group = 0
  }

  // Fetching the next leaf a part at a time keeps the memory busy while the caller works.
  if not @block.is_last() {
    @leaves.read(@block.next()).prefetch_part(@group, @block.slot_count())
  }

  @unlisted = @block.entries_in_group(@group)
  @progress = proof_only(Progress { ..now, id, at: @group })
  true
}

// Returns the first leaf after this one that has an entry.
inline fn next_with_entries(
  leaves: Leaves,
  occupied: Occupied,
  block: Leaf,
  progress: ProofOnly<Progress>,
) -> BlockId? {
  spec page = leaves.page(progress.id)
  proved require progress.is_on(leaves) and occupied.is_for(leaves) and block.page() == page
  proved require every at in progress.at..page.table.size { not page.is_live(at) }
  claim if result is some(id) {
    leaves.divides_at(progress.areas, id, 0, progress.key) and leaves.page(id).has_entries()
  } else {
    every entry: Stored {
      if leaves.has(entry) { entry.key < progress.key }
    }
  }

  proof chain.rest_lies_ahead(leaves, progress.areas, progress.id, progress.at, progress.key)
  if block.is_last() { return none }
  proof chain.passing_a_leaf(leaves, progress.areas, progress.id, progress.at, progress.key)
  if not leaves.read(block.next()).is_empty() { return block.next() }
  proof occupancy.later_leaves_are_occupants(occupied, leaves, progress.areas, progress.id)
  occupied.first_after(Int(block.limit()))?.id
}
