// Goes through the entries in order of their keys, a group of slots at a time.
import masks
import ./disk { Disk }
import ./leaf { Entry, Leaf, Position, group_size }

pub type Cursor {
  disk: read Disk,
  block: Leaf,
  group: Position,  // The group's first slot.
  unlisted: u64,    // A bit for each of the group's entries that's still to come.
}

// Returns a cursor at the first entry from this position on.
pub fn Cursor.new(disk: Disk, block: Leaf, at: Position) -> Cursor {
  passed = at % group_size
  group = at - passed
  Cursor { disk, block, group, unlisted: (block.entries_in_group(group) >> passed) << passed }
}

pub inline fn Cursor.next(edit self) -> Entry? {
  while @unlisted == 0 {
    if not @next_group() { return none }
  }

  slot = @block.slot(@group + masks.first_set_bit(@unlisted))
  @unlisted = masks.clear_first_set_bit(@unlisted)
  @block.entry(slot)
}

// Returns false at the end of the directory.
fn Cursor.next_group(edit self) -> Bool {
  if @group + group_size < @block.slot_count() {
    @group += group_size
  } else {
    if @block.is_last() { return false }
    @block = @disk.next_with_entries(@block)
    @group = 0
  }

  // Fetching the next leaf a part at a time keeps the memory busy while the caller works.
  if not @block.is_last() {
    @disk.read(@block.next()).prefetch_part(@group, @block.slot_count())
  }

  @unlisted = @block.entries_in_group(@group)
  true
}
