// Hands over the blocks that have changed, in their saved form.

part of tree

pub type Write = block(BlockNumber, [u8]) | label([u8])

// Gives a write to the one of two functions that takes its kind.
pub fn route<E>(
  write: Write,
  write_block: fn(BlockNumber, [u8]) fails E,
  write_label: fn([u8]) fails E,
) fails E {
  match write {
    :block(number, bytes) => write_block(number, bytes)
    :label(bytes) => write_label(bytes)
  }
}

pub fn Tree.save<E>(edit self, seed_check: u64?, write: fn(Write) fails E) fails E {
  proved require @is_sound()
  claim identical(self, Tree { ..old self, ledger: @ledger })

  @ledger.enter_new_blocks(@leaves.block_count(), @indexes.size)
  for block in @ledger.due_in_order() {
    bytes = match block {
      :leaf(id) => @leaf_bytes(id)
      :index(id) => @index_bytes(id)
    }

    @ledger.set_digest(block, digest_of(bytes))
    write(:block(@ledger.number_of(block), bytes))
  }

  write(:label(@label(seed_check).bytes()))

  // This comes last, so that every block stays due if any write fails.
  @ledger.settle()
}

// This may go to another disk, so what was due stays due. If a write fails, every block is.
pub fn Tree.save_all<E>(edit self, seed_check: u64?, write: fn(Write) fails E) fails E {
  proved require @is_sound()
  claim identical(self, Tree { ..old self, ledger: @ledger })

  @ledger.enter_new_blocks(@leaves.block_count(), @indexes.size)
  were_due = @ledger.due
  @ledger.mark_all()
  @save(seed_check, write)
  for block in were_due { @ledger.mark(block) }
}

fn Tree.label(self, seed_check: u64?) -> Label {
  Label {
    block_size: @leaves.block_size,
    max_blocks: @max_blocks,
    block_count: @block_count(),
    root: @saved_number(@root.id, @height),
    height: @height,
    seed_check,
    digest: @ledger.digest,
  }
}

// Returns the number that a block at this level has on the caller's disk.
fn Tree.saved_number(self, id: BlockId, level: Size) -> BlockNumber {
  @ledger.number_of(if level == 0 { :leaf(id) } else { :index(id) })
}

fn Tree.leaf_bytes(self, id: BlockId) -> List<u8> {
  proved require @is_sound()

  block = @leaves.read(id)
  var entries = List<leaf.Entry>()
  for at in 0..block.slot_count() {
    slot = block.slot(at)
    if slot != empty { entries.push(block.entry(slot)) }
  }

  next = if block.is_last() { 0 } else { @saved_number(block.next(), 0) }
  saved = SavedLeaf { entries, limit: block.limit(), next }
  layout.write_leaf(saved, @saved_number(id, 0), @leaves.block_size)
}

fn Tree.index_bytes(self, id: BlockId) -> List<u8> {
  proved require @is_sound()

  block = @indexes[id]
  level = @level_of(id)
  children = List.filled_by(block.count(), slot => {
    child = block.child_at(slot)
    SavedChild { lowest: child.lowest, number: @saved_number(child.id, level - 1) }
  })

  layout.write_index(children, level, @saved_number(id, level), @leaves.block_size)
}

// An index block doesn't keep its level, so this looks for it on the way to its lowest key.
fn Tree.level_of(self, id: BlockId) -> Size {
  proved require @is_sound()

  lowest = @indexes[id].child_at(0).lowest
  for level in 1..@height {
    if @block_for_key(lowest, level).id == id { return level }
  }

  @height
}
