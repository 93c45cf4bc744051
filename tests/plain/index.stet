// A block above the leaves. Each slot has the lowest key that belongs under a child, and that
// child's block number.
import ./disk { BlockNumber }
import ./entry_key { EntryKey }
import ./slots { Block }

pub data Child { lowest: EntryKey, number: BlockNumber }

pub fn child_at(block: Block, slot: Size) -> Child {
  Child { lowest: slots.key_at(block, slot), number: slots.value_at(block, slot) }
}

// Returns the child that a key belongs under.
pub fn child_for(block: Block, key: EntryKey) -> BlockNumber {
  slots.value_at(block, slots.first_from(block, key + 1) - 1)
}

pub fn has_room(block: Block) -> Bool { slots.end(block) + slots.slot_size <= block.bytes.size }

pub fn insert(edit block: Block, child: Child) {
  require has_room(block)

  slots.insert(edit block, slots.first_from(block, child.lowest), child.lowest, child.number)
}

// Adds a child to a full block, by moving the upper half of its children to a new block. Returns
// the lowest key that belongs under the new one.
pub fn split(edit block: Block, edit upper: Block, child: Child) -> EntryKey {
  require not has_room(block)

  var all = List.filled_by(slots.count(block), slot => child_at(block, slot))
  all.insert(slots.first_from(block, child.lowest), child)
  cut = all.size / 2
  level = slots.level(block)
  fill(edit block, level, all[..cut])
  fill(edit upper, level, all[cut..])
  all[cut].lowest
}

// Makes a block into an index of just these children.
pub fn fill(edit block: Block, level: u16, sorted: [Child]) {
  slots.format(edit block, level)
  for slot, child in sorted { slots.insert(edit block, slot, child.lowest, child.number) }
}
