// How much a tree's blocks hold, and how many more an insert or a rename needs. Only claims use
// this. It spells out README.md's sizes, so that it doesn't share a slip in the code's.

part of tree

// Whether the leaf that a key belongs in has room for this name, once its gaps are closed. A block
// has 20 bytes of its own, and each entry counts for 20 and its name.
pub spec fn Tree.has_room(self, key: EntryKey, name: [u8]) -> Bool {
  any id, area in @shape().areas {
    area.span.covers(key)
      and 20 + leaf.space_for_all(@leaves.page(id).entries()) + 20 + name.size <= @leaves.block_size
  }
}

spec fn do_children_fit(count: Int, block_size: Int) -> Bool { 20 + 12 * count <= block_size }

// Whether no block holds more than the block size allows.
pub spec fn Tree.do_blocks_fit(self) -> Bool { @leaves.do_leaves_fit() and @do_indexes_fit() }

spec fn Tree.do_indexes_fit(self) -> Bool {
  every branch in @shape().branches { do_children_fit(branch.children.size, @block_size()) }
}

// `overfull` may have one child too many, until it's split.
spec fn Tree.do_indexes_fit_but(self, overfull: BlockId) -> Bool {
  every id, branch in @shape().branches {
    do_children_fit(branch.children.size - Int(overfull == id), @block_size())
  }
}

// Whether the index block for a key at this level has no room for another child.
spec fn Tree.is_full_at(self, key: EntryKey, level: Int) -> Bool {
  any id, branch in @shape().branches {
    @shape().is_branch_for(id, key, level)
      and not do_children_fit(branch.children.size + 1, @block_size())
  }
}

// The blocks that a split adds, if the blocks below this level are full. That's one for each full
// block from the leaf up, and a new root if they all are.
spec fn Tree.split_size(self, key: EntryKey, level: Int) -> Int {
  decreases max(@height + 1 - level, 0)
  claim result >= level

  if level > @height { return level + 1 }
  if @is_full_at(key, level) { @split_size(key, level + 1) } else { level }
}

pub spec fn Tree.blocks_needed(self, key: EntryKey, name: [u8]) -> Int {
  if @has_room(key, name) { 0 } else { @split_size(key, 1) }
}

// Whether a hash has no ordinal left, or its lowest free one needs more blocks than are left.
pub spec fn Tree.lacks_space(self, hash: u32, name: [u8]) -> Bool {
  if every ordinal: Ordinal { @has_key(key_of(hash, ordinal)) } { return true }
  any ordinal: Ordinal {
    not @has_key(key_of(hash, ordinal))
      and (every taken in 0..ordinal { @has_key(key_of(hash, 0) + taken) })
      and @block_count() + @blocks_needed(key_of(hash, ordinal), name) > @max_blocks
  }
}

// Whether this is its hash's lowest free key, once an entry has gone.
pub spec fn Tree.is_lowest_free_without(self, gone: Stored, key: EntryKey) -> Bool {
  (key == gone.key or not @has_key(key))
    and every taken in key_of(hash_of(key), 0)..key { taken != gone.key and @has_key(taken) }
}

// What `has_room` would say once an entry had gone. That only helps if it's in the key's leaf.
spec fn Tree.has_room_without(self, gone: Stored, key: EntryKey, name: [u8]) -> Bool {
  any id, area in @shape().areas {
    freed = if area.span.covers(gone.key) { 20 + gone.name.size } else { 0 }
    used = leaf.space_for_all(@leaves.page(id).entries()) - freed
    area.span.covers(key) and 20 + used + 20 + name.size <= @leaves.block_size
  }
}

pub spec fn Tree.blocks_needed_without(self, gone: Stored, key: EntryKey, name: [u8]) -> Int {
  if @has_room_without(gone, key, name) { 0 } else { @split_size(key, 1) }
}

// What `lacks_space` would say once an entry had gone.
pub spec fn Tree.lacks_space_without(self, gone: Stored, hash: u32, name: [u8]) -> Bool {
  if every ordinal: Ordinal {
    key_of(hash, ordinal) != gone.key and @has_key(key_of(hash, ordinal))
  } {
    return true
  }

  any ordinal: Ordinal {
    @is_lowest_free_without(gone, key_of(hash, ordinal))
      and @block_count() + @blocks_needed_without(gone, key_of(hash, ordinal), name) > @max_blocks
  }
}

// Only one index block at each level covers a key, so that one says whether the level is full.
proof fn one_branch_decides(tree: Tree, id: Int, key: EntryKey, level: Int) {
  require tree.follows_shape(), tree.shape().is_branch_for(id, key, level)
  claim tree.is_full_at(key, level)
    == not do_children_fit(tree.shape().branches[id].children.size + 1, tree.block_size())
}

proof fn same_split_size(a: Tree, b: Tree, key: EntryKey, level: Int) {
  require a.height == b.height,
    every each: Int { a.is_full_at(key, each) == b.is_full_at(key, each) }
  require level >= 1
  decreases max(a.height + 1 - level, 0)
  claim a.split_size(key, level) == b.split_size(key, level)

  if level <= a.height { same_split_size(a, b, key, level + 1) }
}

// What was worked out before a removal is what an insert finds after it.
proof fn removing_frees_room(
  after: Tree,
  before: Tree,
  leaving: Place,
  reach: Reach,
  key: EntryKey,
  name: [u8],
) {
  spec gone = before.entry_at(leaving)
  spec id = leaving.reach.id

  require before.is_sound(), before.has_entry_at(leaving), before.shape().is_leaf_for(reach, key)
  require after.is_sound(),
    after.shape() == before.shape(),
    after.block_size() == before.block_size()
  require after.leaves.differs_only_in(before.leaves, id)
  require after.leaves.page(id).drops(before.leaves.page(id), gone)

  claim after.blocks_needed(key, name) == before.blocks_needed_without(gone, key, name)

  homes = before.shape().areas[reach.id].homes()
  leaf.page_counts_its_entries(before.leaves.page(reach.id), homes)
  leaf.page_counts_its_entries(after.leaves.page(reach.id), homes)
  same_split_size(after, before, key, 1)
}
