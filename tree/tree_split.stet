// Splits a leaf that has no room for an entry, and then each full index block above it.

part of tree

// Whether there are enough blocks left to split this key's leaf, and each full block above it.
inline fn Tree.can_split(self, key: EntryKey) -> Bool {
  proved require @is_sound()
  claim result == (@block_count() + @split_size(key, 1) <= @max_blocks)

  @blocks_to_split(key) <= @max_blocks - @block_count()
}

// Counts the blocks that `split_for` would add: one for each that splits, and two for the root.
fn Tree.blocks_to_split(self, key: EntryKey) -> Int {
  proved require @is_sound()
  claim result == @split_size(key, 1)

  for level in 1..@height + 1 {
    invariant @split_size(key, level) == @split_size(key, 1)

    parent = @block_for_key(key, level).id
    proof one_branch_decides(self, parent, key, level)
    if @indexes[parent].count() < max_children(@leaves.block_size) { return level }
  }

  @height + 2
}

// Splits the leaf that an entry belongs in, and then each full index block above that.
fn Tree.split_for(edit self, place: Place, entry: leaf.Entry) {
  proved require @is_sound() and @has_vacancy(place, entry.key)
  claim @is_sound() and @adds(old self, entry.stored())
  claim @block_count() == (old self).block_count() + (old self).split_size(entry.key, 1)
  claim if (old self).do_blocks_fit() and leaf.fits_twice(entry.name, @block_size()) {
    @do_blocks_fit()
  }

  (scales, upper) = @leaves.split(place.reach, place.at, entry)
  @occupied.update(@leaves, place.reach.id)
  spec midway = @occupied
  @occupied.update(@leaves, upper.id)
  proof chain.splitting_keeps_chain(
    @leaves,
    old @leaves,
    @shape().areas,
    place.reach,
    entry.stored(),
    scales,
    upper,
  )
  proof shapes.splitting_leaf_is_sound(@shape(), place.reach, entry.key, scales, upper)
  @plan.shape = proof_only(@shape().with_leaf_split(place.reach.id, entry.key, scales, upper))
  proof occupancy.splitting_keeps_occupants(
    @occupied,
    midway,
    old @occupied,
    @leaves,
    old @leaves,
    @shape().areas,
    place.reach.id,
    upper.id,
  )
  @set_scales(entry.key, scales)
  proof same_split_size(self, old self, entry.key, 1)
  @link_new_leaf(entry.key, upper)
}

// Gives a parent to the upper half of the leaf that this key belonged in.
fn Tree.link_new_leaf(edit self, key: EntryKey, upper: Child) {
  proved require @has_news(News { key, sibling: upper })
  claim @is_sound() and @indexes.size == old @indexes.size + (old self).split_size(key, 1) - 1
  claim if (old self).do_indexes_fit() { @do_indexes_fit() }

  var sibling = upper
  for level in 1..@height + 1 {
    // The tree is sound, but for one block at the level below that has no parent.
    invariant @has_news(News { level: level - 1, key, sibling })
    invariant @indexes.size == old @indexes.size + level - 1

    // Every level so far was full, so the count of new blocks is still to be settled.
    invariant (old self).split_size(key, level) == (old self).split_size(key, 1)
    invariant every above in level..@height + 1 {
      @is_full_at(key, above) == (old self).is_full_at(key, above)
    }

    id = @adopt(key, level, sibling)
    if @indexes[id].count() <= max_children(@leaves.block_size) { return }
    sibling = @split_index(id, proof_only(key), proof_only(level))
  }

  @add_root(sibling)
}

// Adds a child's new sibling to the index block that has this key and level, and returns its id.
fn Tree.adopt(edit self, key: EntryKey, level: Size, sibling: Child) -> BlockId {
  proved require @has_news(News { level: level - 1, key, sibling }) and 1 <= level <= @height
  claim @is_sound()
    and @shape().is_branch_for(result, key, level)
    and @indexes.size == old @indexes.size
  claim if (old self).do_indexes_fit() { @do_indexes_fit_but(result) }
  claim do_children_fit(@indexes[result].count(), @block_size())
    == not (old self).is_full_at(key, level)
  claim every above in level + 1..@height + 1 {
    @is_full_at(key, above) == (old self).is_full_at(key, above)
  }

  id = @block_for_key(key, level).id
  spec slot = @indexes[id].slot_of(key)
  proof {
    shapes.sibling_starts_within_link(@shape(), id, slot, sibling)
    shapes.adopting_is_sound(@shape(), id, slot, sibling)
    shapes.root_is_on_top(@shape())
    one_branch_decides(self, id, key, level)
  }

  @indexes[id].insert(sibling)
  @ledger.mark(:index(id))
  @plan.shape = proof_only(@shape().with_sibling(id, slot, sibling))
  if level == @height { @update_root_guide() }
  id
}

// Moves the upper half of an index block to a new one, which has no parent yet.
fn Tree.split_index(
  edit self,
  id: BlockId,
  key: ProofOnly<EntryKey>,
  level: ProofOnly<Size>,
) -> Child {
  proved require @is_sound()
    and @shape().is_branch_for(id, key, level)
    and @indexes[id].count() >= 2
  claim @has_news(News { level, key, sibling: result }) and @indexes.size == old @indexes.size + 1
  claim if (old self).do_indexes_fit_but(id) { @do_indexes_fit() }
  claim every above in level + 1..@height + 1 {
    @is_full_at(key, above) == (old self).is_full_at(key, above)
  }

  upper = @indexes[id].split()
  sibling = Child { lowest: upper.child_at(0).lowest, id: @add_index(upper) }
  proof shapes.splitting_branch_is_sound(@shape(), id, key, level, sibling)
  @plan.shape = proof_only(@shape().with_branch_split(id, key, sibling))
  sibling
}

// Puts a new root above the two halves of the old one.
fn Tree.add_root(edit self, sibling: Child) {
  proved require @follows_shape() and @shape().has_split_root(sibling)
  claim @is_sound() and @indexes.size == old @indexes.size + 1
  claim if (old self).do_indexes_fit() { @do_indexes_fit() }

  old_root = Child { lowest: 0, id: @root.id, scales: @root.scales }
  id = @add_index(Index([old_root, sibling], @root.high))
  @root = Reach { ..@root, id, scales: Scales {} }
  @height += 1
  proof shapes.growing_is_sound(@shape(), id, sibling)
  @plan.shape = proof_only(@shape().with_new_root(id, sibling))
  @update_root_guide()
}

fn Tree.update_root_guide(edit self) {
  proved require @follows_shape()
  claim @has_right_guide()

  if @height >= 2 { @root_guide = RootGuide(@indexes[@root.id]) }
}

fn Tree.add_index(edit self, take block: Index) -> BlockId {
  claim @indexes == old @indexes + [block] and result == old @indexes.size

  // Most trees only ever have a root.
  if @indexes.is_empty() { @indexes = [block] } else { @indexes.push(block) }

  u32(@indexes.size - 1)
}
