// Adds, changes, removes and exchanges entries, at the places that a search has found.

part of tree

pub data NoSpace {}

// The leaf and the ordinal that a new name is going to have.
data Destination { reach: Reach, ordinal: Ordinal }

// Adds a name at the vacancy that a search for it has just returned. A failure changes nothing.
pub inline fn Tree.insert(edit self, vacancy: Vacancy, hash: u32, name: [u8], inode: u64)
    fails NoSpace {
  spec key = key_of(hash, Ordinal.of(vacancy.ordinal) else 0)
  spec needed = (old self).blocks_needed(key, name)
  proved require @is_sound() and @is_vacancy(vacancy, hash)
  claim @is_sound()
  claim if (old self).do_blocks_fit() and leaf.fits_twice(name, @block_size()) { @do_blocks_fit() }
  claim if succeeds { @adds(old self, Stored { key, name, inode }) }
  claim if succeeds { @block_count() == (old self).block_count() + needed }
  claim if fails { identical(self, old self) }

  // `exchange` needs this to show that its insert can't fail, so it speaks of just this one key. If
  // it only said `lacks_space`, that proof would be too long a search for a caller's release.
  claim fails
    == (Ordinal.of(vacancy.ordinal) is none
      or needed > max(@max_blocks - (old self).block_count(), 0))

  ordinal = Ordinal.of(vacancy.ordinal) else fail NoSpace {}
  entry = leaf.Entry { key: key_of(hash, ordinal), name, inode }
  place = vacancy.place
  block = @leaves.read(place.reach.id)
  prove every slot in block.page().table { slot == empty or @has(block.page().entry(slot)) }
  prove @has_room(key, name) == block.has_room(name)
  if not block.has_room(name) {
    if not @can_split(entry.key) { fail NoSpace {} }
    @split_for(place, entry)
  } else if not @insert_in_place(place, entry) {
    @refill_for(place, entry)
  }

  @ledger.mark(:leaf(place.reach.id))
}

// Adds an entry to its leaf as that stands. Returns false if the leaf isn't ready for it.
inline fn Tree.insert_in_place(edit self, place: Place, entry: leaf.Entry) -> Bool {
  proved require @is_sound() and @has_vacancy(place, entry.key)
  proved require @leaves.page(place.reach.id).has_room(entry.name, @block_size())
  claim @is_sound() and @block_count() == (old self).block_count()
  claim if (old self).do_blocks_fit() and leaf.fits_twice(entry.name, @block_size()) {
    @do_blocks_fit()
  }

  claim if result {
    @adds(old self, entry.stored())
  } else {
    @has_vacancy(place, entry.key) and every each: Stored { @has(each) == (old self).has(each) }
  }

  is_ready = @leaves.make_ready(place.reach.id, entry.name)
  if is_ready {
    was_empty = @leaves.read(place.reach.id).is_empty()
    @leaves.insert(place.reach, place.at, entry)
    if was_empty { @occupied.update(@leaves, place.reach.id) }
  }

  proof editing_is_sound(self, old self, place.reach, entry.key)
  is_ready
}

// Adds an entry to a leaf that has room for it but isn't ready, by writing the leaf afresh.
fn Tree.refill_for(edit self, place: Place, entry: leaf.Entry) {
  proved require @is_sound() and @has_vacancy(place, entry.key)
  proved require @leaves.page(place.reach.id).has_room(entry.name, @block_size())
  claim @is_sound() and @adds(old self, entry.stored())
  claim @block_count() == (old self).block_count()
  claim if (old self).do_blocks_fit() and leaf.fits_twice(entry.name, @block_size()) {
    @do_blocks_fit()
  }

  scales = @leaves.refill(place.reach, place.at, entry)
  @occupied.update(@leaves, place.reach.id)
  proof chain.editing_keeps_chain(@leaves, old @leaves, @shape().areas, place.reach.id, scales)
  proof occupancy.editing_keeps_occupants(
    @occupied,
    old @occupied,
    @leaves,
    old @leaves,
    @shape().areas,
    Reach { ..place.reach, scales },
  )
  proof shapes.refilling_is_sound(@shape(), place.reach, entry.key, scales)
  @plan.shape = proof_only(@shape().refilled(place.reach.id, entry.key, scales))
  @set_scales(entry.key, scales)
}

// Records that the leaf which a key belongs in has been written afresh.
fn Tree.set_scales(edit self, key: EntryKey, scales: Scales) {
  spec sibling = (old self).shape().news.sibling
  proved require @has_news(News { key, scales, sibling })
  claim @has_news(News { key, sibling }) and @indexes.size == old @indexes.size
  claim if (old self).do_indexes_fit() { @do_indexes_fit() }
  claim every level: Int { @is_full_at(key, level) == (old self).is_full_at(key, level) }

  if @height == 0 {
    @root.scales = scales
    @plan.shape = proof_only(@shape().with_root_scales(scales))
    return
  }

  id = @block_for_key(key, 1).id
  proof shapes.descending(@shape(), id, @indexes[id], key, 1)
  slot = @indexes[id].slot_for_key(key)
  @indexes[id].set_scales(slot, scales)
  proof shapes.scaling_is_sound(@shape(), id, slot, scales)
  @plan.shape = proof_only(@shape().with_scales(id, slot, scales))
}

pub fn Tree.set_inode(edit self, place: Place, inode: u64) {
  spec changed = (old self).entry_at(place)
  proved require @is_sound() and @has_entry_at(place)
  claim @is_sound() and @block_count() == (old self).block_count()
  claim if (old self).do_blocks_fit() { @do_blocks_fit() }
  claim every entry: Stored {
    @has(entry)
      == (((old self).has(entry) and entry != changed) or entry == Stored { ..changed, inode })
  }

  // The other entries stay at their places.
  claim every other: Place {
    if (old self).has_entry_at(other) and (old self).entry_at(other) != changed {
      @has_entry_at(other) and @entry_at(other) == (old self).entry_at(other)
    }
  }

  @leaves.set_inode(place.reach, place.at, inode)
  prove @leaves.page(place.reach.id).has(Stored { ..changed, inode })
  proof editing_is_sound(self, old self, place.reach, changed.key)
  @ledger.mark(:leaf(place.reach.id))
}

pub inline fn Tree.remove(edit self, place: Place) {
  spec removed = (old self).entry_at(place)
  proved require @is_sound() and @has_entry_at(place)
  claim @is_sound() and @block_count() == (old self).block_count()
  claim if (old self).do_blocks_fit() { @do_blocks_fit() }
  claim every entry: Stored { @has(entry) == ((old self).has(entry) and entry != removed) }

  // It frees just that entry's room, and every block keeps its range.
  claim @shape() == (old self).shape() and @leaves.differs_only_in(old @leaves, place.reach.id)
  claim @leaves.page(place.reach.id).drops((old @leaves).page(place.reach.id), removed)

  @leaves.remove(place.reach, place.at)
  if @leaves.read(place.reach.id).is_empty() { @occupied.update(@leaves, place.reach.id) }
  proof editing_is_sound(self, old self, place.reach, removed.key)
  @ledger.mark(:leaf(place.reach.id))
}

// Removes the entry at a place, and then adds a name as `insert` would, as a single change that's
// made whole or not at all. `vacancy` is from a search for that name while the entry was there.
pub inline fn Tree.exchange(
  edit self,
  leaving: Place,
  vacancy: Vacancy,
  hash: u32,
  name: [u8],
  inode: u64,
) fails NoSpace {
  spec gone = (old self).entry_at(leaving)
  proved require @is_sound() and @has_entry_at(leaving) and @is_vacancy(vacancy, hash)
  claim @is_sound()
  claim if (old self).do_blocks_fit() and leaf.fits_twice(name, @block_size()) { @do_blocks_fit() }
  claim if succeeds {
    any key: EntryKey {
      @has(Stored { key, name, inode })
        and hash_of(key) == hash
        and (old self).is_lowest_free_without(gone, key)
        and @block_count()
          == (old self).block_count() + (old self).blocks_needed_without(gone, key, name)
        and every entry: Stored {
          @has(entry)
            == (((old self).has(entry) and entry != gone) or entry == Stored { key, name, inode })
        }
    }
  }

  claim if fails {
    identical(self, old self) and @lacks_space_without(gone, hash, name)
  }

  claim @block_count() <= max(@max_blocks, (old self).block_count())

  // A removal can't be undone, since its key may not be the lowest free one, and its leaf is left
  // due for saving. So this makes sure of the insert first.
  Destination { reach, ordinal } = @destination(leaving, vacancy, hash) else fail NoSpace {}
  key = key_of(hash, ordinal)
  if not @will_have_room(leaving, reach, name) and not @can_split(key) {
    // This key is the one that lacks blocks.
    prove @blocks_needed_without(gone, key, name) == @split_size(key, 1)
    fail NoSpace {}
  }

  @remove(leaving)
  proof removing_frees_room(self, old self, leaving, reach, key, name)

  // The removal may have moved this leaf's slots.
  at = @leaves.read(reach.id).position_of_key(reach, key)
  prove @is_place_for(Place { reach, at }, key)

  // The key is free now, even if it was the old entry's, and each lower one is still taken.
  proof only_one_has_its_key(old self, gone)
  prove not @has_key(key) and every taken in 0..ordinal { @has_key(key_of(hash, 0) + taken) }

  // So the insert can't fail.
  prove @has_room(key, name) or @block_count() + @split_size(key, 1) <= @max_blocks
  @insert(Vacancy { place: Place { reach, at }, ordinal }, hash, name, inode)

  // This is the key that the claim speaks of.
  prove @has(Stored { key, name, inode }) and (old self).is_lowest_free_without(gone, key)
  prove @block_count()
    == (old self).block_count() + (old self).blocks_needed_without(gone, key, name)

  // And it's the only entry that's new.
  prove every entry: Stored {
    @has(entry)
      == (((old self).has(entry) and entry != gone) or entry == Stored { key, name, inode })
  }
}

// Finds a hash's lowest free key once an entry has gone, which may be that entry's own.
inline fn Tree.destination(self, leaving: Place, vacancy: Vacancy, hash: u32) -> Destination? {
  spec gone = @entry_at(leaving)
  proved require @is_sound() and @has_entry_at(leaving) and @is_vacancy(vacancy, hash)
  claim if result is some(found) {
    @is_lowest_free_without(gone, key_of(hash, found.ordinal))
      and @shape().is_leaf_for(found.reach, key_of(hash, found.ordinal))
  } else {
    every ordinal: Ordinal {
      key_of(hash, ordinal) != gone.key and @has_key(key_of(hash, ordinal))
    }
  }

  block = @leaves.read(leaving.reach.id)
  freed = block.key(block.slot(leaving.at))
  if hash_of(freed) == hash and ordinal_of(freed) < vacancy.ordinal {
    return Destination { reach: leaving.reach, ordinal: try Ordinal.of(ordinal_of(freed)) }
  }

  Destination { reach: vacancy.place.reach, ordinal: try Ordinal.of(vacancy.ordinal) }
}

// Whether a leaf will have room for a name once an entry has gone, from that leaf or another.
inline fn Tree.will_have_room(self, leaving: Place, reach: Reach, name: [u8]) -> Bool {
  proved require @is_sound() and @has_entry_at(leaving) and reach.id < @leaves.block_count()
  claim every key: EntryKey {
    if @shape().is_leaf_for(reach, key) {
      result == @has_room_without(@entry_at(leaving), key, name)
    }
  }

  proof leaf.page_counts_its_entries(@leaves.page(reach.id), @shape().areas[reach.id].homes())
  block = @leaves.read(reach.id)
  freed = if reach.id == leaving.reach.id { block.space_at(leaving.at) } else { 0 }
  block.has_room(name, freed)
}
