// Takes one entry out and puts another in, as a single change that's made whole or not at all.

part of tree

// The leaf and the ordinal that a new name is going to have.
data Destination { reach: Reach, ordinal: Ordinal }

// Removes the entry at a place, and then adds a name as `insert` would. `vacancy` is from a search
// for that name while the entry was still there. A failure changes nothing.
pub inline fn Tree.exchange(
  edit self,
  leaving: Place,
  vacancy: Vacancy,
  hash: u32,
  name: [u8],
  inode: u64,
) fails NoSpace {
  spec gone = (old self).entry_at(leaving)
  proved require @is_sound() and @has_entry_at(leaving) and @is_vacancy(vacancy, hash)
  claim @is_sound()
  claim if (old self).do_blocks_fit() and leaf.fits_twice(name, @block_size()) { @do_blocks_fit() }
  claim if succeeds {
    any key: EntryKey {
      @has(Stored { key, name, inode })
        and hash_of(key) == hash
        and (old self).is_lowest_free_without(gone, key)
        and @block_count()
          == (old self).block_count() + (old self).blocks_needed_without(gone, key, name)
        and every entry: Stored {
          @has(entry)
            == (((old self).has(entry) and entry != gone) or entry == Stored { key, name, inode })
        }
    }
  }

  claim if fails {
    identical(self, old self) and @lacks_space_without(gone, hash, name)
  }

  claim @block_count() <= max(@max_blocks, (old self).block_count())

  // A removal can't be undone, since its key may not be the lowest free one, and its leaf is left
  // due for saving. So this makes sure of the insert first.
  Destination { reach, ordinal } = @destination(leaving, vacancy, hash) else fail NoSpace {}
  key = key_of(hash, ordinal)
  if not @will_have_room(leaving, reach, name)
      and @blocks_to_split(key) > @max_blocks - @block_count() {
    // This key is the one that lacks blocks.
    prove @blocks_needed_without(gone, key, name) == @split_size(key, 1)
    fail NoSpace {}
  }

  @remove(leaving)
  proof removing_frees_room(self, old self, leaving, reach, key, name)

  // The removal may have moved this leaf's slots.
  at = @leaves.read(reach.id).position_of_key(reach, key)
  prove @is_place_for(Place { reach, at }, key)

  // The key is free now, even if it was the old entry's, and each lower one is still taken.
  prove every entry: Stored {
    if (old self).has(entry) and entry.key == gone.key { entry == gone }
  }

  prove not @has_key(key) and every taken in 0..ordinal { @has_key(key_of(hash, 0) + taken) }

  // So the insert can't fail.
  prove @has_room(key, name) or @block_count() + @split_size(key, 1) <= @max_blocks
  @insert(Vacancy { place: Place { reach, at }, ordinal }, hash, name, inode)

  // This is the key that the claim speaks of.
  prove @has(Stored { key, name, inode }) and (old self).is_lowest_free_without(gone, key)
  prove @block_count()
    == (old self).block_count() + (old self).blocks_needed_without(gone, key, name)

  // And it's the only entry that's new.
  prove every entry: Stored {
    @has(entry)
      == (((old self).has(entry) and entry != gone) or entry == Stored { key, name, inode })
  }
}

// Finds a hash's lowest free key once an entry has gone, which may be that entry's own.
inline fn Tree.destination(self, leaving: Place, vacancy: Vacancy, hash: u32) -> Destination? {
  spec gone = @entry_at(leaving)
  proved require @is_sound() and @has_entry_at(leaving) and @is_vacancy(vacancy, hash)
  claim if result is some(found) {
    @is_lowest_free_without(gone, key_of(hash, found.ordinal))
      and @shape().is_leaf_for(found.reach, key_of(hash, found.ordinal))
  } else {
    every ordinal: Ordinal {
      key_of(hash, ordinal) != gone.key and @has_key(key_of(hash, ordinal))
    }
  }

  block = @leaves.read(leaving.reach.id)
  freed = block.key(block.slot(leaving.at))
  if hash_of(freed) == hash and ordinal_of(freed) < vacancy.ordinal {
    return Destination { reach: leaving.reach, ordinal: try Ordinal.of(ordinal_of(freed)) }
  }

  Destination { reach: vacancy.place.reach, ordinal: try Ordinal.of(vacancy.ordinal) }
}

// Whether a leaf will have room for a name once an entry has gone, from that leaf or another.
inline fn Tree.will_have_room(self, leaving: Place, reach: Reach, name: [u8]) -> Bool {
  proved require @is_sound() and @has_entry_at(leaving) and reach.id < @leaves.block_count()
  claim every key: EntryKey {
    if @shape().is_leaf_for(reach, key) {
      result == @has_room_without(@entry_at(leaving), key, name)
    }
  }

  proof leaf.page_counts_its_entries(@leaves.page(reach.id), @shape().areas[reach.id].homes())
  block = @leaves.read(reach.id)
  if reach.id == leaving.reach.id {
    block.has_room_without(leaving.at, name)
  } else {
    block.has_room(name)
  }
}

// What was worked out before a removal is what an insert finds after it.
proof fn removing_frees_room(
  after: Tree,
  before: Tree,
  leaving: Place,
  reach: Reach,
  key: EntryKey,
  name: [u8],
) {
  spec gone = before.entry_at(leaving)
  spec id = leaving.reach.id

  require before.is_sound(), before.has_entry_at(leaving), before.shape().is_leaf_for(reach, key)
  require after.is_sound(),
    after.shape() == before.shape(),
    after.block_size() == before.block_size()
  require after.leaves.differs_only_in(before.leaves, id)
  require after.leaves.page(id).drops(before.leaves.page(id), gone)

  claim after.blocks_needed(key, name) == before.blocks_needed_without(gone, key, name)

  homes = before.shape().areas[reach.id].homes()
  leaf.page_counts_its_entries(before.leaves.page(reach.id), homes)
  leaf.page_counts_its_entries(after.leaves.page(reach.id), homes)
  same_split_size(after, before, key, 1)
}
