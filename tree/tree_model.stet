// What a tree holds, and what has to be true of it. Only claims use this.

part of tree

pub spec fn Tree.has(self, entry: Stored) -> Bool { @leaves.has(entry) }

pub spec fn Tree.has_key(self, key: Int) -> Bool {
  any entry: Stored { @has(entry) and entry.key == key }
}

pub spec fn Tree.block_size(self) -> Int { @leaves.block_size }

// Every change to a tree keeps this true.
pub spec fn Tree.is_sound(self) -> Bool {
  @follows_shape() and @shape().is_settled() and @has_right_guide()
}

// Whether each name is under its own hash, and is there only once.
pub spec fn Tree.has_sound_names(self, hash: NameHash) -> Bool {
  (every entry: Stored {
    if @has(entry) { has_hash(entry.name, hash_of(entry.key), hash) }
  })
    and every a: Stored {
      every b: Stored {
        if @has(a) and @has(b) and a.name == b.name { a == b }
      }
    }
}

spec fn Tree.shape(self) -> Shape { @plan.shape }

// This also holds partway through an insert.
spec fn Tree.follows_shape(self) -> Bool {
  @shape().is_sound()
    and @height == @shape().height
    and @root == @shape().root_reach()
    and @leaves.is_chain(@shape().areas)
    and @occupied.is_for(@leaves)
    and @indexes.size == @shape().branches.size
    and every id in 0..@indexes.size { @shape().branches[id].is_held_by(@indexes[id]) }
}

// Whether this news is all that keeps it from being sound. A root that has split needs no guide.
spec fn Tree.has_news(self, news: News) -> Bool {
  @follows_shape() and @shape().news == news and (news.level == @height or @has_right_guide())
}

spec fn Tree.has_right_guide(self) -> Bool {
  @height < 2 or (@root.id < @indexes.size and @root_guide.is_for(@indexes[@root.id]))
}

pub spec fn Tree.entry_at(self, place: Place) -> Stored {
  page = @leaves.page(place.reach.id)
  page.entry(page.table.get(place.at) else empty)
}

pub spec fn Tree.has_entry_at(self, place: Place) -> Bool {
  @leaves.page(place.reach.id).is_live(place.at)
    and @shape().is_leaf_for(place.reach, @entry_at(place).key)
    and @has(@entry_at(place))
}

// Whether this is where a key's entry is, or else where it would go.
spec fn Tree.is_place_for(self, place: Place, key: EntryKey) -> Bool {
  @shape().is_leaf_for(place.reach, key)
    and @leaves.page(place.reach.id).is_place_for(homes_of(place.reach), place.at, key)
}

// Whether the vacancy has a hash's lowest free ordinal, and the place for that key.
pub spec fn Tree.is_vacancy(self, vacancy: Vacancy, hash: u32) -> Bool {
  (every taken in 0..vacancy.ordinal { @has_key(key_of(hash, 0) + taken) })
    and if Ordinal.of(vacancy.ordinal) is some(ordinal) {
      not @has_key(key_of(hash, ordinal)) and @is_place_for(vacancy.place, key_of(hash, ordinal))
    }
}

// Whether this is the inode of the entry with this hash and name, or is none if there's none.
pub spec fn Tree.is_answer(self, inode: u64?, hash: u32, name: [u8]) -> Bool {
  (inode is not none) == any entry: Stored {
    @has(entry)
      and hash_of(entry.key) == hash
      and entry.name == name
      and (inode is none or inode == entry.inode)
  }
}

// Whether a search found the entry with this hash and name, or rightly found that there's none.
pub spec fn Tree.is_outcome(self, outcome: Outcome, hash: u32, name: [u8]) -> Bool {
  match outcome {
    :found(found) => {
      entry = @entry_at(found.place)
      @has_entry_at(found.place)
        and hash_of(entry.key) == hash
        and entry.name == name
        and entry.inode == found.inode
    }
    :absent(vacancy) => @is_vacancy(vacancy, hash) and every entry: Stored {
      if @has(entry) and hash_of(entry.key) == hash { entry.name != name }
    }
  }
}

// Whether no entry with this hash and a key below `bound` has the name or the ordinal, and every
// lower ordinal is taken.
spec fn Tree.is_ruled_out_below(self, bound: Int, hash: u32, name: [u8], ordinal: u64) -> Bool {
  (every taken in 0..ordinal { @has_key(key_of(hash, 0) + taken) }) and every entry: Stored {
    if @has(entry) and hash_of(entry.key) == hash and entry.key < bound {
      entry.name != name and entry.key != key_of(hash, 0) + ordinal
    }
  }
}

// Whether a key is new, and belongs at this place.
spec fn Tree.has_vacancy(self, place: Place, key: EntryKey) -> Bool {
  @shape().is_leaf_for(place.reach, key) and @leaves.has_vacancy(place.reach, place.at, key)
}

// Whether this has the entries of an earlier tree, and one more.
pub spec fn Tree.adds(self, before: Tree, added: Stored) -> Bool {
  every entry: Stored { @has(entry) == (before.has(entry) or entry == added) }
}

// An edit within one leaf leaves the tree sound, and the other leaves' entries alone.
proof fn editing_is_sound(after: Tree, before: Tree, reach: Reach, key: EntryKey) {
  spec now = after.leaves.page(reach.id)
  spec was = before.leaves.page(reach.id)

  require before.is_sound(), before.shape().is_leaf_for(reach, key)
  require identical(after, Tree { ..before, leaves: after.leaves, occupied: after.occupied }),
    after.leaves.is_edit_of(before.leaves, reach)
  require every entry: Stored {
    if now.has(entry) { was.has(entry) or entry.key == key }
  }

  require after.occupied.is_update_of(before.occupied, after.leaves, reach.id)
    or (identical(after.occupied, before.occupied) and now.has_entries() == was.has_entries())

  claim after.is_sound()
  claim every entry: Stored {
    after.has(entry) == (now.has(entry) or (before.has(entry) and not was.has(entry)))
  }

  areas = before.shape().areas
  chain.editing_keeps_chain(after.leaves, before.leaves, areas, reach.id, reach.scales)
  occupancy.editing_keeps_occupants(
    after.occupied, before.occupied, after.leaves, before.leaves, areas, reach,
  )
}

proof fn only_one_has_its_key(tree: Tree, one: Stored) {
  require tree.is_sound(), tree.has(one)
  claim every entry: Stored {
    if tree.has(entry) and entry.key == one.key { entry == one }
  }
}
