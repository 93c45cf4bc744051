// Goes down the tree to a name, a key or the start of a listing.

part of tree

// Where an entry is, until the tree next changes.
pub data Place { reach: Reach, at: Position }

pub data Found { place: Place, inode: u64 }

// The lowest ordinal that no name with this hash has, and the place where its key belongs.
pub data Vacancy { place: Place, ordinal: u64 }

pub type Outcome = found(Found) | absent(Vacancy)

pub data Lookup { inode: u64?, reads: Int }

// `ordinal` is the name's own, or the lowest free one if the name isn't there.
data Scan { lookup: Lookup, ordinal: u64 }

// Reads its way down to the leaf that a hash's first key belongs in.
inline fn Tree.leaf_for_hash(self, hash: u32) -> Reach {
  proved require @is_sound()
  claim @shape().is_leaf_for(result, key_of(hash, 0))

  if @height == 0 { return @root }
  @child_for_hash(@parent_for_hash(hash), hash)
}

// Returns the index block that's just above that leaf.
inline fn Tree.parent_for_hash(self, hash: u32) -> BlockId {
  proved require @is_sound() and @height >= 1
  claim @shape().is_branch_for(result, key_of(hash, 0), 1)

  if @height == 1 { return @root.id }
  if @height == 2 and @guided_child(hash) is some(id) { return id }
  @descend_to_parent(hash)
}

fn Tree.descend_to_parent(self, hash: u32) -> BlockId {
  proved require @is_sound() and @height >= 2
  claim @shape().is_branch_for(result, key_of(hash, 0), 1)

  proof shapes.root_covers_every_key(@shape(), key_of(hash, 0))
  var id = @guided_child(hash) else @child_for_hash(@root.id, hash).id
  for depth in 2..@height {
    invariant @shape().is_branch_for(id, key_of(hash, 0), @height + 1 - depth)

    id = @child_for_hash(id, hash).id
  }

  id
}

inline fn Tree.guided_child(self, hash: u32) -> BlockId? {
  proved require @is_sound() and @height >= 2
  claim if result is some(id) { @shape().is_branch_for(id, key_of(hash, 0), @height - 1) }

  @root_guide.child_for(hash)
}

inline fn Tree.child_for_hash(self, parent: BlockId, hash: u32) -> Reach {
  spec level = @shape().branches[parent].level
  proved require @is_sound()
    and parent < @indexes.size
    and @shape().is_branch_for(parent, key_of(hash, 0), level)
  claim @shape().is_block_for(result, key_of(hash, 0), level - 1)

  proof shapes.descending(@shape(), parent, @indexes[parent], key_of(hash, 0), level)
  @indexes[parent].reach_for_hash(hash)
}

// Reads its way down to the block that a key belongs in or under, this many levels above the
// leaves.
fn Tree.block_for_key(self, key: EntryKey, level: Size = 0) -> Reach {
  proved require @follows_shape() and @shape().is_settled_to(level) and level <= @height
  claim @shape().is_block_for(result, key, level)

  var reach = @root
  for depth in 0..@height - level {
    // Each block on the way down covers the key.
    invariant @shape().is_block_for(reach, key, @height - depth)

    block = @indexes[reach.id]
    proof shapes.descending(@shape(), reach.id, block, key, @height - depth)
    reach = block.reach_at(block.slot_for_key(key))
  }

  reach
}

inline fn Tree.place_of(self, key: EntryKey) -> Place {
  proved require @is_sound()
  claim @is_place_for(result, key)

  reach = @block_for_key(key)
  Place { reach, at: @leaves.read(reach.id).position_of_key(reach, key) }
}

// Looks for a name that has this hash, and counts the blocks that it reads.
pub inline fn Tree.look_up(self, hash: u32, name: [u8]) -> Lookup {
  proved require @is_sound()
  claim @is_answer(result.inode, hash, name)

  outcome = @probe(hash, name, will_insert: false) else return @scan(hash, name).lookup
  Lookup { inode: if outcome is :found(found) { found.inode } else { none }, reads: @height + 1 }
}

// Looks for a name, and for the place to edit. `will_insert` only changes what's prefetched.
pub inline fn Tree.search(self, hash: u32, name: [u8], will_insert: Bool = false) -> Outcome {
  proved require @is_sound()

  // Whatever the hashes are, it finds the name if it's there, and never another's entry.
  claim @is_outcome(result, hash, name)

  @probe(hash, name, will_insert) else @search_all_ordinals(hash, name)
}

// Looks at just the first entry with a hash. Returns none if that doesn't settle it.
inline fn Tree.probe(self, hash: u32, name: [u8], will_insert: Bool) -> Outcome? {
  proved require @is_sound()
  claim if result is some(outcome) { @is_outcome(outcome, hash, name) }

  reach = @leaf_for_hash(hash)
  block = @leaves.read(reach.id)
  if will_insert { block.prefetch_new_record(name) } else { block.prefetch_entry(reach, hash) }
  (at, slot) = block.probe(reach, hash)
  place = Place { reach, at }

  // Below the leaf's highest hash, neither the limit nor an empty slot can pass for a match.
  if hash < reach.high {
    if slots.hash(slot) != hash {
      proof leaf.hash_ends_at(block.page(), homes_of(reach), hash, at, at)
      proof chain.rest_lies_ahead(@leaves, @shape().areas, reach.id, at, key_of(hash, 0))

      return Outcome.absent(Vacancy { place, ordinal: 0 })
    }

    if block.inode_if_named(slot, name) is some(inode) {
      return Outcome.found(Found { place, inode })
    }
  }

  none
}

// A scan may end under another parent, so this goes down again to find the place.
fn Tree.search_all_ordinals(self, hash: u32, name: [u8]) -> Outcome {
  proved require @is_sound()
  claim @is_outcome(result, hash, name)

  Scan { lookup, ordinal } = @scan(hash, name)
  key = key_of(hash, 0) + ordinal
  place = @place_of(key)
  inode = lookup.inode else return :absent(Vacancy { place, ordinal })
  :found(Found { place, inode })
}

// Compares a name with each entry that has its hash, however many leaves those are spread over.
fn Tree.scan(self, hash: u32, name: [u8]) -> Scan {
  proved require @is_sound()
  claim if result.lookup.inode is some(inode) {
    result.ordinal < ordinal_span
      and @has(Stored { key: key_of(hash, 0) + result.ordinal, name, inode })
  } else {
    @is_ruled_out_below(no_limit, hash, name, result.ordinal)
  }

  spec areas = @shape().areas
  first_key = key_of(hash, 0)
  first_leaf = @leaf_for_hash(hash)
  var id = first_leaf.id, start = @leaves.read(id).position_of_hash(first_leaf, hash)
  var reads = @height + 1, ordinal: u64 = 0
  spec var bound: Int = first_key
  loop {
    decreases no_limit - areas[id].span.limit

    // It has passed just the entries whose keys are below `bound`.
    invariant @leaves.divides_at(areas, id, start, bound)
    invariant @leaves.page(id).is_place_for(areas[id].homes(), start, first_key)
      and first_key <= bound
    invariant @is_ruled_out_below(bound, hash, name, ordinal)

    block = @leaves.read(id)
    var at = start
    while at < block.slot_count() {
      invariant start <= at and first_key <= bound and @leaves.divides_at(areas, id, at, bound)

      slot = block.slot(at)
      if slot == empty or slots.hash(slot) != hash { break }
      proof chain.passing_an_entry(@leaves, areas, id, at, bound)
      key = block.key(slot)
      if block.inode_if_named(slot, name) is some(inode) {
        return Scan { lookup: Lookup { inode, reads }, ordinal: key - first_key }
      }

      if key == first_key + ordinal { ordinal += 1 }
      spec bound = key + 1
      at += 1
    }

    proof leaf.hash_ends_at(block.page(), areas[id].homes(), hash, start, at)
    if block.is_last() or hash_of(block.limit()) != hash {
      proof chain.rest_lies_ahead(@leaves, areas, id, at, bound)
      prove block.is_last() or hash_of(block.limit()) > hash
      prove every i in at..block.page().table.size {
        block.page().table[i] == empty or slots.hash(block.page().table[i]) > hash
      }

      prove every entry: Stored {
        if @has(entry) and hash_of(entry.key) == hash { entry.key < bound }
      }

      return Scan { lookup: Lookup { inode: none, reads }, ordinal }
    }

    prove every i in at..block.page().table.size { block.page().table[i] == empty }
    proof chain.passing_a_leaf(@leaves, areas, id, at, bound)
    prove areas[block.next()].span.lowest == block.limit()
    (id, start) = (block.next(), 0)
    reads += 1
  }
}

// Returns a cursor at the first entry whose key is at least `key`.
pub fn Tree.seek(self, key: EntryKey) -> Cursor {
  proved require @is_sound()
  claim every entry: Stored { result.has(entry) == (@has(entry) and entry.key >= key) }

  Place { reach, at } = @place_of(key)
  spec progress = Progress { areas: @shape().areas, id: reach.id, at, key: Int(key) }
  Cursor(@leaves, @occupied, @leaves.read(reach.id), at, proof_only(progress))
}
