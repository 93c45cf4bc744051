// A directory's blocks, as a B+ tree of entry keys. The root starts as a leaf, so a small directory
// is just a list with no index. Leaves and index blocks each have their own ids.

part tree_model, tree_space, tree_exchange, tree_save, tree_load

import ../saved/label as labels { Label, digest_of }
import ../saved/layout { BlockNumber, SavedChild, SavedLeaf }
import ../saved/ledger as ledgers { Ledger }
import ../saved/reader { Subtree }
import ../saved/unreadable { Unreadable }
import ./cursor { Cursor, Progress }
import ./leaves as chain { Leaves }
import ./entry_key {
  EntryKey, Ordinal, hash_below, hash_of, key_of, no_limit, ordinal_of, ordinal_span,
}
import ./index { BlockId, Child, Index, Reach, Scales }
import ./leaf { Position, Stored, homes_of }
import ./occupied as occupancy { Occupied }
import ./root_guide { RootGuide }
import ./shape as shapes { Area, Branch, News, Shape, Span }
import ./sizes { BlockSize, max_children }
import ./slot as slots { empty }

// There's always a root block, and block numbers have 32 bits.
pub const most_blocks = 1 << 32
pub type BlockLimit = Int where 1 <= it <= most_blocks

pub type Tree {
  root: Reach,
  height: Size,  // How many index blocks are above each leaf.
  indexes: List<Index>,
  root_guide: RootGuide,  // This is used from a height of 2.
  leaves: Leaves,
  occupied: Occupied,
  pub readonly max_blocks: BlockLimit,
  ledger: Ledger,
  plan: Plan,
}

// The shape that proofs follow the tree by. It takes no memory, so `==` has nothing to compare.
type Plan { shape: ProofOnly<Shape> }

pub Plan is Equal {
  fn equals(self, _other: Plan) -> Bool { true }
}

// Where an entry is, until the tree next changes.
pub data Place { reach: Reach, at: Position }

pub data Found { place: Place, inode: u64 }

// The lowest ordinal that no name with this hash has, and the place where its key belongs.
pub data Vacancy { place: Place, ordinal: u64 }

pub type Outcome = found(Found) | absent(Vacancy)

pub data Lookup { inode: u64?, reads: Int }

// `ordinal` is the name's own, or the lowest free one if the name isn't there.
data Scan { lookup: Lookup, ordinal: u64 }

pub data NoSpace {}

pub fn Tree.new(block_size: BlockSize, max_blocks: BlockLimit) -> Tree {
  claim result.is_sound() and every entry: Stored { not result.has(entry) }
  claim result.block_size() == block_size and result.max_blocks == max_blocks
  claim result.block_count() == 1 and result.do_blocks_fit()

  (leaves, scales) = Leaves.with_first_leaf(block_size)
  root = Reach { id: 0, low: 0, high: u32.max_value(), scales }
  plan = Plan { shape: proof_only(Shape.of_one_leaf(scales)) }
  Tree {
    root,
    height: 0,
    indexes: [],
    root_guide: RootGuide.unused(),
    leaves,
    occupied: Occupied(),
    max_blocks,
    ledger: Ledger(),
    plan,
  }
}

pub fn Tree.block_count(self) -> Size { @indexes.size + @leaves.block_count() }

pub fn Tree.max_name_size(self) -> Size { sizes.max_name_size(@leaves.block_size) }

// Reads its way down to the leaf that a hash's first key belongs in.
inline fn Tree.leaf_for_hash(self, hash: u32) -> Reach {
  proved require @is_sound()
  claim @shape().is_leaf_for(result, key_of(hash, 0))

  if @height == 0 { return @root }
  @child_for_hash(@parent_for_hash(hash), hash)
}

// Returns the index block that's just above that leaf.
inline fn Tree.parent_for_hash(self, hash: u32) -> BlockId {
  proved require @is_sound() and @height >= 1
  claim @shape().is_branch_for(result, key_of(hash, 0), 1)

  if @height == 1 { return @root.id }
  if @height == 2 and @guided_child(hash) is some(id) { return id }
  @descend_to_parent(hash)
}

fn Tree.descend_to_parent(self, hash: u32) -> BlockId {
  proved require @is_sound() and @height >= 2
  claim @shape().is_branch_for(result, key_of(hash, 0), 1)

  proof shapes.root_covers_every_key(@shape(), key_of(hash, 0))
  var id = @guided_child(hash) else @child_for_hash(@root.id, hash).id
  for depth in 2..@height {
    invariant @shape().is_branch_for(id, key_of(hash, 0), @height + 1 - depth)

    id = @child_for_hash(id, hash).id
  }

  id
}

inline fn Tree.guided_child(self, hash: u32) -> BlockId? {
  proved require @is_sound() and @height >= 2
  claim if result is some(id) { @shape().is_branch_for(id, key_of(hash, 0), @height - 1) }

  @root_guide.child_for(hash)
}

inline fn Tree.child_for_hash(self, parent: BlockId, hash: u32) -> Reach {
  spec level = @shape().branches[parent].level
  proved require @is_sound()
    and parent < @indexes.size
    and @shape().is_branch_for(parent, key_of(hash, 0), level)
  claim @shape().is_block_for(result, key_of(hash, 0), level - 1)

  proof shapes.descending(@shape(), parent, @indexes[parent], key_of(hash, 0), level)
  @indexes[parent].reach_for_hash(hash)
}

// Reads its way down to the block that a key belongs in or under, this many levels above the
// leaves.
fn Tree.block_for_key(self, key: EntryKey, level: Size = 0) -> Reach {
  proved require @follows_shape() and @shape().is_settled_to(level) and level <= @height
  claim @shape().is_block_for(result, key, level)

  var reach = @root
  for depth in 0..@height - level {
    // Each block on the way down covers the key.
    invariant @shape().is_block_for(reach, key, @height - depth)

    block = @indexes[reach.id]
    proof shapes.descending(@shape(), reach.id, block, key, @height - depth)
    reach = block.reach_at(block.slot_for_key(key))
  }

  reach
}

inline fn Tree.place_of(self, key: EntryKey) -> Place {
  proved require @is_sound()
  claim @is_place_for(result, key)

  reach = @block_for_key(key)
  Place { reach, at: @leaves.read(reach.id).position_of_key(reach, key) }
}

// Looks for a name that has this hash, and counts the blocks that it reads.
pub inline fn Tree.look_up(self, hash: u32, name: [u8]) -> Lookup {
  proved require @is_sound()
  claim @is_answer(result.inode, hash, name)

  outcome = @probe(hash, name, will_insert: false) else return @scan(hash, name).lookup
  Lookup { inode: if outcome is :found(found) { found.inode } else { none }, reads: @height + 1 }
}

// Looks for a name, and for the place to edit. `will_insert` only changes what's prefetched.
pub inline fn Tree.search(self, hash: u32, name: [u8], will_insert: Bool = false) -> Outcome {
  proved require @is_sound()

  // Whatever the hashes are, it finds the name if it's there, and never another's entry.
  claim @is_outcome(result, hash, name)

  @probe(hash, name, will_insert) else @search_all_ordinals(hash, name)
}

// Looks at just the first entry with a hash. Returns none if that doesn't settle it.
inline fn Tree.probe(self, hash: u32, name: [u8], will_insert: Bool) -> Outcome? {
  proved require @is_sound()
  claim if result is some(outcome) { @is_outcome(outcome, hash, name) }

  reach = @leaf_for_hash(hash)
  block = @leaves.read(reach.id)
  if will_insert { block.prefetch_new_record(name) } else { block.prefetch_entry(reach, hash) }
  (at, slot) = block.probe(reach, hash)
  place = Place { reach, at }

  // Below the leaf's highest hash, neither the limit nor an empty slot can pass for a match.
  if hash < reach.high {
    if slots.hash(slot) != hash {
      proof leaf.hash_ends_at(block.page(), homes_of(reach), hash, at, at)
      proof chain.rest_lies_ahead(@leaves, @shape().areas, reach.id, at, key_of(hash, 0))

      return Outcome.absent(Vacancy { place, ordinal: 0 })
    }

    if block.inode_if_named(slot, name) is some(inode) {
      return Outcome.found(Found { place, inode })
    }
  }

  none
}

// A scan may end under another parent, so this goes down again to find the place.
fn Tree.search_all_ordinals(self, hash: u32, name: [u8]) -> Outcome {
  proved require @is_sound()
  claim @is_outcome(result, hash, name)

  Scan { lookup, ordinal } = @scan(hash, name)
  key = key_of(hash, 0) + ordinal
  place = @place_of(key)
  inode = lookup.inode else return :absent(Vacancy { place, ordinal })
  :found(Found { place, inode })
}

// Compares a name with each entry that has its hash, however many leaves those are spread over.
fn Tree.scan(self, hash: u32, name: [u8]) -> Scan {
  proved require @is_sound()
  claim if result.lookup.inode is some(inode) {
    result.ordinal < ordinal_span
      and @has(Stored { key: key_of(hash, 0) + result.ordinal, name, inode })
  } else {
    @is_ruled_out_below(no_limit, hash, name, result.ordinal)
  }

  spec areas = @shape().areas
  first_key = key_of(hash, 0)
  first_leaf = @leaf_for_hash(hash)
  var id = first_leaf.id, start = @leaves.read(id).position_of_hash(first_leaf, hash)
  var reads = @height + 1, ordinal: u64 = 0
  spec var bound: Int = first_key
  loop {
    decreases no_limit - areas[id].span.limit

    // It has passed just the entries whose keys are below `bound`.
    invariant @leaves.divides_at(areas, id, start, bound)
    invariant @leaves.page(id).is_place_for(areas[id].homes(), start, first_key)
      and first_key <= bound
    invariant @is_ruled_out_below(bound, hash, name, ordinal)

    block = @leaves.read(id)
    var at = start
    while at < block.slot_count() {
      invariant start <= at and first_key <= bound and @leaves.divides_at(areas, id, at, bound)

      slot = block.slot(at)
      if slot == empty or slots.hash(slot) != hash { break }
      proof chain.passing_an_entry(@leaves, areas, id, at, bound)
      key = block.key(slot)
      if block.inode_if_named(slot, name) is some(inode) {
        return Scan { lookup: Lookup { inode, reads }, ordinal: key - first_key }
      }

      if key == first_key + ordinal { ordinal += 1 }
      spec bound = key + 1
      at += 1
    }

    proof leaf.hash_ends_at(block.page(), areas[id].homes(), hash, start, at)
    if block.is_last() or hash_of(block.limit()) != hash {
      proof chain.rest_lies_ahead(@leaves, areas, id, at, bound)
      prove block.is_last() or hash_of(block.limit()) > hash
      prove every i in at..block.page().table.size {
        block.page().table[i] == empty or slots.hash(block.page().table[i]) > hash
      }

      prove every entry: Stored {
        if @has(entry) and hash_of(entry.key) == hash { entry.key < bound }
      }

      return Scan { lookup: Lookup { inode: none, reads }, ordinal }
    }

    prove every i in at..block.page().table.size { block.page().table[i] == empty }
    proof chain.passing_a_leaf(@leaves, areas, id, at, bound)
    prove areas[block.next()].span.lowest == block.limit()
    (id, start) = (block.next(), 0)
    reads += 1
  }
}

// Returns a cursor at the first entry whose key is at least `key`.
pub fn Tree.seek(self, key: EntryKey) -> Cursor {
  proved require @is_sound()
  claim every entry: Stored { result.has(entry) == (@has(entry) and entry.key >= key) }

  Place { reach, at } = @place_of(key)
  spec progress = Progress { areas: @shape().areas, id: reach.id, at, key: Int(key) }
  Cursor(@leaves, @occupied, @leaves.read(reach.id), at, proof_only(progress))
}

// Adds a name at the vacancy that a search for it has just returned. A failure changes nothing.
pub inline fn Tree.insert(edit self, vacancy: Vacancy, hash: u32, name: [u8], inode: u64)
    fails NoSpace {
  spec key = key_of(hash, Ordinal.of(vacancy.ordinal) else 0)
  spec had_room = (old self).has_room(key, name)
  proved require @is_sound() and @is_vacancy(vacancy, hash)
  claim @is_sound()
  claim if (old self).do_blocks_fit() and leaf.fits_twice(name, @block_size()) { @do_blocks_fit() }
  claim if succeeds { @adds(old self, Stored { key, name, inode }) }
  claim if fails { identical(self, old self) }
  claim if fails { @lacks_space(hash, name) }

  // With a key to take, it only fails for a split that it hasn't the blocks for.
  claim if fails and Ordinal.of(vacancy.ordinal) is not none {
    not had_room and (old self).block_count() + (old self).split_size(key, 1) > @max_blocks
  }

  // Nothing splits while the leaf has room, counting its gaps.
  claim if succeeds { (@block_count() == (old self).block_count()) == had_room }
  claim if succeeds {
    @block_count() == (old self).block_count() + (old self).blocks_needed(key, name)
  }

  claim @block_count() <= max(@max_blocks, (old self).block_count())

  ordinal = Ordinal.of(vacancy.ordinal) else fail NoSpace {}
  entry = leaf.Entry { key: key_of(hash, ordinal), name, inode }
  place = vacancy.place
  block = @leaves.read(place.reach.id)
  prove every slot in block.page().table { slot == empty or @has(block.page().entry(slot)) }
  prove had_room == block.has_room(name)
  if not block.has_room(name) {
    if @blocks_to_split(entry.key) > @max_blocks - @block_count() { fail NoSpace {} }
    @split_for(place, entry)
  } else if not @insert_in_place(place, entry) {
    @refill_for(place, entry)
  }

  @ledger.mark(:leaf(place.reach.id))
}

// Adds an entry to its leaf as that stands. Returns false if the leaf isn't ready for it.
inline fn Tree.insert_in_place(edit self, place: Place, entry: leaf.Entry) -> Bool {
  proved require @is_sound() and @has_vacancy(place, entry.key)
  proved require @leaves.page(place.reach.id).has_room(entry.name, @block_size())
  claim @is_sound() and @block_count() == (old self).block_count()
  claim if (old self).do_blocks_fit() and leaf.fits_twice(entry.name, @block_size()) {
    @do_blocks_fit()
  }

  claim if result {
    @adds(old self, entry.stored())
  } else {
    @has_vacancy(place, entry.key) and every each: Stored { @has(each) == (old self).has(each) }
  }

  is_ready = @leaves.make_ready(place.reach.id, entry.name)
  if is_ready {
    was_empty = @leaves.read(place.reach.id).is_empty()
    @leaves.insert(place.reach, place.at, entry)
    if was_empty { @occupied.update(@leaves, place.reach.id) }
  }

  proof editing_is_sound(self, old self, place.reach, entry.key)
  is_ready
}

// Adds an entry to a leaf that has room for it but isn't ready, by writing the leaf afresh.
fn Tree.refill_for(edit self, place: Place, entry: leaf.Entry) {
  proved require @is_sound() and @has_vacancy(place, entry.key)
  proved require @leaves.page(place.reach.id).has_room(entry.name, @block_size())
  claim @is_sound() and @adds(old self, entry.stored())
  claim @block_count() == (old self).block_count()
  claim if (old self).do_blocks_fit() and leaf.fits_twice(entry.name, @block_size()) {
    @do_blocks_fit()
  }

  scales = @leaves.refill(place.reach, place.at, entry)
  @occupied.update(@leaves, place.reach.id)
  proof chain.editing_keeps_chain(@leaves, old @leaves, @shape().areas, place.reach.id, scales)
  proof occupancy.editing_keeps_occupants(
    @occupied,
    old @occupied,
    @leaves,
    old @leaves,
    @shape().areas,
    Reach { ..place.reach, scales },
  )
  proof shapes.refilling_is_sound(@shape(), place.reach, entry.key, scales)
  @plan.shape = proof_only(@shape().refilled(place.reach.id, entry.key, scales))
  @set_scales(entry.key, scales)
}

// Records that the leaf which a key belongs in has been written afresh.
fn Tree.set_scales(edit self, key: EntryKey, scales: Scales) {
  spec sibling = (old self).shape().news.sibling
  proved require @has_news(News { key, scales, sibling })
  claim @has_news(News { key, sibling }) and @indexes.size == old @indexes.size
  claim if (old self).do_indexes_fit() { @do_indexes_fit() }
  claim every level: Int { @is_full_at(key, level) == (old self).is_full_at(key, level) }

  if @height == 0 {
    @root.scales = scales
    @plan.shape = proof_only(@shape().with_root_scales(scales))
    return
  }

  id = @block_for_key(key, 1).id
  proof shapes.descending(@shape(), id, @indexes[id], key, 1)
  slot = @indexes[id].slot_for_key(key)
  @indexes[id].set_scales(slot, scales)
  proof shapes.scaling_is_sound(@shape(), id, slot, scales)
  @plan.shape = proof_only(@shape().with_scales(id, slot, scales))
}

// Counts the blocks that `split_for` would add: one for each that splits, and two for the root.
fn Tree.blocks_to_split(self, key: EntryKey) -> Int {
  proved require @is_sound()
  claim result == @split_size(key, 1)

  for level in 1..@height + 1 {
    invariant @split_size(key, level) == @split_size(key, 1)

    parent = @block_for_key(key, level).id
    proof one_branch_decides(self, parent, key, level)
    if @indexes[parent].count() < max_children(@leaves.block_size) { return level }
  }

  @height + 2
}

// Splits the leaf that an entry belongs in, and then each full index block above that.
fn Tree.split_for(edit self, place: Place, entry: leaf.Entry) {
  proved require @is_sound() and @has_vacancy(place, entry.key)
  claim @is_sound() and @adds(old self, entry.stored())
  claim @block_count() == (old self).block_count() + (old self).split_size(entry.key, 1)
  claim if (old self).do_blocks_fit() and leaf.fits_twice(entry.name, @block_size()) {
    @do_blocks_fit()
  }

  (scales, upper) = @leaves.split(place.reach, place.at, entry)
  @occupied.update(@leaves, place.reach.id)
  spec midway = @occupied
  @occupied.update(@leaves, upper.id)
  proof chain.splitting_keeps_chain(
    @leaves,
    old @leaves,
    @shape().areas,
    place.reach,
    entry.stored(),
    scales,
    upper,
  )
  proof shapes.splitting_leaf_is_sound(@shape(), place.reach, entry.key, scales, upper)
  @plan.shape = proof_only(@shape().with_leaf_split(place.reach.id, entry.key, scales, upper))
  proof occupancy.splitting_keeps_occupants(
    @occupied,
    midway,
    old @occupied,
    @leaves,
    old @leaves,
    @shape().areas,
    place.reach.id,
    upper.id,
  )
  @set_scales(entry.key, scales)
  proof same_split_size(self, old self, entry.key, 1)
  @link_new_leaf(entry.key, upper)
}

// Gives a parent to the upper half of the leaf that this key belonged in.
fn Tree.link_new_leaf(edit self, key: EntryKey, upper: Child) {
  proved require @has_news(News { key, sibling: upper })
  claim @is_sound() and @indexes.size == old @indexes.size + (old self).split_size(key, 1) - 1
  claim if (old self).do_indexes_fit() { @do_indexes_fit() }

  var sibling = upper
  for level in 1..@height + 1 {
    // The tree is sound, but for one block at the level below that has no parent.
    invariant @has_news(News { level: level - 1, key, sibling })
    invariant @indexes.size == old @indexes.size + level - 1

    // Every level so far was full, so the count of new blocks is still to be settled.
    invariant (old self).split_size(key, level) == (old self).split_size(key, 1)
    invariant every above in level..@height + 1 {
      @is_full_at(key, above) == (old self).is_full_at(key, above)
    }

    id = @adopt(key, level, sibling)
    if @indexes[id].count() <= max_children(@leaves.block_size) { return }
    sibling = @split_index(id, proof_only(key), proof_only(level))
  }

  @add_root(sibling)
}

// Adds a child's new sibling to the index block that has this key and level, and returns its id.
fn Tree.adopt(edit self, key: EntryKey, level: Size, sibling: Child) -> BlockId {
  proved require @has_news(News { level: level - 1, key, sibling }) and 1 <= level <= @height
  claim @is_sound()
    and @shape().is_branch_for(result, key, level)
    and @indexes.size == old @indexes.size
  claim if (old self).do_indexes_fit() { @do_indexes_fit_but(result) }
  claim do_children_fit(@indexes[result].count(), @block_size())
    == not (old self).is_full_at(key, level)
  claim every above in level + 1..@height + 1 {
    @is_full_at(key, above) == (old self).is_full_at(key, above)
  }

  id = @block_for_key(key, level).id
  spec slot = @indexes[id].slot_of(key)
  proof {
    shapes.sibling_starts_within_link(@shape(), id, slot, sibling)
    shapes.adopting_is_sound(@shape(), id, slot, sibling)
    shapes.root_is_on_top(@shape())
    one_branch_decides(self, id, key, level)
  }

  @indexes[id].insert(sibling)
  @ledger.mark(:index(id))
  @plan.shape = proof_only(@shape().with_sibling(id, slot, sibling))
  if level == @height { @update_root_guide() }
  id
}

// Moves the upper half of an index block to a new one, which has no parent yet.
fn Tree.split_index(
  edit self,
  id: BlockId,
  key: ProofOnly<EntryKey>,
  level: ProofOnly<Size>,
) -> Child {
  proved require @is_sound()
    and @shape().is_branch_for(id, key, level)
    and @indexes[id].count() >= 2
  claim @has_news(News { level, key, sibling: result }) and @indexes.size == old @indexes.size + 1
  claim if (old self).do_indexes_fit_but(id) { @do_indexes_fit() }
  claim every above in level + 1..@height + 1 {
    @is_full_at(key, above) == (old self).is_full_at(key, above)
  }

  upper = @indexes[id].split()
  sibling = Child { lowest: upper.child_at(0).lowest, id: @add_index(upper) }
  proof shapes.splitting_branch_is_sound(@shape(), id, key, level, sibling)
  @plan.shape = proof_only(@shape().with_branch_split(id, key, sibling))
  sibling
}

// Puts a new root above the two halves of the old one.
fn Tree.add_root(edit self, sibling: Child) {
  proved require @follows_shape() and @shape().has_split_root(sibling)
  claim @is_sound() and @indexes.size == old @indexes.size + 1
  claim if (old self).do_indexes_fit() { @do_indexes_fit() }

  old_root = Child { lowest: 0, id: @root.id, scales: @root.scales }
  id = @add_index(Index([old_root, sibling], @root.high))
  @root = Reach { ..@root, id, scales: Scales {} }
  @height += 1
  proof shapes.growing_is_sound(@shape(), id, sibling)
  @plan.shape = proof_only(@shape().with_new_root(id, sibling))
  @update_root_guide()
}

fn Tree.update_root_guide(edit self) {
  proved require @follows_shape()
  claim @has_right_guide()

  if @height >= 2 { @root_guide = RootGuide(@indexes[@root.id]) }
}

fn Tree.add_index(edit self, take block: Index) -> BlockId {
  claim @indexes == old @indexes + [block] and result == old @indexes.size

  // Most trees only ever have a root.
  if @indexes.is_empty() { @indexes = [block] } else { @indexes.push(block) }

  u32(@indexes.size - 1)
}

pub fn Tree.set_inode(edit self, place: Place, inode: u64) {
  spec changed = (old self).entry_at(place)
  proved require @is_sound() and @has_entry_at(place)
  claim @is_sound() and @block_count() == (old self).block_count()
  claim if (old self).do_blocks_fit() { @do_blocks_fit() }
  claim every entry: Stored {
    @has(entry)
      == (((old self).has(entry) and entry != changed) or entry == Stored { ..changed, inode })
  }

  // The other entries stay at their places.
  claim every other: Place {
    if (old self).has_entry_at(other) and (old self).entry_at(other) != changed {
      @has_entry_at(other) and @entry_at(other) == (old self).entry_at(other)
    }
  }

  @leaves.set_inode(place.reach, place.at, inode)
  prove @leaves.page(place.reach.id).has(Stored { ..changed, inode })
  proof editing_is_sound(self, old self, place.reach, changed.key)
  @ledger.mark(:leaf(place.reach.id))
}

pub inline fn Tree.remove(edit self, place: Place) {
  spec removed = (old self).entry_at(place)
  proved require @is_sound() and @has_entry_at(place)
  claim @is_sound() and @block_count() == (old self).block_count()
  claim if (old self).do_blocks_fit() { @do_blocks_fit() }
  claim every entry: Stored { @has(entry) == ((old self).has(entry) and entry != removed) }

  // It frees just that entry's room, and every block keeps its range.
  claim @shape() == (old self).shape() and @leaves.differs_only_in(old @leaves, place.reach.id)
  claim @leaves.page(place.reach.id).drops((old @leaves).page(place.reach.id), removed)

  @leaves.remove(place.reach, place.at)
  if @leaves.read(place.reach.id).is_empty() { @occupied.update(@leaves, place.reach.id) }
  proof editing_is_sound(self, old self, place.reach, removed.key)
  @ledger.mark(:leaf(place.reach.id))
}
