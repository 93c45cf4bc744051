// A directory's blocks, as a B+ tree of entry keys. The root starts as a leaf, so a small directory
// is just a list with no index. Leaves and index blocks are numbered separately.

part tree_model

import ./cursor { Cursor }
import ./disk as disks { Disk }
import ./entry_key { EntryKey, Ordinal, hash_of, key_of }
import ./index { BlockNumber, Child, Index, Reach, Scales }
import ./leaf { BlockSize, Position, Stored, homes_of }
import ./root_guide { RootGuide }
import ./shape as shapes { Shape }
import ./slot as slots { empty }

// There's always a root block, and block numbers have 32 bits.
pub const most_blocks = 1 << 32
pub type BlockLimit = Int where 1 <= it <= most_blocks

pub type Tree {
  root: Reach,
  height: Size,  // How many index blocks are above each leaf.
  indexes: List<Index>,
  root_guide: RootGuide,  // This is used from a height of 2.
  disk: Disk,
  max_blocks: BlockLimit,
  plan: Plan,
}

// The shape that proofs follow the tree by. It takes no memory, so `==` has nothing to compare.
type Plan { shape: ProofOnly<Shape> }

pub Plan is Equal {
  fn equals(self, _other: Plan) -> Bool { true }
}

// Where an entry is, until the tree next changes.
pub data Place { reach: Reach, at: Position }

pub data Found { place: Place, inode: u64 }

// The lowest ordinal that no name with this hash has, and the place where its key belongs.
pub data Vacancy { place: Place, ordinal: u64 }

pub type Outcome = found(Found) | absent(Vacancy)
pub data Search { outcome: Outcome, reads: Int }

pub data NoSpace {}

pub fn Tree.new(block_size: BlockSize, max_blocks: BlockLimit) -> Tree {
  claim result.is_sound() and every entry: Stored { not result.has(entry) }

  (disk, scales) = Disk.with_first_leaf(block_size)
  root = Reach { number: 0, low: 0, high: u32.max_value(), scales }
  plan = Plan { shape: proof_only(Shape.of_one_leaf(scales)) }
  proof unfold Shape.of_one_leaf(scales).is_sound()
  Tree { root, height: 0, indexes: [], root_guide: RootGuide.unused(), disk, max_blocks, plan }
}

pub fn Tree.block_count(self) -> Size { @indexes.size + @disk.block_count() }

pub fn Tree.max_name_size(self) -> Size { leaf.max_name_size(@disk.block_size) }

// Reads its way down to the leaf that a hash's first key belongs in.
inline fn Tree.leaf_for_hash(self, hash: u32) -> Reach {
  proved require @is_sound()
  claim @shape().is_leaf_for(result, key_of(hash, 0))

  proof shapes.root_covers_every_key(@shape(), key_of(hash, 0))
  if @height == 0 { return @root }
  @child_for_hash(@parent_for_hash(hash), hash)
}

// Returns the index block that's just above that leaf.
inline fn Tree.parent_for_hash(self, hash: u32) -> BlockNumber {
  proved require @is_sound() and @height >= 1
  claim @shape().is_branch_for(result, key_of(hash, 0), 1)

  proof shapes.root_covers_every_key(@shape(), key_of(hash, 0))
  if @height == 1 { return @root.number }
  if @height == 2 and @guided_child(hash) is some(number) { return number }
  @descend_to_parent(hash)
}

fn Tree.descend_to_parent(self, hash: u32) -> BlockNumber {
  proved require @is_sound() and @height >= 2
  claim @shape().is_branch_for(result, key_of(hash, 0), 1)

  proof shapes.root_covers_every_key(@shape(), key_of(hash, 0))
  var number = @guided_child(hash) else @child_for_hash(@root.number, hash).number
  for depth in 2..@height {
    invariant @shape().is_branch_for(number, key_of(hash, 0), @height + 1 - depth)

    number = @child_for_hash(number, hash).number
  }

  number
}

inline fn Tree.guided_child(self, hash: u32) -> BlockNumber? {
  proved require @is_sound() and @height >= 2
  claim if result is some(number) { @shape().is_branch_for(number, key_of(hash, 0), @height - 1) }

  proof shapes.root_covers_every_key(@shape(), key_of(hash, 0))
  proof shapes.descending(@shape(), @root.number, @indexes[@root.number], key_of(hash, 0), @height)
  @root_guide.child_for(hash)
}

inline fn Tree.child_for_hash(self, parent: BlockNumber, hash: u32) -> Reach {
  spec level = @shape().branches[parent].level
  proved require @is_sound()
    and parent < @indexes.size
    and @shape().is_branch_for(parent, key_of(hash, 0), level)
  claim @shape().is_block_for(result, key_of(hash, 0), level - 1)

  proof shapes.descending(@shape(), parent, @indexes[parent], key_of(hash, 0), level)
  @indexes[parent].reach_for_hash(hash)
}

// Reads its way down to the block that a key belongs in or under, this many levels above the
// leaves.
fn Tree.block_for_key(self, key: EntryKey, level: Size = 0) -> Reach {
  proved require @follows_shape() and @shape().is_settled_to(level) and level <= @height
  claim @shape().is_block_for(result, key, level)

  proof shapes.root_covers_every_key(@shape(), key)
  var reach = @root
  for depth in 0..@height - level {
    invariant @shape().is_block_for(reach, key, @height - depth)

    block = @indexes[reach.number]
    proof shapes.descending(@shape(), reach.number, block, key, @height - depth)
    reach = block.reach_at(block.slot_for_key(key))
  }

  reach
}

inline fn Tree.place_of(self, key: EntryKey) -> Place {
  proved require @is_sound()
  claim @is_place_for(result, key)

  reach = @block_for_key(key)
  Place { reach, at: @disk.read(reach.number).position_of_key(reach, key) }
}

// Looks for a name that has this hash. `will_insert` only changes what's prefetched.
pub inline fn Tree.search(self, hash: u32, name: [u8], will_insert: Bool = false) -> Search {
  proved require @is_sound()
  claim @is_outcome(result.outcome, hash, name)

  reach = @leaf_for_hash(hash)
  block = @disk.read(reach.number)
  if will_insert { block.prefetch_new_record(name) } else { block.prefetch_entry(reach, hash) }
  (at, slot) = block.probe(reach, hash)
  place = Place { reach, at }
  prove @disk.divides_at(@shape().areas, reach.number, at, key_of(hash, 0))

  // Below the leaf's highest hash, neither the limit nor an empty slot can pass for a match.
  if hash < reach.high {
    if slots.hash(slot) != hash {
      proof leaf.hash_ends_at(block.page(), homes_of(reach), hash, at, at)
      proof disks.rest_lies_ahead(@disk, @shape().areas, reach.number, at, key_of(hash, 0))
      prove every entry: Stored {
        if @has(entry) { hash_of(entry.key) != hash }
      }

      return Search { outcome: :absent(Vacancy { place, ordinal: 0 }), reads: @height + 1 }
    }

    proof disks.passing_an_entry(@disk, @shape().areas, reach.number, at, key_of(hash, 0))
    if block.inode_if_named(slot, name) is some(inode) {
      return Search { outcome: :found(Found { place, inode }), reads: @height + 1 }
    }
  }

  @search_all_ordinals(hash, name)
}

// Compares a name with each entry that has its hash, however many leaves those are spread over.
fn Tree.search_all_ordinals(self, hash: u32, name: [u8]) -> Search {
  proved require @is_sound()
  claim @is_outcome(result.outcome, hash, name)

  spec areas = @shape().areas
  first_key = key_of(hash, 0)
  first_leaf = @leaf_for_hash(hash)
  var number = first_leaf.number, start = @disk.read(number).position_of_hash(first_leaf, hash)
  var reads = @height + 1, ordinal: u64 = 0
  spec var bound: Int = first_key
  loop {
    invariant @disk.divides_at(areas, number, start, bound)
    invariant @disk.page(number).is_place_for(areas[number].homes(), start, first_key)
      and first_key <= bound
    invariant @is_ruled_out_below(bound, hash, name, ordinal)

    block = @disk.read(number)
    var at = start
    while at < block.slot_count() {
      invariant start <= at and first_key <= bound and @disk.divides_at(areas, number, at, bound)
      invariant @is_ruled_out_below(bound, hash, name, ordinal)

      slot = block.slot(at)
      if slot == empty or slots.hash(slot) != hash { break }
      proof disks.passing_an_entry(@disk, areas, number, at, bound)
      if block.inode_if_named(slot, name) is some(inode) {
        place = Place { reach: @block_for_key(block.key(slot)), at }
        prove block.page().has(block.page().entry(slot))
        prove place.reach.number == number
        return Search { outcome: :found(Found { place, inode }), reads }
      }

      key = block.key(slot)
      prove @has_key(key)
      if key == first_key + ordinal { ordinal += 1 }
      spec bound = key + 1
      at += 1
    }

    proof leaf.hash_ends_at(block.page(), areas[number].homes(), hash, start, at)
    if block.is_last() or hash_of(block.limit()) != hash {
      proof disks.rest_lies_ahead(@disk, areas, number, at, bound)
      prove every entry: Stored {
        if @has(entry) and hash_of(entry.key) == hash { entry.key < bound }
      }

      vacancy = Vacancy { place: @place_of(first_key + ordinal), ordinal }
      return Search { outcome: :absent(vacancy), reads }
    }

    proof disks.passing_a_leaf(@disk, areas, number, at, bound)
    (number, start) = (block.next(), 0)
    reads += 1
  }
}

// Returns a cursor at the first entry whose key is at least `key`.
pub fn Tree.seek(self, key: EntryKey) -> Cursor {
  place = @place_of(key)
  Cursor(@disk, @disk.read(place.reach.number), place.at)
}

// Adds a name at the vacancy that a search for it has just returned. A failure changes nothing.
pub inline fn Tree.insert(edit self, vacancy: Vacancy, hash: u32, name: [u8], inode: u64)
    fails NoSpace {
  claim if fails { identical(self, old self) }

  // Nothing splits while the leaf has room, counting its gaps.
  claim if succeeds and (old @disk).read(vacancy.place.reach.number).has_room(name) {
    @block_count() == (old self).block_count()
  }

  ordinal = Ordinal.of(vacancy.ordinal) else fail NoSpace {}
  entry = leaf.Entry { key: key_of(hash, ordinal), name, inode }
  Place { reach, at } = vacancy.place
  block = @disk.read(reach.number)
  if not block.has_room(name) {
    if @blocks_to_split(entry.key) > @max_blocks - @block_count() { fail NoSpace {} }
    @split_for(vacancy.place, entry)
  } else if @disk.make_ready(reach.number, name) {
    @disk.insert(reach, at, entry)
  } else {
    @refill_for(vacancy.place, entry)
  }
}

// Adds an entry to a leaf that has room for it but isn't ready, by writing the leaf afresh.
fn Tree.refill_for(edit self, place: Place, entry: leaf.Entry) {
  @set_scales(entry.key, @disk.refill(place.reach, place.at, entry))
}

// Records that the leaf which a key belongs in has been written afresh.
fn Tree.set_scales(edit self, key: EntryKey, scales: Scales) {
  if @height == 0 {
    @root.scales = scales
    return
  }

  edit parent = @indexes[@block_for_key(key, 1).number]
  parent.set_scales(parent.slot_for_key(key), scales)
}

// Counts the blocks that `split_for` would add: one for each that splits, and two for the root.
fn Tree.blocks_to_split(self, key: EntryKey) -> Int {
  for level in 1..=@height {
    parent = @indexes[@block_for_key(key, level).number]
    if parent.count() < index.max_children(@disk.block_size) { return level }
  }

  @height + 2
}

// Splits the leaf that an entry belongs in, and then each full index block above that.
fn Tree.split_for(edit self, place: Place, entry: leaf.Entry) {
  (scales, upper) = @disk.split(place.reach, place.at, entry)
  @set_scales(entry.key, scales)

  var child = upper
  for level in 1..=@height {
    edit parent = @indexes[@block_for_key(entry.key, level).number]
    parent.insert(child)
    if parent.count() <= index.max_children(@disk.block_size) {
      if level == @height { @update_root_guide() }
      return
    }

    sibling = parent.split()
    child = Child { lowest: sibling.child_at(0).lowest, number: @add_index(sibling) }
  }

  old_root = Child { lowest: 0, number: @root.number, scales: @root.scales }
  number = @add_index(Index([old_root, child], @root.high))
  @root = Reach { ..@root, number, scales: Scales {} }
  @height += 1
  @update_root_guide()
}

fn Tree.update_root_guide(edit self) {
  if @height >= 2 { @root_guide = RootGuide(@indexes[@root.number]) }
}

fn Tree.add_index(edit self, take block: Index) -> BlockNumber {
  // Most trees only ever have a root.
  if @indexes.is_empty() { @indexes = [block] } else { @indexes.push(block) }

  u32(@indexes.size - 1)
}

pub fn Tree.set_inode(edit self, place: Place, inode: u64) {
  @disk.set_inode(place.reach, place.at, inode)
}

pub inline fn Tree.remove(edit self, place: Place) { @disk.remove(place.reach, place.at) }
