// A directory's blocks, as a B+ tree of entry keys. The root starts as a leaf, so a small directory
// is just a list with no index. Leaves and index blocks are numbered separately.
import ./cursor { Cursor }
import ./disk { Disk }
import ./entry_key { EntryKey, Ordinal, hash_of, key_of }
import ./index { BlockNumber, Child, Index, Reach, Scales }
import ./leaf { BlockSize, Position }
import ./root_guide { RootGuide }
import ./slot as slots { empty }

// There's always a root block, and block numbers have 32 bits.
pub const most_blocks = 1 << 32
pub type BlockLimit = Int where 1 <= it <= most_blocks

pub type Tree {
  root: Reach,
  height: Size,  // How many index blocks are above each leaf.
  indexes: List<Index>,
  root_guide: RootGuide,  // This is used from a height of 2.
  disk: Disk,
  max_blocks: BlockLimit,
}

// Where an entry is, until the tree next changes.
pub data Place { reach: Reach, at: Position }

pub data Found { place: Place, inode: u64 }

// The lowest ordinal that no name with this hash has, and the place where its key belongs.
pub data Vacancy { place: Place, ordinal: u64 }

pub type Outcome = found(Found) | absent(Vacancy)
pub data Search { outcome: Outcome, reads: Int }

pub data NoSpace {}

pub fn Tree.new(block_size: BlockSize, max_blocks: BlockLimit) -> Tree {
  (disk, scales) = Disk.with_first_leaf(block_size)
  root = Reach { number: 0, low: 0, high: u32.max_value(), scales }
  Tree { root, height: 0, indexes: [], root_guide: RootGuide.unused(), disk, max_blocks }
}

pub fn Tree.block_count(self) -> Size { @indexes.size + @disk.block_count() }

pub fn Tree.max_name_size(self) -> Size { leaf.max_name_size(@disk.block_size) }

// Reads its way down to the leaf that a hash's first key belongs in.
inline fn Tree.leaf_for_hash(self, hash: u32) -> Reach {
  if @height == 0 { return @root }
  @indexes[@parent_for_hash(hash)].reach_for_hash(hash)
}

// Returns the index block that's just above that leaf.
inline fn Tree.parent_for_hash(self, hash: u32) -> BlockNumber {
  if @height == 1 { return @root.number }
  if @height == 2 and @root_guide.child_for(hash) is some(number) { return number }
  @descend_to_parent(hash)
}

fn Tree.descend_to_parent(self, hash: u32) -> BlockNumber {
  var number = @root_guide.child_for(hash) else @indexes[@root.number].reach_for_hash(hash).number
  for _ in 2..@height { number = @indexes[number].reach_for_hash(hash).number }
  number
}

// Reads its way down to the block that a key belongs in or under, this many levels above the
// leaves.
fn Tree.block_for_key(self, key: EntryKey, level: Size = 0) -> Reach {
  var reach = @root
  for _ in level..@height {
    block = @indexes[reach.number]
    reach = block.reach_at(block.slot_for_key(key))
  }

  reach
}

inline fn Tree.place_of(self, key: EntryKey) -> Place {
  reach = @block_for_key(key)
  Place { reach, at: @disk.read(reach.number).position_of_key(reach, key) }
}

// Looks for a name that has this hash. `will_insert` only changes what's prefetched.
pub inline fn Tree.search(self, hash: u32, name: [u8], will_insert: Bool = false) -> Search {
  // Whatever the hashes are, it never answers with another name's entry.
  claim if result.outcome is :found(found) { @holds(found, name) }

  reach = @leaf_for_hash(hash)
  block = @disk.read(reach.number)
  if will_insert { block.prefetch_new_record(name) } else { block.prefetch_entry(reach, hash) }
  (at, slot) = block.probe(reach, hash)
  place = Place { reach, at }

  // Below the leaf's highest hash, neither the limit nor an empty slot can pass for a match.
  if hash < reach.high {
    if slots.hash(slot) != hash {
      return Search { outcome: :absent(Vacancy { place, ordinal: 0 }), reads: @height + 1 }
    }

    if block.inode_if_named(slot, name) is some(inode) {
      return Search { outcome: :found(Found { place, inode }), reads: @height + 1 }
    }
  }

  @search_all_ordinals(hash, name)
}

spec fn Tree.holds(self, found: Found, name: [u8]) -> Bool {
  page = @disk.read(found.place.reach.number).page()
  any key: EntryKey {
    page.has_at(found.place.at, leaf.Stored { key, name, inode: found.inode })
  }
}

// Compares a name with each entry that has its hash, however many leaves those are spread over.
fn Tree.search_all_ordinals(self, hash: u32, name: [u8]) -> Search {
  claim if result.outcome is :found(found) { @holds(found, name) }

  first_key = key_of(hash, 0)
  first_leaf = @leaf_for_hash(hash)
  var number = first_leaf.number, start = @disk.read(number).position_of_hash(first_leaf, hash)
  var reads = @height + 1, ordinal: u64 = 0
  loop {
    block = @disk.read(number)
    for at in start..block.slot_count() {
      slot = block.slot(at)
      if slot == empty or slots.hash(slot) != hash { break }
      if block.inode_if_named(slot, name) is some(inode) {
        reach = Reach { ..@block_for_key(block.key(slot)), number }
        return Search { outcome: :found(Found { place: Place { reach, at }, inode }), reads }
      }

      if block.key(slot) == first_key + ordinal { ordinal += 1 }
    }

    if block.is_last() or hash_of(block.limit()) != hash { break }
    (number, start) = (block.next(), 0)
    reads += 1
  }

  Search { outcome: :absent(Vacancy { place: @place_of(first_key + ordinal), ordinal }), reads }
}

// Returns a cursor at the first entry whose key is at least `key`.
pub fn Tree.seek(self, key: EntryKey) -> Cursor {
  place = @place_of(key)
  Cursor(@disk, @disk.read(place.reach.number), place.at)
}

// Adds a name at the vacancy that a search for it has just returned. A failure changes nothing.
pub inline fn Tree.insert(edit self, vacancy: Vacancy, hash: u32, name: [u8], inode: u64)
    fails NoSpace {
  claim if fails { identical(self, old self) }

  // Nothing splits while the leaf has room, counting its gaps.
  claim if succeeds and (old @disk).read(vacancy.place.reach.number).has_room(name) {
    @block_count() == (old self).block_count()
  }

  ordinal = Ordinal.of(vacancy.ordinal) else fail NoSpace {}
  entry = leaf.Entry { key: key_of(hash, ordinal), name, inode }
  Place { reach, at } = vacancy.place
  block = @disk.read(reach.number)
  if not block.has_room(name) {
    if @blocks_to_split(entry.key) > @max_blocks - @block_count() { fail NoSpace {} }
    @split_for(vacancy.place, entry)
  } else if @disk.make_ready(reach.number, name) {
    @disk.insert(reach, at, entry)
  } else {
    @refill_for(vacancy.place, entry)
  }
}

// Adds an entry to a leaf that has room for it but isn't ready, by writing the leaf afresh.
fn Tree.refill_for(edit self, place: Place, entry: leaf.Entry) {
  @set_scales(entry.key, @disk.refill(place.reach, place.at, entry))
}

// Records that the leaf which a key belongs in has been written afresh.
fn Tree.set_scales(edit self, key: EntryKey, scales: Scales) {
  if @height == 0 {
    @root.scales = scales
    return
  }

  edit parent = @indexes[@block_for_key(key, 1).number]
  parent.set_scales(parent.slot_for_key(key), scales)
}

// Counts the blocks that `split_for` would add: one for each that splits, and two for the root.
fn Tree.blocks_to_split(self, key: EntryKey) -> Int {
  for level in 1..=@height {
    parent = @indexes[@block_for_key(key, level).number]
    if parent.count() < index.max_children(@disk.block_size) { return level }
  }

  @height + 2
}

// Splits the leaf that an entry belongs in, and then each full index block above that.
fn Tree.split_for(edit self, place: Place, entry: leaf.Entry) {
  (scales, upper) = @disk.split(place.reach, place.at, entry)
  @set_scales(entry.key, scales)

  var child = upper
  for level in 1..=@height {
    edit parent = @indexes[@block_for_key(entry.key, level).number]
    parent.insert(child)
    if parent.count() <= index.max_children(@disk.block_size) {
      if level == @height { @update_root_guide() }
      return
    }

    sibling = parent.split()
    child = Child { lowest: sibling.child_at(0).lowest, number: @add_index(sibling) }
  }

  old_root = Child { lowest: 0, number: @root.number, scales: @root.scales }
  number = @add_index(Index([old_root, child], @root.high))
  @root = Reach { ..@root, number, scales: Scales {} }
  @height += 1
  @update_root_guide()
}

fn Tree.update_root_guide(edit self) {
  if @height >= 2 { @root_guide = RootGuide(@indexes[@root.number]) }
}

fn Tree.add_index(edit self, take block: Index) -> BlockNumber {
  // Most trees only ever have a root.
  if @indexes.is_empty() { @indexes = [block] } else { @indexes.push(block) }

  u32(@indexes.size - 1)
}

pub fn Tree.set_inode(edit self, place: Place, inode: u64) {
  @disk.set_inode(place.reach, place.at, inode)
}

pub inline fn Tree.remove(edit self, place: Place) { @disk.remove(place.reach, place.at) }
