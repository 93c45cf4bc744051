// A directory's blocks, as a B+ tree of entry keys. The root starts as a leaf, so a small directory
// is just a list with no index. Leaves and index blocks are numbered separately.
import ./disk { Disk, Reader }
import ./entry_key { EntryKey, Ordinal, hash_of, key_of, no_limit }
import ./index { BlockNumber, Child, Index, Reach }
import ./leaf
import ./slots { BlockSize }

// There's always a root block, and block numbers have 32 bits.
pub const most_blocks = 1 << 32
pub type BlockLimit = Int where 1 <= it <= most_blocks

pub type Tree {
  root: Reach,
  height: Size,  // How many index blocks are above each leaf.
  indexes: List<Index>,
  disk: Disk,
  max_blocks: BlockLimit,
}

// Where an entry is, until the tree next changes.
pub data Place { number: BlockNumber, slot: Size }

pub data Found { place: Place, inode: u64 }

// The lowest ordinal that no name with this hash has, and the place where its key belongs.
pub data Vacancy { place: Place, ordinal: u64 }

pub type Outcome = found(Found) | absent(Vacancy)
pub data Search { outcome: Outcome, reads: Int }

pub data NoSpace {}

pub fn Tree.new(block_size: BlockSize, max_blocks: BlockLimit) -> Tree {
  var disk = Disk(block_size)
  root = Reach { number: disk.allocate(), low: 0, high: u32.max_value() }
  leaf.format(edit disk.edit_block(root.number))
  Tree { root, height: 0, indexes: [], disk, max_blocks }
}

pub fn Tree.block_count(self) -> Size { @indexes.size + @disk.block_count() }

pub fn Tree.max_name_size(self) -> Size { leaf.max_name_size(@disk.block_size) }

// Reads its way down to the leaf that a hash's first key belongs in.
inline fn Tree.leaf_for_hash(self, hash: u32) -> Reach {
  var reach = @root
  for _ in 0..@height {
    block = @indexes[reach.number]
    reach = block.reach_at(block.slot_for_hash(hash))
  }

  reach
}

// Reads its way down to the block that a key belongs in or under, this many levels above the
// leaves.
fn Tree.block_for_key(self, key: EntryKey, level: Size = 0) -> Reach {
  var reach = @root
  for _ in level..@height {
    block = @indexes[reach.number]
    reach = block.reach_at(block.slot_for_key(key))
  }

  reach
}

// Compares a name with each entry that has its hash, however many leaves those are spread over.
pub fn Tree.search(self, hash: u32, name: [u8]) -> Search {
  // Whatever the hashes are, it never answers with another name's entry.
  tested claim if result.outcome is :found(found) {
    stored = leaf.entry_at(@disk.contents(found.place.number), found.place.slot)
    stored.name == name and stored.inode == found.inode
  }

  first_key = key_of(hash, 0)
  var reader = @disk.read(@leaf_for_hash(hash).number)
  var slot = slots.first_from(reader.block, first_key)
  var vacancy = Vacancy { place: Place { number: reader.number, slot }, ordinal: 0 }
  loop {
    if slot == slots.count(reader.block) {
      limit = leaf.limit(reader.block)
      if limit == no_limit or hash_of(limit) != hash { break }
      reader.move_to(leaf.next(reader.block))
      slot = 0
      if first_key + vacancy.ordinal == limit {
        vacancy.place = Place { number: reader.number, slot }
      }

      continue
    }

    if hash_of(slots.key_at(reader.block, slot)) != hash { break }
    entry = leaf.entry_at(reader.block, slot)
    if entry.name == name {
      found = Found { place: Place { number: reader.number, slot }, inode: entry.inode }
      return Search { outcome: :found(found), reads: @height + reader.reads }
    }

    slot += 1
    if first_key + vacancy.ordinal == entry.key {
      vacancy.ordinal += 1
      vacancy.place = Place { number: reader.number, slot }
    }
  }

  Search { outcome: :absent(vacancy), reads: @height + reader.reads }
}

// Goes through the entries in order of their keys.
pub type Cursor { reader: Reader, slot: Size }

// Returns a cursor at the first entry whose key is at least `key`.
pub fn Tree.seek(self, key: EntryKey) -> Cursor {
  reader = @disk.read(@block_for_key(key).number)
  Cursor { reader, slot: slots.first_from(reader.block, key) }
}

pub fn Cursor.next(edit self) -> leaf.Entry? {
  while @slot == slots.count(@reader.block) {
    if leaf.limit(@reader.block) == no_limit { return none }
    @reader.move_to(leaf.next(@reader.block))
    @slot = 0
  }

  entry = leaf.entry_at(@reader.block, @slot)
  @slot += 1
  entry
}

// Adds a name at the vacancy that a search for it has just returned. A failure changes nothing.
pub fn Tree.insert(edit self, vacancy: Vacancy, hash: u32, name: [u8], inode: u64) fails NoSpace {
  tested claim if fails { identical(self, old self) }

  // Nothing splits while the leaf has room, counting its gaps.
  tested claim if succeeds and leaf.has_room((old @disk).contents(vacancy.place.number), name) {
    @block_count() == (old self).block_count()
  }

  ordinal = Ordinal.of(vacancy.ordinal) else fail NoSpace {}
  entry = leaf.Entry { key: key_of(hash, ordinal), name, inode }
  edit block = @disk.edit_block(vacancy.place.number)
  if leaf.has_room(block, name) {
    leaf.insert(edit block, vacancy.place.slot, entry)
    return
  }

  if @blocks_to_split(entry.key) > @max_blocks - @block_count() { fail NoSpace {} }
  @split_for(entry)
}

// Counts the blocks that `split_for` would add: one for each that splits, and two for the root.
fn Tree.blocks_to_split(self, key: EntryKey) -> Int {
  for level in 1..=@height {
    parent = @indexes[@block_for_key(key, level).number]
    if parent.count() < index.max_children(@disk.block_size) { return level }
  }

  @height + 2
}

// Splits the leaf that an entry belongs in, and then each full index block above that.
fn Tree.split_for(edit self, entry: leaf.Entry) {
  lower = @block_for_key(entry.key).number
  upper = @disk.allocate()
  lowest =
    @disk.edit_pair(lower, upper, (edit a, edit b) => leaf.split(edit a, edit b, upper, entry))

  var child = Child { lowest, number: upper }
  for level in 1..=@height {
    edit parent = @indexes[@block_for_key(entry.key, level).number]
    parent.insert(child)
    if parent.count() <= index.max_children(@disk.block_size) { return }
    sibling = parent.split()
    child = Child { lowest: sibling.child_at(0).lowest, number: @add_index(sibling) }
  }

  @root.number = @add_index(Index([Child { lowest: 0, number: @root.number }, child], @root.high))
  @height += 1
}

fn Tree.add_index(edit self, take block: Index) -> BlockNumber {
  @indexes.push(block)
  u32(@indexes.size - 1)
}

pub fn Tree.set_inode(edit self, place: Place, inode: u64) {
  leaf.set_inode(edit @disk.edit_block(place.number), place.slot, inode)
}

pub fn Tree.remove(edit self, place: Place) {
  leaf.remove(edit @disk.edit_block(place.number), place.slot)
}
