// A directory's blocks, as a B+ tree of entry keys. The root is always block 0. It starts as a
// leaf, so a small directory is just a list with no index, and becomes an index when that list
// overflows.
import ./disk { BlockLimit, BlockNumber, Disk, Reader }
import ./entry_key { EntryKey, Ordinal, hash_of, key_of }
import ./index { Child }
import ./leaf
import ./slots { BlockSize }

const root: BlockNumber = 0

pub type Tree { disk: Disk }

// Where an entry is, until the tree next changes.
pub data Place { number: BlockNumber, slot: Size }

pub data Found { place: Place, inode: u64 }

// The lowest ordinal that no name with this hash has, and the place where its key belongs.
pub data Vacancy { place: Place, ordinal: u64 }

pub type Outcome = found(Found) | absent(Vacancy)
pub data Search { outcome: Outcome, reads: Int }

pub data NoSpace {}

pub fn Tree.new(block_size: BlockSize, max_blocks: BlockLimit) -> Tree {
  var disk = Disk(block_size, max_blocks)
  _ = disk.allocate()
  leaf.format(edit disk.edit_block(root))
  Tree { disk }
}

pub fn Tree.block_count(self) -> Size { @disk.block_count() }

pub fn Tree.max_name_size(self) -> Size { leaf.max_name_size(@disk.block_size) }

// Reads its way down to the block at this level that a key belongs in or under.
fn Tree.descend(self, key: EntryKey, level: u16 = 0) -> Reader {
  var reader = @disk.read(root)
  while slots.level(reader.block) > level { reader.move_to(index.child_for(reader.block, key)) }

  reader
}

// Compares a name with each entry that has its hash, however many leaves those are spread over.
pub fn Tree.search(self, hash: u32, name: [u8]) -> Search {
  first_key = key_of(hash, 0)
  var reader = @descend(first_key)
  var slot = slots.first_from(reader.block, first_key)
  var vacancy = Vacancy { place: Place { number: reader.number, slot }, ordinal: 0 }
  loop {
    if slot == slots.count(reader.block) {
      limit = leaf.limit(reader.block)
      if hash_of(limit) != hash { break }
      reader.move_to(leaf.next(reader.block))
      slot = 0
      if first_key + vacancy.ordinal == limit {
        vacancy.place = Place { number: reader.number, slot }
      }

      continue
    }

    if hash_of(slots.key_at(reader.block, slot)) != hash { break }
    entry = leaf.entry_at(reader.block, slot)
    if entry.name == name {
      found = Found { place: Place { number: reader.number, slot }, inode: entry.inode }
      return Search { outcome: :found(found), reads: reader.reads }
    }

    slot += 1
    if first_key + vacancy.ordinal == entry.key {
      vacancy.ordinal += 1
      vacancy.place = Place { number: reader.number, slot }
    }
  }

  Search { outcome: :absent(vacancy), reads: reader.reads }
}

// Goes through the entries in order of their keys.
pub type Cursor { reader: Reader, slot: Size }

// Returns a cursor at the first entry whose key is at least `key`.
pub fn Tree.seek(self, key: EntryKey) -> Cursor {
  reader = @descend(key)
  Cursor { reader, slot: slots.first_from(reader.block, key) }
}

pub fn Cursor.next(edit self) -> leaf.Entry? {
  while @slot == slots.count(@reader.block) {
    if leaf.limit(@reader.block) == leaf.no_limit { return none }
    @reader.move_to(leaf.next(@reader.block))
    @slot = 0
  }

  entry = leaf.entry_at(@reader.block, @slot)
  @slot += 1
  entry
}

// Adds a name at the vacancy that a search for it has just returned. A failure changes nothing.
pub fn Tree.insert(edit self, vacancy: Vacancy, hash: u32, name: [u8], inode: u64) fails NoSpace {
  ordinal = Ordinal.of(vacancy.ordinal) else fail NoSpace {}
  entry = leaf.Entry { key: key_of(hash, ordinal), name, inode }
  edit block = @disk.edit_block(vacancy.place.number)
  if leaf.has_room(block, name) {
    leaf.insert(edit block, vacancy.place.slot, entry)
    return
  }

  if @blocks_to_split(entry.key) > @disk.spare_blocks() { fail NoSpace {} }
  @split_for(entry)
}

// Counts the blocks that `split_for` would add: one for each that splits, and two for the root.
fn Tree.blocks_to_split(self, key: EntryKey) -> Int {
  var reader = @disk.read(root), needed = 2
  while slots.level(reader.block) > 0 {
    needed = if index.has_room(reader.block) { 1 } else { needed + 1 }
    reader.move_to(index.child_for(reader.block, key))
  }

  needed
}

// Splits the leaf that an entry belongs in, and then each full index block above that.
fn Tree.split_for(edit self, entry: leaf.Entry) {
  (lower, upper) = @prepare_split(@descend(entry.key).number)
  lowest =
    @disk.edit_pair(lower, upper, (edit a, edit b) => leaf.split(edit a, edit b, upper, entry))

  var child = Child { lowest, number: upper }, level: u16 = 1
  loop {
    parent = @descend(entry.key, level).number
    edit block = @disk.edit_block(parent)
    if index.has_room(block) {
      index.insert(edit block, child)
      return
    }

    child = @split_index(parent, child)
    level += 1
  }
}

// Adds a child to a full index block, and returns the new block that its parent has to adopt.
fn Tree.split_index(edit self, full: BlockNumber, child: Child) -> Child {
  (lower, upper) = @prepare_split(full)
  lowest = @disk.edit_pair(lower, upper, (edit a, edit b) => index.split(edit a, edit b, child))
  Child { lowest, number: upper }
}

// Returns the number of a full block, and of a new one for its upper half. The root has no parent
// to adopt a new block, so its contents first move down into an only child, which splits instead.
fn Tree.prepare_split(edit self, full: BlockNumber) -> (BlockNumber, BlockNumber) {
  if full != root { return (full, @disk.allocate()) }

  moved = @disk.allocate()
  @disk.edit_pair(root, moved, (edit top, edit below) => {
    below.bytes.copy_from(top.bytes)
    index.fill(edit top, slots.level(below) + 1, [Child { lowest: 0, number: moved }])
  })

  (moved, @disk.allocate())
}

pub fn Tree.set_inode(edit self, place: Place, inode: u64) {
  leaf.set_inode(edit @disk.edit_block(place.number), place.slot, inode)
}

pub fn Tree.remove(edit self, place: Place) {
  leaf.remove(edit @disk.edit_block(place.number), place.slot)
}
