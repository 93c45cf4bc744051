// A directory's blocks. So far there's only the root, which is a plain list of entries.
import ./disk { BlockNumber, Disk }
import ./entry_key { Ordinal, hash_of, key_of }
import ./leaf
import ./slots { BlockSize }

const root: BlockNumber = 0

pub type Tree { disk: Disk }

// Where an entry is, until the tree next changes.
pub data Place { number: BlockNumber, slot: Size }

pub data Found { place: Place, inode: u64 }

// The lowest ordinal that no name with this hash has, and the place where its key belongs.
pub data Vacancy { place: Place, ordinal: u64 }

pub type Outcome = found(Found) | absent(Vacancy)
pub data Search { outcome: Outcome, reads: Int }

pub data NoSpace {}

pub fn Tree.new(block_size: BlockSize) -> Tree {
  var disk = Disk(block_size)
  _ = disk.allocate()
  leaf.format(edit disk.edit_block(root))
  Tree { disk }
}

pub fn Tree.block_count(self) -> Size { @disk.block_count() }

pub fn Tree.max_name_size(self) -> Size { leaf.max_name_size(@disk.block_size) }

// Compares a name with each entry that has its hash.
pub fn Tree.search(self, hash: u32, name: [u8]) -> Search {
  first_key = key_of(hash, 0)
  reader = @disk.read(root)
  var slot = slots.first_from(reader.block, first_key)
  var vacancy = Vacancy { place: Place { number: reader.number, slot }, ordinal: 0 }
  while slot < slots.count(reader.block) and hash_of(slots.key_at(reader.block, slot)) == hash {
    entry = leaf.entry_at(reader.block, slot)
    if entry.name == name {
      found = Found { place: Place { number: reader.number, slot }, inode: entry.inode }
      return Search { outcome: :found(found), reads: reader.reads }
    }

    slot += 1
    if entry.key == first_key + vacancy.ordinal {
      vacancy.ordinal += 1
      vacancy.place = Place { number: reader.number, slot }
    }
  }

  Search { outcome: :absent(vacancy), reads: reader.reads }
}

// Adds a name at the vacancy that a search for it has just returned. A failure changes nothing.
pub fn Tree.insert(edit self, vacancy: Vacancy, hash: u32, name: [u8], inode: u64) fails NoSpace {
  ordinal = Ordinal.of(vacancy.ordinal) else fail NoSpace {}
  entry = leaf.Entry { key: key_of(hash, ordinal), name, inode }
  edit block = @disk.edit_block(vacancy.place.number)
  if not leaf.has_room(block, name) { fail NoSpace {} }
  leaf.insert(edit block, vacancy.place.slot, entry)
}

pub fn Tree.remove(edit self, place: Place) {
  leaf.remove(edit @disk.edit_block(place.number), place.slot)
}
