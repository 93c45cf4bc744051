// Takes one entry out and puts another in, as a single change that's made whole or not at all.

part of tree

// The leaf and the ordinal that a new name is going to have.
data Destination { reach: Reach, ordinal: Ordinal }

// Removes the entry at a place, and then adds a name as `insert` would. `vacancy` is from a search
// for that name while the entry was still there. A failure changes nothing.
pub inline fn Tree.exchange(
  edit self,
  leaving: Place,
  vacancy: Vacancy,
  hash: u32,
  name: [u8],
  inode: u64,
) fails NoSpace {
  proved require @is_sound() and @has_entry_at(leaving) and @is_vacancy(vacancy, hash)

  // A removal can't be undone, since its key may not be the lowest free one, and its leaf is left
  // due for saving. So this makes sure of the insert first.
  Destination { reach, ordinal } = @destination(leaving, vacancy, hash) else fail NoSpace {}
  key = key_of(hash, ordinal)
  if not @will_have_room(leaving, reach, name)
      and @blocks_to_split(key) > @max_blocks - @block_count() {
    fail NoSpace {}
  }

  @remove(leaving)

  // The removal may have moved this leaf's slots.
  at = @disk.read(reach.number).position_of_key(reach, key)
  @insert(Vacancy { place: Place { reach, at }, ordinal }, hash, name, inode)
}

// Finds a hash's lowest free key once an entry has gone, which may be that entry's own.
inline fn Tree.destination(self, leaving: Place, vacancy: Vacancy, hash: u32) -> Destination? {
  proved require @is_sound() and @has_entry_at(leaving) and @is_vacancy(vacancy, hash)

  block = @disk.read(leaving.reach.number)
  freed = block.key(block.slot(leaving.at))
  if hash_of(freed) == hash and ordinal_of(freed) < vacancy.ordinal {
    return Destination { reach: leaving.reach, ordinal: try Ordinal.of(ordinal_of(freed)) }
  }

  Destination { reach: vacancy.place.reach, ordinal: try Ordinal.of(vacancy.ordinal) }
}

// Whether a leaf will have room for a name once an entry has gone, from that leaf or another.
inline fn Tree.will_have_room(self, leaving: Place, reach: Reach, name: [u8]) -> Bool {
  block = @disk.read(reach.number)
  if reach.number == leaving.reach.number {
    block.has_room_without(leaving.at, name)
  } else {
    block.has_room(name)
  }
}
