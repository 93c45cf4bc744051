// The limits that README.md gives, and disks at the edges of its refusals.
import hashdir { Directory, Unreadable }
import ./drive { Drive, saved }
import ./names { name, same_hash, seed, with_names }

test "a label is refused if it's padded, and accepted at its own length" {
  var drive = saved(with_names(102))
  drive.label.grow_to(128, 0)
  expect drive.load() fails Unreadable.damaged_label
  expect drive.find(name(7)) fails Unreadable.damaged_label

  drive.label.truncate(56)
  expect drive.load().size == 102 and drive.find(name(7)).0 == 7
}

test "another directory's block is a mix of saves, unless it has another size" {
  var other_inodes = Directory(seed), other_size = Directory(seed, 1024)
  for n in 0..102 {
    other_inodes.insert(name(n), u64(n + 1000))
    other_size.insert(name(n), u64(n))
  }

  var drive = saved(with_names(102))
  drive.blocks[1] = saved(other_inodes).blocks[1]
  expect drive.load() fails Unreadable.mixed_saves
  drive.blocks[1] = saved(other_size).blocks[1]
  expect drive.load() fails Unreadable.damaged_block(1)
}

// Returns the disk as it is with 102 names in 3 blocks, and then with 1,000 in 15.
fn two_saves() -> (Drive, Drive) {
  var directory = with_names(102), drive = Drive {}
  _ = drive.save(edit directory)
  first = copy drive
  for n in 102..1000 { directory.insert(name(n), u64(n)) }
  expect drive.save(edit directory) == List.filled_by(15, number => u32(number))
  (first, drive)
}

test "a save that only wrote its new blocks leaves the save before" {
  (first, second) = two_saves()
  drive = Drive { ..first, blocks: first.blocks + second.blocks[3..] }
  loaded = drive.load()
  expect loaded.size == 102 and loaded.block_count() == 3
  expect drive.find(name(7)).0 == 7 and drive.find(name(500)).0 is none
}

test "a new block whose first write was lost is called damaged, until it's written" {
  (_, second) = two_saves()
  var drive = copy second
  drive.blocks[3].fill(0)
  expect drive.load() fails Unreadable.damaged_block(3)

  drive.blocks[3] = second.blocks[3]
  loaded = drive.load()
  expect loaded.size == 1000 and loaded.block_count() == 15
}

test "at max_blocks, a removal can't always be undone" {
  var directory = Directory.with_hash(same_hash(_, 5), 200, 3)
  long = "x".repeat(70)
  for letter in "abcdefgh".bytes { directory.insert([letter], 1) }
  directory.insert(long, 2)
  expect directory.remove("a") == 1 and directory.remove(long) == 2
  expect directory.insert(long, 2) fails :no_space
  expect directory.size == 7

  directory.insert("a", 1)
  directory.insert(long, 2)
  expect directory.size == 9 and directory.block_count() == 3
}

test "colliding names slow lookups even once they've gone" {
  var directory = Directory.with_hash(same_hash(_, 5))
  for n in 0..10_000 { directory.insert(name(n), u64(n)) }
  for n in 0..10_000 { _ = directory.remove(name(n)) }
  expect directory.entries().count() == 0 and directory.reads_to_find(name(1)) == 197

  drive = saved(directory)
  expect drive.find_with_hash(name(1), same_hash(_, 5)) == (none, 197)
  loaded = drive.load_with_hash(same_hash(_, 5))
  expect loaded.size == 0 and loaded.block_count() == 197
}
