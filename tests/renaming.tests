import hashdir { Bookmark, Directory, RenameRefusal }
import ./drive { Drive }
import ./names { first_byte, name, same_hash, seed, with_names }

fn listed(directory: Directory, bookmark: Bookmark = Bookmark.start()) -> List<(Text, u64)> {
  directory.entries(bookmark).map(entry => (entry.name.utf8_lossy(), entry.inode))
}

// The names all have one hash, and their inodes count from 1. Each leaf has room for two.
fn colliding(names: [Str]) -> Directory {
  var directory = Directory.with_hash(same_hash(_, 5), 64)
  for n, each in names { directory.insert(each, u64(n + 1)) }
  directory
}

test "a rename moves the inode, and returns the one that it replaces" {
  var directory = Directory(seed)
  directory.insert("a", 1)
  directory.insert("b", 2)
  expect directory.rename("a", "c") is none
  expect directory.find("a") is none and directory.find("c") == 1 and directory.size == 2

  expect directory.rename("c", "b") == 2
  expect listed(directory) == [("b", 1)] and directory.size == 1
}

test "a missing name is refused before a new name that's too long" {
  var directory = Directory(seed)
  directory.insert("a", 1)
  (longest, too_long) = ("x".repeat(2018), "x".repeat(2019))
  expect directory.rename("absent", "a") fails :missing
  expect directory.rename("absent", "absent") fails :missing
  expect directory.rename("absent", too_long) fails :missing
  expect directory.rename("x".repeat(100_000), "a") fails :missing

  expect directory.rename("a", longest) is none
  expect directory.rename(longest, too_long) fails :name_too_long
  expect listed(directory) == [(longest, 1)]
}

test "a rename to itself changes nothing, but one to another name for the inode replaces it" {
  var directory = Directory(seed), drive = Drive {}
  directory.insert("a", 0)
  directory.insert("b", 0)
  _ = drive.save(edit directory)
  expect directory.rename("a", "a") is none
  expect drive.save(edit directory) == []

  expect directory.rename("a", "b") == 0
  expect listed(directory) == [("b", 0)] and directory.size == 1
}

test "the new name can use the room that the old one leaves" {
  var directory = with_names(101), drive = Drive {}
  _ = drive.save(edit directory)
  expect directory.rename(name(7), name(500)) is none
  expect directory.rename(name(8), "x".repeat(56)) is none
  expect directory.block_count() == 1 and drive.save(edit directory) == [0]

  expect directory.rename(name(9), "y".repeat(21)) is none
  expect directory.block_count() == 3 and directory.size == 101
}

test "the new name takes the lowest free key, which may be the old one's" {
  var directory = colliding(["a", "b", "c", "d", "e", "f"])
  expect directory.remove("b") == 2
  expect directory.rename("e", "x") is none and directory.rename("c", "y") is none
  expect directory.block_count() == 4
  expect listed(directory) == [("a", 1), ("x", 5), ("y", 3), ("d", 4), ("f", 6)]
}

test "a name that's renamed over keeps its place in a listing" {
  var directory = colliding(["a", "b", "c", "d"])
  bookmark = (try directory.entries().get(1)).resume
  expect directory.rename("a", "c") == 3 and directory.rename("d", "b") == 2
  expect listed(directory, bookmark) == [("c", 1)]
}

test "a rename with no space changes nothing, and leaves nothing to save" {
  var directory = Directory(seed, max_blocks: each(1, 2)), drive = Drive {}
  for n in 0..101 { directory.insert(name(n), u64(n)) }
  _ = drive.save(edit directory)
  before = copy directory
  expect directory.rename(name(7), "x".repeat(2019)) fails :name_too_long
  expect directory.rename(name(7), "x".repeat(57)) fails :no_space
  expect directory == before and drive.save(edit directory) == []

  expect directory.rename(name(7), "x".repeat(56)) is none
  expect directory.rename(name(8), "x".repeat(56)) == 7
}

test "room in the old name's leaf is no use to a new name that belongs in another" {
  // These fill both leaves.
  var directory = Directory.with_hash(first_byte, 64, 3)
  for n, each in ["b", "d", "f", "g"] { directory.insert(each, u64(n)) }

  before = copy directory
  expect directory.rename("b", "z") fails :no_space
  expect directory == before
  expect directory.rename("f", "z") is none and directory.find("z") == 2
}

test "a saved rename is found and loaded, and the old name is nowhere on the disk" {
  var directory = with_names(102), drive = Drive {}
  _ = drive.save(edit directory)
  expect directory.rename(name(7), name(500)) is none
  expect directory.rename(name(8), name(9)) == 9
  _ = drive.save(edit directory)

  expect drive.find(name(500)).0 == 7 and drive.find(name(9)).0 == 8
  for gone in [name(7), name(8)] {
    expect drive.find(gone).0 is none and not drive.contains(gone)
  }

  expect drive.load().size == 101 and listed(drive.load()) == listed(directory)
}

test "every name of a large directory can be renamed" {
  var directory = with_names(100_000)
  for n in 0..100_000 { expect directory.rename(name(n), name(n + 100_000)) is none }
  expect directory.size == 100_000
  for n in 0..100_000 {
    expect directory.find(name(n + 100_000)) == u64(n) and directory.find(name(n)) is none
  }
}

test "a rename's refusal names the option that would avoid it" {
  expect "{RenameRefusal.name_too_long}".contains("block_size")
  expect "{RenameRefusal.no_space}".contains("max_blocks")
}
