import hashdir { Bookmark, Directory }
import random

// Spreads `count` hashes from the lowest to the highest. Every name here starts with its number.
fn hash_by_id(name: [u8], count: Int) -> u32 {
  id = name.cut('-').0.to_int() else panic("a test's name starts with a number")
  u32(0xffff_ffff - id % count * 0xffff_ffff / max(count - 1, 1))
}

// Lists up to `limit` inodes, and moves the bookmark past them.
fn read_page(directory: Directory, edit bookmark: Bookmark, limit: Int) -> List<u64> {
  var inodes = List<u64>()
  for entry in directory.entries(bookmark) {
    if inodes.size == limit { break }
    inodes.push(entry.inode)
    bookmark = entry.resume
  }

  inodes
}

test "an empty or emptied directory lists nothing" {
  var directory = Directory([7; 16], 128)
  expect directory.entries().count() == 0
  for id in 0..50 { directory.insert("{id}", 1) }
  for id in 0..50 { _ = directory.remove("{id}") }
  expect directory.entries().count() == 0
}

test "a listing passes emptied leaves, and finds a name that's put back in any of them" {
  var directory = Directory.with_hash(hash_by_id(_, each(1, 3, 1000)), 128)
  for id in 0..60 { directory.insert("{id}", u64(id)) }
  for id in 1..60 { _ = directory.remove("{id}") }

  for id in 1..60 {
    directory.insert("{id}", u64(id))
    expect directory.entries().map(entry => entry.inode).sorted() == [0, u64(id)]
    _ = directory.remove("{id}")
  }
}

test "any offset from outside is safe to resume from, unless it's negative" {
  var directory = Directory.with_hash(hash_by_id(_, 2), 128)
  for id in 0..50 { directory.insert("{id}", 1) }
  expect Bookmark.from_offset(-1) is none
  expect directory.entries(try Bookmark.from_offset(0)).count() == 50
  expect directory.entries(try Bookmark.from_offset(1 << 40)).count() == 25
  expect directory.entries(try Bookmark.from_offset(Int.max_value())).count() == 0
}

test "a listing paused anywhere in the list resumes in the tree, even if what it listed is gone" {
  var directory = Directory.with_hash(hash_by_id(_, each(1, 3, 1000)), 256)
  for id in 0..10 { directory.insert("{id}", u64(id)) }
  expect directory.block_count() == 1

  var bookmark = Bookmark.start()
  first = read_page(directory, edit bookmark, each(0..11))
  if each(false, true) {
    for id in first { expect directory.remove("{id}") == id }
  }

  for id in 10..300 { directory.insert("{id}", u64(id)) }
  rest = read_page(directory, edit bookmark, 300).filter(id => id < 10)
  expect (first + rest).sorted() == [0, 1, 2, 3, 4, 5, 6, 7, 8, 9]
}

test "a name that's given a new inode keeps its place in a listing" {
  var directory = Directory.with_hash(hash_by_id(_, 1)), bookmark = Bookmark.start()
  for id in 0..4 { directory.insert("{id}", u64(id)) }
  expect read_page(directory, edit bookmark, 2) == [0, 1]

  // A new name with this hash would now get a place before the bookmark.
  expect directory.remove("0") == 0
  expect directory.replace("2", 20) == 2 and directory.replace("0", 9) is none
  expect read_page(directory, edit bookmark, 9) == [20, 3]
  expect directory.find("2") == 20 and directory.find("1") == 1 and directory.size == 3
}

// `owed` has the names that have existed since the listing began, and `seen` has those that it has
// listed since they were last added.
data Lister { bookmark: Bookmark, owed: Set<Text>, seen: Set<Text> }

fn Lister.new(model: Map<Text, u64>) -> Lister {
  Lister { bookmark: Bookmark.start(), owed: Set.of(model.keys()), seen: Set() }
}

fn Lister.forget(edit self, name: Str) {
  _ = @owed.swap_remove(name)
  _ = @seen.swap_remove(name)
}

// Lists a few more names, and starts again if that was the end.
fn Lister.advance(edit self, directory: Directory, model: Map<Text, u64>, limit: Int) {
  var listing = directory.entries(@bookmark)
  for _ in 0..limit {
    entry = listing.next() else {
      expect @seen.has_all(@owed) and listing.next() is none
      self = Lister(model)
      return
    }

    name = entry.name.utf8_lossy()
    expect model.get(name) == entry.inode and not @seen.has(name)
    expect entry.resume.offset > @bookmark.offset
    @seen.add(name)
    @bookmark = Bookmark.from_offset(entry.resume.offset) else panic("an offset was refused")
  }
}

type SmallBlock = Int where 80 <= it <= 300
type HashCount = Int where 1 <= it <= 200

test "it agrees with a Map while three listings take turns with its changes" (
  seed: u64,
  block_size: SmallBlock,
  hashes: HashCount,
) {
  var rng = random.new(seed), model = Map<Text, u64>()
  var directory = Directory.with_hash(hash_by_id(_, hashes), block_size)
  var listers = List.filled(3, Lister(model))
  names = List.filled_by(150, id => "{id}" + "-".repeat(rng.below(directory.max_name_size() - 2)))

  for step in 0..750 {
    name = names[rng.below(names.size)]
    match rng.below(11) {
      0..=3 => if model.has(name) {
        expect directory.insert(name, u64(step)) fails :exists
      } else {
        directory.insert(name, u64(step))
        model[name] = u64(step)
      }
      4 | 5 => {
        expect directory.remove(name) == model.swap_remove(name)
        for edit lister in listers { lister.forget(name) }
      }
      6 => {
        inode = rng.next()
        expect directory.replace(name, inode) == model.get(name)
        if model.has(name) { model[name] = inode }
      }
      7 | 8 => {
        new_name = names[rng.below(names.size)]
        inode = model.swap_remove(name) else {
          expect directory.rename(name, new_name) fails :missing
          continue
        }

        expect directory.rename(name, new_name) == model.get(new_name)
        model[new_name] = inode
        expect directory.find(new_name) == inode

        // A name that's renamed over is still owed.
        if new_name != name {
          for edit lister in listers { lister.forget(name) }
        }
      }
      else => listers[rng.below(3)].advance(directory, model, 1 + rng.below(6))
    }

    expect directory.find(name) == model.get(name) and directory.size == model.size
  }

  for edit lister in listers { lister.advance(directory, model, names.size + 1) }
  for name in names { expect directory.find(name) == model.get(name) }
  listed = directory.entries().map(entry => (entry.name.utf8_lossy(), entry.inode))
  expect listed.size == model.size and Map.of_pairs(listed) == model
}
