import hashdir { Bookmark, Directory, Unreadable }
import ./drive { Broken, Drive, every_damage, saved }
import ./names { name, same_hash, seed, with_names }

fn names_from(directory: Directory, bookmark: Bookmark) -> List<Text> {
  directory.entries(bookmark).map(entry => entry.name.utf8_lossy())
}

test "a new directory loads with no names and one block" {
  loaded = saved(Directory(seed)).load()
  expect loaded.size == 0 and loaded.block_count() == 1 and loaded.entries().count() == 0
}

test "a loaded directory has nothing due, and a removal outlasts a failed save" {
  var directory = with_names(101), drive = Drive {}
  _ = drive.save(edit directory)
  directory.insert(name(101), 101)
  _ = drive.save(edit directory)
  _ = directory.replace(name(7), 900)
  _ = drive.save(edit directory)
  expect drive.find(name(7)) == (900, 2)

  var loaded = drive.load()
  expect drive.save(edit loaded) == [] and loaded.find(name(7)) == 900

  if each(false, true) { directory = loaded }
  expect directory.remove(name(8)) == 8
  expect directory.save((_, _) => fail Broken { code: 5 }, _ => {}) fails Broken { code: 5 }
  expect drive.save(edit directory).size == 1
  expect drive.load().size == 101 and not drive.contains(name(8))
}

test "a bookmark and a free key outlast a save and a load, among names with one hash" {
  var directory = Directory.with_hash(same_hash(_, 5), 64)
  for at, each in ["a", "b", "c", "d", "e", "f"] { directory.insert(each, u64(at + 1)) }
  expect directory.block_count() == 4
  third = try directory.entries().get(2)
  expect third.name == "c"
  offset = third.resume.offset

  _ = directory.remove("b")
  drive = saved(directory)
  var loaded = drive.load_with_hash(same_hash(_, 5))
  expect names_from(loaded, try Bookmark.from_offset(offset)) == ["d", "e", "f"]
  loaded.insert("g", 7)
  expect loaded.block_count() == 4
  expect names_from(loaded, Bookmark.start()) == ["a", "g", "c", "d", "e", "f"]

  expect drive.load_with_hash(same_hash(_, 6)) fails Unreadable.wrong_hash
  expect drive.load() fails Unreadable.wrong_hash
}

fn hash_but_for(name: [u8], odd_one: Str) -> u32 { u32(Int(name == odd_one)) }

test "a hash that disagrees about just one name is refused" {
  var directory = Directory.with_hash(same_hash(_, 0), 64)
  for n in 0..10 { directory.insert("{n}", 0) }
  odd_one = "{each(0..10)}"
  expect saved(directory).load_with_hash(hash_but_for(_, odd_one)) fails Unreadable.wrong_hash
}

test "a loaded directory has its limits" {
  var directory = Directory(seed, 64, 1)
  directory.insert("a", 1)
  directory.insert("b", 2)
  var loaded = saved(directory).load()
  expect loaded.insert("c", 3) fails :no_space
  expect loaded.insert("abc", 3) fails :name_too_long
}

test "loading passes on a failed read" {
  drive = saved(with_names(102))
  failing = each(0..3)
  expect Directory.load(drive.label, seed, number => {
    if number == failing { fail Broken { code: failing } }
    drive.read(number)
  }) fails Broken { code: failing }
}

test "loading names a damaged block" {
  intact = saved(with_names(102))
  for damage in every_damage() {
    var drive = copy intact
    drive.damage_block_1(damage)
    expect drive.load() fails Unreadable.damaged_block(1)
  }
}

test "loading refuses a damaged label, a wrong seed and the wrong kind of hash" {
  intact = saved(with_names(102))
  for at in 0..intact.label.size {
    var drive = copy intact
    drive.label[at] ^= 1
    expect drive.load() fails Unreadable.damaged_label
  }

  for bit in 0..128 {
    var other = seed
    other[bit / 8] ^= u8(1 << (bit % 8))
    expect intact.load(other) fails Unreadable.wrong_hash
  }

  expect saved(Directory(seed)).load([8; 16]) fails Unreadable.wrong_hash
  expect saved(Directory(seed)).load_with_hash(same_hash(_, 0)) fails Unreadable.wrong_hash
}

test "loading refuses a mix of two saves" {
  var directory = with_names(102), drive = Drive {}
  _ = drive.save(edit directory)
  before = copy drive
  for n in 0..102 { _ = directory.replace(name(n), u64(n + 1000)) }
  written = drive.save(edit directory)
  expect written.size == 2

  for unwritten in written {
    var torn = copy drive
    torn.blocks[unwritten] = before.blocks[unwritten]
    expect torn.load() fails Unreadable.mixed_saves
  }

  expect Drive { ..drive, label: before.label }.load() fails Unreadable.mixed_saves
  expect drive.load().find(name(7)) == 1007
}

test "the smallest and the largest blocks load, with the longest names and with none" {
  var directory = Directory(seed, each(64, 65, 65535, 65536))
  longest = directory.max_name_size()
  for n in 0..60 { directory.insert("{n}".pad_end(longest), u64(n)) }
  for n in 0..each(0, 50, 60) { _ = directory.remove("{n}".pad_end(longest)) }

  var loaded = saved(directory).load()
  for n in 0..99 {
    directory.insert("{n}", 1) catch :exists {}
    loaded.insert("{n}", 1) catch :exists {}
  }

  expect loaded.entries().list() == directory.entries().list()
  expect loaded.block_count() == directory.block_count()
}
