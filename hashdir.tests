import ./tests/names { same_hash, seed }

test "a name is found until it's removed" {
  var directory = Directory(seed)
  directory.insert("notes.txt", 12)
  expect directory.insert("notes.txt", 13) fails :exists
  expect directory.find("notes.txt") == 12 and directory.find("Notes.txt") is none
  expect directory.size == 1 and directory.reads_to_find("notes.txt") == 1

  expect directory.remove("notes.txt") == 12
  expect directory.find("notes.txt") is none and directory.remove("notes.txt") is none
  expect directory.size == 0
}

test "names with equal hashes are told apart by every byte" {
  var directory = Directory.with_hash(same_hash(_, each(0, 5, 0xffff_ffff)))
  names = ["", "a", "a\0", "ab", "b", "a/b", "é"]
  for inode, name in names { directory.insert(name, u64(inode)) }
  expect directory.remove("a") == 1
  directory.insert("c", u64.max_value())

  for inode, name in names {
    expect directory.find(name) == if name == "a" { none } else { some(u64(inode)) }
  }

  expect directory.find("c") == u64.max_value() and directory.find("abc") is none
}

test "a name may take nearly half a block" {
  (block_size, longest) = each((64, 2), (1024, 482), (4096, 2018), (65536, 32738))
  var directory = Directory(seed, block_size)
  expect directory.max_name_size() == longest
  expect directory.insert("x".repeat(longest + 1), 1) fails :name_too_long
  expect directory.find("x".repeat(100_000)) is none

  directory.insert("x".repeat(longest), 1)
  directory.insert("y".repeat(longest), 2)
  expect directory.find("x".repeat(longest)) == 1 and directory.find("y".repeat(longest)) == 2
  expect directory.block_count() == 1
}

test "the list becomes a tree just when it outgrows its block" {
  // Four of these entries fill the 108 bytes after the header.
  var directory = Directory(seed, 128)
  for n in 0..4 { directory.insert("name-0{n}", u64(n)) }
  expect directory.block_count() == 1 and directory.reads_to_find("name-00") == 1

  directory.insert("", 9)
  expect directory.block_count() == 3 and directory.reads_to_find("name-00") == 2
  for n in 0..4 { expect directory.find("name-0{n}") == u64(n) }
  expect directory.find("") == 9
}

test "a leaf splits only for a name that won't fit in its gaps" {
  // Five of these entries fill the block, and removing two frees 54 bytes.
  var directory = Directory(seed, 155)
  for n in 0..5 { directory.insert("name-0{n}", u64(n)) }
  expect directory.remove("name-00") == 0 and directory.remove("name-02") == 2

  (size, blocks) = each((34, 1), (35, 3))
  directory.insert("x".repeat(size), 9)
  expect directory.block_count() == blocks
}

test "names with one hash can fill many leaves, and their room is used again" {
  var directory = Directory.with_hash(same_hash(_, each(0, 5, 0xffff_ffff)), 128)
  for n in 100..300 { directory.insert("a{n}", u64(n)) }
  blocks = directory.block_count()

  // This empties whole leaves, which a lookup has to see past.
  for n in 100..250 { expect directory.remove("a{n}") == u64(n) }
  for n in 250..300 { expect directory.insert("a{n}", 0) fails :exists }
  for n in 100..250 { directory.insert("b{n}", u64(n)) }

  for n in 100..250 {
    expect directory.find("a{n}") is none and directory.find("b{n}") == u64(n)
  }

  for n in 250..300 { expect directory.find("a{n}") == u64(n) }
  expect directory.block_count() == blocks
}

test "a name is refused just when it needs too many blocks, and a refusal changes nothing" {
  max_blocks = each(1..40)
  var limited = Directory(seed, 64, max_blocks), unlimited = Directory(seed, 64)
  for n in 0..100 {
    var grown = copy unlimited
    grown.insert("{n}", u64(n))
    if grown.block_count() <= max_blocks {
      limited.insert("{n}", u64(n))
      unlimited = grown
      continue
    }

    before = copy limited
    expect limited.insert("{n}", u64(n)) fails :no_space
    expect limited.insert("0", u64(n)) fails :exists
    expect limited.insert("long", u64(n)) fails :name_too_long
    expect limited == before
  }

  expect limited.entries().list() == unlimited.entries().list()
}

test "a refusal names the option that would avoid it" {
  expect "{Refusal.name_too_long}".contains("block_size")
  expect "{Refusal.no_space}".contains("max_blocks")
}

test "the largest blocks split too" {
  var directory = Directory(seed, 65536)
  names = List.filled_by(40, n => "{n}".pad_end(directory.max_name_size() / (1 + n % 3)))
  for inode, name in names { directory.insert(name, u64(inode)) }
  for inode, name in names { expect directory.find(name) == u64(inode) }
  expect directory.entries().count() == names.size
}
