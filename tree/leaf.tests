fn empty_leaf(size: Size) -> Block {
  var block = Block { bytes: List.filled(size, u8(0xee)) }
  format(edit block)
  block
}

fn add(edit block: Block, key: EntryKey, name: [u8]) {
  insert(edit block, slots.first_from(block, key), Entry { key, name, inode: key + 100 })
}

fn names(block: Block) -> List<Text> { entries(block).map(entry => entry.name.utf8_lossy()) }

test "a leaf's bytes, worked by hand" {
  var block = empty_leaf(64)
  add(edit block, 5, "ab")
  expect block.bytes[..8] == [1, 0, 0, 0, 10, 0, 0, 0]
  expect block.bytes[20..32] == [5, 0, 0, 0, 0, 0, 0, 0, 54, 0, 10, 0]
  expect block.bytes[54..] == [105, 0, 0, 0, 0, 0, 0, 0, 'a', 'b']
}

test "two gaps are closed for a name that needs every byte of both" {
  var block = empty_leaf(128)
  for key, name in ["aaaaaaa", "bbbbbbb", "ccccccc", "ddddddd"] { add(edit block, u64(key), name) }
  expect not has_room(block, "")

  remove(edit block, 2)
  remove(edit block, 0)
  expect not has_room(block, "x".repeat(35))
  add(edit block, 2, "x".repeat(34))
  expect names(block) == ["bbbbbbb", "x".repeat(34), "ddddddd"]
}

type FewKeys = u64 where it < 12
type NameSize = Int where 0 <= it <= 70

// Each step removes its key if the leaf has it, and otherwise adds it if there's room.
test "a leaf agrees with a sorted list" (steps: List<(FewKeys, NameSize)>) {
  var block = empty_leaf(200), model = List<(EntryKey, Text)>()
  for (key, size) in steps {
    name = "{Char(u8('a' + key))}".repeat(size)
    fits = model.sum(each => 20 + each.1.size) + 20 + size <= 180
    expect has_room(block, name) == fits

    if model.find_where(each => each.0 == key) is some(slot) {
      remove(edit block, slot)
      _ = model.remove(slot)
    } else if fits {
      add(edit block, key, name)
      model.push((key, name))
      model.sort()
    }

    expect entries(block).map(entry => (entry.key, entry.name.utf8_lossy())) == model
    expect entries(block).all(entry => entry.inode == entry.key + 100)
  }
}

test "one split makes room, whatever the sizes and wherever the new name goes" {
  sizes = [0, 1, 7, 16, 33, max_name_size(128)]
  for choice in 0..sizes.size.pow(4) {
    var full = empty_leaf(128)
    link(edit full, 99, 3)
    for i in 0..4 {
      name = "{i}".repeat(sizes[choice / sizes.size.pow(i) % sizes.size])
      if has_room(full, name) { add(edit full, u64(2 * i + 1), name) }
    }

    for size in sizes {
      name = "x".repeat(size)
      if has_room(full, name) { continue }
      for key in 0..=8 by 2 {
        expect_sound_split(full, Entry { key: u64(key), name, inode: 1 })
      }
    }
  }
}

fn expect_sound_split(full: Block, added: Entry) {
  var lower = copy full, upper = Block { bytes: List.filled(full.bytes.size, u8(0xee)) }
  boundary = split(edit lower, edit upper, 7, added)
  expect entries(lower) + entries(upper) == (entries(full) + [added]).sorted_by(entry => entry.key)
  expect entries(lower).all(entry => entry.key < boundary) and boundary <= entry_at(upper, 0).key
  expect (limit(lower), next(lower), limit(upper), next(upper)) == (boundary, 7, 99, 3)
}
