fn empty_leaf(size: Size) -> List<u8> {
  var block = List.filled(size, u8(0xee))
  format(edit block)
  block
}

fn add(edit block: [u8], key: EntryKey, name: [u8]) {
  insert(edit block, slots.first_from(block, key), Entry { key, name, inode: key + 100 })
}

fn names(block: [u8]) -> List<Text> { entries(block).map(entry => entry.name.utf8_lossy()) }

test "a leaf's bytes, worked by hand" {
  var block = empty_leaf(64)
  add(edit block, 5, "ab")
  expect block[..8] == [1, 0, 0, 0, 10, 0, 0, 0]
  expect block[20..32] == [5, 0, 0, 0, 0, 0, 0, 0, 54, 0, 10, 0]
  expect block[54..] == [105, 0, 0, 0, 0, 0, 0, 0, 'a', 'b']
}

test "two gaps are closed for a name that needs every byte of both" {
  var block = empty_leaf(128)
  for key, name in ["aaaaaaa", "bbbbbbb", "ccccccc", "ddddddd"] { add(edit block, u64(key), name) }
  expect not has_room(block, "")

  remove(edit block, 2)
  remove(edit block, 0)
  expect not has_room(block, "x".repeat(35))
  add(edit block, 2, "x".repeat(34))
  expect names(block) == ["bbbbbbb", "x".repeat(34), "ddddddd"]
}

type FewKeys = u64 where it < 12
type NameSize = Int where 0 <= it <= 70

// Each step removes its key if the leaf has it, and otherwise adds it if there's room.
test "a leaf agrees with a sorted list" (steps: List<(FewKeys, NameSize)>) {
  var block = empty_leaf(200), model = List<(u64, Text)>()
  for (key, size) in steps {
    name = "{Char(u8('a' + key))}".repeat(size)
    fits = model.sum(each => 20 + each.1.size) + 20 + size <= 180
    expect has_room(block, name) == fits

    if model.find_where(each => each.0 == key) is some(slot) {
      remove(edit block, slot)
      _ = model.remove(slot)
    } else if fits {
      add(edit block, key, name)
      model.push((key, name))
      model.sort()
    }

    expect entries(block).map(entry => (entry.key, entry.name.utf8_lossy())) == model
    expect entries(block).all(entry => entry.inode == entry.key + 100)
  }
}
