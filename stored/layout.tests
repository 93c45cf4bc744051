import codec
import ../tree/entry_key { key_of }

fn sample_leaf() -> List<u8> {
  entries: List<Entry> = [
    Entry { key: key_of(2, 0), name: "ab", inode: 0x0102 },
    Entry { key: key_of(2, 1), name: "", inode: 7 },
  ]

  write_leaf(StoredLeaf { entries, limit: key_of(4, 0), next: 9 }, 5, 64)
}

const sample_children: List<Child> = [
  Child { lowest: 0, number: 3 },
  Child { lowest: 0x0102, number: 4 },
]

fn hex(fields: [Str]) -> List<u8> { codec.from_hex(fields.join("")) else panic("it isn't hex") }

// The checksums are from zlib.
test "a leaf's bytes, worked by hand" {
  expect sample_leaf()
    == hex(["ee5535a2", "0000", "0200", "0000000002000000", "09000000"])
      + hex(["0000000001000000", "0201000000000000", "02000000", "6162"])
      + hex(["0100000001000000", "0700000000000000", "00000000", "0000"])
}

test "an index block's bytes, worked by hand" {
  expect write_index(sample_children, 1, 6, 64)
    == hex(["2535f1b3", "0100", "0200", "0000000000000000", "00000000"])
      + hex(["0000000000000000", "03000000", "0201000000000000", "04000000"])
      + List.filled(20, u8(0))
}

test "a block reads back as it was written" {
  block = sample_leaf()
  expect is_intact(block, 5, 64) and level_of(block) == 0
  expect write_leaf(try read_leaf(block, 64), 5, 64) == block

  branch = write_index(sample_children, 3, 6, 64)
  expect is_intact(branch, 6, 64) and level_of(branch) == 3
  expect read_index(branch, 64) == sample_children
}

test "a changed byte, a wrong length or a wrong number shows" {
  block = sample_leaf()
  for at in 0..64 {
    for flipped in 1..256 {
      var changed = copy block
      changed[at] ^= u8(flipped)
      expect not is_intact(changed, 5, 64)
    }
  }

  expect not is_intact(block[..63], 5, 64) and not is_intact(block + [0], 5, 64)
  expect not is_intact([], 5, 64) and not is_intact(block, 4, 64)
}

test "a leaf that no directory would write is refused" {
  (at, byte) = each(
    (6, 1),      // It has more than its count says.
    (6, 3),      // An entry starts too near the end.
    (12, 1),     // The limit isn't above the keys.
    (15, 0x80),  // The limit isn't a key.
    (36, 3),     // A name is too long.
    (42, 0),     // Two keys are equal.
    (46, 0),     // The keys fall.
    (49, 0x80),  // A key has 64 bits.
    (63, 1),     // The unused bytes aren't zeros.
  )

  var block = sample_leaf()
  block[at] = u8(byte)
  expect read_leaf(block, 64) is none
}

test "a leaf is refused for the unused ordinal, a name past its end, or a link from the last" {
  var block = sample_leaf()
  block.store_le32(42, 0x7fff_fffe)
  expect read_leaf(block, 64) is not none
  block.store_le32(42, 0x7fff_ffff)
  expect read_leaf(block, 64) is none

  entries = List.filled_by(3, n => Entry { key: u64(n), name: "", inode: 0 })
  block = write_leaf(StoredLeaf { entries, limit: no_limit, next: 0 }, 0, 84)
  block[76] = 4
  expect read_leaf(block, 84) is not none
  block[each(16, 76)] += 1
  expect read_leaf(block, 84) is none
}

test "an index block that no directory would write is refused" {
  // One child, too many, keys that don't rise, a key of 64 bits, and bytes that should be zeros.
  (at, byte) = each((6, 1), (6, 4), (21, 2), (39, 0x80), (8, 1), (19, 1), (63, 1))
  var block = write_index(sample_children, 1, 6, 64)
  block[at] = u8(byte)
  expect read_index(block, 64) is none
  expect read_index(write_index(sample_children[..1], 1, 6, 64), 64) is none
}
