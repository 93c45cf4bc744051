import codec

const sample = Label {
  block_size: 4096,
  max_blocks: 1 << 32,
  block_count: 3,
  root: 2,
  height: 1,
  seed_check: 0x1122,
  digest: 0x3344,
}

fn resealed(take bytes: List<u8>) -> List<u8> {
  bytes.store_le32(0, checksum(bytes))
  bytes
}

// The checksum is from zlib.
test "a label's bytes, worked by hand" {
  expect codec.hex(sample.bytes())
    == [
      "5ea96ac8", "68646972", "01000000", "00100000", "0000000001000000", "0300000000000000",
    ].join("") + ["02000000", "0100", "0100", "2211000000000000", "4433000000000000"].join("")
}

test "a label reads back as it was written" {
  label = Label { ..sample, seed_check: each(none, some(0), some(u64.max_value())) }
  expect Label.read(label.bytes()) == label
}

test "a changed byte or a wrong length is damage" {
  bytes = sample.bytes()
  for at in 0..bytes.size {
    expect Label.read(bytes[..at]) fails :damaged_label
    for flipped in 1..256 {
      var changed = copy bytes
      changed[at] ^= u8(flipped)
      expect Label.read(changed) fails :damaged_label
    }
  }

  expect Label.read(resealed(bytes + [0])) fails :damaged_label
}

test "a good label of another version is told apart, whatever its size" {
  var bytes = sample.bytes() + List.filled(72, u8(0))
  bytes[8] = each(0, 2)
  bytes.truncate(each(12, 56, 128))
  expect Label.read(resealed(bytes)) fails :unknown_version
}

test "a field that's out of range is damage, even under a good checksum" {
  (at, byte) = each(
    (4, 0),      // The magic.
    (13, 0),     // Blocks of no bytes.
    (14, 1),     // Blocks of over 65,536.
    (16, 1),     // A limit of over 2^32 blocks.
    (20, 0),     // A limit of none.
    (24, 0),     // No blocks.
    (31, 0x80),  // Too many.
    (32, 3),     // A root that isn't one of them.
    (36, 32),    // Too tall a tree.
    (38, 0),     // A seed check without a seed.
    (38, 2),     // An unknown kind of hash.
  )

  var bytes = sample.bytes()
  bytes[at] = u8(byte)
  expect Label.read(resealed(bytes)) fails :damaged_label
  expect Label.read(Label { ..sample, max_blocks: 2 }.bytes()) fails :damaged_label
}
