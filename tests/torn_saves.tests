// Disks whose label and blocks are each as some save wrote them, as after a crash.
import hashdir { Directory, Unreadable }
import ./drive { Broken, Drive, name, with_names }

// Makes a lookup, which may answer, or see the mix, but mustn't find anything else wrong.
fn expect_no_blame(look_up: fn() fails Unreadable | Broken) {
  look_up() catch Unreadable(why) { expect why == :mixed_saves }
}

test "a root that's left over from a smaller tree isn't called damaged" {
  var directory = with_names(102), drive = Drive {}
  _ = drive.save(edit directory)
  first_root = copy drive.blocks[2]
  for n in 102..30_000 { directory.insert(name(n), u64(n)) }
  _ = drive.save(edit directory)
  drive.blocks[2] = first_root

  expect drive.load() fails Unreadable.mixed_saves
  for n in 0..102 { expect_no_blame(() => _ = drive.find(name(n))) }
}

fn only_byte(name: [u8]) -> u32 { name[0] }

test "such a root is only damaged once one of its bytes changes" {
  var directory = Directory.with_hash(only_byte, 80), drive = Drive {}
  for letter in "abc".bytes { directory.insert([letter], 1) }
  _ = drive.save(edit directory)
  first_root = copy drive.blocks[2]
  for letter in "defghijk".bytes { directory.insert([letter], 1) }
  _ = drive.save(edit directory)
  drive.blocks[2] = first_root

  expect drive.load_with_hash(only_byte) fails Unreadable.mixed_saves
  for letter in "abcdefghijk".bytes {
    expect_no_blame(() => _ = drive.find_with_hash([letter], only_byte))
  }

  for at in 0..80 {
    for flipped in 1..256 {
      var damaged = copy drive
      damaged.blocks[2][at] ^= u8(flipped)
      expect damaged.load_with_hash(only_byte) fails Unreadable.damaged_block(2)
    }
  }
}
