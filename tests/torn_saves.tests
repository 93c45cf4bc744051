// Disks whose label and blocks are each as some save wrote them, as after a crash.
import hashdir { Directory, Unreadable }
import random
import ./drive { Broken, Drive }
import ./names { first_byte, name, seed, with_names }

// Makes a load or a lookup, which may only blame the block that was really damaged, if one was.
fn expect_fair_blame(damaged: u32?, call: fn() fails Unreadable | Broken) {
  call() catch Unreadable(why) {
    expect why == :mixed_saves or (why is :damaged_block(number) and number == damaged)
  }
}

test "a root that's left over from a smaller tree isn't called damaged" {
  var directory = with_names(102), drive = Drive {}
  _ = drive.save(edit directory)
  first_root = copy drive.blocks[2]
  for n in 102..30_000 { directory.insert(name(n), u64(n)) }
  _ = drive.save(edit directory)
  drive.blocks[2] = first_root

  expect drive.load() fails Unreadable.mixed_saves
  for n in 0..102 { expect_fair_blame(none, () => _ = drive.find(name(n))) }
}

test "such a root is only damaged once one of its bytes changes" {
  var directory = Directory.with_hash(first_byte, 80), drive = Drive {}
  for letter in "abc".bytes { directory.insert([letter], 1) }
  _ = drive.save(edit directory)
  first_root = copy drive.blocks[2]
  for letter in "defghijk".bytes { directory.insert([letter], 1) }
  _ = drive.save(edit directory)
  drive.blocks[2] = first_root

  expect drive.load_with_hash(first_byte) fails Unreadable.mixed_saves
  for letter in "abcdefghijk".bytes {
    expect_fair_blame(none, () => _ = drive.find_with_hash([letter], first_byte))
  }

  for at in 0..80 {
    for flipped in 1..256 {
      var damaged = copy drive
      damaged.blocks[2][at] ^= u8(flipped)
      expect damaged.load_with_hash(first_byte) fails Unreadable.damaged_block(2)
    }
  }
}

// Grows a directory from nothing, and returns the disk of each save. Now and then it goes back to
// an earlier copy, so that one number may be a leaf in one save and an index block in another.
fn saves_while_growing(block_size: Int, names: [Text], edit rng: random.Rng) -> List<Drive> {
  var directory = Directory(seed, block_size), copies = List<Directory>(), saves = List<Drive>()
  for _ in 0..12 {
    for _ in 0..=rng.below(2 * directory.size + 4) {
      picked = names[rng.below(names.size)]
      directory.insert(picked, rng.next()) catch :exists {
        if rng.below(4) == 0 { _ = directory.remove(picked) }
      }
    }

    var drive = Drive {}
    _ = drive.save(edit directory, all: true)
    saves.push(drive)
    copies.push(directory)
    if rng.below(8) == 0 { directory = copies[rng.below(copies.size)] }
  }

  saves
}

type SmallBlock = Int where 64 <= it <= 200

test "a block that some save wrote at its number is never called damaged" (
  key: u64,
  block_size: SmallBlock,
) {
  var rng = random.new(key)
  longest = Directory(seed, block_size).max_name_size()
  names = List.filled_by(100, n => "{n}".pad_end(rng.below(longest + 1)))
  saves = saves_while_growing(block_size, names, edit rng)
  for _ in 0..40 {
    (labeled, other) = (saves[rng.below(saves.size)], saves[rng.below(saves.size)])
    var torn = copy labeled
    for _ in 0..=rng.below(3) {
      number = rng.below(min(labeled.blocks.size, other.blocks.size))
      torn.blocks[number] = other.blocks[number]
    }

    if torn != labeled { expect torn.load() fails Unreadable.mixed_saves }

    damaged = if rng.below(4) == 0 { some(u32(rng.below(torn.blocks.size))) } else { none }
    if damaged is some(number) { torn.blocks[number][rng.below(block_size)] ^= 1 }
    expect_fair_blame(damaged, () => _ = torn.load())
    for each in names[..20] { expect_fair_blame(damaged, () => _ = torn.find(each)) }
  }
}
