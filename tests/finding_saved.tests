import hashdir { Directory, Unreadable, find_saved }
import random
import ./drive { Broken, Drive, every_damage, saved }
import ./names { few_hashes, name, random_names, same_hash, seed, with_names }

test "a lookup reads one block of a list, and two of a small tree" {
  expect saved(Directory(seed)).find("a") == (none, 1)

  var directory = with_names(102)
  _ = directory.replace(name(7), 900)
  expect saved(directory).find(name(7)) == (900, 2)
}

type SmallBlock = Int where 64 <= it <= 200
type HashCount = Int where 1 <= it <= 300

test "a lookup gives the directory's own answer, in as many reads as that counts" (
  key: u64,
  block_size: SmallBlock,
  hashes: HashCount,
) {
  var rng = random.new(key), directory = Directory.with_hash(few_hashes(_, hashes), block_size)
  names = random_names(100, directory.max_name_size() + 1, edit rng)
  for each in names {
    directory.insert(each, rng.next()) catch _ {}
  }

  for each in names[..rng.below(names.size)] { _ = directory.remove(each) }

  drive = saved(directory)
  for each in names {
    expect drive.find_with_hash(each, few_hashes(_, hashes))
      == (directory.find(each), directory.reads_to_find(each))
  }
}

test "a lookup ends at the last leaf, even for the highest hash" {
  hash: u32 = each(0, 0xffff_ffff)
  var directory = Directory.with_hash(same_hash(_, hash), 64)
  for n in 0..20 { directory.insert("{n}", u64(n)) }
  drive = saved(directory)
  for n in 0..21 {
    expect drive.find_with_hash("{n}", same_hash(_, hash))
      == (directory.find("{n}"), directory.reads_to_find("{n}"))
  }
}

test "a lookup passes on a failed read" {
  drive = saved(with_names(102))
  expect find_saved("a", drive.label, seed, _ => fail Broken { code: 5 }) fails Broken { code: 5 }
}

// Returns whether the lookup named block 1. Otherwise it has to give the right inode.
fn meets_damage(drive: Drive, n: Int) -> Bool {
  (inode, _) = drive.find(name(n)) catch Unreadable(why) {
    expect why == :damaged_block(1)
    return true
  }

  expect inode == u64(n)
  false
}

test "a lookup names a damaged block, or else gives the right inode" {
  intact = saved(with_names(102))
  is_in_block_1 = List.filled_by(102, n => intact.blocks[1].contains(name(n)))
  for way, damage in every_damage() {
    var drive = copy intact
    drive.damage_block_1(damage)
    for n in way % 34..102 by 34 { expect meets_damage(drive, n) == is_in_block_1[n] }
  }
}

test "a lookup refuses a damaged label, a wrong seed and the wrong kind of hash" {
  intact = saved(with_names(102))
  for at in 0..intact.label.size {
    var drive = copy intact
    drive.label[at] ^= 1
    expect drive.find(name(7)) fails Unreadable.damaged_label
  }

  for bit in 0..128 {
    var other = seed
    other[bit / 8] ^= u8(1 << (bit % 8))
    expect intact.find(name(7), other) fails Unreadable.wrong_hash
  }

  expect intact.find_with_hash(name(7), same_hash(_, 0)) fails Unreadable.wrong_hash
  expect saved(Directory.with_hash(same_hash(_, 0))).find("a") fails Unreadable.wrong_hash
}

test "a lookup doesn't miss a name because its leaf has split since the label's save" {
  var directory = with_names(101), drive = Drive {}
  _ = drive.save(edit directory)
  old_label = drive.label
  directory.insert(name(101), 101)
  _ = drive.save(edit directory)
  drive.label = old_label
  for n in 0..101 { expect drive.find(name(n)) fails Unreadable.mixed_saves }
}
