import hashdir { Directory }
import random
import ./drive { Broken, Drive }
import ./names { few_hashes, name, random_names, seed, with_names }

test "a new directory saves as one block, and then as none" {
  var directory = Directory(seed), drive = Drive {}
  expect drive.save(edit directory) == [0] and drive.blocks[0].size == 4096
  label = drive.label
  expect drive.save(edit directory) == [] and drive.label == label
}

test "a save hands over just the blocks that changed" {
  var directory = with_names(101), drive = Drive {}
  expect drive.save(edit directory) == [0]
  directory.insert(name(101), 101)
  expect drive.save(edit directory) == [0, 1, 2]
  expect directory.replace(name(7), 900) == 7
  expect drive.save(edit directory).size == 1

  expect directory.insert(name(7), 7) fails :exists
  expect directory.remove("absent") is none and directory.replace("absent", 1) is none
  expect drive.save(edit directory) == []
  expect drive.save(edit directory, all: true) == [0, 1, 2]
  expect drive.save(edit directory) == []
}

test "if any write fails, the caller gets that failure, and all of the blocks stay due" {
  var directory = with_names(102), drive = Drive {}
  _ = drive.save(edit directory)
  for n in 0..102 { _ = directory.replace(name(n), 0) }

  // 3 stands for the label.
  failing = each(0, 1, 3)
  expect directory.save(
    (number, _) => if number == failing { fail Broken { code: failing } },
    _ => fail Broken { code: 3 },
  ) fails Broken { code: failing }
  expect drive.save(edit directory) == [0, 1]
}

test "neither the seed nor a removed name is on the disk" (key: u64) {
  var rng = random.new(key), secret = [u8(0); 16]
  secret.copy_from(rng.bytes(16))
  inodes = List.filled_by(60, _ => rng.next())
  var directory = Directory(secret, 256), drive = Drive {}
  for n, inode in inodes { directory.insert(name(n), inode) }
  _ = drive.save(edit directory)
  for n in 0..60 by 2 { _ = directory.remove(name(n)) }
  _ = drive.save(edit directory)

  expect not drive.contains(secret[..8]) and not drive.contains(secret[8..])
  for n, inode in inodes {
    expect drive.contains(name(n)) == (n % 2 == 1)
    expect drive.contains(inode.le_bytes()) == (n % 2 == 1)
  }
}

type SmallBlock = Int where 64 <= it <= 200
type HashCount = Int where 1 <= it <= 300

test "each call changes as few blocks as it should, and no other block's bytes" (
  key: u64,
  block_size: SmallBlock,
  hashes: HashCount,
) {
  var rng = random.new(key), drive = Drive {}
  var directory = Directory.with_hash(few_hashes(_, hashes), block_size, 1 + rng.below(100))
  names = random_names(80, directory.max_name_size() + 1, edit rng)
  _ = drive.save(edit directory)
  for _ in 0..150 {
    (picked, before) = (names[rng.below(names.size)], directory.block_count())
    has_changed = match rng.below(5) {
      0 => directory.remove(picked) is not none
      1 => directory.replace(picked, rng.next()) is not none
      else => {
        directory.insert(picked, rng.next())
        true
      } catch _ {
        false
      }
    }

    added = directory.block_count() - before
    expect Int(has_changed) <= drive.save(edit directory).size <= Int(has_changed) + 2 * added

    var twin = copy directory, whole = Drive {}
    _ = whole.save(edit twin, all: true)
    expect whole == drive and drive.blocks.all(block => block.size == block_size)
  }
}

test "a rename changes as few blocks as it should, and is there when the disk is searched" (
  key: u64,
  block_size: SmallBlock,
  hashes: HashCount,
) {
  var rng = random.new(key), drive = Drive {}
  var directory = Directory.with_hash(few_hashes(_, hashes), block_size, 1 + rng.below(100))
  names = random_names(150, directory.max_name_size() + 1, edit rng)
  for each in names[..40] {
    directory.insert(each, rng.next()) catch _ {}
  }

  _ = drive.save(edit directory)
  for _ in 0..60 {
    entry = rng.choice(directory.entries().map(each => (copy each.name, each.inode))) else return
    (old_name, inode) = entry
    (new_name, before) = (names[rng.below(names.size)], directory.block_count())
    _ = directory.rename(old_name, new_name) catch _ {
      expect drive.save(edit directory) == []
      continue
    }

    most = if new_name == old_name { 0 } else { 2 * (directory.block_count() - before) + 2 }
    expect drive.save(edit directory).size <= most
    expect drive.find_with_hash(new_name, few_hashes(_, hashes)).0 == inode
    expect new_name == old_name or drive.find_with_hash(old_name, few_hashes(_, hashes)).0 is none

    var twin = copy directory, whole = Drive {}
    _ = whole.save(edit twin, all: true)
    expect whole == drive
  }
}
