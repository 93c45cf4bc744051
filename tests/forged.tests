// Disks whose checksums are good and whose contents aren't. These use only README.md's layout.
import crc
import hashdir { Directory, Unreadable }
import random
import siphash
import ./drive { Drive, saved }
import ./names { few_hashes, random_names, same_hash, with_names }

fn reseal(edit drive: Drive) {
  var digest: u64 = 0
  for number in 0..drive.blocks.size {
    edit block = drive.blocks[number]
    block.store_le32(0, crc.crc32(u32(number), block[4..]))
    digest +%= siphash.siphash([0; 16], block)
  }

  drive.label.store_le64(48, digest)
  drive.label.store_le32(0, crc.crc32(0, drive.label[4..]))
}

test "README.md's checksums are the ones that a save writes" {
  intact = saved(with_names(300))
  var drive = copy intact
  reseal(edit drive)
  expect drive == intact
  expect drive.label.load_le64(40) == siphash.siphash([7; 16], "hashdir seed")
}

// Leaves 0, 1 and 2 have "a" and "b", "c" and "d", and "e" and "f". Block 3 is the root.
fn six_names() -> Drive {
  var directory = Directory.with_hash(same_hash(_, 0), 64)
  for each in ["a", "b", "c", "d", "e", "f"] { directory.insert(each, 1) }
  saved(directory)
}

test "loading refuses each forgery that would break a rule" {
  (number, at, byte, why) = each(
    (2, 40, Int('a'), Unreadable.damaged_block(2)),  // A name is in two leaves.
    (0, 61, Int('a'), Unreadable.damaged_block(0)),  // A name is twice in one.
    (1, 20, 1, Unreadable.mixed_saves),              // A key is below its leaf's range.
    (1, 41, 4, Unreadable.damaged_block(1)),         // A key is above it.
    (1, 8, 5, Unreadable.mixed_saves),               // A limit isn't the end of its range.
    (0, 16, 2, Unreadable.mixed_saves),              // The chain skips a leaf.
    (1, 16, 0, Unreadable.mixed_saves),              // The chain goes back.
    (3, 28, 3, Unreadable.mixed_saves),              // The root is its own child.
    (3, 40, 0, Unreadable.mixed_saves),              // A leaf has two links to it.
    (3, 52, 4, Unreadable.mixed_saves),              // A child isn't one of the blocks.
    (3, 20, 1, Unreadable.mixed_saves),              // The lowest keys have no leaf.
    (3, 4, 2, Unreadable.mixed_saves),               // A block is at the wrong level.
  )

  var drive = six_names()
  drive.blocks[number][at] = u8(byte)
  reseal(edit drive)
  expect Directory.load_with_hash(drive.label, same_hash(_, 0), n => drive.blocks[n]) fails why
}

test "a name that isn't under its seeded hash is damage" {
  var drive = saved(with_names(102))
  drive.blocks[1][40] = 'F'
  reseal(edit drive)
  expect drive.load() fails Unreadable.damaged_block(1)
}

test "a label that counts blocks outside the tree is refused, without memory for them" {
  var drive = six_names()
  drive.blocks.push(drive.blocks[2])
  drive.label.store_le64(24, each(5, 1 << 32))
  reseal(edit drive)
  expect drive.load_with_hash(same_hash(_, 0)) fails Unreadable.mixed_saves
}

test "an index block with fewer children than a split leaves is refused" {
  // An index block holds five children, so a split leaves three.
  var directory = Directory.with_hash(same_hash(_, 0), 80)
  while directory.reads_to_find("0") < 3 { directory.insert("{directory.size}", 1) }
  var drive = saved(directory)

  // The first of a level's blocks could then be an earlier root, but no save writes such a second.
  is_first = each(true, false)
  thin = try drive.blocks.find_where(block => {
    block[4] == 1 and (block.load_le64(20) == 0) == is_first
  })

  why: Unreadable = if is_first { :mixed_saves } else { :damaged_block(u32(thin)) }
  drive.blocks[thin][6] = 2
  drive.blocks[thin][44..].fill(0)
  reseal(edit drive)
  expect Directory.load_with_hash(drive.label, same_hash(_, 0), n => drive.blocks[n]) fails why
}

test "a lookup doesn't follow a chain in a circle" {
  var drive = six_names()
  drive.blocks[1][16] = each(0, 1, 3)
  reseal(edit drive)
  expect drive.find_with_hash("g", same_hash(_, 0)) fails Unreadable.mixed_saves
}

test "a block with two links to it isn't read again, when it might have other bytes" {
  var drive = six_names()
  drive.blocks[3][52] = 1
  drive.blocks[1][16] = 1
  reseal(edit drive)
  var reads = List<u32>()
  expect Directory.load_with_hash(drive.label, same_hash(_, 0), number => {
    reads.push(number)
    drive.read(number)
  }) fails Unreadable.mixed_saves

  expect reads == [3, 0, 1]
}

// Changes a byte, or puts an extreme number or some other bytes of the disk where a field may be.
fn forge(edit drive: Drive, edit rng: random.Rng) {
  source = drive.blocks[rng.below(drive.blocks.size)]
  edit target = if rng.below(8) == 0 {
    drive.label
  } else {
    drive.blocks[rng.below(drive.blocks.size)]
  }

  at = rng.below(target.size - 7)
  match rng.below(5) {
    0 => target[at] = u8(rng.below(256))
    1 => target[at] +%= if rng.below(2) == 0 { 1 } else { 255 }
    2 => target.store_le64(at / 4 * 4, u64.max_value() >> rng.below(64))
    3 => target[at..].fill(0)
    else => {
      end = at + 1 + rng.below(target.size - at)
      target[at..end].copy_from(source[at..end])
    }
  }
}

// Moves a leaf's limit, and the index keys that match it. That makes trees which are sound, but
// which no split would have made.
fn move_boundary(edit drive: Drive, edit rng: random.Rng) {
  from = drive.blocks[rng.below(drive.blocks.size)].load_le64(8)
  step = rng.next() >> (1 + rng.below(63))
  to = match rng.below(3) {
    0 => from +% step
    1 => from -% step
    else => from -% 1
  }

  for edit block in drive.blocks {
    if block.load_le64(8) == from { block.store_le64(8, to) }
    if block[4] == 0 { continue }
    for at in 20..block.size - 11 by 12 {
      if block.load_le64(at) == from { block.store_le64(at, to) }
    }
  }
}

// Checks a directory against its own listing, and then against a Map while it changes.
fn expect_rules_hold(take directory: Directory, names: [List<u8>], edit rng: random.Rng) {
  var model = Map<List<u8>, u64>(), offset = 0
  for entry in directory.entries() {
    expect entry.resume.offset > offset and not model.has(entry.name)
    expect entry.name.size <= directory.max_name_size()
    offset = entry.resume.offset
    model[entry.name] = entry.inode
  }

  for each in model.keys() + names {
    expect directory.size == model.size and directory.find(each) == model.get(each)
    if rng.below(3) == 0 {
      expect directory.remove(each) == model.swap_remove(each)
    } else if not model.has(each) {
      directory.insert(each, 9) catch :no_space { continue }
      model[each] = 9
    }
  }

  for each in model.keys() {
    new_name = names[rng.below(names.size)]
    replaced = directory.rename(each, new_name) catch :no_space { continue }
    inode = model.swap_remove(each) else panic("only its own rename takes a name away")
    expect replaced == model.get(new_name)
    model[new_name] = inode
  }

  expect Map.of(directory.entries().list(), entry => (copy entry.name, entry.inode)) == model
}

type SmallBlock = Int where 64 <= it <= 160

test "a forged disk is refused, or loads as just that disk and keeps the rules" (
  key: u64,
  block_size: SmallBlock,
) {
  var rng = random.new(key)
  hashes = try rng.choice([1, 1, 3, 300])
  var directory = Directory.with_hash(few_hashes(_, hashes), block_size)
  names = random_names(40, directory.max_name_size(), edit rng)
  for each in names[..rng.below(names.size)] {
    directory.insert(each, 1) catch :exists {}
  }

  for each in names[..rng.below(names.size / 2)] { _ = directory.remove(each) }
  intact = saved(directory)

  for _ in 0..40 {
    var drive = copy intact
    for _ in 0..=rng.below(2) {
      if rng.below(3) == 0 {
        move_boundary(edit drive, edit rng)
      } else {
        forge(edit drive, edit rng)
      }
    }

    reseal(edit drive)

    // A read fails if the label counts blocks that aren't there.
    for each in names[..5] {
      _ = drive.find_with_hash(each, few_hashes(_, hashes)) catch _ {}
    }

    loaded = drive.load_with_hash(few_hashes(_, hashes)) catch _ { continue }

    var again = Drive {}, twin = copy loaded
    _ = again.save(edit twin, all: true)
    expect again == drive
    for each in names[..5] {
      expect drive.find_with_hash(each, few_hashes(_, hashes))
        == (loaded.find(each), loaded.reads_to_find(each))
    }

    expect_rules_hold(loaded, names, edit rng)
  }
}
