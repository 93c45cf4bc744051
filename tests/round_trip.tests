// Makes the same calls on a directory that stays in memory and on one that's saved and loaded.
import hashdir { Bookmark, Directory, Unreadable }
import random
import ./checks { failure_of }
import ./drive { Broken, Drive, Faults, due_in, every_block }
import ./names { few_hashes, random_names, seed }

// `hashes` is how many a caller's own hash has, or none for the package's.
data Twins { steady: Directory, reloaded: Directory, drive: Drive, hashes: Int? }

fn Twins.new(block_size: Int, edit rng: random.Rng) -> Twins {
  hashes = [none, none, some(1), some(3), some(300)][rng.below(5)]
  max_blocks = if rng.below(4) == 0 { 1 + rng.below(30) } else { 1 << 32 }
  steady = match hashes {
    some(count) => Directory.with_hash(few_hashes(_, count), block_size, max_blocks)
    none => Directory(seed, block_size, max_blocks)
  }

  Twins { steady, reloaded: steady, drive: Drive {}, hashes }
}

fn Twins.load(self, drive: Drive) -> Directory {
  count = @hashes else return drive.load()
  drive.load_with_hash(few_hashes(_, count))
}

fn Twins.change(edit self, name: [u8], edit rng: random.Rng) {
  inode = rng.next()
  match rng.below(6) {
    0 | 1 => expect @steady.remove(name) == @reloaded.remove(name)
    2 => expect @steady.replace(name, inode) == @reloaded.replace(name, inode)
    else => {
      refusal = failure_of(() => @steady.insert(name, inode))
      expect refusal == failure_of(() => @reloaded.insert(name, inode))
    }
  }

  expect @steady.find(name) == @reloaded.find(name)
  expect @steady.reads_to_find(name) == @reloaded.reads_to_find(name)
  expect @steady.size == @reloaded.size and @steady.block_count() == @reloaded.block_count()
}

fn Twins.rename(edit self, old_name: [u8], new_name: [u8]) {
  replaced = @steady.rename(old_name, new_name) catch refusal {
    expect @reloaded.rename(old_name, new_name) fails refusal
    return
  }

  expect @reloaded.rename(old_name, new_name) == replaced
}

// Writes up to this many blocks, and never the label.
fn Twins.fail_to_save(edit self, writes: Int) {
  faults = Faults { room: writes, at_label: true }
  owed = faults.failure_for(due_in(@reloaded).size)
  expect failure_of(() => _ = @drive.save(edit @reloaded, faults: faults)) == owed
}

type SmallBlock = Int where 64 <= it <= 300

test "after any changes, saves and loads, the disk loads as the directory last saved" (
  key: u64,
  block_size: SmallBlock,
) {
  var rng = random.new(key), twins = Twins(block_size, edit rng)
  names = random_names(100, twins.steady.max_name_size() + 1, edit rng)
  for _ in 0..25 {
    for _ in 0..rng.below(25) { twins.change(names[rng.below(names.size)], edit rng) }
    for _ in 0..rng.below(8) { twins.rename(try rng.choice(names), try rng.choice(names)) }
    if rng.below(4) == 0 {
      twins.fail_to_save(rng.below(4))
      continue
    }

    _ = twins.drive.save(edit twins.reloaded, all: rng.below(8) == 0)
    var loaded = twins.load(twins.drive), whole = Drive {}
    expect loaded.entries().list() == twins.steady.entries().list()
    if rng.below(2) == 0 { twins.reloaded = loaded }

    // Each block has kept its number, and its bytes don't depend on how it's kept in memory.
    _ = whole.save(edit loaded, all: true)
    expect whole == twins.drive
  }
}

// Saves every block to a disk of its own, and checks that and what it leaves due.
fn Twins.back_up(edit self) {
  due = due_in(@reloaded)
  var backup = Drive {}
  expect backup.save(edit @reloaded, all: true) == every_block(@reloaded)
  expect due_in(@reloaded) == due
  expect @load(backup).entries().list() == @steady.entries().list()
}

// Fails at this block, or else at the label.
fn Twins.fail_to_back_up(edit self, failing: Int) {
  expect @reloaded.save_all(
    (number, _) => if number == failing { fail Broken { code: 0 } },
    _ => fail Broken { code: 0 },
  ) fails Broken { code: 0 }
  expect due_in(@reloaded) == every_block(@reloaded)
}

test "whatever backups are taken in between, the main disk loads as the directory last saved" (
  key: u64,
  block_size: SmallBlock,
) {
  var rng = random.new(key), twins = Twins(block_size, edit rng)
  names = random_names(100, twins.steady.max_name_size() + 1, edit rng)
  for _ in 0..40 {
    for _ in 0..rng.below(8) { twins.change(names[rng.below(names.size)], edit rng) }
    if rng.below(3) == 0 { twins.rename(try rng.choice(names), try rng.choice(names)) }
    match rng.below(10) {
      0..=4 => twins.back_up()
      5 => twins.fail_to_back_up(rng.below(2 * twins.steady.block_count()))
      6 => twins.fail_to_save(rng.below(4))
      else => {
        _ = twins.drive.save(edit twins.reloaded)
        loaded = twins.load(twins.drive)
        expect loaded.entries().list() == twins.steady.entries().list()
        if rng.below(3) == 0 { twins.reloaded = loaded }
      }
    }
  }
}

test "a lasting name is listed exactly once, with a save and a load between any two entries" (
  key: u64,
  block_size: SmallBlock,
) {
  var rng = random.new(key), twins = Twins(block_size, edit rng)
  names = random_names(100, twins.steady.max_name_size() + 1, edit rng)
  for name in names[..30] { twins.change(name, edit rng) }
  lasting = twins.reloaded.entries().map(entry => copy entry.name)
  others = names.filter(name => not lasting.has(name))

  var listed = List<List<u8>>(), offset = 0
  while twins.reloaded.entries(try Bookmark.from_offset(offset)).first() is some(entry) {
    listed.push(entry.name)
    offset = entry.resume.offset
    for _ in 0..3 { twins.change(try rng.choice(others), edit rng) }
    twins.rename(try rng.choice(others), try rng.choice(names))
    _ = twins.drive.save(edit twins.reloaded)
    twins.reloaded = twins.load(twins.drive)
  }

  for name in lasting { expect listed.count(each => each == name) == 1 }
}

test "a disk with parts of three saves only loads if it has all of its label's" (
  key: u64,
  block_size: SmallBlock,
) {
  var rng = random.new(key), twins = Twins(block_size, edit rng)
  names = random_names(100, twins.steady.max_name_size() + 1, edit rng)
  var saves = List<Drive>()
  for changes in [100, rng.below(20), rng.below(5)] {
    for _ in 0..changes { twins.change(names[rng.below(names.size)], edit rng) }
    _ = twins.drive.save(edit twins.reloaded)
    saves.push(twins.drive)
  }

  for _ in 0..20 {
    labeled = saves[rng.below(3)]
    var torn = Drive { ..twins.drive, label: labeled.label }
    for number in 0..torn.blocks.size {
      source = if rng.below(4) == 0 { saves[rng.below(3)] } else { labeled }
      if source.blocks.get(number) is some(block) { torn.blocks[number] = block }
    }

    if torn.blocks[..labeled.blocks.size] == labeled.blocks {
      expect twins.load(torn) == twins.load(labeled)
    } else {
      expect twins.load(torn) fails Unreadable.mixed_saves
    }
  }
}
