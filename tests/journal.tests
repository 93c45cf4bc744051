// Saves that send their blocks and their label to one value.
import hashdir { BlockNumber, Directory, Write }
import random
import ./drive { Broken, Drive, due_in, every_block }
import ./names { name, seed, with_names }

// Collects writes, and commits them to its drive when it's given the label.
data Journal {
  drive: Drive = Drive {},
  pending: List<(BlockNumber, List<u8>)> = [],
  committed: List<BlockNumber> = [],  // The blocks of the latest commit.
  room: Int = Int.max_value(),        // How many blocks a transaction can take.
  fails_to_commit: Bool = false,
}

fn Journal.add(edit self, write: Write) {
  match write {
    :block(number, bytes) if @pending.size < @room => @pending.push((number, bytes))
    :block(_, _) => {
      @pending.clear()
      fail Broken { code: 0 }
    }
    :label(bytes) => {
      writes = replace(edit @pending, [])
      if @fails_to_commit { fail Broken { code: 1 } }
      for (number, block) in writes { @drive.write(number, block) }
      @drive.label = bytes
      @committed = writes.map(each => each.0)
    }
  }
}

// Returns the numbers of the blocks that were committed.
fn Journal.save(edit self, edit directory: Directory, all: Bool = false) -> List<BlockNumber> {
  if all {
    directory.save_all_through(write => @add(write))
  } else {
    directory.save_through(write => @add(write))
  }

  @committed
}

test "a commit that fails is the caller's failure, and its blocks stay due" {
  var directory = with_names(102), journal = Journal {}
  expect journal.save(edit directory) == [0, 1, 2]

  _ = directory.replace(name(7), 777)
  journal.fails_to_commit = true
  expect journal.save(edit directory) fails Broken { code: 1 }
  expect journal.drive.load().find(name(7)) == 7

  journal.fails_to_commit = false
  expect journal.save(edit directory).size == 1
  expect journal.drive.load().find(name(7)) == 777
  expect journal.save(edit directory, all: true) == [0, 1, 2]
}

type SmallBlock = Int where 64 <= it <= 200

test "whichever writes fail, a journal's disk loads as the directory last committed" (
  key: u64,
  block_size: SmallBlock,
) {
  var rng = random.new(key), directory = Directory(seed, block_size), journal = Journal {}
  _ = journal.save(edit directory)
  var last_committed = copy directory
  for _ in 0..30 {
    for _ in 0..rng.below(6) {
      picked = "{rng.below(100)}"
      directory.insert(picked, rng.next()) catch :exists { _ = directory.remove(picked) }
    }

    (all, due) = (rng.below(3) == 0, due_in(directory))
    owed = if all { every_block(directory) } else { due }
    journal.room = rng.below(3 * owed.size + 1)
    journal.fails_to_commit = rng.below(4) == 0
    if owed.size > journal.room or journal.fails_to_commit {
      code = if owed.size > journal.room { 0 } else { 1 }
      expect journal.save(edit directory, all) fails Broken { code }
      expect due_in(directory) == owed
    } else {
      expect journal.save(edit directory, all) == owed
      expect due_in(directory) == if all { due } else { [] }
      last_committed = directory
    }

    expect journal.drive.load().entries().list() == last_committed.entries().list()
  }
}
