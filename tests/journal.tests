// Saves that send their blocks and their label to one value.
import hashdir { BlockNumber, Directory }
import random
import ./drive { Broken, Drive, Faults, due_in, every_block }
import ./names { name, seed, with_names }

// Saves to a copy of the drive, which is only kept if the label's write succeeds.
fn commit(
  edit drive: Drive,
  edit directory: Directory,
  all: Bool = false,
  faults: Faults = Faults {},
) -> List<BlockNumber> {
  var pending = copy drive
  written = pending.save_through(edit directory, all, faults)
  drive = pending
  written
}

test "a commit that fails is the caller's failure, and its blocks stay due" {
  var directory = with_names(102), drive = Drive {}
  expect commit(edit drive, edit directory) == [0, 1, 2]

  _ = directory.replace(name(7), 777)
  faults = Faults { at_label: true }
  expect commit(edit drive, edit directory, faults: faults) fails Broken { code: 1 }
  expect drive.load().find(name(7)) == 7

  expect commit(edit drive, edit directory).size == 1
  expect drive.load().find(name(7)) == 777
  expect commit(edit drive, edit directory, all: true) == [0, 1, 2]
}

type SmallBlock = Int where 64 <= it <= 200

test "whichever writes fail, a journal's disk loads as the directory last committed" (
  key: u64,
  block_size: SmallBlock,
) {
  var rng = random.new(key), directory = Directory(seed, block_size), drive = Drive {}
  _ = commit(edit drive, edit directory)
  var last_committed = copy directory
  for _ in 0..30 {
    for _ in 0..rng.below(6) {
      picked = "{rng.below(100)}"
      directory.insert(picked, rng.next()) catch :exists { _ = directory.remove(picked) }
    }

    (all, due) = (rng.below(3) == 0, due_in(directory))
    owed = if all { every_block(directory) } else { due }
    faults = Faults { room: rng.below(3 * owed.size + 1), at_label: rng.below(4) == 0 }
    if faults.failure_for(owed.size) is some(failure) {
      expect commit(edit drive, edit directory, all, faults) fails failure
      expect due_in(directory) == owed
    } else {
      expect commit(edit drive, edit directory, all) == owed
      expect due_in(directory) == if all { due } else { [] }
      last_committed = directory
    }

    expect drive.load().entries().list() == last_committed.entries().list()
  }
}
