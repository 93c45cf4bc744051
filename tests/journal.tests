// Saves that send their blocks and their label to one value.
import hashdir { BlockNumber, Directory, Write }
import ./drive { Broken, Drive, name, with_names }

// Collects writes, and commits them to its drive when it's given the label.
data Journal {
  drive: Drive = Drive {},
  pending: List<(BlockNumber, List<u8>)> = [],
  committed: List<BlockNumber> = [],  // The blocks of the latest commit.
  fails_to_commit: Bool = false,
}

fn Journal.add(edit self, write: Write) {
  match write {
    :block(number, bytes) => @pending.push((number, bytes))
    :label(bytes) => {
      writes = replace(edit @pending, [])
      if @fails_to_commit { fail Broken { code: 1 } }
      for (number, block) in writes { @drive.write(number, block) }
      @drive.label = bytes
      @committed = writes.map(each => each.0)
    }
  }
}

// Returns the numbers of the blocks that were committed.
fn Journal.save(edit self, edit directory: Directory, all: Bool = false) -> List<BlockNumber> {
  if all {
    directory.save_all_through(write => @add(write))
  } else {
    directory.save_through(write => @add(write))
  }

  @committed
}

test "a commit that fails is the caller's failure, and its blocks stay due" {
  var directory = with_names(102), journal = Journal {}
  expect journal.save(edit directory) == [0, 1, 2]

  _ = directory.replace(name(7), 777)
  journal.fails_to_commit = true
  expect journal.save(edit directory) fails Broken { code: 1 }
  expect journal.drive.load().find(name(7)) == 7

  journal.fails_to_commit = false
  expect journal.save(edit directory).size == 1
  expect journal.drive.load().find(name(7)) == 777
  expect journal.save(edit directory, all: true) == [0, 1, 2]
}
