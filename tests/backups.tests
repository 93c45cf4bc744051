import ./drive { Broken, Drive }
import ./names { name, with_names }

// Saving every block to another disk, between ordinary saves to the main one.

test "a backup leaves the main disk its changes" {
  var directory = with_names(102), main = Drive {}, backup = Drive {}
  _ = main.save(edit directory)
  _ = directory.replace(name(7), 777)
  expect backup.save(edit directory, all: true) == [0, 1, 2]
  expect main.save(edit directory).size == 1

  for drive in [main, backup] {
    loaded = drive.load()
    expect loaded.size == 102 and loaded.find(name(7)) == 777 and drive.find(name(7)).0 == 777
  }

  expect main.save(edit directory) == []
}

test "a backup doesn't count as the first save" {
  var directory = with_names(102), main = Drive {}, backup = Drive {}
  _ = backup.save(edit directory, all: true)
  expect main.save(edit directory) == [0, 1, 2]

  _ = backup.save(edit directory, all: true)
  expect main.save(edit directory) == []
}

test "after a failed save of all the blocks, all are due" {
  var directory = with_names(102), main = Drive {}, backup = Drive {}

  // It's never been saved, or has been saved, or has also been backed up before each save.
  (saves, backs_up) = each((0, false), (1, false), (2, true))
  for _ in 0..saves {
    if backs_up { _ = backup.save(edit directory, all: true) }
    _ = main.save(edit directory)
  }

  expect directory.save_all((_, _) => fail Broken { code: 5 }, _ => {}) fails Broken { code: 5 }
  expect main.save(edit directory) == [0, 1, 2]
}
