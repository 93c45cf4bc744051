// Disks that don't hold what the directory last saved, and README.md's way out.
import hashdir { Directory, Unreadable }
import random
import ./drive { Drive }
import ./names { name, seed, with_names }

test "after going back to a copy, an ordinary save spoils the disk, and saving all mends it" {
  var directory = with_names(102), drive = Drive {}
  _ = drive.save(edit directory)
  var earlier = copy directory
  _ = directory.remove(name(7))
  _ = drive.save(edit directory)

  if each(false, true) {
    _ = drive.save(edit earlier)
    expect drive.load() fails Unreadable.mixed_saves
  }

  _ = drive.save(edit earlier, all: true)
  loaded = drive.load()
  expect loaded.size == 102 and loaded.find(name(7)) == 7
}

test "so does a transaction that's aborted after the save has returned" {
  var directory = with_names(102), drive = Drive {}
  _ = drive.save(edit directory)
  _ = directory.replace(name(7), 777)
  directory.save_through(_ => {})

  _ = drive.save(edit directory)
  expect drive.load() fails Unreadable.mixed_saves
  _ = drive.save(edit directory, all: true)
  expect drive.load().find(name(7)) == 777
}

type SmallBlock = Int where 64 <= it <= 200

test "after any other history, saving every block makes ordinary saves right again" (
  key: u64,
  block_size: SmallBlock,
) {
  var rng = random.new(key), directory = Directory(seed, block_size), drive = Drive {}
  var copies = List<Directory>(), is_in_step = true
  for _ in 0..40 {
    for _ in 0..rng.below(8) {
      picked = "{rng.below(100)}"
      directory.insert(picked, rng.next()) catch :exists { _ = directory.remove(picked) }
    }

    copies.push(directory)
    match rng.below(6) {
      0 => (directory, is_in_step) = (copies[rng.below(copies.size)], false)
      1 => {
        directory.save_through(_ => {})
        is_in_step = false
      }
      else => {
        _ = drive.save_through(edit directory, all: not is_in_step)
        is_in_step = true
        expect drive.load().entries().list() == directory.entries().list()
      }
    }
  }
}
