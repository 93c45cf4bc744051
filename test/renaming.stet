// Renames every name of a large directory, and times that against the calls that a rename replaces.
import hashdir { Directory }
import ../tests/checks { verify }
import ../tests/names { same_hash, seed }

const batches = 50

fn rename_whole(edit directory: Directory, old_name: [u8], new_name: [u8]) {
  verify(directory.rename(old_name, new_name) is none, "nothing is replaced")
}

fn rename_in_pieces(edit directory: Directory, old_name: [u8], new_name: [u8]) {
  verify(directory.find(new_name) is none, "nothing is replaced")
  inode = directory.remove(old_name) else panic("the old name was inserted")
  directory.insert(new_name, inode)
}

fn time<E>(work: fn() fails E) -> Duration fails E {
  start = Clock.monotonic()
  work()
  Clock.monotonic() - start
}

fn median(times: [Duration]) -> Duration { times.sorted()[times.size / 2] }

// Fills a directory, and gives each name a new one. `count` is a multiple of `batches`.
fn check(label: Str, take directory: Directory, count: Int, name_size: Int) {
  names = List.filled_by(2 * count, n => "{n}".pad_end(name_size, '-'))
  for n in 0..count { directory.insert(names[n], u64(n)) }

  // The two ways take turns, so that a busy machine slows them alike.
  var twin = copy directory, whole = List<Duration>(), pieces = List<Duration>()
  size = count / batches
  for first in 0..count by size {
    whole.push(time(() => {
      for n in first..first + size { rename_whole(edit directory, names[n], names[count + n]) }
    }))

    pieces.push(time(() => {
      for n in first..first + size { rename_in_pieces(edit twin, names[n], names[count + n]) }
    }))
  }

  verify(directory.size == count, "there are as many names as before")
  verify(directory.block_count() == twin.block_count(), "both ways take as many blocks")
  for n in 0..count {
    verify(directory.find(names[count + n]) == u64(n), "each new name has the old one's inode")
    verify(directory.find(names[n]) is none, "no old name is left")
  }

  Console.print("{label}: {median(whole)} a batch by rename, and {median(pieces)} in pieces")
  verify(median(whole) < median(pieces) * 2, "a rename takes about as long as its pieces")
}

fn main() {
  check("a million names", Directory(seed), 1_000_000, 20)
  check("one hash", Directory.with_hash(same_hash(_, 5)), 3000, 20)
  check("small blocks", Directory(seed, 72), 20_000, 6)
  check("the longest names", Directory(seed, 65536), 1000, 32738)
}
