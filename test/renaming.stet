// Renames every name of a large directory, and times that against the calls that a rename replaces.
import hashdir { Directory }

const seed = [u8(7); 16]

fn verify(holds: Bool, rule: Str) {
  if not holds { panic("broken: {rule}") }
}

fn same_hash(_name: [u8]) -> u32 { 5 }

fn rename_whole(edit directory: Directory, old_name: [u8], new_name: [u8]) {
  verify(directory.rename(old_name, new_name) is none, "nothing is replaced")
}

fn rename_in_pieces(edit directory: Directory, old_name: [u8], new_name: [u8]) {
  verify(directory.find(new_name) is none, "nothing is replaced")
  inode = directory.remove(old_name) else panic("the old name was inserted")
  directory.insert(new_name, inode)
}

// Gives each name in the first half of the list the matching one in the second.
fn time_to_rename(full: Directory, names: [Text], is_whole: Bool) -> Duration {
  var directory = copy full
  count = names.size / 2
  start = Clock.monotonic()
  for n in 0..count {
    if is_whole {
      rename_whole(edit directory, names[n], names[count + n])
    } else {
      rename_in_pieces(edit directory, names[n], names[count + n])
    }
  }

  taken = Clock.monotonic() - start
  verify(directory.size == count, "there are as many names as before")
  for n in 0..count {
    verify(directory.find(names[count + n]) == u64(n), "each new name has the old one's inode")
    verify(directory.find(names[n]) is none, "no old name is left")
  }

  taken
}

fn check(label: Str, take directory: Directory, count: Int, name_size: Int) {
  names = List.filled_by(2 * count, n => "{n}".pad_end(name_size, '-'))
  for n in 0..count { directory.insert(names[n], u64(n)) }

  // The best of five, in case the machine is busy.
  var whole = 1h, pieces = 1h
  for _ in 0..5 {
    whole = min(whole, time_to_rename(directory, names, true))
    pieces = min(pieces, time_to_rename(directory, names, false))
  }

  Console.print("{label}: {whole} by rename, and {pieces} in pieces")
  verify(whole < pieces * 2, "a rename takes about as long as its pieces")
}

fn main() {
  check("a million names", Directory(seed), 1_000_000, 20)
  check("one hash", Directory.with_hash(same_hash), 3000, 20)
  check("small blocks", Directory(seed, 72), 20_000, 6)
  check("the longest names", Directory(seed, 65536), 1000, 32738)
}
