// Checks the rules at full size: one listing is paused after each name while the directory grows to
// a million, and then every name is looked up and removed.
import hashdir { Bookmark, Directory }
import ../tests/checks { verify }

const first_batch = 100_000
const total = 1_000_000

// The names have from 1 to 255 bytes.
fn name_of(id: Int) -> Text { "{id}".pad_end(1 + id % 255, '-') }

// Fills the directory, and returns how often each name was listed meanwhile.
fn grow_while_listing(edit directory: Directory) -> List<Int> {
  for id in 0..first_batch { directory.insert(name_of(id), u64(id)) }

  var times_listed = List.filled(total, 0), bookmark = Bookmark.start()
  while directory.entries(bookmark).first() is some(entry) {
    id = Int(entry.inode)
    verify(entry.name == name_of(id).bytes, "a name is listed with its own inode")
    verify(times_listed[id] == 0, "no name is listed twice")
    times_listed[id] += 1
    bookmark = entry.resume
    for added in directory.size..min(directory.size + 3, total) {
      directory.insert(name_of(added), u64(added))
    }
  }

  times_listed
}

fn main() {
  var directory = Directory.new(seed: [7; 16])
  times_listed = grow_while_listing(edit directory)
  verify(directory.size == total, "the directory reaches its full size during the listing")
  verify(times_listed[..first_batch].all(times => times == 1), "no name is skipped")

  var slower = 0
  for id in 0..total {
    name = name_of(id)
    verify(directory.find(name) == u64(id), "every name is found")
    verify(directory.find(name_of(total + id)) is none, "no other name is found")
    reads = directory.reads_to_find(name)
    verify(reads is 3 | 4, "a lookup takes three reads, or four if its hash spans two leaves")
    slower += reads - 3
  }

  verify(slower <= total / 10_000, "nearly every lookup takes three reads")

  for id in 0..total {
    verify(directory.remove(name_of(id)) == u64(id), "every name is removed")
  }

  verify(directory.entries().count() == 0, "nothing is left")
  Console.print("{total - slower} lookups took three reads, and {slower} took four")
}
