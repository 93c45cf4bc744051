// Rules that span several calls. Each function here makes the real calls, and its claim is proved
// for every directory and every list of steps.
import ./hashdir { BlockNumber, Bookmark, Directory, Stored, find_saved }

// A save's writer fails at this block, if there is one.
pub type Change =
  | insert(List<u8>, u64)
  | replace(List<u8>, u64)
  | remove(List<u8>)
  | rename(List<u8>, List<u8>)
  | save(BlockNumber?)

// The failure of a caller's disk.
pub data DiskError {}

// A listing takes some entries and pauses, or else the directory changes.
pub type Step = list(Size) | change(Change)

// Lists a directory in pages while it changes, then lists the rest, and counts a name's entries.
pub fn times_listed(edit directory: Directory, name: [u8], steps: [Step]) -> Int {
  spec lasts = (old directory).has_name(name)
    and every step in steps { not (step is :change(change) and change.removes(name)) }

  // A name that exists throughout a listing appears in it exactly once.
  claim if lasts { result == 1 }

  var bookmark = Bookmark.start(), times = 0
  for step in steps {
    invariant if lasts {
      directory.has_name(name) and times + times_ahead(directory, name, bookmark) == 1
    }

    match step {
      :list(limit) => times += times_on_page(directory, name, edit bookmark, limit)
      :change(change) => apply(edit directory, change)
    }
  }

  times + times_on_page(directory, name, edit bookmark, none)
}

// Adds a name, makes some changes, and then looks the name up. It fails if the name is refused.
pub fn find_after(edit directory: Directory, name: [u8], inode: u64, changes: [Change]) -> u64? {
  spec is_left_alone = every change in changes {
    not change.removes(name) and not change.replaces(name)
  }

  // A name is found with its own inode, whatever is done to the others, even those with its hash.
  claim if succeeds and is_left_alone { result == inode }

  directory.insert(name, inode)
  for change in changes {
    invariant if is_left_alone { directory.maps(name, inode) }

    apply(edit directory, change)
  }

  directory.find(name)
}

// Renames a name, and returns the inode that the caller is told to release.
pub fn released_by_rename(edit directory: Directory, old_name: [u8], new_name: [u8]) -> u64? {
  // No file is lost. Each still has a name unless it's released, even if the rename is refused.
  claim every entry: Stored {
    if (old directory).has(entry) and result != entry.inode {
      any kept: Stored { directory.has(kept) and kept.inode == entry.inode }
    }
  }

  // Only the file that had the new name is released, and never through a rename to itself.
  claim if result is not none {
    (old directory).maps(new_name, result) and new_name != old_name
  }

  directory.rename(old_name, new_name) catch _ { none }
}

// Looks a name up on a disk that may have any bytes at all.
pub fn find_on(label: [u8], blocks: [List<u8>], seed: [u8; 16], name: [u8]) -> u64? {
  claim never panics
  claim terminates

  find_saved(name, label, seed, number => blocks.get(number) else fail DiskError {})
}

// Loads such a disk. Whatever it returns is a Directory, so all of that type's claims hold of it.
pub fn load_from(label: [u8], blocks: [List<u8>], seed: [u8; 16]) -> Directory {
  claim terminates

  Directory.load(label, seed, number => blocks.get(number) else fail DiskError {})
}

spec fn Change.removes(self, name: [u8]) -> Bool {
  (self is :remove(removed) and removed == name)
    or (self is :rename(old_name, new_name) and old_name == name and new_name != name)
}

spec fn Change.renames_over(self, name: [u8]) -> Bool {
  self is :rename(old_name, new_name) and new_name == name and old_name != name
}

spec fn Change.replaces(self, name: [u8]) -> Bool {
  (self is :replace(replaced, _) and replaced == name) or @renames_over(name)
}

spec fn Change.applied_to(self, entry: Stored) -> Stored {
  if self is :replace(name, inode) and name == entry.name {
    Stored { ..entry, inode }
  } else {
    entry
  }
}

fn apply(edit directory: Directory, change: Change) {
  // An entry keeps its key until it's removed, and its inode until it's replaced.
  claim every entry: Stored {
    if (old directory).has(entry) and not change.removes(entry.name) {
      if change.renames_over(entry.name) {
        any kept: Stored {
          directory.has(kept) and kept.key == entry.key and kept.name == entry.name
        }
      } else {
        directory.has(change.applied_to(entry))
      }
    }
  }

  match change {
    // The rules cover refusals too.
    :insert(name, inode) => directory.insert(name, inode) catch _ {}
    :replace(name, inode) => _ = directory.replace(name, inode)
    :remove(name) => _ = directory.remove(name)
    :rename(old_name, new_name) => _ = directory.rename(old_name, new_name) catch _ {}
    :save(failing) => directory.save(
      (number, _) => if number == failing { fail DiskError {} },
      _ => {},
    ) catch _ {}
  }
}

spec fn times_ahead(directory: Directory, name: [u8], bookmark: Bookmark) -> Int {
  Int(any entry: Stored {
    directory.has(entry) and entry.name == name and entry.key >= bookmark.offset
  })
}

// Lists up to `limit` entries, moves the bookmark past them, and counts those that have the name.
fn times_on_page(directory: Directory, name: [u8], edit bookmark: Bookmark, limit: Size?) -> Int {
  spec owed = times_ahead(directory, name, old bookmark)
  claim result + times_ahead(directory, name, bookmark) == owed
  claim if limit is none { result == owed }

  var listing = directory.entries(bookmark), listed = 0, times = 0
  while limit != listed {
    invariant every entry: Stored {
      listing.has(entry) == (directory.has(entry) and entry.key >= bookmark.offset)
    }

    invariant times + times_ahead(directory, name, bookmark) == owed

    entry = listing.next() else break
    times += Int(entry.name == name)
    bookmark = entry.resume
    listed += 1
  }

  times
}
