# hashdir
This Stet package is a directory for people who build file systems. It maps names to inode numbers, and stays fast as it grows: finding one name among a million takes about three block reads. You can pause a listing, change the directory and carry on, and a name that was there throughout is still listed exactly once. The directory is kept in memory, and its blocks can be saved to your own disk, and loaded or searched there.

The rules for a directory in memory are proved. That it comes back from a disk as it was saved is only tested, and so is its speed. [What's proved, and what's tested](#whats-proved-and-whats-tested) has the details. Read the [limits](#limits) before you rely on it.

## Getting started
Make a program with `stet new app tool empty`. In its folder, run `stet add DIR fs/hashdir`, where DIR is this package's folder. Put this in src/main.stet, and run it with `stet run`.

```stet
import fs/hashdir { Bookmark, Directory }

fn main() {
  // A secret seed stops other people from choosing names that collide.
  var seed = [u8(0); 16]
  seed.copy_from(Random.bytes(16))

  var directory = Directory.new(seed)
  directory.insert("notes.txt", 12)
  directory.insert("photo.jpg", 13)
  if directory.find("notes.txt") is some(inode) { Console.print("notes.txt is inode {inode}") }

  // List one name, and pause.
  var listed = List<Text>(), bookmark = Bookmark.start()
  if directory.entries(bookmark).first() is some(entry) {
    listed.push(entry.name.utf8_lossy())
    bookmark = entry.resume
  }

  // Add enough names to split the blocks, and then list the rest.
  for n in 100..1000 { directory.insert("file-{n}", u64(n)) }
  for entry in directory.entries(bookmark) { listed.push(entry.name.utf8_lossy()) }

  for wanted in ["notes.txt", "photo.jpg"] {
    Console.print("times that {wanted} was listed: {listed.count(name => name == wanted)}")
  }
}
```

It prints this.

```text
notes.txt is inode 12
times that notes.txt was listed: 1
times that photo.jpg was listed: 1
```

For a longer example, which lists a directory in pages, run `stet run demo/main.stet` in this package's folder.

## The calls
| Call | What it does |
|-|-|
| `Directory.new(seed, block_size, max_blocks)` | Makes an empty directory that uses SipHash. By default, it has up to 2^32 blocks of 4,096 bytes. |
| `Directory.with_hash(hash, block_size, max_blocks)` | Does the same with your own hash, which is a `fn([u8]) -> u32`. |
| `insert(name, inode)` | Adds a name, or fails with `:exists`, `:name_too_long` or `:no_space`. |
| `find(name)` | Returns the name's inode, or none. |
| `replace(name, inode)` | Changes an existing name's inode and returns the old one, without moving it in listings. |
| `remove(name)` | Removes a name and returns its inode, or none. |
| `rename(old_name, new_name)` | Moves an inode to a new name, and returns the inode that it replaced there, or none. Fails with the first that applies of `:missing`, `:name_too_long` and `:no_space`, which are a `RenameRefusal`. |
| `entries(bookmark)` | Iterates in hash order. Each entry has a `name`, an `inode`, and a bookmark to `resume` after it. |
| `Bookmark.from_offset(n)` | Rebuilds a bookmark from its `offset`, a 63-bit number that suits `telldir`. |
| `reads_to_find(name)` | Counts the blocks that a lookup reads, with none of them cached. |
| `size`, `block_count()`, `max_name_size()` | These give how many names and blocks it has, and the longest name that it accepts. |

A listing borrows the directory, so leave the loop before you change anything, and resume from the bookmark.

A rename over a name that's there needs no space, and that name keeps its place in listings. Any other new name goes where an insert would put it once the old name had gone, so it can use the old one's room. Renaming a name to itself changes nothing, and returns none.

## Keeping it on disk
The package does no input or output. You give it functions that write or read a block by its number, and a failure of theirs comes back to you as it is. A saved directory is its blocks, numbered from 0 without holes, and a label of at most 128 bytes. Neither has the seed, so keep that yourself.

```stet
import fs/hashdir { Directory, find_saved }

data NoSuchBlock {}

fn main() {
  var seed = [u8(0); 16]
  seed.copy_from(Random.bytes(16))
  var directory = Directory.new(seed)
  directory.insert("notes.txt", 12)

  // These stand for your disk.
  var blocks = Map<u32, List<u8>>(), label = List<u8>()
  directory.save((number, bytes) => blocks[number] = bytes, bytes => label = bytes)

  inode = find_saved("notes.txt", label, seed, n => blocks.get(n) else fail NoSuchBlock {})
  loaded = Directory.load(label, seed, n => blocks.get(n) else fail NoSuchBlock {})
  Console.print("both find the same inode: {inode == loaded.find("notes.txt")}")
}
```

```text
both find the same inode: true
```

| Call | What it does |
|-|-|
| `save(write_block, write_label)` | Hands over the blocks that are *due*, which are those that have changed since the last successful `save` or load, in order of their numbers, and then the label. Until there's been one, every block is due. |
| `save_all(write_block, write_label)` | Does the same with every block. If it succeeds, just the same blocks are due as before, so it can take a backup on another disk. If it fails, every block is due. |
| `save_through(write)`, `save_all_through(write)` | These make the same two saves through one function. It's given each `Write`, which is `:block(number, bytes)` or, last, `:label(bytes)`. |
| `Directory.load(label, seed, read_block)` | Reads each block once, and returns a directory that answers every call as the saved one would have. Its bookmarks still work. |
| `Directory.load_with_hash(label, hash, read_block)` | Does the same with your own hash. |
| `find_saved(name, label, seed, read_block)` | Returns a name's inode, or none, without loading. It reads the blocks that `reads_to_find` counts. |
| `find_saved_with_hash(name, label, hash, read_block)` | Does the same with your own hash. |

A replacement, a removal or an insert that splits nothing changes one block, and an insert that adds k blocks changes at most 2k + 1. A rename that adds k changes at most 2k + 2. If any write fails, even the label's, all of that save's blocks stay due.

### When to save every block
**An ordinary save is only right for a disk that holds what this very directory last saved or loaded.** The package can't see your disk. On any other, the save still succeeds, but it may lose changes, and leave a disk that doesn't load.
- **So a transaction has to commit before the label's write returns.** After that, the save has succeeded, and its blocks are no longer due.
- **After any other history, save every block.** Do that if a transaction was aborted after its save had returned, if you've gone back to an earlier copy of the directory, or if you loaded it from another disk. Ordinary saves are then right for that disk again. Any blocks there from `block_count()` on are no longer used, and are yours to erase.

Two things don't count as another history. One is a backup, by saving every block to another disk, and the other is a save that failed. After either, an ordinary save is still right for the main disk.

### Saving into a journal
A save isn't atomic, so put its writes in one transaction of your journal. Two closures can't both change one value, so use `save_through` or `save_all_through`, and commit when you get the label. If the commit fails, the save fails with it, and its blocks stay due.

```stet
import fs/hashdir { BlockNumber, Directory, Write }

data DiskFull {}
data NoSuchBlock {}

// This stands for your journal, and the disk behind it.
type Journal {
  pending: List<(BlockNumber, List<u8>)> = [],
  blocks: Map<BlockNumber, List<u8>> = Map(),
  label: List<u8> = [],
  is_full: Bool = false,
}

fn Journal.add(edit self, write: Write) {
  match write {
    :block(number, bytes) => @pending.push((number, bytes))
    :label(bytes) => @commit(bytes)
  }
}

fn Journal.commit(edit self, label: [u8]) {
  writes = replace(edit @pending, [])
  if @is_full { fail DiskFull {} }
  for (number, bytes) in writes { @blocks[number] = bytes }
  @label = label
}

fn main() {
  var seed = [u8(0); 16]
  seed.copy_from(Random.bytes(16))
  var directory = Directory.new(seed), journal = Journal { is_full: true }
  directory.insert("notes.txt", 12)

  directory.save_through(write => journal.add(write)) catch _ { Console.print("the commit failed") }

  // The block is still due, so saving again is enough.
  journal.is_full = false
  directory.save_through(write => journal.add(write))

  loaded = Directory.load(journal.label, seed, n => journal.blocks.get(n) else fail NoSuchBlock {})
  if loaded.find("notes.txt") is some(inode) { Console.print("notes.txt is inode {inode}") }
}
```

```text
the commit failed
notes.txt is inode 12
```

### When a disk is refused
Loading and finding fail with your read's own failure, or else with an `Unreadable`.

| Case | What it means |
|-|-|
| `:damaged_label` | The label has a bad checksum, length or field. |
| `:unknown_version` | The label is intact, but of another version. |
| `:wrong_hash` | The seed is wrong, or you gave the wrong kind of hash. Loading also checks your own hash against every name. |
| `:damaged_block(number)` | That block has a changed byte or the wrong length, belongs at another number, or has contents that no save would write. |
| `:mixed_saves` | The label and the blocks are each intact, but don't belong together, as after a crash halfway through a save. |

Where the label and every block are each as one of the directory's saves wrote them there, nothing is called damaged. So `:mixed_saves` calls for replaying your journal, and not for a new disk.

## Limits
### Sizes
- A block has 64 to 65,536 bytes, and a directory has at most 2^32 blocks.
- A name can take nearly half of a block, which is 2,018 bytes by default.
- **At `max_blocks`, a removal can't always be undone.** A name goes in the first free place among those with its hash, even if that block is full and the one that it left has room. So putting it back may fail with `:no_space`.

### Listings
- A name that's added or removed during a listing may or may not appear in it.
- **A file that's renamed during a listing may be missed or repeated.** For a listing, a rename to a new name is one name removed and another added, so it may show both of them or neither.

### Hashes and growth
- Blocks are never merged or given back. So a directory whose names keep changing can grow while its `size` doesn't.
- **A rising hash can run out of blocks.** If your hash rises with time, as a job's number does, new names never reuse the emptied blocks. A nearly empty directory can then fail with `:no_space`.
- **Colliding names slow lookups, even once they've gone.** The names that share a hash are compared one by one, and a lookup with that hash may read every block that they ever filled. After 10,000 such names have come and gone, that can be about 200 reads.

### Disks
- A save isn't atomic, and an ordinary save is only right for the disk that the directory last saved or loaded. The sections above say what to do about each.
- **A label has to be handed back at its own length, without padding.** A padded one is a `:damaged_label`, so if you keep it in a slot of 128 bytes, keep its length too.
- **A lookup on a torn or foreign disk may be wrong.** `find_saved` only checks the blocks that it reads. It notices a block that doesn't match its parent, but not one that's merely from an older or a newer save, or from another directory. It may then give a wrong inode, or miss a name, even one that both saves have. Loading refuses any mix.
- A lookup can't tell that a hash of your own is the wrong one, and then it may say that a name isn't there. Loading refuses any hash that disagrees about a saved name.
- **A new block whose first write was lost may be called damaged.** No save has written what's there, so it gives `:damaged_block` and not `:mixed_saves`. The disk loads once that write has been made, so after a crash, replay your journal before you blame the disk.
- The checksums catch accidents, and anyone can forge them. A forged disk may load with other names or inodes, but only as a directory that keeps every rule. Your own hash is given the names that are on the disk, so it has to accept any bytes.

## What's proved, and what's tested
These are proved of a directory in memory, down to its bytes, for every block size and whatever the hashes are. A *leaf* is a block that holds names, and a name's *key* is its place in listings. The claims are in hashdir.stet.
- A new directory is empty, and no directory has a name twice.
- `find` returns a name's own inode if it's there, and otherwise none. So names with equal hashes are never confused.
- `insert` adds just its name, `replace` changes just its name's inode, and `remove` takes out just its name. The last two return the old inode, and change nothing if the name is missing. `size` goes up or down by one with each name.
- After a `rename`, the new name has the old name's inode, the old name is gone unless they're the same, and every other name is as it was. It returns the inode that the new name had, and `size` goes down by one just if there was one. Renaming a name to itself changes nothing, and returns none.
- Every name keeps its key, and so its place in listings, however many blocks split, and even if it's renamed over.
- A listing gives just the entries from its bookmark on, each once and in order of their keys. An entry's `resume` leads to just those after it, and `from_offset` rebuilds just that bookmark.
- An insert adds blocks exactly when the entry won't fit beside the live entries of its leaf, so gaps never cause a split. It adds one for each full block from that leaf up, and a new root if they all are.
- A directory never has more than `max_blocks`, and no block's entries or children count for more than `block_size` allows.
- `max_name_size()` is the longest name of which two fit in a block of the size that you gave.
- A refused insert changes nothing. `:name_too_long` is given exactly for a name over `max_name_size()`, and `:exists` exactly for another that's already there. `:no_space` is only given if the hash has no keys left, or if its lowest free key needs more blocks than are left.
- A rename to a name that wasn't there takes the lowest key that's free without the old name, and adds just the blocks that an insert would without it. A rename over a name adds none.
- A refused rename changes nothing. `:missing` is given exactly if the old name isn't there, and otherwise `:name_too_long` exactly for a new name over `max_name_size()`. `:no_space` is only given if the new name isn't there, and would lack a key or blocks even without the old name.
- No lookup, change or step of a listing runs forever, unless a hash of your own does.

The rules below are proved with the package's own hash. Stet doesn't vouch for them with one of yours.

These rules span several calls. proved.stet proves the first two for any series of inserts, replacements, removals, renames and saves, but not across a load.
- A name that exists throughout a listing appears in it exactly once.
- A name that was added is found with its inode until it's replaced, removed, renamed or renamed over.
- A rename loses no file: each inode still has a name, or is the one that's returned.

These are about the disk. They're proved with proved.stet's stand-ins for your functions: a reader that gives any bytes or fails, and a writer that may fail at any block.
- A save changes no name, inode or place in listings in memory, whether or not its writes fail.
- Whatever loads, from any bytes, keeps the rules above from then on. That's because loading checks each block and each name, and refuses the rest. That its `size` starts out right is only tested.
- Neither `load` nor `find_saved` runs forever on any bytes, and `find_saved` never panics.
- A block that had a good checksum never has one after one byte changes (disk/layout.stet).

### Where the proofs stop
They cover the calls that return. Offsets, indexes and conversions are checked at run time, so a bug there panics and can't touch another block. These are only tested:
- That no call panics, apart from `find_saved`. That includes loading a forged disk.
- That a saved disk loads as the directory that was saved. So it's only tested that a saved rename is there, and that a listing can resume after a load.
- That `find_saved` gives the right answer.
- Which blocks a save hands over, even after a backup, and that they hold neither the seed nor a removed name.
- That a damaged block or label, a mix of saves or a wrong hash is refused, and with which refusal. So it's only tested that an intact block is never called damaged.
- That a lookup among a million names takes about three reads, that `reads_to_find` counts them rightly, that emptied leaves don't slow a listing, and all else about speed and memory.
- That the hash is SipHash.
- That a program which has added the package can be released.

## Speed
The times are rough, and are for blocks of 4,096 bytes on a processor with AVX-512. These are from bench/main.stet.

| Names | Block reads | Blocks | Insert | Find |
|-|-:|-:|-:|-:|
| 1 million, of 20 bytes | 3 | 14,368 | 0.2 µs | 0.1 µs |
| 1 million, of 180 bytes | 3 | 71,380 | 0.5 µs | 0.5 µs |
| 1 million, of 255 bytes | 4 | 101,661 | 0.6 µs | 0.6 µs |
| 5 million, of 20 bytes | 3 | 71,595 | 0.3 µs | 0.2 µs |
| 30 million, of 20 bytes | 4 | 429,423 | 0.4 µs | 0.4 µs |

Blocks of 8,192 bytes bring the third row down to three reads. In these runs, fewer than one name in 30,000 takes an extra read, because its hash spans two leaves.

A rename takes about as long as a lookup, a removal and an insert together, or a little less (test/renaming.stet).

Saving all of the first row takes 0.1 s, and loading it 0.2 s (test/on_disk.stet).

bench/spool.stet times a busy server's spool directory, with 20,000 small directories beside it. Most of its names have 8 to 60 bytes.

| Step | Time |
|-|-:|
| Grow to 2 million names | 0.7 s |
| Fill, look up and list the small directories | 0.5 s |
| Look up 10 million names | 3.3 s |
| Swap 2 million names for new ones | 1.6 s |
| List it five times, in pages of 100 | 0.3 s |
| Empty it | 0.7 s |

That comes to 7.1 s, and takes at most 364 MB of memory.

## How it works
A directory starts as a list in one block, and becomes a tree ordered by name hash when that block overflows. The blocks that hold names are its *leaves*, and those above them are *index blocks*.

Each entry has a key that never changes: its name's 32-bit hash, and then the lowest number that no other name with that hash is using. The blocks are a B+ tree of those keys, and a bookmark is just the next key. A split moves entries but doesn't reorder them, so a bookmark stays exact, even among names with equal hashes.

Hashes are evenly spread, so a lookup works out where to look, and hardly searches. Each index block has a guide from a hash to its child (tree/index.stet). The child's link says where in the leaf that hash's slot is, and roughly where its record is, so both are fetched at once. A leaf's layout is at the top of tree/leaf.stet.

A sorted map in memory has the leaves that hold names, so a listing passes any number of emptied ones at once.

A save writes each due block afresh from its entries or children (disk/layout.stet), and loading builds the homes and guides again. The label has a sum of the blocks' digests, which a save updates for just the blocks that it writes.

A block's size sets how much it holds, and not how it's kept in memory. An entry counts for 20 bytes and its name, a child for 12, and each block has 20 of its own (tree/sizes.stet). Index blocks and a directory's first 16 leaves take only about as much memory as they need.

## The layout on disk
Numbers are unsigned and little-endian. A *key* is a name's hash times 2^31, plus an ordinal below 2^31 - 1 that tells apart the names with that hash. The package's own hash is the low 32 bits of SipHash-1-3, keyed by the seed, of eight zero bytes and then the name. `crc32(start, bytes)` is zlib's.

The label has 56 bytes. Later versions will keep the first three fields.

| At | Bytes | Field |
|-:|-:|-|
| 0 | 4 | `crc32(0, the rest of the label)` |
| 4 | 4 | `hdir` in ASCII |
| 8 | 4 | The version, which is 1 |
| 12 | 4 | The block size |
| 16 | 8 | `max_blocks` |
| 24 | 8 | How many blocks there are, from 1 to `max_blocks` |
| 32 | 4 | The root's number |
| 36 | 2 | The root's level, up to 31 |
| 38 | 2 | 1 for the package's own hash, or 0 for a caller's |
| 40 | 8 | SipHash-2-4 of `hashdir seed` in ASCII, keyed by the seed, or 0 for a caller's hash |
| 48 | 8 | The sum, modulo 2^64, of each whole block's SipHash-2-4 under a key of zeros |

Each block starts with this header.

| At | Bytes | Field |
|-:|-:|-|
| 0 | 4 | `crc32(the block's number, the rest of the block)` |
| 4 | 2 | Its level, which is 0 for a leaf, and for an index block is one more than its children's |
| 6 | 2 | How many entries or children it has |
| 8 | 8 | A leaf's *limit*, which is the lowest key that belongs in the next leaf, or 2^63 - 1 in the last. An index block has 0. |
| 16 | 4 | The next leaf's number. The last leaf and an index block have 0. |

Its entries or children follow, with rising keys and no padding, and the rest is zeros.
- An entry is its key (8 bytes), its inode (8), its name's size (4) and its name. No name is over `max_name_size()`, or is in the directory twice. A leaf may be empty.
- A child is the lowest key that belongs under it (8 bytes) and its block's number (4). The root index has at least two. Any other has at least half of the `(block size - 20) / 12` that fit, rounded up.

The root's range of keys is from 0 up to, but not including, 2^63 - 1. A child's is from its own key to the next child's, or to the end of its parent's range. A first child's key is the start of its parent's range, and no range is empty. A leaf's keys are within its range, and its limit is the end of that range. Every block is in the tree exactly once.

A boundary between leaves has the hash of a name that was there when they split, and it stays if that name is removed. That hash is all that a removed name can leave behind.

## Working on the package
To check a change, run `stet prove --thorough`, and then `stet test --thorough --scripts`. NOTES.md has the rules that must always hold.

| Where | What's there |
|-|-|
| hashdir.stet | It has the public calls and their claims. |
| proved.stet | It has the claims that span several calls. |
| tree/ | This is the directory in memory. Start at tree.stet, whose parts find, edit, split, save and load. |
| disk/ | This is the form on disk, the checks on reading it, and the ledger of which blocks are due. |
| tests/ | These tests use only the public calls. They share drive.stet, names.stet and checks.stet with the scripts in test/. |

In the code, a *disk* is always the caller's. A block has an *id* in memory and a *number* on disk. *Saved* means the form on disk, while `Stored` is an entry as claims see it.

### The tests
- Random inserts, replacements, removals and renames are compared with a Map, while three paused listings take turns, with small blocks and hashes that collide heavily.
- Another random test checks the whole tree after each change, and that it grew exactly when a leaf overflowed.
- A lookup is run with every index block that it doesn't count made unreadable.
- tests/same_answers.tests makes the same calls on this package and on the untuned one in tests/plain. That one renames by its other calls. The test compares every answer, bookmark and count of blocks or reads.
- tree/leaf.tests checks that slots and records are near where a lookup first looks.
- tests/round_trip.tests makes the same random calls on a directory in memory and on one that's saved and loaded, with failed saves, backups, paused listings and mixes of saves.
- tests/saving.tests checks after each random call that few blocks were handed over, and that no other block's bytes changed.
- tests/journal.tests makes both kinds of save through a journal whose writes and commits fail at random.
- tests/going_back.tests aborts saves and goes back to copies at random, and checks that saving every block mends the disk.
- tests/torn_saves.tests mixes the saves of a growing directory, and checks that no load or lookup blames an intact block.
- tests/limits.tests has examples of the limits on labels, lost writes, `max_blocks` and colliding names.
- tests/forged.tests changes disks at random and forges their checksums. Each is refused, or else agrees with a Map from then on.
- test/on_disk.stet saves, searches and loads a million names, and times a one-block save of a large tree.
- test/renaming.stet renames a million names, and times that against a lookup, a removal and an insert.
- The hash is compared with std's SipHash.
- test/drain.stet times emptying a directory by always taking its first name, and listing across emptied stretches of random directories.
- test/million.stet lists a directory as it grows to a million names, and then counts the reads of every lookup.
- test/readme.sh runs the examples above, from a program that has added the package, and compares what they print with what's shown.
- slow/release.sh releases those examples, and a program for each public call with each kind of hash. A program's release proves the package's claims again, so run it after you change a claim, a proof or proved code. It takes about a quarter of an hour.

### How the proofs fit together
Each layer says what has to be true of it, and each change is proved to keep that. These files in tree/ are never built, and nor are the lemmas in tree/proofs.

| File | What it says |
|-|-|
| leaf_model.stet | Which entries a leaf's bytes hold, that each can be reached from its home, and that `used` is what they count for. |
| leaves_model.stet, leaves_chain.stet | Writing one leaf leaves the others alone, and the leaves are linked in order of their keys. |
| index_model.stet | A block's guide leads to the child that a plain scan would find. |
| shape.stet, shape_changes.stet | Which keys belong under each block, and that its parent has the right range and scales, apart from a split that's under way. |
| shape_loading.stet | The part of that shape which has been loaded so far. |
| tree_model.stet | The real blocks have that shape, and what a search has to answer. |
| tree_space.stet | How much a block may hold, and how many blocks an insert or a rename needs. |
