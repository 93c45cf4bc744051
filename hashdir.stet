// A file system's directory, which maps names to inode numbers and keeps them in simulated blocks.

pub module

import ./disk/layout
import ./disk/reader
import ./disk/unreadable
import ./tree/cursor { Cursor }
import ./tree/entry_key { hash_of }
import ./tree/leaf
import ./tree/name_hash { NameHash, has_hash }
import ./tree/sizes
import ./tree/tree { Lookup, NoSpace, Outcome, Tree, most_blocks, route }

// Any number of bytes from 64 to 65,536.
pub type BlockSize = sizes.BlockSize

// How many blocks a directory may grow to, from 1 to 2^32.
pub type BlockLimit = tree.BlockLimit

// Where a saved block goes. A directory's are numbered from 0, without holes.
pub type BlockNumber = layout.BlockNumber

pub const default_block_size = 4096

pub type Directory {
  tree: Tree,
  hash: NameHash,
  pub readonly size: Size,  // How many names it has.
}
  claim @tree.is_sound()
  claim @tree.block_count() <= @tree.max_blocks and @tree.do_blocks_fit()
  // Each name is kept under its own hash, and only once.
  claim every entry: Stored {
    if @tree.has(entry) { has_hash(entry.name, hash_of(entry.key), @hash) }
  }
  claim every a: Stored {
    every b: Stored {
      if @tree.has(a) and @tree.has(b) and a.name == b.name { a == b }
    }
  }
  claim every pub method {
    @block_size() == (old self).block_size() and @max_blocks() == (old self).max_blocks()
  }

// A name as claims see it, with its `inode`, and the `key` that gives it its place in listings.
pub type Stored = leaf.Stored
pub type EntryKey = entry_key.EntryKey

// Whether one of the directory's blocks has this entry. The claims below are in these terms.
pub spec fn Directory.has(self, entry: Stored) -> Bool { @tree.has(entry) }

pub spec fn Directory.has_name(self, name: [u8]) -> Bool {
  any entry: Stored { @has(entry) and entry.name == name }
}

// Whether this is the name's inode, or is none for a name that isn't there.
pub spec fn Directory.maps(self, name: [u8], inode: u64?) -> Bool {
  (inode is not none) == @has_name(name) and every entry: Stored {
    if @has(entry) and entry.name == name { inode == entry.inode }
  }
}

// Whether they have the same names, inodes and places in listings, in as many blocks.
pub spec fn Directory.is_like(self, other: Directory) -> Bool {
  @size == other.size
    and @block_count() == other.block_count()
    and every entry: Stored { @has(entry) == other.has(entry) }
}

// The limits that it was made with.
pub spec fn Directory.block_size(self) -> Int { @tree.block_size() }

pub spec fn Directory.max_blocks(self) -> Int { @tree.max_blocks }

// Where a listing resumes. The directory keeps nothing for it, so it never expires and needn't be
// closed. It's one number, which can be handed out as a `telldir` offset or an NFS cookie.
pub data Bookmark { offset: Offset }

// The lowest key (tree/entry_key.stet) that a listing hasn't passed.
pub type Offset = Int where it >= 0

pub fn Bookmark.start() -> Bookmark { Bookmark { offset: 0 } }

// Checks an offset that has come back from outside. Only a negative one is refused.
pub fn Bookmark.from_offset(offset: Int) -> Bookmark? {
  claim result?.offset == if offset >= 0 { some(offset) } else { none }

  Bookmark { offset: try Offset.of(offset) }
}

// `name` borrows from the directory, and `resume` is the bookmark just after this entry.
pub data Entry { name: [u8], inode: u64, resume: Bookmark }

// Reads blocks only as its entries are asked for.
pub type Listing { cursor: Cursor }

// Whether an entry is still to come.
pub spec fn Listing.has(self, entry: Stored) -> Bool { @cursor.has(entry) }

// A listed entry's key is just below its bookmark.
pub spec fn Entry.stored(self) -> Stored {
  Stored { key: u64(max(@resume.offset - 1, 0)), name: @name, inode: @inode }
}

pub Listing is Iterator {
  fn next(edit self) -> Entry? {
    claim terminates

    // It takes out one of the entries that were still to come, whose bookmark leads to the rest.
    claim if result is some(listed) {
      (old self).has(listed.stored()) and listed.resume.offset > 0 and every other: Stored {
        @has(other) == ((old self).has(other) and other != listed.stored())
          and if @has(other) { other.key >= listed.resume.offset }
      }
    }

    // It only ends when none is left.
    claim if result is none {
      every other: Stored { not (old self).has(other) and not @has(other) }
    }

    entry = try @cursor.next()
    Entry { name: entry.name, inode: entry.inode, resume: Bookmark { offset: Int(entry.key + 1) } }
  }
}

pub type Refusal = exists | name_too_long | no_space

Refusal is Shown {
  fn text(self) -> Text {
    match self {
      :exists => "the directory already has that name"
      :name_too_long => "the name is too long for the directory's block_size"
      :no_space => "the directory has run out of blocks (max_blocks), or of keys for that hash"
    }
  }
}

pub type RenameRefusal = missing | name_too_long | no_space

RenameRefusal is Shown {
  fn text(self) -> Text {
    match self {
      :missing => "the directory doesn't have the name to be renamed"
      :name_too_long => "{Refusal.name_too_long}"
      :no_space => "{Refusal.no_space}"
    }
  }
}

// Returns an empty directory that hashes names with SipHash. Keep the seed secret if other people
// choose the names, or they can slow the directory down with names that collide.
pub fn Directory.new(
  seed: [u8; 16],
  block_size: BlockSize = default_block_size,
  max_blocks: BlockLimit = most_blocks,
) -> Directory {
  claim result.size == 0 and every entry: Stored { not result.has(entry) }
  claim result.block_size() == block_size and result.max_blocks() == max_blocks
  claim result.block_count() == 1

  Directory { tree: Tree(block_size, max_blocks), hash: NameHash.seeded(seed), size: 0 }
}

// Returns an empty directory that uses your own hash. Any function gives right answers, but a
// lookup may have to read all the names that share its hash.
pub fn Directory.with_hash(
  take hash: fn([u8]) -> u32,
  block_size: BlockSize = default_block_size,
  max_blocks: BlockLimit = most_blocks,
) -> Directory {
  claim result.size == 0 and every entry: Stored { not result.has(entry) }
  claim result.block_size() == block_size and result.max_blocks() == max_blocks
  claim result.block_count() == 1

  Directory { tree: Tree(block_size, max_blocks), hash: :custom(hash), size: 0 }
}

// Returns a name's inode.
pub simd fn Directory.find(self, name: [u8]) -> u64? {
  claim @maps(name, result)
  claim terminates

  @look_up(name).inode
}

// Adds a name, which may be any bytes. If it's refused, nothing changes.
pub simd fn Directory.insert(edit self, name: [u8], inode: u64) fails Refusal {
  // It adds just this name, and every other keeps its inode and its key.
  claim if succeeds {
    any key: EntryKey {
      every entry: Stored {
        @has(entry) == ((old self).has(entry) or entry == Stored { key, name, inode })
      }
    }
  }

  claim if succeeds { @size == old @size + 1 }

  // It takes no new block if its leaf has room once the gaps are closed, and otherwise it does.
  claim every entry: Stored {
    if succeeds and @has(entry) and entry.name == name {
      (@block_count() == (old self).block_count()) == (old @tree).has_room(entry.key, name)
    }
  }

  // Only full blocks split.
  claim every entry: Stored {
    if succeeds and @has(entry) and entry.name == name {
      @block_count() == (old self).block_count() + (old @tree).blocks_needed(entry.key, name)
    }
  }

  // Each refusal has its reason, and changes nothing.
  claim (fails :name_too_long) == (name.size > @max_name_size())
  claim (fails :exists) == (name.size <= @max_name_size() and (old self).has_name(name))
  claim if fails :no_space { @tree.lacks_space(@hash.of(name), name) }
  claim if fails { identical(self, old self) }
  claim terminates

  if name.size > @max_name_size() { fail :name_too_long }
  hash = @hash.of(name)
  :absent(vacancy) = @tree.search(hash, name, will_insert: true) else fail :exists
  @tree.insert(vacancy, hash, name, inode) catch NoSpace(_) { fail :no_space }
  @size += 1
}

// Points a name at another inode, as renaming a file over it does, and returns the old one. Returns
// none, and adds nothing, if the name isn't there. The name keeps its place in paused listings,
// which it might not if you removed it and inserted it again.
pub simd fn Directory.replace(edit self, name: [u8], inode: u64) -> u64? {
  claim (old self).maps(name, result)
  claim if result is none { identical(self, old self) }

  // Only this name's inode changes, and every name keeps its key.
  claim if result is some(replaced) {
    every entry: Stored {
      @has(entry)
        == if entry.name == name {
          entry.inode == inode and (old self).has(Stored { ..entry, inode: replaced })
        } else {
          (old self).has(entry)
        }
    }
  }

  claim @size == old @size and @block_count() == (old self).block_count()
  claim terminates

  :found(found) = @search(name) else return none
  @tree.set_inode(found.place, inode)
  found.inode
}

// Removes a name and returns its inode, or returns none if it isn't there.
pub simd fn Directory.remove(edit self, name: [u8]) -> u64? {
  claim (old self).maps(name, result)
  claim if result is none { identical(self, old self) }

  // Only this name goes, and every other keeps its inode and its key.
  claim every entry: Stored {
    @has(entry) == ((old self).has(entry) and entry.name != name)
  }

  claim if result is not none { @size == old @size - 1 }
  claim @block_count() == (old self).block_count()
  claim terminates

  :found(found) = @search(name) else return none
  @tree.remove(found.place)
  @size -= 1
  found.inode
}

// Moves a name's inode to a new name, and returns the inode that this replaces, if the new name was
// already there. That name then keeps its place in paused listings. Otherwise it's placed as an
// insert would place it once the old name had gone. If it's refused, nothing changes.
pub simd fn Directory.rename(edit self, old_name: [u8], new_name: [u8]) -> u64?
    fails RenameRefusal {
  spec moves = succeeds and new_name != old_name

  // The new name has the inode that the old name had, and the old name is gone.
  claim every source: Stored {
    if succeeds and (old self).has(source) and source.name == old_name {
      @maps(new_name, source.inode)
    }
  }

  claim if moves { not @has_name(old_name) }

  // Every name but those two keeps its inode and its key.
  claim every entry: Stored {
    if entry.name != old_name and entry.name != new_name { @has(entry) == (old self).has(entry) }
  }

  // It returns the inode that it replaced, and that name keeps its key.
  claim if moves { (old self).maps(new_name, result) }
  claim if moves and result is some(replaced) {
    @size == old @size - 1 and @block_count() == (old self).block_count() and every entry: Stored {
      if @has(entry) and entry.name == new_name {
        (old self).has(Stored { ..entry, inode: replaced })
      }
    }
  }

  // Otherwise the name takes the key and the blocks that an insert would, without the old name.
  claim if moves and result is none {
    @size == old @size and every source: Stored {
      every entry: Stored {
        if (old self).has(source)
            and source.name == old_name
            and @has(entry)
            and entry.name == new_name {
          (old @tree).is_lowest_free_without(source, entry.key)
            and @block_count()
              == (old self).block_count()
                + (old @tree).blocks_needed_without(source, entry.key, new_name)
        }
      }
    }
  }

  claim if succeeds and new_name == old_name { result is none and identical(self, old self) }

  // Each refusal has its reason, and changes nothing.
  claim (fails :missing) == not (old self).has_name(old_name)
  claim (fails :name_too_long)
    == ((old self).has_name(old_name) and new_name.size > @max_name_size())
  claim if fails :no_space {
    not @has_name(new_name) and every source: Stored {
      if @has(source) and source.name == old_name {
        @tree.lacks_space_without(source, @hash.of(new_name), new_name)
      }
    }
  }

  claim if fails { identical(self, old self) }
  claim terminates

  :found(source) = @search(old_name) else fail :missing
  if new_name.size > @max_name_size() { fail :name_too_long }
  if new_name == old_name { return none }

  hash = @hash.of(new_name)
  match @tree.search(hash, new_name, will_insert: true) {
    :found(target) => {
      @tree.set_inode(target.place, source.inode)
      @tree.remove(source.place)
      prove @has(Stored { ..(old @tree).entry_at(target.place), inode: source.inode })
      @size -= 1
      target.inode
    }
    :absent(vacancy) => {
      @tree.exchange(source.place, vacancy, hash, new_name, source.inode) catch NoSpace(_) {
        fail :no_space
      }

      none
    }
  }
}

// Lists the names from a bookmark on, in hash order. To pause, keep the `resume` of the last entry
// that you used. The directory may change in any way before you list from there, and a name that
// it had throughout still appears exactly once.
pub fn Directory.entries(self, bookmark: Bookmark = Bookmark.start()) -> Listing {
  claim terminates
  claim every entry: Stored {
    result.has(entry) == (@has(entry) and entry.key >= bookmark.offset)
  }

  Listing { cursor: @tree.seek(u64(bookmark.offset)) }
}

// The longest name that it accepts, in bytes, which is a little under half a block.
pub fn Directory.max_name_size(self) -> Size {
  // A block has 20 bytes of its own, and holds two entries that each count for 20 and their names.
  claim result == (@block_size() - 20) / 2 - 20

  @tree.max_name_size()
}

pub fn Directory.block_count(self) -> Size { @tree.block_count() }

// Looks a name up as `find` does, and returns how many blocks that read, with none of them cached.
pub fn Directory.reads_to_find(self, name: [u8]) -> Int { @look_up(name).reads }

// Hands over each block that has changed since the last successful `save` or load, in order of
// their numbers, and then the label. If a write fails, all of those blocks stay due.
//
// It's only right for a disk that holds what this very directory last saved or loaded, so commit a
// transaction before the label's write returns. After any other history, use `save_all`.
pub fn Directory.save<E>(
  edit self,
  write_block: fn(BlockNumber, [u8]) fails E,
  write_label: fn([u8]) fails E,
) fails E {
  claim @is_like(old self)

  @save_through(write => route(write, write_block, write_label))
}

// Saves every block, whether or not it has changed. It leaves due just what was due before, so it
// can take a backup on another disk. If a write fails, every block is due.
pub fn Directory.save_all<E>(
  edit self,
  write_block: fn(BlockNumber, [u8]) fails E,
  write_label: fn([u8]) fails E,
) fails E {
  claim @is_like(old self)

  @save_all_through(write => route(write, write_block, write_label))
}

// One of a save's writes: :block(number, bytes), or :label(bytes), which is always the last.
pub type Write = tree.Write

// Does what `save` does, through one function. So the blocks and the label can all go to one value,
// such as a journal that commits when it gets the label.
pub fn Directory.save_through<E>(edit self, write: fn(Write) fails E) fails E {
  claim @is_like(old self)

  @tree.save(@hash.seed_check(), write)
}

// Does what `save_all` does, through one function.
pub fn Directory.save_all_through<E>(edit self, write: fn(Write) fails E) fails E {
  claim @is_like(old self)

  @tree.save_all(@hash.seed_check(), write)
}

// Why a saved directory was refused: :damaged_label, :unknown_version, :wrong_hash,
// :damaged_block(number) or :mixed_saves. A read's own failure is passed on instead.
pub type Unreadable = unreadable.Unreadable

// Reads each block of a saved directory once, and returns one that answers as that would have.
pub fn Directory.load<E>(
  label: [u8],
  seed: [u8; 16],
  read_block: fn(BlockNumber) -> List<u8> fails E,
) -> Directory fails E | Unreadable {
  claim terminates

  load_by(label, NameHash.seeded(seed), read_block)
}

// The same, for a directory with your own hash. That's given whatever names are on the disk.
pub fn Directory.load_with_hash<E>(
  label: [u8],
  take hash: fn([u8]) -> u32,
  read_block: fn(BlockNumber) -> List<u8> fails E,
) -> Directory fails E | Unreadable {
  claim terminates

  load_by(label, :custom(hash), read_block)
}

// Looks a name up in a saved directory, and reads just the blocks that `reads_to_find` counts. It
// can't see every mix of saves, so use it on a disk that your journal has made whole.
pub fn find_saved<E>(
  name: [u8],
  label: [u8],
  seed: [u8; 16],
  read_block: fn(BlockNumber) -> List<u8> fails E,
) -> u64? fails E | Unreadable {
  claim terminates

  reader.find(name, label, NameHash.seeded(seed), read_block)
}

// The same, for a directory with your own hash. With the wrong one, it may miss the name.
pub fn find_saved_with_hash<E>(
  name: [u8],
  label: [u8],
  take hash: fn([u8]) -> u32,
  read_block: fn(BlockNumber) -> List<u8> fails E,
) -> u64? fails E | Unreadable {
  claim terminates

  reader.find(name, label, :custom(hash), read_block)
}

// The rest is private.

fn load_by<E>(
  label: [u8],
  take hash: NameHash,
  read_block: fn(BlockNumber) -> List<u8> fails E,
) -> Directory fails E | Unreadable {
  (loaded, size) = Tree.load(reader.open(label, hash), hash, read_block)
  Directory { tree: loaded, hash, size }
}

inline fn Directory.look_up(self, name: [u8]) -> Lookup { @tree.look_up(@hash.of(name), name) }

inline fn Directory.search(self, name: [u8]) -> Outcome { @tree.search(@hash.of(name), name) }
