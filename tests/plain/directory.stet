// The package as it was before it was tuned, less its claims. tests/same_answers.tests compares the
// two, so this folder should only change when an answer is meant to.
import siphash
import ./disk { most_blocks }
import ./slots
import ./tree { Cursor, NoSpace, Search, Tree }

// Any number of bytes from 64 to 65,536.
pub type BlockSize = slots.BlockSize

// How many blocks a directory may grow to, from 1 to 2^32.
pub type BlockLimit = disk.BlockLimit

pub const default_block_size = 4096

pub type Directory {
  tree: Tree,
  hash: fn([u8]) -> u32,
  pub readonly size: Size,  // How many names it has.
}

// Where a listing resumes. The directory keeps nothing for it, so it never expires and needn't be
// closed. It's one number, which can be handed out as a `telldir` offset or an NFS cookie.
pub data Bookmark { offset: Offset }

// The lowest key (entry_key.stet) that a listing hasn't passed.
pub type Offset = Int where it >= 0

pub fn Bookmark.start() -> Bookmark { Bookmark { offset: 0 } }

// Checks an offset that has come back from outside. Only a negative one is refused.
pub fn Bookmark.from_offset(offset: Int) -> Bookmark? { Bookmark { offset: try Offset.of(offset) } }

// `name` borrows from the directory, and `resume` is the bookmark just after this entry.
pub data Entry { name: [u8], inode: u64, resume: Bookmark }

// Reads blocks only as its entries are asked for.
pub type Listing { cursor: Cursor }

pub Listing is Iterator {
  fn next(edit self) -> Entry? {
    entry = try @cursor.next()
    Entry { name: entry.name, inode: entry.inode, resume: Bookmark { offset: Int(entry.key + 1) } }
  }
}

pub type Refusal = exists | name_too_long | no_space

Refusal is Shown {
  fn text(self) -> Text {
    match self {
      :exists => "the directory already has that name"
      :name_too_long => "the name is too long for the directory's block_size"
      :no_space => "the directory has run out of blocks (max_blocks), or of keys for that hash"
    }
  }
}

pub type RenameRefusal = missing | name_too_long | no_space

// Returns an empty directory that hashes names with SipHash. Keep the seed secret if other people
// choose the names, or they can slow the directory down with names that collide.
pub fn Directory.new(
  seed: [u8; 16],
  block_size: BlockSize = default_block_size,
  max_blocks: BlockLimit = most_blocks,
) -> Directory {
  Directory.with_hash(seeded_hash(_, seed), block_size, max_blocks)
}

// Returns an empty directory that uses your own hash. Any function gives right answers, but a
// lookup may have to read all the names that share its hash.
pub fn Directory.with_hash(
  take hash: fn([u8]) -> u32,
  block_size: BlockSize = default_block_size,
  max_blocks: BlockLimit = most_blocks,
) -> Directory {
  Directory { tree: Tree(block_size, max_blocks), hash, size: 0 }
}

fn seeded_hash(name: [u8], seed: [u8; 16]) -> u32 { u32.wrap(siphash.siphash13(seed, 0, name)) }

// Returns a name's inode.
pub fn Directory.find(self, name: [u8]) -> u64? {
  :found(found) = @search(name).outcome else return none
  found.inode
}

// Adds a name, which may be any bytes. If it's refused, nothing changes.
pub fn Directory.insert(edit self, name: [u8], inode: u64) fails Refusal {
  if name.size > @max_name_size() { fail :name_too_long }
  hash = @hash(name)
  :absent(vacancy) = @tree.search(hash, name).outcome else fail :exists
  @tree.insert(vacancy, hash, name, inode) catch NoSpace(_) { fail :no_space }
  @size += 1
}

// Points a name at another inode, as renaming a file over it does, and returns the old one. Returns
// none, and adds nothing, if the name isn't there. The name keeps its place in paused listings,
// which it might not if you removed it and inserted it again.
pub fn Directory.replace(edit self, name: [u8], inode: u64) -> u64? {
  :found(found) = @search(name).outcome else return none
  @tree.set_inode(found.place, inode)
  found.inode
}

// Removes a name and returns its inode, or returns none if it isn't there.
pub fn Directory.remove(edit self, name: [u8]) -> u64? {
  :found(found) = @search(name).outcome else return none
  @tree.remove(found.place)
  @size -= 1
  found.inode
}

// Pieces a rename together from the other calls, on a copy that's dropped if it's refused.
pub fn Directory.rename(edit self, old_name: [u8], new_name: [u8]) -> u64? fails RenameRefusal {
  var renamed = copy self
  inode = renamed.remove(old_name) else fail :missing
  if new_name == old_name { return none }
  replaced = renamed.replace(new_name, inode)
  if replaced is none {
    renamed.insert(new_name, inode) catch refusal {
      fail if refusal is :name_too_long { :name_too_long } else { :no_space }
    }
  }

  self = renamed
  replaced
}

// Lists the names from a bookmark on, in hash order. To pause, keep the `resume` of the last entry
// that you used. The directory may change in any way before you list from there, and a name that
// it had throughout still appears exactly once.
pub fn Directory.entries(self, bookmark: Bookmark = Bookmark.start()) -> Listing {
  Listing { cursor: @tree.seek(u64(bookmark.offset)) }
}

// The longest name that it accepts, in bytes, which is a little under half a block.
pub fn Directory.max_name_size(self) -> Size { @tree.max_name_size() }

pub fn Directory.block_count(self) -> Size { @tree.block_count() }

// Looks a name up as `find` does, and returns how many blocks that read, with none of them cached.
pub fn Directory.reads_to_find(self, name: [u8]) -> Int { @search(name).reads }

fn Directory.search(self, name: [u8]) -> Search { @tree.search(@hash(name), name) }
