// How much a block holds. These are the sizes of the saved form (disk/layout.stet). A block in
// memory is laid out differently, but it's full just when its saved form is, so both go by these.
// Claims spell them out again, so that they don't share a slip here.

// The smallest block holds three children, so that an index block splits into two that both branch.
// The largest is as far as a slot's depth reaches.
pub type BlockSize = Int where 64 <= it <= 65536

pub const header_size = 20
pub const entry_size = 20  // Its name follows this.
pub const child_size = 12

// The bytes that a block's entries or children share.
pub fn capacity(block_size: BlockSize) -> Size { block_size - header_size }

// The bytes that an entry counts for.
pub fn space_for(name_size: Size) -> Int { entry_size + name_size }

// An entry takes at most half of a leaf, so that a single split always makes room for it.
pub fn max_name_size(block_size: BlockSize) -> Size { capacity(block_size) / 2 - entry_size }

pub fn max_children(block_size: BlockSize) -> Size { capacity(block_size) / child_size }
