// A directory's blocks, as a B+ tree of entry keys. The root starts as a leaf, so a small directory
// is just a list with no index. Leaves and index blocks each have their own ids.

part tree_find, tree_edit, tree_split, tree_save, tree_load, tree_model, tree_space

import ../disk/label as labels { Label, digest_of }
import ../disk/layout { BlockNumber, SavedChild, SavedLeaf }
import ../disk/ledger as ledgers { Ledger }
import ../disk/reader { Subtree }
import ../disk/unreadable { Unreadable }
import ./cursor { Cursor, Progress }
import ./entry_key {
  EntryKey, Ordinal, hash_below, hash_of, key_of, no_limit, ordinal_of, ordinal_span,
}
import ./index { BlockId, Child, Index, Reach, Scales }
import ./leaf { Position, Stored, homes_of }
import ./leaves as chain { Leaves }
import ./name_hash { NameHash, has_hash }
import ./occupied as occupancy { Occupied }
import ./root_guide { RootGuide }
import ./shape as shapes { Area, Branch, News, Shape, Span }
import ./sizes { BlockSize, max_children }
import ./slot as slots { empty }

// There's always a root block, and block numbers have 32 bits.
pub const most_blocks = 1 << 32
pub type BlockLimit = Int where 1 <= it <= most_blocks

pub type Tree {
  root: Reach,
  height: Size,  // How many index blocks are above each leaf.
  indexes: List<Index>,
  root_guide: RootGuide,  // This is used from a height of 2.
  leaves: Leaves,
  occupied: Occupied,
  pub readonly max_blocks: BlockLimit,
  ledger: Ledger,
  plan: Plan,
}

// The shape that proofs follow the tree by. It takes no memory, so `==` has nothing to compare.
type Plan { shape: ProofOnly<Shape> }

pub Plan is Equal {
  fn equals(self, _other: Plan) -> Bool { true }
}

pub fn Tree.new(block_size: BlockSize, max_blocks: BlockLimit) -> Tree {
  claim result.is_sound() and every entry: Stored { not result.has(entry) }
  claim result.block_size() == block_size and result.max_blocks == max_blocks
  claim result.block_count() == 1 and result.do_blocks_fit()

  (leaves, scales) = Leaves.with_first_leaf(block_size)
  root = Reach { id: 0, low: 0, high: u32.max_value(), scales }
  plan = Plan { shape: proof_only(Shape.of_one_leaf(scales)) }
  Tree {
    root,
    height: 0,
    indexes: [],
    root_guide: RootGuide.unused(),
    leaves,
    occupied: Occupied(),
    max_blocks,
    ledger: Ledger(),
    plan,
  }
}

pub fn Tree.block_count(self) -> Size { @indexes.size + @leaves.block_count() }

pub fn Tree.max_name_size(self) -> Size { sizes.max_name_size(@leaves.block_size) }
