// A finer guide for the root, once its children are index blocks. Every lookup passes through the
// root, and this takes most hashes straight to a block's id, with nothing to compare.
import ./entry_key { key_of }
import ./index { BlockId, Index }

// About one cell in this many has a boundary between two children.
const cells_per_child = 32

// Any cell may hold this, so it doesn't matter if a block has the same id.
const undecided: BlockId = u32.max_value()

// It divides all the hashes into cells of 2^shift.
pub type RootGuide { cells: List<BlockId> = [], shift: Shift = 0 }

type Shift = Int where 0 <= it < 32

pub fn RootGuide.unused() -> RootGuide { RootGuide {} }

// Whether each cell that has a block's id has the right one for all of its hashes.
pub spec fn RootGuide.is_for(self, root: Index) -> Bool { are_right(@cells, @shift, root) }

spec fn are_right(cells: [BlockId], shift: Shift, root: Index) -> Bool {
  every hash: u32 {
    if cells.get(hash >> shift) is some(id) {
      id == undecided or id == root.child_of(key_of(hash, 0)).id
    }
  }
}

pub fn RootGuide.new(root: Index) -> RootGuide {
  proved require root.is_sound()
  claim result.is_for(root)

  bits = (cells_per_child * root.count()).bit_width() - 1
  shift: Shift = 32 - bits
  var cells = List.filled(1 << bits, undecided)
  for slot in 0..root.count() {
    // A hash above `low`, up to `high`, leads to this child.
    child = root.reach_at(slot)
    first = (Int(child.low) >> shift) + 1
    end = (Int(child.high) + 1) >> shift
    if first < end { cells[first..end].fill(child.id) }
  }

  RootGuide { cells, shift }
}

// Returns the child that a hash's first key belongs under, unless it's too close to a boundary.
pub inline fn RootGuide.child_for(self, hash: u32) -> BlockId? {
  claim every root: Index {
    if @is_for(root) and result is some(child) { child == root.child_of(key_of(hash, 0)).id }
  }

  id = @cells[hash >> @shift]
  if id == undecided { none } else { id }
}
