// What a tree remembers of its saves: each block's number on the caller's disk, and which blocks
// are due. A block is only entered when it's first saved or loaded, so until then this is empty.
import ../tree/index { BlockNumber }

// A block in memory, where leaves and index blocks are numbered separately.
pub type Block = leaf(BlockNumber) | index(BlockNumber)

// `digest` is that of the bytes which the block was last loaded from or handed over as.
data Record { number: BlockNumber, digest: u64, is_due: Bool = false }

pub type Ledger {
  leaves: List<Record> = [],
  indexes: List<Record> = [],
  pub readonly due: List<Block> = [],
  pub readonly digest: u64 = 0,  // The sum of the blocks' digests.
}

pub fn Ledger.new() -> Ledger { Ledger {} }

inline fn Ledger.record(self, block: Block) -> edit Record? {
  match block {
    :leaf(at) => @leaves.get(at)
    :index(at) => @indexes.get(at)
  }
}

fn Ledger.entered(self, block: Block) -> edit Record {
  @record(block) else panic("a save enters every block before it writes any")
}

pub fn Ledger.number_of(self, block: Block) -> BlockNumber { @entered(block).number }

// Makes a block due. One that hasn't been entered will be due as soon as it is.
pub inline fn Ledger.mark(edit self, block: Block) {
  edit record = @record(block) else return
  if record.is_due { return }
  record.is_due = true
  @due.push(block)
}

pub fn Ledger.mark_all(edit self) {
  for at in 0..@leaves.size { @mark(:leaf(u32(at))) }
  for at in 0..@indexes.size { @mark(:index(u32(at))) }
}

// Enters the next leaf, which isn't due.
pub fn Ledger.enter_leaf(edit self, number: BlockNumber, digest: u64) {
  @leaves.push(Record { number, digest })
  @digest +%= digest
}

pub fn Ledger.enter_index(edit self, number: BlockNumber, digest: u64) {
  @indexes.push(Record { number, digest })
  @digest +%= digest
}

// Gives the next numbers to the blocks that a tree of this size has gained, and makes them due.
pub fn Ledger.enter_new_blocks(edit self, leaf_count: Size, index_count: Size) {
  for at in @leaves.size..leaf_count {
    @enter_leaf(@next_number(), 0)
    @mark(:leaf(u32(at)))
  }

  for at in @indexes.size..index_count {
    @enter_index(@next_number(), 0)
    @mark(:index(u32(at)))
  }
}

fn Ledger.next_number(self) -> BlockNumber { u32(@leaves.size + @indexes.size) }

pub fn Ledger.due_in_order(self) -> List<Block> { @due.sorted_by(block => @number_of(block)) }

pub fn Ledger.set_digest(edit self, block: Block, digest: u64) {
  replaced = replace(edit @entered(block).digest, digest)
  @digest = @digest -% replaced +% digest
}

// Records that a save has succeeded.
pub fn Ledger.settle(edit self) {
  for block in replace(edit @due, []) { @entered(block).is_due = false }
}
