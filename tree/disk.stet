// The simulated blocks that hold the leaves. Their bodies are in one list, so that finding one
// reads nothing. Their headers are in another, which is small enough to stay in the processor's
// cache.
import ./index { BlockNumber }
import ./leaf { BlockSize, Header, Leaf }

pub type Disk { pub readonly block_size: BlockSize, headers: List<Header>, bodies: List<u8> }

// Until there are this many blocks, no memory is kept for later ones.
const few_blocks = 16

pub fn Disk.new(block_size: BlockSize) -> Disk { Disk { block_size, headers: [], bodies: [] } }

pub fn Disk.block_count(self) -> Size { @headers.size }

fn Disk.body_size(self) -> Size { leaf.body_size(@block_size) }

pub fn Disk.allocate(edit self) -> BlockNumber {
  number = u32(@block_count())
  if number < few_blocks { @bodies.reserve_exact(@body_size()) }
  @bodies.grow_by(@body_size(), 0)
  @headers.push(Header.blank())
  number
}

pub inline fn Disk.read(self, number: BlockNumber) -> Leaf {
  Leaf { header: @headers[number], body: @bodies.chunk(number, @body_size()) }
}

// Returns the first leaf after this one that has an entry, or else the last. It only reads headers.
pub inline fn Disk.next_with_entries(self, block: Leaf) -> Leaf {
  from self

  var next = @read(block.next())
  while next.is_empty() and not next.is_last() { next = @read(next.next()) }
  next
}

pub inline fn Disk.edit_leaf<R: Owned>(
  edit self,
  number: BlockNumber,
  change: fn(edit Header, edit [u8]) -> R,
) -> R {
  size = @body_size()
  change(edit @headers[number], edit @bodies.chunk(number, size))
}
