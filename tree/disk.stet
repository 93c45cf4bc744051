// The simulated blocks that hold the leaves. They're in one list, so that finding one reads
// nothing.
import ./index { BlockNumber }
import ./leaf { BlockSize, Leaf }

pub type Disk { pub readonly block_size: BlockSize, bytes: List<u8> }

// Until there are this many blocks, no memory is kept for later ones.
const few_blocks = 16

pub fn Disk.new(block_size: BlockSize) -> Disk { Disk { block_size, bytes: [] } }

pub fn Disk.block_count(self) -> Size { @bytes.size / @block_size }

pub fn Disk.allocate(edit self) -> BlockNumber {
  number = u32(@block_count())
  if number < few_blocks { @bytes.reserve_exact(@block_size) }
  @bytes.grow_by(@block_size, 0)
  number
}

pub inline fn Disk.read(self, number: BlockNumber) -> Leaf {
  Leaf { bytes: @bytes.chunk(number, @block_size) }
}

pub inline fn Disk.edit_block(edit self, number: BlockNumber) -> edit [u8] {
  @bytes.chunk(number, @block_size)
}

pub fn Disk.edit_pair<R>(
  edit self,
  first: BlockNumber,
  later: BlockNumber,
  change: fn(edit [u8], edit [u8]) -> R,
) -> R {
  size = @block_size
  @bytes.edit_split(Int(later) * size, (edit front, edit back) => {
    change(edit front.chunk(first, size), edit back[..size])
  })
}
