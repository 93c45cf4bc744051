// Simulated leaves. Code that doesn't edit the disk can only see them through a Reader, which holds
// one block at a time and counts each that it reads.
import ./index { BlockNumber }
import ./slots { Block, BlockSize }

pub type Disk { pub readonly block_size: BlockSize, blocks: List<Block> }

pub fn Disk.new(block_size: BlockSize) -> Disk { Disk { block_size, blocks: [] } }

pub fn Disk.block_count(self) -> Size { @blocks.size }

pub fn Disk.allocate(edit self) -> BlockNumber {
  number = u32(@block_count())
  @blocks.push(Block { bytes: List.filled(@block_size, u8(0)) })
  number
}

pub fn Disk.edit_block(edit self, number: BlockNumber) -> edit Block { @blocks[number] }

pub fn Disk.edit_pair<R>(
  edit self,
  first: BlockNumber,
  second: BlockNumber,
  change: fn(edit Block, edit Block) -> R,
) -> R {
  @blocks.edit_two(first, second, change)
}

pub type Reader {
  disk: read Disk,
  pub readonly number: BlockNumber,
  pub readonly block: read Block,
  pub readonly reads: Int,
}

pub fn Disk.read(self, number: BlockNumber) -> Reader {
  Reader { disk: self, number, block: @blocks[number], reads: 1 }
}

pub fn Reader.move_to(edit self, number: BlockNumber) {
  self = Reader { ..@disk.read(number), reads: @reads + 1 }
}

pub spec fn Disk.contents(self, number: BlockNumber) -> Block { @blocks[number] }
