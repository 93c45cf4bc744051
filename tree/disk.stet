// The simulated blocks that hold the leaves. Their headers are kept apart from their bodies, in a
// list that's small enough to stay in the processor's cache.
import ./index { BlockNumber, Scales }
import ./leaf { BlockSize, BodySize, Contents, Header, Leaf, Share }

// Most directories have no more leaves than this.
const few_leaves = 16

pub type Disk {
  pub readonly block_size: BlockSize,
  headers: List<Header>,
  // The first few bodies. Each leaves out most of its free middle, until that's needed.
  short_bodies: List<List<u8>>,
  // The rest, at full size and in one list, so that finding one reads nothing.
  bodies: List<u8>,
}

// Returns a disk with one empty leaf, and that leaf's scales.
pub fn Disk.with_first_leaf(block_size: BlockSize) -> (Disk, Scales) {
  (header, body, scales) = leaf.first(block_size)
  (Disk { block_size, headers: [header], short_bodies: [body], bodies: [] }, scales)
}

pub fn Disk.block_count(self) -> Size { @headers.size }

fn Disk.body_size(self) -> BodySize { leaf.body_size(@block_size) }

// Adds a leaf, which has to be written before it's read.
pub fn Disk.allocate(edit self) -> BlockNumber {
  number = u32(@block_count())
  if number < few_leaves { @short_bodies.push([]) } else { @bodies.grow_by(@body_size(), 0) }
  @headers.push(Header.blank())
  number
}

pub inline fn Disk.read(self, number: BlockNumber) -> Leaf {
  body = if number < few_leaves {
    @short_bodies[number][..]
  } else {
    start = (Int(number) - few_leaves) * @body_size()
    @bodies[start..start + @body_size()]
  }

  Leaf { header: @headers[number], body, block_size: @block_size }
}

// Returns the first leaf after this one that has an entry, or else the last leaf.
pub inline fn Disk.next_with_entries(self, block: Leaf) -> Leaf {
  from self

  var next = @read(block.next())
  while next.is_empty() and not next.is_last() { next = @read(next.next()) }
  next
}

pub inline fn Disk.edit_leaf<R: Owned>(
  edit self,
  number: BlockNumber,
  change: fn(edit Header, edit [u8]) -> R,
) -> R {
  size = @body_size()
  edit body = if number < few_leaves {
    @short_bodies[number][..]
  } else {
    @bodies.chunk(number - few_leaves, size)
  }

  change(edit @headers[number], edit body)
}

// Gives a short body more of its free middle, if that's all it lacks for this name. Returns whether
// the leaf is now ready for the name.
pub fn Disk.widen_for(edit self, number: BlockNumber, name: [u8]) -> Bool {
  if number >= few_leaves { return false }
  leaf.widen_for(@headers[number], edit @short_bodies[number], name, @block_size)
  @read(number).is_ready_for(name)
}

// Replaces a leaf's entries, and returns its scales.
pub fn Disk.write(edit self, number: BlockNumber, edit all: Contents, share: Share) -> Scales {
  if number < few_leaves {
    @short_bodies[number] = List.filled(all.short_size(share), u8(0))
  }

  @edit_leaf(number, (edit header, edit body) => all.write(share, edit header, edit body))
}
