// A caller's disk, for the tests and scripts that save and load.
import hashdir { BlockNumber, Directory, Write, find_saved, find_saved_with_hash }
import ./checks { verify }
import ./names { seed }

pub data Drive { label: List<u8> = [], blocks: List<List<u8>> = [] }

// The caller's own failure.
pub data Broken { code: Int }

// Where a save is to fail. A block beyond `room` fails with code 0, and the label with code 1. The
// writes before that stay made.
pub data Faults { room: Int = Int.max_value(), at_label: Bool = false }

// Returns the failure that a save of this many blocks has to end with.
pub fn Faults.failure_for(self, block_count: Int) -> Broken? {
  if block_count > @room { return Broken { code: 0 } }
  if @at_label { Broken { code: 1 } } else { none }
}

// Saves through two functions, and checks the disk. Returns the blocks that were handed over.
pub fn Drive.save(
  edit self,
  edit directory: Directory,
  all: Bool = false,
  faults: Faults = Faults {},
) -> List<BlockNumber> {
  var written = List<BlockNumber>(), label = List<u8>()
  if all {
    directory.save_all(
      (n, bytes) => @write(n, bytes, faults, edit written),
      bytes => write_label(edit label, bytes, faults),
    )
  } else {
    directory.save(
      (n, bytes) => @write(n, bytes, faults, edit written),
      bytes => write_label(edit label, bytes, faults),
    )
  }

  @label = label
  verify(@label.size <= 128, "a label has at most 128 bytes")
  verify(@blocks.size == directory.block_count(), "the disk has just the directory's blocks")
  written
}

// Saves through one function, onto a disk that may have blocks left from a larger directory.
pub fn Drive.save_through(
  edit self,
  edit directory: Directory,
  all: Bool = false,
  faults: Faults = Faults {},
) -> List<BlockNumber> {
  var written = List<BlockNumber>()
  if all {
    directory.save_all_through(write => @apply(write, faults, edit written))
  } else {
    directory.save_through(write => @apply(write, faults, edit written))
  }

  written
}

fn Drive.apply(edit self, write: Write, faults: Faults, edit written: List<BlockNumber>) {
  match write {
    :block(number, bytes) => @write(number, bytes, faults, edit written)
    :label(bytes) => write_label(edit @label, bytes, faults)
  }
}

// This panics if a write would leave a hole.
fn Drive.write(
  edit self,
  number: BlockNumber,
  bytes: [u8],
  faults: Faults,
  edit written: List<BlockNumber>,
) {
  if written.size == faults.room { fail Broken { code: 0 } }
  if number == @blocks.size { @blocks.push(bytes) } else { @blocks[number] = bytes }
  written.push(number)
}

fn write_label(edit label: List<u8>, bytes: [u8], faults: Faults) {
  if faults.at_label { fail Broken { code: 1 } }
  label = bytes
}

pub fn Drive.read(self, number: BlockNumber) -> List<u8> {
  @blocks.get(number) else fail Broken { code: number }
}

// Loads the directory, and checks that each block was read once.
pub fn Drive.load(self, key: [u8; 16] = seed) -> Directory {
  var reads = List<BlockNumber>()
  loaded = Directory.load(@label, key, number => {
    reads.push(number)
    @read(number)
  })

  verify(reads.sorted() == every_block(loaded), "loading reads each block once")
  loaded
}

pub fn Drive.load_with_hash(self, take hash: fn([u8]) -> u32) -> Directory {
  Directory.load_with_hash(@label, hash, number => @read(number))
}

// Looks a name up without loading, and counts the reads.
pub fn Drive.find(self, name: [u8], key: [u8; 16] = seed) -> (u64?, Int) {
  var reads = 0
  inode = find_saved(name, @label, key, number => {
    reads += 1
    @read(number)
  })

  (inode, reads)
}

pub fn Drive.find_with_hash(self, name: [u8], take hash: fn([u8]) -> u32) -> (u64?, Int) {
  var reads = 0
  inode = find_saved_with_hash(name, @label, hash, number => {
    reads += 1
    @read(number)
  })

  (inode, reads)
}

pub fn saved(take directory: Directory) -> Drive {
  var drive = Drive {}
  _ = drive.save(edit directory)
  drive
}

// Returns the blocks that an ordinary save would hand over.
pub fn due_in(take directory: Directory) -> List<BlockNumber> {
  var due = List<BlockNumber>()
  directory.save((number, _) => due.push(number), _ => {})
  due
}

pub fn every_block(directory: Directory) -> List<BlockNumber> {
  List.filled_by(directory.block_count(), number => u32(number))
}

// The ways of damaging a block that have to be noticed.
pub type Damage = changed_byte(Int) | too_short | too_long | copy_of(BlockNumber) | zeroed

// This is for block 1 of three, which have 4,096 bytes each.
pub fn every_damage() -> List<Damage> {
  List.filled_by(4096, at => Damage.changed_byte(at))
    + [:too_short, :too_long, :copy_of(2), :copy_of(0), :zeroed]
}

pub fn Drive.damage_block_1(edit self, damage: Damage) {
  match damage {
    :changed_byte(at) => @blocks[1][at] ^= u8(1 + at % 255)
    :too_short => _ = @blocks[1].pop()
    :too_long => @blocks[1].push(0)
    :copy_of(number) => @blocks[1] = @blocks[number]
    :zeroed => @blocks[1].fill(0)
  }
}

pub fn Drive.contains(self, bytes: [u8]) -> Bool {
  @label.contains(bytes) or @blocks.any(block => block.contains(bytes))
}
