// What a save keeps beside the blocks. README.md gives its bytes.
import crc
import siphash
import ../tree/index { BlockNumber }
import ../tree/leaf { BlockSize }
import ../tree/tree { BlockLimit }
import ./unreadable { Unreadable }

const magic = "hdir"
const version = 1

// Every version starts with a checksum of the rest, the magic and the version.
const prefix_size = 12
const label_size = 56

// Every index block has two children or more, so a taller tree would need over 2^32 blocks.
pub type Height = Int where 0 <= it <= 31

pub data Label {
  block_size: BlockSize,
  max_blocks: BlockLimit,
  block_count: BlockLimit,
  root: BlockNumber,
  height: Height,
  seed_check: u64?,  // This is none for a caller's own hash.
  digest: u64,       // The sum of the blocks' digests, which tells one save from another.
}

pub fn digest_of(block: [u8]) -> u64 { siphash.siphash([0; 16], block) }

pub fn Label.bytes(self) -> List<u8> {
  claim result.size <= 128

  var bytes = List.filled(4, u8(0))
  bytes.extend(magic)
  bytes.put_le32(version)
  bytes.put_le32(u32(@block_size))
  bytes.put_le64(u64(@max_blocks))
  bytes.put_le64(u64(@block_count))
  bytes.put_le32(@root)
  bytes.put_le16(u16(@height))
  bytes.put_le16(u16(Int(@seed_check is not none)))
  bytes.put_le64(@seed_check else 0)
  bytes.put_le64(@digest)
  bytes.store_le32(0, checksum(bytes))
  bytes
}

fn checksum(bytes: [u8]) -> u32 {
  require bytes.size >= 4

  crc.crc32(0, bytes[4..])
}

// The checksum is tested first, so a damaged version isn't taken for a later one.
pub fn Label.read(bytes: [u8]) -> Label fails Unreadable {
  if bytes.size < prefix_size or bytes.load_le32(0) != checksum(bytes) or bytes[4..8] != magic {
    fail :damaged_label
  }

  if bytes.load_le32(8) != version { fail :unknown_version }
  fields_of(bytes) else fail :damaged_label
}

fn fields_of(bytes: [u8]) -> Label? {
  if bytes.size != label_size { return none }

  seed_check = match (bytes.load_le16(38), bytes.load_le64(40)) {
    (0, 0) => none
    (1, check) => some(check)
    else => return none
  }

  label = Label {
    block_size: try BlockSize.of(bytes.load_le32(12)),
    max_blocks: try BlockLimit.of(bytes.load_le64(16)),
    block_count: try BlockLimit.of(bytes.load_le64(24)),
    root: bytes.load_le32(32),
    height: try Height.of(bytes.load_le16(36)),
    seed_check,
    digest: bytes.load_le64(48),
  }

  if label.root < label.block_count <= label.max_blocks { label } else { none }
}
