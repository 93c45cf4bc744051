// Names and hashes that the tests share with the scripts in test/.
import hashdir { Directory }
import random

pub const seed = [u8(7); 16]

pub fn name(n: Int) -> Text { "file-{n.zero_pad(15)}" }

// Each name's inode is its number.
pub fn with_names(count: Int) -> Directory {
  var directory = Directory(seed)
  for n in 0..count { directory.insert(name(n), u64(n)) }
  directory
}

// These have any bytes, and any size from 0 to `longest`.
pub fn random_names(count: Int, longest: Int, edit rng: random.Rng) -> List<List<u8>> {
  List.filled_by(count, _ => rng.bytes(rng.below(longest + 1)))
}

pub fn same_hash(_name: [u8], hash: u32) -> u32 { hash }

// Spreads names over `count` hashes.
pub fn few_hashes(name: [u8], count: Int) -> u32 { u32(name.sum() % count) *% 0x9e37_79b9 }

pub fn first_byte(name: [u8]) -> u32 { name.first() else 0 }
