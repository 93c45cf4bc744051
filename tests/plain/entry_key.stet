// The keys that order a directory. A key is a name's 32-bit hash followed by a 31-bit ordinal,
// which tells apart the names that share that hash.
//
// No two entries have the same key, and an entry keeps its key for as long as it exists, whichever
// block it moves to. That's why a paused listing only has to remember a key.

const ordinal_span: u64 = 1 << 31

pub type EntryKey = u64

// The top ordinal is left unused, so that one more than any key still fits in a signed 64-bit
// directory offset.
pub type Ordinal = u64 where it < ordinal_span - 1

pub fn key_of(hash: u32, ordinal: Ordinal) -> EntryKey { u64(hash) * ordinal_span + ordinal }

pub fn hash_of(key: EntryKey) -> u64 { key / ordinal_span }

// Returns the key at which to divide two neighboring entries between leaves.
pub fn separator(below: EntryKey, above: EntryKey) -> EntryKey {
  require below < above

  // A lookup starts at its hash's first ordinal. If that were left in the lower leaf, the lookup
  // would read both leaves.
  if hash_of(below) == hash_of(above) { above } else { hash_of(above) * ordinal_span }
}
