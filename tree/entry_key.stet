// The keys that order a directory. A key is a name's 32-bit hash followed by a 31-bit ordinal,
// which tells apart the names that share that hash.
//
// No two entries have the same key, and an entry keeps its key for as long as it exists, whichever
// block it moves to. That's why a paused listing only has to remember a key.

pub const ordinal_span: u64 = 1 << 31

pub type EntryKey = u64 where it <= Int.max_value()

// This is above the key of any entry.
pub const no_limit: EntryKey = (1 << 63) - 1

// The top ordinal is left unused, so that one more than any key still fits in a signed 64-bit
// directory offset.
pub type Ordinal = u64 where it < ordinal_span - 1

pub fn key_of(hash: u32, ordinal: Ordinal) -> EntryKey {
  claim hash_of(result) == hash and result % ordinal_span == ordinal
  claim result + 1 <= Int.max_value()

  u64(hash) * ordinal_span + ordinal
}

pub fn hash_of(key: EntryKey) -> u32 { u32(key / ordinal_span) }

pub fn ordinal_of(key: EntryKey) -> u32 { u32(key % ordinal_span) }

// Returns the highest hash that a key below this one can have, or 0 if no key is below it.
pub fn hash_below(key: EntryKey) -> u32 {
  if key == 0 { 0 } else { hash_of(key - 1) }
}

// Returns the key at which to divide two neighboring entries between leaves.
pub fn separator(below: EntryKey, above: EntryKey) -> EntryKey {
  require below < above
  claim below < result <= above

  // A lookup starts at its hash's first ordinal. If that were left in the lower leaf, the lookup
  // would read both leaves.
  claim if hash_of(below) != hash_of(above) { result % ordinal_span == 0 }

  if hash_of(below) == hash_of(above) { above } else { key_of(hash_of(above), 0) }
}
