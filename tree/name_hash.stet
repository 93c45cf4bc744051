// The hash that orders a directory's names.

pub type NameHash = sip(SipState) | custom(fn([u8]) -> u32)

// Returns the low 32 bits of `siphash.siphash13(seed, 0, name)`. That begins with a word of zeros,
// which is the same for every name, so it's mixed in here and not at each call.
pub fn NameHash.seeded(seed: [u8; 16]) -> NameHash {
  (low, high) = (seed.load_le64(0), seed.load_le64(8))
  var state = SipState {
    v0: low ^ 0x736f_6d65_7073_6575,
    v1: high ^ 0x646f_7261_6e64_6f6d,
    v2: low ^ 0x6c79_6765_6e65_7261,
    v3: high ^ 0x7465_6462_7974_6573,
  }

  state.absorb(0)
  :sip(state)
}

pub inline fn NameHash.of(self, name: [u8]) -> u32 {
  match self {
    :sip(state) => state.finish(name)
    :custom(hash) => hash(name)
  }
}

pub type SipState { v0: u64, v1: u64, v2: u64, v3: u64 }

inline fn SipState.finish(self, name: [u8]) -> u32 {
  var state = copy self
  for word in 0..name.size / 8 { state.absorb(name.load_le64(8 * word)) }

  // The last word has the bytes that are left, and the low byte of the message's size.
  state.absorb(last_bytes(name) | (u64(u8.wrap(8 + name.size)) << 56))
  state.v2 ^= 0xff
  for _ in 0..3 { state.round() }
  u32.wrap(state.v0 ^ state.v1 ^ state.v2 ^ state.v3)
}

// Returns the bytes after a name's last whole word, without a branch on how many there are.
inline fn last_bytes(name: [u8]) -> u64 {
  if name.size < 8 { return name.load_le64_padded() }
  (name.load_le64(name.size - 8) >> 8) >> (56 - 8 * (name.size % 8))
}

inline fn SipState.absorb(edit self, word: u64) {
  @v3 ^= word
  @round()
  @v0 ^= word
}

inline fn SipState.round(edit self) {
  @v0 = @v0 +% @v1
  @v1 = @v1.rotate_left(13) ^ @v0
  @v0 = @v0.rotate_left(32)
  @v2 = @v2 +% @v3
  @v3 = @v3.rotate_left(16) ^ @v2
  @v0 = @v0 +% @v3
  @v3 = @v3.rotate_left(21) ^ @v0
  @v2 = @v2 +% @v1
  @v1 = @v1.rotate_left(17) ^ @v2
  @v2 = @v2.rotate_left(32)
}
