// The hash that orders a directory's names.
import siphash
import cpu/simd512

// A longer name leaves nothing to overlap with the next lookup, and is quicker without vectors.
const longest_vector_name = 256

pub type NameHash = sip(SipState, [u8; 16]) | custom(fn([u8]) -> u32)

// SipHash's four words, as the pairs that each half of a round treats alike: [v0, v2] and [v1, v3].
pub type SipState { even: Pair, odd: Pair }

type Pair = [u64; 2]

// Hashes a name to the low 32 bits of `siphash.siphash13(seed, 0, name)`. That begins with a word
// of zeros, which is the same for every name, so it's mixed in here and not at each call.
pub fn NameHash.seeded(seed: [u8; 16]) -> NameHash {
  (low, high) = (seed.load_le64(0), seed.load_le64(8))
  var state = SipState {
    even: [low ^ 0x736f_6d65_7073_6575, low ^ 0x6c79_6765_6e65_7261],
    odd: [high ^ 0x646f_7261_6e64_6f6d, high ^ 0x7465_6462_7974_6573],
  }

  state.absorb(0)
  :sip(state, seed)
}

// Returns a number that tells seeds apart without giving one away, or none for a caller's own hash.
pub fn NameHash.seed_check(self) -> u64? {
  :sip(_, seed) = self else return none
  siphash.siphash(seed, "hashdir seed")
}

pub inline fn NameHash.of(self, name: [u8]) -> u32 {
  simd512.enable()  // AVX-512 can rotate a vector.
  match self {
    :sip(state, _) if name.size <= longest_vector_name => state.finish(name)
    :sip(_, seed) => u32.wrap(siphash.siphash13(seed, 0, name))
    :custom(hash) => hash(name)
  }
}

// Whether a name has this hash, and is short enough to be in a block.
pub spec fn has_hash(name: [u8], value: u32, hash: NameHash) -> Bool {
  name.size <= u16.max_value() and if hash.of(name) returns actual { actual == value }
}

// In a caller that's a `simd fn`, each pair is a vector. That's no quicker by itself, but it takes
// fewer instructions and registers, so the processor gets as far as the next lookup while this one
// is still waiting for memory.
inline fn SipState.finish(self, name: [u8]) -> u32 {
  var state = copy self
  for word in 0..name.size / 8 { state.absorb(name.load_le64(8 * word)) }

  // The last word has the bytes that are left, and the low byte of the message's size.
  state.absorb(last_bytes(name) | (u64(8 + name.size) <<% 56))
  state.even = xor(state.even, [0, 0xff])
  for _ in 0..3 { state.round() }
  both = xor(state.even, state.odd)
  u32.wrap(both[0] ^ both[1])
}

// Returns the bytes after a name's last whole word, without a branch on how many there are.
inline fn last_bytes(name: [u8]) -> u64 {
  if name.size < 8 { return name.load_le64_padded() }
  (name.load_le64(name.size - 8) >> 8) >> (~(8 * name.size) & 56)
}

inline fn SipState.absorb(edit self, word: u64) {
  @odd = xor(@odd, [0, word])
  @round()
  @even = xor(@even, [word, 0])
}

inline fn SipState.round(edit self) {
  @half_round([13, 16])
  @half_round([17, 21])
}

inline fn SipState.half_round(edit self, turns: [Int; 2]) {
  sum = pair_of(k => @even[k] +% @odd[k])
  odd = pair_of(k => @odd[k].rotate_left(turns[k]) ^ sum[k])

  // Each half adds to the other's partner, so the sums change places. This is a single shuffle.
  self = SipState { even: [sum[1], sum[0].rotate_left(32)], odd }
}

inline fn xor(a: Pair, b: Pair) -> Pair { pair_of(k => a[k] ^ b[k]) }

inline fn pair_of(word: fn(Int) -> u64) -> Pair {
  var pair = [u64(0); 2]
  for k in 0..2 { pair[k] = word(k) }
  pair
}
