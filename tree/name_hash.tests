import random
import siphash

test "it's std's SipHash, at every size of name" (seed: [u8; 16], contents: u64) {
  var rng = random.new(contents)
  bytes = rng.bytes(300)
  for size in 0..=bytes.size {
    name = bytes[..size]
    expect NameHash.seeded(seed).of(name) == u32.wrap(siphash.siphash13(seed, 0, name))
  }
}
