import random
import ./entry_key { key_of }
import ./index { Child }

// The boundaries are at the edges of cells, next to them, or anywhere.
test "it agrees with the root, and answers for most hashes" (seed: u64) {
  var rng = random.new(seed), hashes = List<u32>()
  for _ in 0..1 + rng.below(20) {
    edge = u32(rng.below(64)) << 26
    hashes.extend([edge -% 1, edge, edge +% 1, u32.wrap(rng.next())])
  }

  var keys = hashes.filter(_ => rng.chance(0.3)).map(hash => key_of(hash, u64(rng.below(2))))
  keys = (keys + [0]).sorted()
  keys.dedup()
  children = List.filled_by(keys.size, slot => Child { lowest: keys[slot], id: u32(slot) })
  root = Index(children, u32.max_value())
  guide = RootGuide(root)

  for hash in hashes {
    if guide.child_for(hash) is some(id) { expect id == root.reach_for_hash(hash).id }
  }

  expect guide.cells.count(cell => cell == undecided) <= guide.cells.size / 8
}
