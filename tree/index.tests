import random
import ./entry_key { key_of }

fn child(hash: u32, ordinal: u64 = 0) -> Child {
  Child { lowest: key_of(hash, ordinal), id: hash +% 100 }
}

fn full_block() -> Index {
  var index = Index([child(0), child(20)], 99)
  index.insert(child(10))
  index
}

fn children(index: Index) -> List<Child> {
  List.filled_by(index.count(), slot => index.child_at(slot))
}

test "a key leads to the last child that starts at or below it" {
  (hash, id) = each((0, 100), (9, 100), (10, 110), (19, 110), (20, 120), (99, 120))
  index = full_block()
  expect index.reach_for_hash(u32(hash)).id == id
  expect index.reach_at(index.slot_for_key(key_of(u32(hash), each(0, 7)))).id == id
}

test "a full block splits evenly, wherever the new child goes" {
  added = child(each(5, 15, 25))
  var lower = full_block()
  lower.insert(added)
  upper = lower.split()

  all = (children(full_block()) + [added]).sorted_by(each => each.lowest)
  expect children(lower) == all[..2] and children(upper) == all[2..]
  expect lower.high() == hash_of(all[2].lowest) - 1 and upper.high() == 99
}

// The hashes crowd together at every scale, and some are divided between children.
test "the guide agrees with a plain scan, at every count of children" (seed: u64) {
  var rng = random.new(seed), keys: List<EntryKey> = [0]
  var index = Index([child(0)], 0xffff_ffff)
  for _ in 0..40 {
    offset = u32(rng.below(1 << rng.below(33)))
    added = child(if rng.chance(0.5) { offset } else { ~offset }, u64(rng.below(3)))
    if keys.has(added.lowest) { continue }
    keys.push(added.lowest)
    index.insert(added)

    for boundary in keys {
      for key in [boundary.saturating_sub(1), boundary, boundary + 1, rng.next() >> 1] {
        expect index.slot_for_key(key) + 1 == keys.count(each => each <= key)
        first_key = key_of(hash_of(key), 0)
        slot = keys.count(each => each <= first_key) - 1
        expect index.reach_for_hash(hash_of(key)) == index.reach_at(slot)
      }
    }
  }
}
