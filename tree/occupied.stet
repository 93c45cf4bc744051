// The leaves that have entries, in order of their limits. A leaf is never given back, so a listing
// uses this to pass any number of emptied ones at once. Nothing comes before leaf 0, so that's left
// out, and a directory of one block needs no memory here.

part proofs/occupied_edits

import sorted { SortedMap }
import ./index { BlockId }
import ./leaves { Leaves }
import ./shape { Area }

pub type Occupied { by_limit: SortedMap<Int, BlockId> }
  claim @by_limit.is_valid()

// A leaf that has entries, and its limit.
pub data Occupant { limit: Int, id: BlockId }

pub spec fn Occupied.has(self, occupant: Occupant) -> Bool {
  opaque

  any entry in @by_limit.entries() { entry.key == occupant.limit and entry.value == occupant.id }
}

// Whether it has just the leaves that it should.
pub spec fn Occupied.is_for(self, leaves: Leaves) -> Bool {
  opaque

  every occupant: Occupant { @has(occupant) == occupant.is_in(leaves) }
}

pub spec fn Occupant.is_in(self, leaves: Leaves) -> Bool {
  page = leaves.page(@id)
  0 < @id < leaves.block_count() and page.has_entries() and page.limit() == @limit
}

pub spec fn Occupied.is_update_of(self, before: Occupied, leaves: Leaves, id: BlockId) -> Bool {
  every occupant: Occupant {
    @has(occupant)
      == if id != 0 and occupant.limit == leaves.page(id).limit() {
        occupant.id == id and occupant.is_in(leaves)
      } else {
        before.has(occupant)
      }
  }
}

pub fn Occupied.new() -> Occupied {
  claim every occupant: Occupant { not result.has(occupant) }

  Occupied { by_limit: SortedMap.new() }
}

pub fn Occupied.of(leaves: Leaves, areas: ProofOnly<List<Area>>) -> Occupied {
  proved require leaves.is_chain(areas)
  claim result.is_for(leaves)

  proof limits_differ(leaves, areas)
  var occupied = Occupied()
  for id in 0..leaves.block_count() {
    // It has just the leaves so far that have entries.
    invariant every occupant: Occupant {
      occupied.has(occupant) == (occupant.is_in(leaves) and occupant.id < id)
    }

    occupied.update(leaves, u32(id))
  }

  occupied
}

// Records whether a leaf has entries, in place of any leaf that had its limit before.
pub fn Occupied.update(edit self, leaves: Leaves, id: BlockId) {
  proved require leaves.page(id).counts_its_entries()
  claim @is_update_of(old self, leaves, id)

  if id == 0 { return }
  block = leaves.read(id)
  limit = Int(block.limit())
  _ = if block.is_empty() { @by_limit.remove(limit) } else { @by_limit.put(limit, id) }
}

// Returns the first leaf with entries that comes after the one with this limit.
pub fn Occupied.first_after(self, limit: Int) -> Occupant? {
  claim if result is some(first) { @has(first) and first.limit > limit }
  claim every occupant: Occupant {
    if @has(occupant) and occupant.limit > limit {
      result is some(first) and first.limit <= occupant.limit
    }
  }

  var later = @by_limit.iter().greater_than(limit)
  entry = try later.next()
  Occupant { limit: entry.key, id: entry.value }
}
