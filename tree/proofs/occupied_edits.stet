// Lemmas that the occupied leaves stay right when a leaf is edited or split, and that a listing
// misses nothing by following them.

part of occupied

// An edit only needs an update if it empties its leaf, or gives it a first entry.
pub proof fn editing_keeps_occupants(
  now: Occupied,
  was: Occupied,
  after: Leaves,
  before: Leaves,
  areas: [Area],
  reach: index.Reach,
) {
  spec is_alike = after.page(reach.id).has_entries() == before.page(reach.id).has_entries()

  require before.is_chain(areas), was.is_for(before), after.is_edit_of(before, reach)
  require now.is_update_of(was, after, reach.id) or (identical(now, was) and is_alike)

  claim now.is_for(after)

  limits_differ(before, areas)
}

pub proof fn splitting_keeps_occupants(
  now: Occupied,
  midway: Occupied,
  was: Occupied,
  after: Leaves,
  before: Leaves,
  areas: [Area],
  lower: BlockId,
  upper: BlockId,
) {
  require after.is_chain(areas), was.is_for(before)
  require lower < upper, upper == before.block_count(), after.block_count() == upper + 1
  require every other in 0..Int(upper) { other == lower or after.page(other) == before.page(other) }
  require after.page(upper).limit() == before.page(lower).limit()
  require midway.is_update_of(was, after, lower), now.is_update_of(midway, after, upper)

  claim now.is_for(after)
}

proof fn limits_differ(leaves: Leaves, areas: [Area]) {
  require leaves.is_chain(areas)
  claim every i in 0..leaves.block_count() {
    every j in 0..leaves.block_count() {
      i == j or leaves.page(i).limit() != leaves.page(j).limit()
    }
  }
}

// No later leaf with an entry is left out.
pub proof fn later_leaves_are_occupants(
  occupied: Occupied,
  leaves: Leaves,
  areas: [Area],
  id: Int,
) {
  require leaves.is_chain(areas), occupied.is_for(leaves), 0 <= id < areas.size
  claim every later: BlockId {
    if later < areas.size
        and leaves.page(later).has_entries()
        and areas[later].span.limit > areas[id].span.limit {
      occupied.has(Occupant { limit: Int(areas[later].span.limit), id: later })
    }
  }
}
