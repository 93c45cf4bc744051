// Lemmas that the leaves stay a chain when one is edited or split.

part of leaves

pub proof fn editing_keeps_chain(
  after: Leaves,
  before: Leaves,
  areas: [Area],
  id: BlockId,
  scales: Scales,
) {
  spec area = Area { ..areas[id], scales }

  require before.is_chain(areas), id < areas.size, after.is_edit_of(before, area.reach(id))
  require every entry: Stored {
    if after.page(id).has(entry) { area.span.lowest <= entry.key }
  }

  claim after.is_chain(areas.with_item_at(id, area))
  claim every entry: Stored {
    after.has(entry)
      == (after.page(id).has(entry) or (before.has(entry) and not before.page(id).has(entry)))
  }
}

pub proof fn splitting_keeps_chain(
  after: Leaves,
  before: Leaves,
  areas: [Area],
  reach: Reach,
  added: Stored,
  scales: Scales,
  upper: Child,
) {
  spec span = areas[reach.id].span

  require before.is_chain(areas), reach.id < areas.size, reach.low == hash_below(span.lowest)
  require span.covers(added.key), after.is_split_of(before, reach, added, scales, upper)

  claim span.lowest < upper.lowest < span.limit
  claim after.is_chain(split_areas(areas, reach.id, scales, upper))
  claim every entry: Stored { after.has(entry) == (before.has(entry) or entry == added) }

  split = split_areas(areas, reach.id, scales, upper)
  prove fills(before.page(reach.id), areas[reach.id])
  prove fills(after.page(reach.id), split[reach.id])
  prove fills(after.page(upper.id), split[upper.id])
}

pub proof fn appending_keeps_chain(after: Leaves, before: Leaves, areas: [Area], area: Area) {
  require before.is_chain_to(areas, area.span.lowest), area.span.lowest < area.span.limit
  require after.is_one_longer(before), after.has_appended(before.block_count(), area)
  claim after.is_chain_to(areas + [area], area.span.limit)
}

pub proof fn chain_is_whole(leaves: Leaves, areas: [Area]) {
  require leaves.is_chain_to(areas, no_limit)
  claim leaves.is_chain(areas) and leaves.do_leaves_fit()
}
