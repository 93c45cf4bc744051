// Lemmas that the leaves stay a chain when one is edited or split.

part of leaves

pub proof fn editing_keeps_chain(
  after: Leaves,
  before: Leaves,
  areas: [Area],
  number: BlockId,
  scales: Scales,
) {
  spec area = Area { ..areas[number], scales }

  require before.is_chain(areas), number < areas.size, after.is_edit_of(before, area.reach(number))
  require every entry: Stored {
    if after.page(number).has(entry) { area.span.lowest <= entry.key }
  }

  claim after.is_chain(areas.with_item_at(number, area))
  claim every entry: Stored {
    after.has(entry)
      == (after.page(number).has(entry)
        or (before.has(entry) and not before.page(number).has(entry)))
  }
}

pub proof fn splitting_keeps_chain(
  after: Leaves,
  before: Leaves,
  areas: [Area],
  reach: Reach,
  added: Stored,
  scales: Scales,
  upper: Child,
) {
  spec span = areas[reach.number].span

  require before.is_chain(areas), reach.number < areas.size, reach.low == hash_below(span.lowest)
  require span.covers(added.key), after.is_split_of(before, reach, added, scales, upper)

  claim span.lowest < upper.lowest < span.limit
  claim after.is_chain(split_areas(areas, reach.number, scales, upper))
  claim every entry: Stored { after.has(entry) == (before.has(entry) or entry == added) }

  split = split_areas(areas, reach.number, scales, upper)
  prove fills(before.page(reach.number), areas[reach.number])
  prove fills(after.page(reach.number), split[reach.number])
  prove fills(after.page(upper.number), split[upper.number])
}

pub proof fn appending_keeps_chain(after: Leaves, before: Leaves, areas: [Area], area: Area) {
  require before.is_chain_to(areas, area.span.lowest), area.span.lowest < area.span.limit
  require after.is_one_longer(before), after.has_appended(before.block_count(), area)
  claim after.is_chain_to(areas + [area], area.span.limit)
}

pub proof fn chain_is_whole(leaves: Leaves, areas: [Area]) {
  require leaves.is_chain_to(areas, no_limit)
  claim leaves.is_chain(areas) and leaves.do_leaves_fit()
}
