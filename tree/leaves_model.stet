// The leaves as a row of pages, and why writing one leaves the others alone. Only claims use this.

part of leaves

pub spec fn Leaves.page(self, id: Int) -> Page {
  opaque

  page_of(@headers.get(id) else Header.blank(), @body_of(id))
}

spec fn Leaves.body_of(self, id: Int) -> [u8] {
  if id < few_leaves { return @short_bodies.get(id) else [] }
  start = @start_of(id)
  if start + @body_size() <= @bodies.size { @bodies[start..start + @body_size()] } else { [] }
}

spec fn Leaves.start_of(self, id: Int) -> Int { (id - few_leaves) * @body_size() }

// Whether there's a body for each header.
pub spec fn Leaves.is_laid_out(self) -> Bool {
  @short_bodies.size == min(@headers.size, few_leaves)
    and @bodies.size == max(@start_of(@headers.size), 0)
}

pub spec fn Leaves.do_leaves_fit(self) -> Bool {
  every id in 0..@block_count() { @page(id).fits(@block_size) }
}

pub spec fn Leaves.has_sound_leaf(self, reach: Reach) -> Bool {
  @is_laid_out() and reach.id < @block_count() and @page(reach.id).is_sound(homes_of(reach))
}

pub spec fn Leaves.has_vacancy(self, reach: Reach, at: Int, key: EntryKey) -> Bool {
  @has_sound_leaf(reach) and @page(reach.id).is_vacancy(homes_of(reach), at, key)
}

pub spec fn Leaves.has_free_space(self, id: BlockId, name: [u8]) -> Bool {
  id < @headers.size and leaf.has_free_space(@headers[id], @body_of(id), name)
}

pub spec fn Leaves.differs_only_in(self, before: Leaves, id: BlockId) -> Bool {
  @is_laid_out()
    and @block_count() == before.block_count()
    and every other in 0..@block_count() { other == id or @page(other) == before.page(other) }
}

// Whether it has the leaves that it had before, and one more.
pub spec fn Leaves.is_one_longer(self, before: Leaves) -> Bool {
  @is_laid_out()
    and @block_size == before.block_size
    and @block_count() == before.block_count() + 1
    and @block_count() <= 1 << 32
    and every other in 0..before.block_count() { @page(other) == before.page(other) }
}

// Whether just one leaf has changed, and it's still sound and in its place in the chain.
pub spec fn Leaves.is_edit_of(self, before: Leaves, reach: Reach) -> Bool {
  @differs_only_in(before, reach.id)
    and @has_sound_leaf(reach)
    and @page(reach.id).is_linked_like(before.page(reach.id))
}

// Whether just one leaf has changed, by sharing its entries and one more with a new leaf after it.
pub spec fn Leaves.is_split_of(
  self,
  before: Leaves,
  reach: Reach,
  added: Stored,
  scales: Scales,
  upper: Child,
) -> Bool {
  (below, above) = (@page(reach.id), @page(upper.id))
  @is_laid_out()
    and upper.id == before.block_count()
    and @block_count() == upper.id + 1
    and (every other in 0..before.block_count() {
      other == reach.id or @page(other) == before.page(other)
    })
    and below.is_sound(Homes { low: reach.low, scale: scales.home })
    and above.is_sound(Homes { low: hash_below(upper.lowest), scale: upper.scales.home })
    and below.next == upper.id
    and below.limit() == upper.lowest
    and leaf.is_split_of(below, above, before.page(reach.id), added)
}

// Whether every byte outside one leaf is as it was.
spec fn Leaves.has_other_bytes_of(self, before: Leaves, id: BlockId) -> Bool {
  start = before.start_of(id)
  @block_size == before.block_size
    and @headers.size == before.headers.size
    and @short_bodies.size == before.short_bodies.size
    and @bodies.size == before.bodies.size
    and (every i in 0..@headers.size { i == id or @headers[i] == before.headers[i] })
    and (every i in 0..@short_bodies.size { i == id or @short_bodies[i] == before.short_bodies[i] })
    and every i in 0..@bodies.size {
      start <= i < start + @body_size() or @bodies[i] == before.bodies[i]
    }
}

proof fn editing_spares_pages(after: Leaves, before: Leaves, id: BlockId) {
  require before.is_laid_out(), after.has_other_bytes_of(before, id)
  claim after.differs_only_in(before, id)
}
