// The leaves as a row of pages, and why writing one leaves the others alone. Only claims use this.

part of leaves

pub spec fn Leaves.page(self, number: Int) -> Page {
  opaque

  page_of(@headers.get(number) else Header.blank(), @body_of(number))
}

spec fn Leaves.body_of(self, number: Int) -> [u8] {
  if number < few_leaves { return @short_bodies.get(number) else [] }
  start = @start_of(number)
  if start + @body_size() <= @bodies.size { @bodies[start..start + @body_size()] } else { [] }
}

spec fn Leaves.start_of(self, number: Int) -> Int { (number - few_leaves) * @body_size() }

// Whether there's a body for each header.
pub spec fn Leaves.is_laid_out(self) -> Bool {
  @short_bodies.size == min(@headers.size, few_leaves)
    and @bodies.size == max(@start_of(@headers.size), 0)
}

pub spec fn Leaves.do_leaves_fit(self) -> Bool {
  every number in 0..@block_count() { @page(number).fits(@block_size) }
}

pub spec fn Leaves.has_sound_leaf(self, reach: Reach) -> Bool {
  @is_laid_out() and reach.number < @block_count() and @page(reach.number).is_sound(homes_of(reach))
}

pub spec fn Leaves.has_vacancy(self, reach: Reach, at: Int, key: EntryKey) -> Bool {
  @has_sound_leaf(reach) and @page(reach.number).is_vacancy(homes_of(reach), at, key)
}

pub spec fn Leaves.has_free_space(self, number: BlockId, name: [u8]) -> Bool {
  number < @headers.size and leaf.has_free_space(@headers[number], @body_of(number), name)
}

pub spec fn Leaves.differs_only_in(self, before: Leaves, number: BlockId) -> Bool {
  @is_laid_out()
    and @block_count() == before.block_count()
    and every other in 0..@block_count() { other == number or @page(other) == before.page(other) }
}

// Whether it has the leaves that it had before, and one more.
pub spec fn Leaves.is_one_longer(self, before: Leaves) -> Bool {
  @is_laid_out()
    and @block_size == before.block_size
    and @block_count() == before.block_count() + 1
    and @block_count() <= 1 << 32
    and every other in 0..before.block_count() { @page(other) == before.page(other) }
}

// Whether just one leaf has changed, and it's still sound and in its place in the chain.
pub spec fn Leaves.is_edit_of(self, before: Leaves, reach: Reach) -> Bool {
  @differs_only_in(before, reach.number)
    and @has_sound_leaf(reach)
    and @page(reach.number).is_linked_like(before.page(reach.number))
}

// Whether just one leaf has changed, by sharing its entries and one more with a new leaf after it.
pub spec fn Leaves.is_split_of(
  self,
  before: Leaves,
  reach: Reach,
  added: Stored,
  scales: Scales,
  upper: Child,
) -> Bool {
  (below, above) = (@page(reach.number), @page(upper.number))
  @is_laid_out()
    and upper.number == before.block_count()
    and @block_count() == upper.number + 1
    and (every other in 0..before.block_count() {
      other == reach.number or @page(other) == before.page(other)
    })
    and below.is_sound(Homes { low: reach.low, scale: scales.home })
    and above.is_sound(Homes { low: hash_below(upper.lowest), scale: upper.scales.home })
    and below.next == upper.number
    and below.limit() == upper.lowest
    and leaf.is_split_of(below, above, before.page(reach.number), added)
}

// Whether every byte outside one leaf is as it was.
spec fn Leaves.has_other_bytes_of(self, before: Leaves, number: BlockId) -> Bool {
  start = before.start_of(number)
  @block_size == before.block_size
    and @headers.size == before.headers.size
    and @short_bodies.size == before.short_bodies.size
    and @bodies.size == before.bodies.size
    and (every i in 0..@headers.size { i == number or @headers[i] == before.headers[i] })
    and (every i in 0..@short_bodies.size {
      i == number or @short_bodies[i] == before.short_bodies[i]
    })
    and every i in 0..@bodies.size {
      start <= i < start + @body_size() or @bodies[i] == before.bodies[i]
    }
}

proof fn editing_spares_pages(after: Leaves, before: Leaves, number: BlockId) {
  require before.is_laid_out(), after.has_other_bytes_of(before, number)
  claim after.differs_only_in(before, number)
}
