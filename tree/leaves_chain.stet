// The leaves as a chain that's in order of their keys. Only claims use this.

part of leaves

pub spec fn Leaves.has(self, entry: Stored) -> Bool {
  any id in 0..@block_count() { @page(id).has(entry) }
}

// Whether each leaf is sound, has only the keys of its area, and leads to the area after that.
pub spec fn Leaves.is_chain(self, areas: [Area]) -> Bool {
  @is_laid_out()
    and areas.size == @block_count()
    and 1 <= areas.size <= 1 << 32
    and areas[0].span.lowest == 0
    and are_apart(areas)
    and every id in 0..areas.size { fills(@page(id), areas[id]) and leads_on(@page(id), areas) }
}

spec fn fills(page: Page, area: Area) -> Bool {
  page.is_sound(area.homes()) and page.limit() == area.span.limit and every entry: Stored {
    if page.has(entry) { area.span.lowest <= entry.key }
  }
}

spec fn leads_on(page: Page, areas: [Area]) -> Bool {
  if page.next == 0 { return page.limit() == no_limit }
  page.next < areas.size and areas[page.next].span.lowest == page.limit()
}

// Whether the entries before this slot, in this leaf and the earlier ones, are just those with keys
// below `bound`.
pub spec fn Leaves.divides_at(self, areas: [Area], id: Int, at: Int, bound: Int) -> Bool {
  page = @page(id)
  0 <= id < areas.size
    and 0 <= at
    and bound <= areas[id].span.limit
    and (every i in 0..page.table.size {
      page.table[i] == empty or (i < at) == (page.entry(page.table[i]).key < bound)
    })
    and every entry: Stored {
      if @has(entry) and entry.key < areas[id].span.lowest { entry.key < bound }
    }
}

// Whether the leaves are the start of a chain, in the order of their ids, as far as this key.
pub spec fn Leaves.is_chain_to(self, areas: [Area], key: Int) -> Bool {
  opaque

  claim if result {
    @is_laid_out() and areas.size == @block_count() and are_apart(areas)
  }

  @is_laid_out()
    and areas.size == @block_count()
    and areas.size <= 1 << 32
    and are_apart(areas)
    and key == lowest_at(areas, areas.size)
    and every id in 0..areas.size {
      @has_appended(id, areas[id])
        and areas[id].span.lowest == lowest_at(areas, id)
        and areas[id].span.limit <= key
    }
}

spec fn lowest_at(areas: [Area], id: Int) -> Int { areas.get(id - 1)?.span.limit else 0 }

// Whether a leaf is sound for its area, and leads to the next id unless it's the last.
pub spec fn Leaves.has_appended(self, id: Int, area: Area) -> Bool {
  page = @page(id)
  fills(page, area)
    and page.fits(@block_size)
    and page.next == if area.span.limit == no_limit { 0 } else { id + 1 }
}
