// Lemmas for walking along the chain of leaves, as a search and a listing do.

part of leaves

// An entry that hasn't been passed is further on in this leaf, or else in a later one.
pub proof fn rest_lies_ahead(leaves: Leaves, areas: [Area], id: Int, at: Int, bound: Int) {
  spec page = leaves.page(id)

  require leaves.is_chain(areas), leaves.divides_at(areas, id, at, bound)

  claim every entry: Stored {
    if leaves.has(entry) and entry.key >= bound {
      (page.next != 0 and entry.key >= page.limit())
        or any i in at..page.table.size { page.has_at(i, entry) }
    }
  }
}

// The next entry in the table has the lowest key of those that haven't been passed.
pub proof fn passing_an_entry(leaves: Leaves, areas: [Area], id: Int, at: Int, bound: Int) {
  spec page = leaves.page(id)
  spec passed = page.entry(page.table[at])

  require leaves.is_chain(areas), leaves.divides_at(areas, id, at, bound), page.is_live(at)

  claim leaves.has(passed) and passed.key >= bound
  claim every entry: Stored {
    if leaves.has(entry) and bound <= entry.key <= passed.key { entry == passed }
  }

  claim leaves.divides_at(areas, id, at + 1, passed.key + 1)
}

pub proof fn passing_a_leaf(leaves: Leaves, areas: [Area], id: Int, at: Int, bound: Int) {
  spec page = leaves.page(id)

  require leaves.is_chain(areas), leaves.divides_at(areas, id, at, bound)
  require page.next != 0, every i in at..page.table.size { page.table[i] == empty }

  claim leaves.divides_at(areas, page.next, 0, bound)
}
