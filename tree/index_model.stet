// What an index block means, and what has to be true of it. Only claims use this.

part of index

pub spec fn Index.children(self) -> [Child] { children_of(@lowest_keys, @links) }

spec fn children_of(lowest_keys: [EntryKey], links: [Link]) -> [Child] {
  opaque

  claim result.size == lowest_keys.size
  claim every slot in 0..result.size {
    result[slot] == child_from(lowest_keys[slot], links.get(slot))
  }

  range_list(0, lowest_keys.size).map(slot => child_from(lowest_keys[slot], links.get(slot)))
}

spec fn child_from(lowest: EntryKey, link: Link?) -> Child {
  Child { lowest, id: link?.id else 0, scales: link?.scales else Scales {} }
}

pub spec fn Index.highest_hash(self) -> u32 { @links.get(@lowest_keys.size)?.low else 0 }

pub spec fn Index.covers(self, key: EntryKey) -> Bool {
  @children().size > 0 and @children()[0].lowest <= key and hash_of(key) <= @highest_hash()
}

// The last child that starts at or below a key, found by a plain scan.
pub spec fn Index.slot_of(self, key: EntryKey) -> Int { last_at_or_below(@children(), key) }

spec fn last_at_or_below(children: [Child], key: EntryKey) -> Int {
  opaque

  claim result == 0 or (0 < result < children.size and children[result].lowest <= key)
  claim every later in result + 1..children.size { key < children[later].lowest }

  if children.size <= 1 { return 0 }
  if children[children.size - 1].lowest <= key { return children.size - 1 }
  last_at_or_below(children[..children.size - 1], key)
}

pub spec fn Index.child_of(self, key: EntryKey) -> Child {
  @children().get(@slot_of(key)) else Child { lowest: 0, id: 0 }
}

pub spec fn Index.reach_of_child(self, slot: Int) -> Reach {
  require 0 <= slot < @children().size

  child = @children()[slot]
  high = if slot + 1 < @children().size {
    hash_below(@children()[slot + 1].lowest)
  } else {
    @highest_hash()
  }

  Reach { id: child.id, low: hash_below(child.lowest), high, scales: child.scales }
}

// Whether there are children, their keys rise, and none starts above the highest hash.
pub spec fn are_in_order(children: [Child], high: u32) -> Bool {
  children.size > 0 and every j in 0..children.size {
    hash_below(children[j].lowest) <= high
      and every i in 0..j { children[i].lowest < children[j].lowest }
  }
}

// Every change to an index block keeps this true.
pub spec fn Index.is_sound(self) -> Bool {
  opaque

  claim if result { are_in_order(@children(), @highest_hash()) }

  @has_sound_links() and every cell in 0..@guide.size { @is_first_for(cell, @guide[cell]) }
}

spec fn Index.has_sound_links(self) -> Bool {
  count = @lowest_keys.size
  count > 0
    and @links.size == count + max_skipped + 1
    and @low == @links[0].low
    and (every j in 0..count {
      every i in 0..j { @lowest_keys[i] < @lowest_keys[j] }
    })
    and (every j in 0..@links.size {
      every i in 0..j { @links[i].low <= @links[j].low }
    })
    and (every slot in 0..count { @links[slot].low == hash_below(@lowest_keys[slot]) })
}

spec fn Index.cell(self, hash: u32) -> Int { max(Int(hash) - @low, 0) >> @shift }

// Whether this is the first child that a hash in a cell of the guide could lead to.
spec fn Index.is_first_for(self, cell: Int, slot: Int) -> Bool {
  0 <= slot < @lowest_keys.size
    and slot + 1 < @links.size
    and (slot == 0 or @cell(@links[slot].low) < cell)
    and cell <= @cell(@links[slot + 1].low)
}
