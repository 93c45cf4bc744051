// Lemmas for reading and searching a leaf.

part of leaf

proof fn homes_rise(homes: Homes, a: u32, b: u32) {
  about homes.home(a), homes.home(b)
  claim if a <= b { homes.home(a) <= homes.home(b) }
}

// From a hash's home on, the slots with lower hashes come before all the others.
proof fn lower_hashes_come_first(page: Page, homes: Homes, hash: u32) {
  require page.is_sound(homes)
  claim every j in 0..page.table.size {
    every i in homes.home(hash)..j {
      if page.table[j] < slots.lowest_with(hash) { page.table[i] < slots.lowest_with(hash) }
    }
  }
}

// So the first of the others is the place for that hash.
proof fn run_ends_at_place(page: Page, homes: Homes, hash: u32, at: Int) {
  require page.is_sound(homes), homes.home(hash) <= at <= page.table.size
  require at == homes.home(hash) or page.table[at - 1] < slots.lowest_with(hash)
  require at == page.table.size or page.table[at] >= slots.lowest_with(hash)
  claim page.is_place_for(homes, at, key_of(hash, 0))
}

// The entries that share a hash are side by side, so there are no more after a slot that isn't one.
pub proof fn hash_ends_at(page: Page, homes: Homes, hash: u32, start: Int, at: Int) {
  require page.is_sound(homes), page.is_place_for(homes, start, key_of(hash, 0)), start <= at
  require at >= page.table.size or page.table[at] == empty or slots.hash(page.table[at]) != hash
  claim every i in at..page.table.size {
    page.table[i] == empty or slots.hash(page.table[i]) > hash
  }
}
