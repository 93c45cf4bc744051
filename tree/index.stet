// A block above the leaves. It lists its children in order, each with the lowest key that belongs
// under it, and has a guide that takes a hash almost straight to its child.

part index_model

import ./entry_key { EntryKey, hash_below, hash_of, key_of }

// Where a block is in memory, among the leaves or among the index blocks. It's never saved, and has
// nothing to do with the BlockNumber that the block has on a caller's disk.
pub type BlockId = u32

// A hash is nearly always within this many children of where the guide points.
const max_skipped = 3

// What a lookup needs of a child. `low` is the hash of the last key before the child's own.
data Link { low: u32, id: BlockId, scales: Scales }

// These turn a hash into places in a leaf (leaf.stet): its home in the table, and the depth that
// its record is likely to have. Each is in 2^-32 parts for each hash. An index block's are 0.
pub data Scales { home: u32 = 0, depth: u32 = 0 }

pub data Child { lowest: EntryKey, id: BlockId, scales: Scales = Scales {} }

// A block, and the range of hashes that it may hold. Its neighbors may hold `low` and `high` too.
pub data Reach { id: BlockId, low: u32, high: u32, scales: Scales }

pub type Index {
  // One for each child, and then a few whose `low` is the block's highest hash.
  links: List<Link>,
  // The guide divides the hashes from `low` on into cells of 2^shift. For each, it has the first
  // child that a hash in that cell could lead to.
  guide: List<u16>,
  low: u32,
  shift: Shift,
  // Lookups hardly ever need these, so they're kept out of the cache lines that they do need.
  lowest_keys: List<EntryKey>,
}

type Shift = Int where 0 <= it <= 32

pub fn Index.new(sorted: [Child], high: u32) -> Index {
  proved require are_in_order(sorted, high)
  claim result.is_sound() and result.children() == sorted and result.highest_hash() == high

  var links = List<Link>()
  links.reserve_exact(sorted.size + max_skipped + 1)
  for done, child in sorted {
    invariant links.size == done and every slot in 0..done { links[slot] == link_to(sorted[slot]) }

    links.push(link_to(child))
  }

  links.grow_by(max_skipped + 1, Link { low: high, id: 0, scales: Scales {} })

  lowest_keys = sorted.map(child => child.lowest)
  var index = Index { low: links[0].low, links, guide: [], shift: 0, lowest_keys }
  index.rebuild_guide()
  index
}

fn link_to(child: Child) -> Link {
  Link { low: hash_below(child.lowest), id: child.id, scales: child.scales }
}

pub fn Index.count(self) -> Size { @lowest_keys.size }

pub fn Index.child_at(self, slot: Size) -> Child {
  claim slot < @children().size and result == @children()[slot]

  Child { lowest: @lowest_keys[slot], id: @links[slot].id, scales: @links[slot].scales }
}

pub fn Index.reach_at(self, slot: Size) -> Reach {
  proved require @is_sound() and slot < @count()
  claim result == @reach_of_child(slot)

  reach_of(@links[slot], @links[slot + 1])
}

pub fn Index.set_scales(edit self, slot: Size, scales: Scales) {
  proved require @is_sound() and slot < @count()
  spec before = (old self).children()
  claim @is_sound() and @highest_hash() == (old self).highest_hash()
  claim @children() == before.with_item_at(slot, Child { ..before[slot], scales })

  @links[slot].scales = scales
}

// Returns the child that a hash's first key belongs under.
pub inline fn Index.reach_for_hash(self, hash: u32) -> Reach {
  proved require @is_sound() and @covers(key_of(hash, 0))
  claim result == @reach_of_child(@slot_of(key_of(hash, 0)))

  first: Size = @guide[@cell_of(hash)]
  near = @links[first..=first + max_skipped + 1]
  if near[max_skipped + 1].low < hash { return @reach_at(@slot_for_hash(hash)) }

  // Which side of a boundary a hash is on is a coin toss, so this counts them without branching.
  var skipped: Size = 0
  for ahead in 1..=max_skipped { skipped += Int(near[ahead].low < hash) }

  // The hash lies between this child's link and the next.
  spec slot = first + skipped
  prove near[skipped] == @links[slot] and near[skipped + 1] == @links[slot + 1]
  prove hash <= @links[slot + 1].low
  prove slot < @count() and (slot == 0 or @links[slot].low < hash)
  reach_of(near[skipped], near[skipped + 1])
}

inline fn reach_of(link: Link, next: Link) -> Reach {
  Reach { id: link.id, low: link.low, high: next.low, scales: link.scales }
}

fn Index.slot_for_hash(self, hash: u32) -> Size {
  proved require @is_sound() and hash <= @highest_hash()
  claim result < @count()
    and (result == 0 or @links[result].low < hash)
    and hash <= @links[result + 1].low

  first: Size = @guide[@cell_of(hash)]
  near = @links[first + 1..=first + max_skipped + 1]
  if near.find_where(link => link.low >= hash) is some(skipped) { return first + skipped }
  @links[1..].partition_point(link => link.low < hash)
}

// Returns the child that a key belongs under.
pub fn Index.slot_for_key(self, key: EntryKey) -> Size {
  proved require @is_sound() and @covers(key)
  claim result == @slot_of(key)

  slot = @slot_for_hash(hash_of(key))
  if @links[slot + 1].low > hash_of(key) { return slot }
  @lowest_keys.partition_point(lowest => lowest <= key) - 1
}

// Adds a child, which takes over the upper part of another's keys.
pub fn Index.insert(edit self, child: Child) {
  spec before = (old self).children()
  spec at = (old self).slot_of(child.lowest) + 1
  proved require @is_sound() and @covers(child.lowest) and before[at - 1].lowest < child.lowest
  claim @is_sound() and @highest_hash() == (old self).highest_hash()
  claim @children() == before[..at] + [child] + before[at..]

  slot = @slot_for_key(child.lowest) + 1
  @links.insert(slot, link_to(child))
  @lowest_keys.insert(slot, child.lowest)
  prove @has_sound_links()
  prove @children() == before[..at] + [child] + before[at..]

  if @best_shift() != @shift { return @rebuild_guide() }
  for edit first in @guide[@cell_of(@links[slot].low) + 1..] { first += 1 }
}

// Moves the upper half of the children to a new block, and returns it.
pub fn Index.split(edit self) -> Index {
  spec before = (old self).children()
  proved require @is_sound() and @count() >= 2
  claim @is_sound() and @children() == before[..before.size / 2]
  claim result.is_sound() and result.children() == before[before.size / 2..]
  claim @highest_hash() == hash_below(before[before.size / 2].lowest)
  claim result.highest_hash() == (old self).highest_hash()

  all = List.filled_by(@count(), slot => @child_at(slot))
  cut = all.size / 2
  upper = Index(all[cut..], @high())
  self = Index(all[..cut], upper.low)
  upper
}

fn Index.high(self) -> u32 { @links[@count()].low }

inline fn Index.cell_of(self, hash: u32) -> Size { Int(hash - @low) >> @shift }

// Gives the guide a cell for every one or two children. More would crowd the cache.
fn Index.best_shift(self) -> Shift { (Int(@high() - @low) / @count()).bit_width() }

fn Index.rebuild_guide(edit self) {
  proved require @has_sound_links()
  claim @is_sound() and self == Index { ..old self, guide: @guide, shift: @shift }

  @shift = @best_shift()
  var guide = List.filled(@cell_of(@high()) + 1, u16(0)), slot: Size = 0
  for cell in 0..guide.size {
    invariant slot < @count() and (slot == 0 or @cell(@links[slot].low) < cell)
    invariant every done in 0..cell { @is_first_for(done, guide[done]) }

    while @cell_of(@links[slot + 1].low) < cell {
      invariant slot < @count() and (slot == 0 or @cell(@links[slot].low) < cell)

      slot += 1
    }

    guide[cell] = u16(slot)
  }

  @guide = guide
}
