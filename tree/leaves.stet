// All of a tree's leaves, in memory. Their headers are kept apart from their bodies, in a list
// that's small enough to stay in the processor's cache.

part leaves_model, leaves_chain, proofs/leaves_walks, proofs/leaves_edits

import ./entry_key { EntryKey, hash_below, no_limit }
import ./index { BlockId, Child, Reach, Scales }
import ./leaf {
  BodySize, Bounds, Contents, Entry, Header, Homes, Leaf, Page, Position, Share, Stored, homes_of,
  page_of,
}
import ./shape { Area, Span, are_apart, split_areas }
import ./sizes { BlockSize }
import ./slot as slots { empty }

// Most directories have no more leaves than this.
const few_leaves = 16

pub type Leaves {
  pub readonly block_size: BlockSize,
  headers: List<Header>,
  // The first few bodies. Each leaves out most of its free middle, until that's needed.
  short_bodies: List<List<u8>>,
  // The rest, at full size and in one list, so that finding one reads nothing.
  bodies: List<u8>,
}

// Starts with one empty leaf, and returns that leaf's scales too.
pub fn Leaves.with_first_leaf(block_size: BlockSize) -> (Leaves, Scales) {
  spec page = result.0.page(0)
  claim result.0.is_laid_out() and result.0.block_count() == 1 and result.0.block_size == block_size
  claim page.is_sound(Homes { low: 0, scale: result.1.home })
  claim page.limit() == no_limit and page.next == 0 and every entry: Stored { not page.has(entry) }

  (header, body, scales) = leaf.first(block_size)
  (Leaves { block_size, headers: [header], short_bodies: [body], bodies: [] }, scales)
}

pub fn Leaves.without_leaves(block_size: BlockSize) -> Leaves {
  claim result.is_chain_to([], 0) and result.block_size == block_size

  Leaves { block_size, headers: [], short_bodies: [], bodies: [] }
}

// Adds a leaf for the keys from `lowest` up to `limit`. The next to be added comes after it.
pub fn Leaves.append(edit self, entries: [Entry], lowest: EntryKey, limit: EntryKey) -> Child {
  proved require @is_laid_out() and leaf.can_fill(entries, lowest, limit, @block_size)
  claim @is_one_longer(old self) and result.id == (old self).block_count()
  claim @has_appended(result.id, Area { span: Span { lowest, limit }, scales: result.scales })
  claim result.lowest == lowest

  id = @allocate()
  next = if limit == no_limit { 0 } else { id + 1 }
  var all = Contents.of(entries, Bounds { low: hash_below(lowest), limit }, next, @block_size)
  whole = all.whole()
  scales = @write(id, edit all, whole)
  proof leaf.page_has_its_entries(@page(id))
  Child { lowest, id, scales }
}

pub fn Leaves.block_count(self) -> Size { @headers.size }

fn Leaves.body_size(self) -> BodySize { leaf.body_size(@block_size) }

// Adds a leaf, which has to be written before it's read.
fn Leaves.allocate(edit self) -> BlockId {
  proved require @is_laid_out()
  claim @is_laid_out() and result == (old self).block_count() and @block_count() == result + 1
  claim every other in 0..Int(result) { @page(other) == (old self).page(other) }

  id = u32(@block_count())
  if id < few_leaves { @short_bodies.push([]) } else { @bodies.grow_by(@body_size(), 0) }
  @headers.push(Header.blank())
  id
}

pub inline fn Leaves.read(self, id: BlockId) -> Leaf {
  claim id < @block_count() and result.block_size == @block_size
  claim result.page() == @page(id)

  body = if id < few_leaves {
    @short_bodies[id][..]
  } else {
    start = (Int(id) - few_leaves) * @body_size()
    @bodies[start..start + @body_size()]
  }

  Leaf { header: @headers[id], body, block_size: @block_size }
}

inline fn Leaves.edit_leaf<R: Owned>(
  edit self,
  id: BlockId,
  change: fn(edit Header, edit [u8]) -> R,
) -> R {
  size = @body_size()
  edit body = if id < few_leaves {
    @short_bodies[id][..]
  } else {
    @bodies.chunk(id - few_leaves, size)
  }

  change(edit @headers[id], edit body)
}

// Adds an entry to a leaf that's ready for it.
pub inline fn Leaves.insert(edit self, reach: Reach, at: Position, entry: Entry) {
  spec before = (old self).page(reach.id)
  proved require @has_vacancy(reach, at, entry.key) and @has_free_space(reach.id, entry.name)
  claim @is_edit_of(old self, reach) and @page(reach.id).adds(before, entry.stored())

  homes: ProofOnly<Homes> = proof_only(homes_of(reach))
  proof unfold @page(reach.id)
  @edit_leaf(
    reach.id,
    (edit header, edit body) => leaf.insert(edit header, edit body, homes, at, entry),
  )
  proof {
    unfold @page(reach.id)
    editing_spares_pages(self, old self, reach.id)
  }
}

pub inline fn Leaves.remove(edit self, reach: Reach, at: Position) {
  spec before = (old self).page(reach.id)
  proved require @has_sound_leaf(reach) and before.is_live(at)
  claim @is_edit_of(old self, reach)
    and @page(reach.id).drops(before, before.entry(before.table[at]))

  proof unfold @page(reach.id)
  @edit_leaf(reach.id, (edit header, edit body) => leaf.remove(edit header, edit body, reach, at))
  proof {
    unfold @page(reach.id)
    editing_spares_pages(self, old self, reach.id)
  }
}

pub fn Leaves.set_inode(edit self, reach: Reach, at: Position, inode: u64) {
  spec before = (old self).page(reach.id)
  proved require @has_sound_leaf(reach) and before.is_live(at)
  claim @is_edit_of(old self, reach)
    and @page(reach.id).repoints(before, before.entry(before.table[at]), inode)
  claim @page(reach.id).keeps_others(before, at)

  homes: ProofOnly<Homes> = proof_only(homes_of(reach))
  proof unfold @page(reach.id)
  @edit_leaf(
    reach.id,
    (edit header, edit body) => leaf.set_inode(header, edit body, homes, at, inode),
  )
  proof {
    unfold @page(reach.id)
    editing_spares_pages(self, old self, reach.id)
  }
}

// Returns whether a leaf is ready for this name. A short body first gets more of its free middle,
// if that's all it lacks.
pub inline fn Leaves.make_ready(edit self, id: BlockId, name: [u8]) -> Bool {
  proved require @is_laid_out() and @page(id).is_whole
  claim @differs_only_in(old self, id) and @page(id) == (old self).page(id)
  claim if result { @has_free_space(id, name) }

  @read(id).is_ready_for(name) or @widen_for(id, name)
}

fn Leaves.widen_for(edit self, id: BlockId, name: [u8]) -> Bool {
  proved require @is_laid_out() and @page(id).is_whole
  claim @differs_only_in(old self, id) and @page(id) == (old self).page(id)
  claim if result { @has_free_space(id, name) }

  if id >= few_leaves { return false }
  leaf.widen_for(@headers[id], edit @short_bodies[id], name, @block_size)
  @read(id).is_ready_for(name)
}

// Writes a leaf afresh with one more entry, and returns its scales.
pub fn Leaves.refill(edit self, reach: Reach, at: Position, entry: Entry) -> Scales {
  proved require @has_vacancy(reach, at, entry.key)
  claim @is_edit_of(old self, Reach { ..reach, scales: result })

  // Every entry is kept, with its key.
  claim @page(reach.id).adds((old self).page(reach.id), entry.stored())

  var all = Contents(@read(reach.id), reach, at, entry)
  whole = all.whole()
  prove every each in all.entries() { all.entries().has(each) and each.key < whole.bounds.limit }
  scales = @write(reach.id, edit all, whole)
  proof leaf.page_has_its_entries(@page(reach.id))
  scales
}

// Divides a leaf's entries, and one more, between it and a new leaf. Returns the old leaf's scales,
// and the new leaf.
pub fn Leaves.split(edit self, reach: Reach, at: Position, entry: Entry) -> (Scales, Child) {
  proved require @has_vacancy(reach, at, entry.key)

  // Every entry is kept, with its key.
  claim @is_split_of(old self, reach, entry.stored(), result.0, result.1)

  // One split makes enough room.
  claim if (old self).page(reach.id).fits(@block_size)
      and leaf.fits_twice(entry.name, @block_size) {
    @page(reach.id).fits(@block_size) and @page(result.1.id).fits(@block_size)
  }

  var all = Contents(@read(reach.id), reach, at, entry)
  prove every each in all.entries() {
    all.entries().has(each) and each.key < all.whole().bounds.limit
  }

  added = @allocate()
  (lower, upper) = all.halves(added)
  lower_scales = @write(reach.id, edit all, lower)
  scales = @write(added, edit all, upper)
  proof leaf.halves_keep_entries(
    @page(reach.id),
    @page(added),
    (old self).page(reach.id),
    entry.stored(),
    all.entries(),
    lower.end,
  )
  proof leaf.halves_fit(
    all.entries(),
    lower.end,
    (old self).page(reach.id),
    entry.stored(),
    @block_size,
  )
  (lower_scales, Child { lowest: lower.bounds.limit, id: added, scales })
}

// Replaces a leaf's entries, and returns its scales.
fn Leaves.write(edit self, id: BlockId, edit all: Contents, share: Share) -> Scales {
  proved require @is_laid_out() and all.is_sound() and share.is_part_of(all.entries())
  claim all.is_sound() and all.entries() == (old all).entries()
  claim @differs_only_in(old self, id) and @page(id).holds_share(share, all.entries(), result)

  if id < few_leaves {
    @short_bodies[id] = List.filled(all.short_size(share), u8(0))
  }

  scales = @edit_leaf(id, (edit header, edit body) => all.write(share, edit header, edit body))
  proof {
    unfold @page(id)
    editing_spares_pages(self, old self, id)
  }

  scales
}
