// Which keys belong under each block of the tree. Only claims use this, and it takes no memory.

part shape_changes, shape_loading

import ./entry_key { EntryKey, hash_below, no_limit }
import ./index { BlockId, Child, Index, Reach, Scales }
import ./leaf { Homes }

pub spec data Span { lowest: EntryKey, limit: EntryKey }

// No entry has the key no_limit, but a listing can resume there, in the last leaf.
pub spec fn Span.covers(self, key: Int) -> Bool {
  @lowest <= key and (key < @limit or @limit == no_limit)
}

spec fn Span.is_apart_from(self, other: Span) -> Bool {
  @limit <= other.lowest or other.limit <= @lowest
}

// A leaf's keys, and the scales that it was last written with.
pub spec data Area { span: Span, scales: Scales }

pub spec fn Area.homes(self) -> Homes {
  Homes { low: hash_below(@span.lowest), scale: @scales.home }
}

pub spec fn Area.reach(self, id: BlockId) -> Reach {
  Reach { id, low: hash_below(@span.lowest), high: hash_below(@span.limit), scales: @scales }
}

pub spec fn are_apart(areas: [Area]) -> Bool {
  every i in 0..areas.size {
    areas[i].span.lowest < areas[i].span.limit
      and every j in 0..areas.size { i == j or areas[i].span.is_apart_from(areas[j].span) }
  }
}

// An index block. Its children are at the level below it, and the leaves are at level 0.
pub spec data Branch { level: Int, span: Span, children: List<Child> }

pub spec fn Branch.span_of(self, slot: Int) -> Span {
  require 0 <= slot < @children.size

  limit = if slot + 1 < @children.size { @children[slot + 1].lowest } else { @span.limit }
  Span { lowest: @children[slot].lowest, limit }
}

// Whether its children divide up its span.
spec fn Branch.is_divided(self) -> Bool {
  @children.size > 0 and @children[0].lowest == @span.lowest and every j in 0..@children.size {
    @children[j].lowest < @span.limit
      and every i in 0..j { @children[i].lowest < @children[j].lowest }
  }
}

// What a parent has yet to be told, partway through an insert. It's about the block at this level
// that covers the key, which may have new scales, and may have given its upper keys to a sibling.
pub spec data News {
  level: Int = 0,
  key: EntryKey = 0,
  scales: Scales? = none,
  sibling: Child? = none,
}

// The leaves and the index blocks are listed by their ids.
pub spec data Shape {
  root: Child,
  height: Int,
  areas: List<Area>,
  branches: List<Branch>,
  news: News,
}

pub spec fn Shape.of_one_leaf(scales: Scales) -> Shape {
  area = Area { span: Span { lowest: 0, limit: no_limit }, scales }
  Shape {
    root: Child { lowest: 0, id: 0, scales },
    height: 0,
    areas: [area],
    branches: [],
    news: News {},
  }
}

pub spec fn Shape.is_settled(self) -> Bool { @news.scales is none and @news.sibling is none }

// Whether the blocks of each level don't overlap, and each link is right, apart from the news.
pub spec fn Shape.is_sound(self) -> Bool {
  opaque

  @has_sound_blocks() and @has_sound_root() and @has_sound_links()
}

spec fn Shape.has_sound_blocks(self) -> Bool {
  are_apart(@areas) and every i in 0..@branches.size {
    1 <= @branches[i].level <= @height
      and @branches[i].is_divided()
      and every j in 0..@branches.size {
        i == j
          or @branches[i].level != @branches[j].level
          or @branches[i].span.is_apart_from(@branches[j].span)
      }
  }
}

spec fn Shape.has_sound_root(self) -> Bool {
  @root.lowest == 0 and @is_link(@height, @root, Span { lowest: 0, limit: no_limit })
}

spec fn Shape.has_sound_links(self) -> Bool {
  every i in 0..@branches.size {
    every slot in 0..@branches[i].children.size {
      @is_link(@branches[i].level - 1, @branches[i].children[slot], @branches[i].span_of(slot))
    }
  }
}

// Whether a child has the span that its parent takes it to have.
spec fn Shape.is_link(self, level: Int, child: Child, span: Span) -> Bool {
  if level != @news.level or not span.covers(@news.key) { return @is_block(level, child, span) }
  updated = Child { ..child, scales: @news.scales else child.scales }
  sibling = @news.sibling else return @is_block(level, updated, span)
  @is_block(level, updated, Span { ..span, limit: sibling.lowest })
    and @is_block(level, sibling, Span { ..span, lowest: sibling.lowest })
}

pub spec fn Shape.is_block(self, level: Int, child: Child, span: Span) -> Bool {
  if level == 0 {
    return child.id < @areas.size and @areas[child.id] == Area { span, scales: child.scales }
  }

  child.id < @branches.size
    and @branches[child.id].level == level
    and @branches[child.id].span == span
}

// Whether this is the leaf that a key belongs in, with the right range of hashes and scales.
pub spec fn Shape.is_leaf_for(self, reach: Reach, key: Int) -> Bool {
  reach.id < @areas.size
    and reach == @areas[reach.id].reach(reach.id)
    and @areas[reach.id].span.covers(key)
}

pub spec fn Shape.is_branch_for(self, id: Int, key: Int, level: Int) -> Bool {
  0 <= id < @branches.size and @branches[id].level == level and @branches[id].span.covers(key)
}

pub spec fn Shape.is_block_for(self, reach: Reach, key: Int, level: Int) -> Bool {
  if level == 0 { @is_leaf_for(reach, key) } else { @is_branch_for(reach.id, key, level) }
}

// Whether the links down to this level have nothing left to be told.
pub spec fn Shape.is_settled_to(self, level: Int) -> Bool { @is_settled() or @news.level < level }

pub proof fn root_covers_every_key(shape: Shape, key: EntryKey) {
  require shape.is_sound(), shape.is_settled_to(shape.height)
  claim shape.is_block_for(shape.root_reach(), key, shape.height)
}

pub spec fn Shape.root_reach(self) -> Reach {
  Reach { id: @root.id, low: 0, high: u32.max_value(), scales: @root.scales }
}

// Whether an index block has just what its branch says.
pub spec fn Branch.is_held_by(self, block: Index) -> Bool {
  block.is_sound()
    and block.children() == @children
    and block.highest_hash() == hash_below(@span.limit)
}

// The child that an index block chooses for a key covers that key.
pub proof fn descending(shape: Shape, id: Int, block: Index, key: EntryKey, level: Int) {
  require shape.is_sound(),
    shape.is_branch_for(id, key, level),
    shape.branches[id].is_held_by(block)
  claim block.covers(key) and shape.branches[id].span_of(block.slot_of(key)).covers(key)
  claim if shape.is_settled_to(level - 1) {
    shape.is_block_for(block.reach_of_child(block.slot_of(key)), key, level - 1)
  }

  unfold shape.is_sound()
}
