// The steps by which an insert changes the shape, and why each one leaves it sound.

part of shape

// A leaf has been written afresh.
pub spec fn Shape.refilled(self, id: BlockId, key: EntryKey, scales: Scales) -> Shape {
  require id < @areas.size

  Shape {
    ..self,
    areas: @areas.with_item_at(id, Area { ..@areas[id], scales }),
    news: News { key, scales },
  }
}

pub proof fn refilling_is_sound(shape: Shape, reach: Reach, key: EntryKey, scales: Scales) {
  require shape.is_sound(), shape.is_settled(), shape.is_leaf_for(reach, key)
  claim shape.refilled(reach.id, key, scales).is_sound()
}

// A leaf has given its upper keys to a new one.
pub spec fn Shape.with_leaf_split(
  self,
  id: BlockId,
  key: EntryKey,
  scales: Scales,
  upper: Child,
) -> Shape {
  require id < @areas.size

  Shape {
    ..self,
    areas: split_areas(@areas, id, scales, upper),
    news: News { key, scales, sibling: upper },
  }
}

pub spec fn split_areas(areas: [Area], id: BlockId, scales: Scales, upper: Child) -> [Area] {
  require id < areas.size

  span = areas[id].span
  areas.with_item_at(id, Area { span: Span { ..span, limit: upper.lowest }, scales })
    + [Area { span: Span { ..span, lowest: upper.lowest }, scales: upper.scales }]
}

pub proof fn splitting_leaf_is_sound(
  shape: Shape,
  reach: Reach,
  key: EntryKey,
  scales: Scales,
  upper: Child,
) {
  spec span = shape.areas[reach.id].span

  require shape.is_sound(), shape.is_settled(), shape.is_leaf_for(reach, key)
  require upper.id == shape.areas.size, span.lowest < upper.lowest < span.limit

  claim shape.with_leaf_split(reach.id, key, scales, upper).is_sound()
}

// The tree has been told the new scales of its only leaf.
pub spec fn Shape.with_root_scales(self, scales: Scales) -> Shape {
  Shape { ..self, root: Child { ..@root, scales }, news: News { ..@news, scales: none } }
}

// Whether this is the link to the block that the news is about.
pub spec fn Shape.awaits_news(self, id: Int, slot: Int) -> Bool {
  @is_branch_for(id, @news.key, @news.level + 1)
    and 0 <= slot < @branches[id].children.size
    and @branches[id].span_of(slot).covers(@news.key)
}

proof fn one_link_awaits_news(shape: Shape, id: Int, slot: Int) {
  require shape.has_sound_blocks(), shape.awaits_news(id, slot)
  claim every i in 0..shape.branches.size {
    every j in 0..shape.branches[i].children.size {
      if shape.awaits_news(i, j) { i == id and j == slot }
    }
  }
}

spec fn Shape.with_children(self, id: Int, children: [Child], news: News) -> Shape {
  require 0 <= id < @branches.size

  Shape { ..self, branches: @branches.with_item_at(id, Branch { ..@branches[id], children }), news }
}

// A parent has been told a leaf's new scales.
pub spec fn Shape.with_scales(self, id: Int, slot: Int, scales: Scales) -> Shape {
  require @awaits_news(id, slot)

  children = @branches[id].children
  @with_children(id, children.with_item_at(slot, Child { ..children[slot], scales }), News {
    ..@news,
    scales: none,
  })
}

pub proof fn scaling_is_sound(shape: Shape, id: Int, slot: Int, scales: Scales) {
  require shape.is_sound(), shape.awaits_news(id, slot), shape.news.scales == scales
  claim shape.with_scales(id, slot, scales).is_sound()

  unfold shape.is_sound()
  one_link_awaits_news(shape, id, slot)
  unfold shape.with_scales(id, slot, scales).is_sound()
}

// A parent has been given a child's new sibling.
pub spec fn Shape.with_sibling(self, id: Int, slot: Int, sibling: Child) -> Shape {
  require @awaits_news(id, slot)

  children = @branches[id].children
  @with_children(id, children[..slot + 1] + [sibling] + children[slot + 1..], News {})
}

pub proof fn sibling_starts_within_link(shape: Shape, id: Int, slot: Int, sibling: Child) {
  spec span = shape.branches[id].span_of(slot)

  require shape.is_sound(), shape.awaits_news(id, slot), shape.news.sibling == sibling

  claim span.lowest < sibling.lowest < span.limit <= shape.branches[id].span.limit
}

pub proof fn adopting_is_sound(shape: Shape, id: Int, slot: Int, sibling: Child) {
  require shape.is_sound(), shape.awaits_news(id, slot)
  require shape.news.scales is none, shape.news.sibling == sibling
  claim shape.with_sibling(id, slot, sibling).is_sound()

  after = shape.with_sibling(id, slot, sibling)
  (was, now) = (shape.branches[id], after.branches[id])
  sibling_starts_within_link(shape, id, slot, sibling)
  unfold shape.is_sound()
  one_link_awaits_news(shape, id, slot)
  prove now.is_divided()
  prove every j in 0..now.children.size {
    after.is_link(now.level - 1, now.children[j], now.span_of(j))
  } by {
    earlier = if j <= slot { j } else { j - 1 }
    prove shape.is_link(was.level - 1, was.children[earlier], was.span_of(earlier))
  }
}

// An index block has given the upper half of its children to a new one.
pub spec fn Shape.with_branch_split(self, id: Int, key: EntryKey, upper: Child) -> Shape {
  require 0 <= id < @branches.size

  Branch { level, span, children } = @branches[id]
  cut = children.size / 2
  below = Branch { level, span: Span { ..span, limit: upper.lowest }, children: children[..cut] }
  above = Branch { level, span: Span { ..span, lowest: upper.lowest }, children: children[cut..] }
  Shape {
    ..self,
    branches: @branches.with_item_at(id, below) + [above],
    news: News { level, key, sibling: upper },
  }
}

pub proof fn splitting_branch_is_sound(
  shape: Shape,
  id: Int,
  key: EntryKey,
  level: Int,
  upper: Child,
) {
  spec children = shape.branches[id].children

  require shape.is_sound(), shape.is_settled(), shape.is_branch_for(id, key, level)
  require children.size >= 2,
    upper.lowest == children[children.size / 2].lowest,
    upper.id == shape.branches.size

  claim shape.with_branch_split(id, key, upper).is_sound()

  after = shape.with_branch_split(id, key, upper)
  prove after.has_sound_blocks()
  prove every i in 0..after.branches.size {
    every j in 0..after.branches[i].children.size {
      shape.is_block(
        after.branches[i].level - 1,
        after.branches[i].children[j],
        after.branches[i].span_of(j),
      )
    }
  }
}

// The root has split, and both halves are under a new root.
pub spec fn Shape.with_new_root(self, id: BlockId, sibling: Child) -> Shape {
  top = Branch {
    level: @height + 1,
    span: Span { lowest: 0, limit: no_limit },
    children: [@root, sibling],
  }

  Shape {
    ..self,
    root: Child { lowest: 0, id },
    height: top.level,
    branches: @branches + [top],
    news: News {},
  }
}

pub proof fn growing_is_sound(shape: Shape, id: BlockId, sibling: Child) {
  require shape.is_sound(), shape.has_split_root(sibling), id == shape.branches.size
  claim shape.with_new_root(id, sibling).is_sound()
}

pub spec fn Shape.has_split_root(self, sibling: Child) -> Bool {
  @height >= 0 and @news.level == @height and @news.scales is none and @news.sibling == sibling
}

// The root stays the one block at the top level, whatever the news.
pub proof fn root_is_on_top(shape: Shape) {
  require shape.is_sound(), shape.height > 0
  claim shape.root.id < shape.branches.size and shape.branches[shape.root.id].level == shape.height
}
