// The shape of a tree that's being loaded, from its lowest keys up. It has no root until the end.

part of shape

pub spec fn Shape.without_blocks(height: Int) -> Shape {
  Shape { root: Child { lowest: 0, id: 0 }, height, areas: [], branches: [], news: News {} }
}

// Whether the blocks so far are sound, and no index block goes beyond this key.
pub spec fn Shape.is_loaded_to(self, key: Int) -> Bool {
  opaque

  @news == News {}
    and @has_sound_blocks()
    and @has_sound_links()
    and every branch in @branches { branch.span.limit <= key }
}

// Whether it has all the blocks of an earlier shape, and no new ones above this level.
pub spec fn Shape.extends(self, before: Shape, level: Int) -> Bool {
  @height == before.height
    and @areas.size >= before.areas.size
    and @branches.size >= before.branches.size
    and (every i in 0..before.areas.size { @areas[i] == before.areas[i] })
    and (every i in 0..before.branches.size { @branches[i] == before.branches[i] })
    and every i in before.branches.size..@branches.size { @branches[i].level <= level }
}

pub spec fn Shape.with_leaf(self, area: Area) -> Shape { Shape { ..self, areas: @areas + [area] } }

pub proof fn adding_leaf_is_sound(shape: Shape, area: Area) {
  require shape.is_loaded_to(area.span.lowest), are_apart(shape.areas + [area])
  claim shape.with_leaf(area).is_loaded_to(area.span.limit)
}

pub spec fn Shape.with_branch(self, branch: Branch) -> Shape {
  Shape { ..self, branches: @branches + [branch] }
}

// Whether a branch's children are all loaded, and it comes after the others at its level.
pub spec fn Shape.is_ready_for(self, branch: Branch) -> Bool {
  1 <= branch.level <= @height
    and branch.is_divided()
    and (every slot in 0..branch.children.size {
      @is_block(branch.level - 1, branch.children[slot], branch.span_of(slot))
    })
    and every other in @branches {
      other.level != branch.level or other.span.limit <= branch.span.lowest
    }
}

pub proof fn adding_branch_is_sound(shape: Shape, branch: Branch) {
  require shape.is_loaded_to(branch.span.limit), shape.is_ready_for(branch)
  claim shape.with_branch(branch).is_loaded_to(branch.span.limit)
}

pub proof fn rooting_is_sound(shape: Shape, root: Child) {
  require shape.is_loaded_to(no_limit), root.lowest == 0
  require shape.is_block(shape.height, root, Span { lowest: 0, limit: no_limit })
  claim Shape { ..shape, root }.is_sound() and shape.is_settled()
}
