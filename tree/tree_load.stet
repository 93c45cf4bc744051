// Builds a tree from its saved blocks. It goes depth first, so the leaves come in order of their
// keys, and each index block is made once its children are.

part of tree

// Reads each block once, and returns the tree and how many entries it has.
pub fn Tree.load<E>(
  label: Label,
  hash: NameHash,
  read_block: fn(BlockNumber) -> List<u8> fails E,
) -> (Tree, Size) fails E | Unreadable {
  claim if succeeds {
    result.0.is_sound() and result.0.do_blocks_fit() and result.0.has_sound_names(hash)
  }

  claim if succeeds {
    result.0.block_size() == label.block_size
      and result.0.max_blocks == label.max_blocks
      and result.0.block_count() == label.block_count
  }

  var loader = Loader(label)
  top = loader.add_block(reader.root_of(label), read_block)
  Loader { leaves, indexes, ledger, entry_count, shape, .. } = take loader
  if indexes.size + leaves.block_count() != label.block_count or ledger.digest != label.digest {
    fail Unreadable.mixed_saves
  }

  proof shapes.rooting_is_sound(shape, top)
  proof chain.chain_is_whole(leaves, shape.areas)
  var tree = Tree {
    root: Reach { id: top.id, low: 0, high: u32.max_value(), scales: top.scales },
    height: label.height,
    indexes,
    root_guide: RootGuide.unused(),
    occupied: Occupied.of(leaves, proof_only(shape.areas)),
    leaves,
    max_blocks: label.max_blocks,
    ledger,
    plan: Plan { shape: proof_only(Shape { ..shape, root: top }) },
  }

  tree.update_root_guide()
  tree.check_names(hash)
  (tree, entry_count)
}

// It only grows as blocks are read, and never by what the label says is to come.
type Loader {
  label: Label,
  leaves: Leaves,
  ledger: Ledger,
  indexes: List<Index> = [],
  entry_count: Size = 0,
  seen: Set<BlockNumber> = Set(),
  next_leaf: BlockNumber? = none,  // What the latest leaf says comes after it.
  shape: ProofOnly<Shape>,
}

// Whether it has sound leaves for just the keys below this one, and sound index blocks over them.
spec fn Loader.has_reached(self, key: Int) -> Bool {
  @shape.is_loaded_to(key)
    and @shape.height == @label.height
    and @leaves.block_size == @label.block_size
    and @leaves.is_chain_to(@shape.areas, key)
    and @indexes.size == @shape.branches.size
    and every id in 0..@indexes.size {
      @shape.branches[id].is_held_by(@indexes[id])
        and do_children_fit(@shape.branches[id].children.size, @label.block_size)
    }
}

// Whether it has gone on from an earlier state to the end of a subtree, whose top is this child.
spec fn Loader.has_added(self, before: Loader, subtree: Subtree, child: Child) -> Bool {
  @has_reached(subtree.limit)
    and @label == before.label
    and @shape.extends(before.shape, subtree.level)
    and @has_block(subtree, child)
}

spec fn Loader.has_block(self, subtree: Subtree, child: Child) -> Bool {
  child.lowest == subtree.lowest and @shape.is_block(subtree.level, child, span_of(subtree))
}

spec fn span_of(subtree: Subtree) -> Span { Span { lowest: subtree.lowest, limit: subtree.limit } }

fn Loader.new(label: Label) -> Loader {
  claim result.has_reached(0) and result.label == label

  shape: ProofOnly<Shape> = proof_only(Shape.without_blocks(label.height))
  Loader { label, leaves: Leaves.without_leaves(label.block_size), ledger: Ledger(), shape }
}

// Loads a block and all that's under it, and returns it as its parent's child.
fn Loader.add_block<E>(
  edit self,
  subtree: Subtree,
  read_block: fn(BlockNumber) -> List<u8> fails E,
) -> Child fails E | Unreadable {
  proved require @has_reached(subtree.lowest) and subtree.level <= @label.height
  claim if succeeds { @has_added(old self, subtree, result) }
  claim terminates
  decreases subtree.level

  if not @seen.add(subtree.number) { fail Unreadable.mixed_saves }
  block = reader.fetch(@label, subtree.number, subtree.level, read_block)
  if subtree.level == 0 {
    return @add_leaf(reader.leaf_in(block, subtree, @label), subtree, digest_of(block))
  }

  subtrees = reader.subtrees_in(block, subtree, @label)
  var children = List<Child>()
  for done, below in subtrees {
    invariant @has_reached(if done < subtrees.size { subtrees[done].lowest } else { subtree.limit })
    invariant @label == old @label and @shape.extends(old @shape, subtree.level - 1)
    invariant children.size == done
      and every slot in 0..done { @has_block(subtrees[slot], children[slot]) }

    // allow(deep-input): The level falls with each call, and a label's is at most 31.
    children.push(@add_block(below, read_block))
  }

  @add_index(children, subtree, digest_of(block))
}

fn Loader.add_leaf(edit self, saved: SavedLeaf, subtree: Subtree, digest: u64) -> Child
    fails Unreadable {
  proved require @has_reached(subtree.lowest) and subtree.level == 0
  proved require leaf.can_fill(saved.entries, subtree.lowest, subtree.limit, @label.block_size)
  claim if succeeds { @has_added(old self, subtree, result) }

  if @next_leaf is some(expected) and expected != subtree.number { fail :mixed_saves }
  @next_leaf = saved.next
  @entry_count += saved.entries.size
  @ledger.enter_leaf(subtree.number, digest)
  child = @leaves.append(saved.entries, subtree.lowest, subtree.limit)
  spec area = Area { span: span_of(subtree), scales: child.scales }
  proof chain.appending_keeps_chain(@leaves, old @leaves, @shape.areas, area)
  proof shapes.adding_leaf_is_sound(@shape, area)
  @shape = proof_only(@shape.with_leaf(area))
  child
}

fn Loader.add_index(edit self, children: [Child], subtree: Subtree, digest: u64) -> Child {
  spec branch = Branch { level: subtree.level, span: span_of(subtree), children }
  proved require @has_reached(subtree.limit) and @shape.is_ready_for(branch)
  proved require do_children_fit(children.size, @label.block_size)
  claim @has_added(old self, subtree, result)

  @ledger.enter_index(subtree.number, digest)
  @indexes.push(Index(children, hash_below(subtree.limit)))
  proof shapes.adding_branch_is_sound(@shape, branch)
  @shape = proof_only(@shape.with_branch(branch))
  Child { lowest: subtree.lowest, id: u32(@indexes.size - 1) }
}

// Checks that each name is under its own hash, and is there only once. This comes after the other
// checks, so that a mix of saves is never taken for damage or for a wrong hash.
fn Tree.check_names(self, hash: NameHash) fails Unreadable {
  proved require @is_sound()
  claim if succeeds { @has_sound_names(hash) }

  var cursor = @seek(0)
  var latest_hash: u32 = 0, names_with_it = Set<List<u8>>()
  spec var passed: Int = 0
  while cursor.next() is some(entry) {
    decreases no_limit + 1 - passed
    invariant every ahead: Stored {
      if cursor.has(ahead) {
        @has(ahead) and ahead.key >= passed and hash_of(ahead.key) >= latest_hash
      }
    }

    invariant every done: Stored {
      if @has(done) and not cursor.has(done) {
        has_hash(done.name, hash_of(done.key), hash)
          and hash_of(done.key) <= latest_hash
          and (hash_of(done.key) < latest_hash or names_with_it.has(done.name))
      }
    }

    invariant every a: Stored {
      every b: Stored {
        if @has(a) and not cursor.has(a) and @has(b) and not cursor.has(b) and a.name == b.name {
          a == b
        }
      }
    }

    prove entry.name.size <= u16.max_value()
    value = hash_of(entry.key)
    is_under_its_hash = hash.of(entry.name) == value

    // A seed has been checked already, so only a caller's own hash can be the wrong one.
    if not is_under_its_hash and hash is :custom(_) { fail :wrong_hash }
    prove value >= latest_hash and if is_under_its_hash { has_hash(entry.name, value, hash) }

    // The earlier names are as the invariant had them, and stay so when the hash moves on.
    prove every done: Stored {
      if @has(done) and not cursor.has(done) and done != entry.stored() {
        has_hash(done.name, hash_of(done.key), hash)
          and hash_of(done.key) <= latest_hash
          and (hash_of(done.key) < latest_hash or names_with_it.has(done.name))
      }
    }

    if value != latest_hash { (latest_hash, names_with_it) = (value, Set()) }
    prove every done: Stored {
      if @has(done) and not cursor.has(done) and done != entry.stored() {
        hash_of(done.key) < value or (hash_of(done.key) == value and names_with_it.has(done.name))
      }
    }

    if not is_under_its_hash or not names_with_it.add(entry.name) {
      fail :damaged_block(@saved_number(@block_for_key(entry.key).id, 0))
    }

    prove names_with_it.has(entry.stored().name) and has_hash(entry.stored().name, value, hash)
    spec passed = entry.key + 1
  }
}
