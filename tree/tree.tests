import random

// A leaf, with the keys that the index sends to it and the bytes that its entries need.
data LeafSummary { id: BlockId, lowest: EntryKey, limit: EntryKey, used: Int }

// Checks the blocks under this one, whose keys have to be in lowest..limit, and lists their leaves.
fn checked_leaves(
  tree: Tree,
  reach: Reach,
  level: Size,
  lowest: EntryKey,
  limit: EntryKey,
) -> List<LeafSummary> {
  expect reach.low == entry_key.hash_below(lowest) and reach.high == entry_key.hash_below(limit)
  if level == 0 {
    block = tree.leaves.read(reach.id)
    var entries = List<leaf.Entry>()
    for at in 0..block.slot_count() {
      if block.slot(at) == empty { continue }
      entry = block.entry(block.slot(at))
      expect block.position_of_key(reach, entry.key) == at
      entries.push(entry)
    }

    expect_in_order(lowest, entries.map(entry => entry.key) + [limit])
    expect block.limit() == limit and block.is_last() == (limit == no_limit)
    expect block.is_empty() == entries.is_empty()
    used = 20 + entries.sum(entry => 20 + entry.name.size)
    return [LeafSummary { id: reach.id, lowest, limit, used }]
  }

  block = tree.indexes[reach.id]
  keys = List.filled_by(block.count(), slot => block.child_at(slot).lowest) + [limit]
  expect_in_order(lowest, keys)
  expect keys[0] == lowest and 2 <= block.count() <= (tree.leaves.block_size - 20) / 12
  var leaves = List<LeafSummary>()
  for slot in 0..block.count() {
    leaves.append(checked_leaves(tree, block.reach_at(slot), level - 1, keys[slot], keys[slot + 1]))
  }

  for i in 1..leaves.size {
    expect tree.leaves.read(leaves[i - 1].id).next() == leaves[i].id
  }

  leaves
}

fn expect_in_order(lowest: EntryKey, keys: [EntryKey]) {
  expect lowest <= keys[0]
  for i in 1..keys.size { expect keys[i - 1] < keys[i] }
}

type SmallBlock = Int where 64 <= it <= 200
type HashCount = Int where 1 <= it <= 300

test "the tree stays sound, and grows exactly when a leaf overflows" (
  seed: u64,
  block_size: SmallBlock,
  hashes: HashCount,
) {
  var rng = random.new(seed), tree = Tree(block_size, most_blocks)
  names = List.filled_by(120, n => List.filled(1 + rng.below(tree.max_name_size()), u8(n)))
  var leaves = checked_leaves(tree, tree.root, tree.height, 0, no_limit)
  for _ in 0..200 {
    n = rng.below(names.size)
    hash = u32(n % hashes)
    before = tree.block_count()
    match tree.search(hash, names[n]) {
      :found(found) => {
        expect found.inode == u64(n)
        tree.remove(found.place)
      }
      :absent(vacancy) => {
        key = key_of(hash, vacancy.ordinal)
        home = try leaves.first_where(each => each.lowest <= key < each.limit)
        tree.insert(vacancy, hash, names[n], u64(n))
        expect (tree.block_count() > before) == (home.used + 20 + names[n].size > block_size)
      }
    }

    leaves = checked_leaves(tree, tree.root, tree.height, 0, no_limit)
  }
}

// No test can add this many names, so it makes up the vacancy.
test "a name is refused once its hash has no ordinals left" {
  var tree = Tree(64, most_blocks)
  vacancy = Vacancy { place: Place { reach: tree.root, at: 0 }, ordinal: (1 << 31) - 1 }
  expect tree.insert(vacancy, 5, "a", 1) fails NoSpace {}
}

// Returns a copy that panics if it reads an index block off the way down to a hash's first key.
fn with_one_path(tree: Tree, hash: u32) -> Tree {
  path = List.filled_by(tree.height, level => tree.block_for_key(key_of(hash, 0), level + 1).id)
  unreadable = Index([Child { lowest: no_limit, id: u32.max_value() }], u32.max_value())
  var pruned = copy tree
  for id in 0..tree.indexes.size {
    if not path.has(u32(id)) { pruned.indexes[id] = unreadable }
  }

  pruned
}

test "a lookup reads no index block that it doesn't count" (
  block_size: SmallBlock,
  hashes: HashCount,
) {
  var tree = Tree(block_size, most_blocks)
  for n in 0..100 {
    hash = u32(n % hashes)
    :absent(vacancy) = tree.search(hash, [u8(n)]) else panic("the names differ")
    tree.insert(vacancy, hash, [u8(n)], u64(n))
  }

  for n in 0..110 {
    hash = u32(n % hashes)
    expect with_one_path(tree, hash).look_up(hash, [u8(n)]) == tree.look_up(hash, [u8(n)])
  }
}
