// Builds a tree from its saved blocks. It goes depth first, so the leaves come in order of their
// keys, and each index block is made once its children are.

part of tree

// Reads each block once. The caller still has to check the names against their hashes.
pub fn Tree.load<E>(label: Label, read_block: fn(BlockNumber) -> List<u8> fails E) -> Tree
    fails E | Unreadable {
  var loader = Loader { label, disk: Disk.without_leaves(label.block_size), ledger: Ledger() }
  top = loader.add_block(reader.root_of(label), read_block)
  Loader { disk, indexes, ledger, .. } = take loader
  if indexes.size + disk.block_count() != label.block_count or ledger.digest != label.digest {
    fail Unreadable.mixed_saves
  }

  var tree = Tree {
    root: Reach { number: top.number, low: 0, high: u32.max_value(), scales: top.scales },
    height: label.height,
    indexes,
    root_guide: RootGuide.unused(),
    occupied: Occupied.of(disk),
    disk,
    max_blocks: label.max_blocks,
    ledger,
    plan: Plan { shape: proof_only(Shape.of_one_leaf(top.scales)) },
  }

  tree.update_root_guide()
  tree
}

// It only grows as blocks are read, and never by what the label says is to come.
type Loader {
  label: Label,
  disk: Disk,
  ledger: Ledger,
  indexes: List<Index> = [],
  seen: Set<BlockNumber> = Set(),
  next_leaf: BlockNumber? = none,  // What the latest leaf says comes after it.
}

// Loads a block and all that's under it, and returns it as its parent's child.
fn Loader.add_block<E>(
  edit self,
  link: Link,
  read_block: fn(BlockNumber) -> List<u8> fails E,
) -> Child fails E | Unreadable {
  decreases link.level

  if not @seen.add(link.number) { fail Unreadable.mixed_saves }
  block = reader.fetch(@label, link.number, link.level, read_block)
  if link.level == 0 {
    return @add_leaf(reader.leaf_in(block, link, @label), link, digest_of(block))
  }

  links = reader.links_in(block, link, @label)
  var children = List<Child>()
  for child in links { children.push(@add_block(child, read_block)) }
  @add_index(children, link, digest_of(block))
}

fn Loader.add_leaf(edit self, stored: StoredLeaf, link: Link, digest: u64) -> Child
    fails Unreadable {
  if @next_leaf is some(expected) and expected != link.number { fail :mixed_saves }
  @next_leaf = stored.next
  @ledger.enter_leaf(link.number, digest)
  @disk.append(stored.entries, link.lowest, link.limit)
}

fn Loader.add_index(edit self, children: [Child], link: Link, digest: u64) -> Child {
  @ledger.enter_index(link.number, digest)
  @indexes.push(Index(children, hash_below(link.limit)))
  Child { lowest: link.lowest, number: u32(@indexes.size - 1) }
}

// Returns the number that a key's leaf has on the caller's disk, in a tree that was just loaded.
pub fn Tree.stored_leaf_for(self, key: EntryKey) -> BlockNumber {
  proved require @is_sound()

  @stored_number(@block_for_key(key).number, 0)
}
