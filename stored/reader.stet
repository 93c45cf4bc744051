// Reads a saved directory's blocks, and trusts none of them. A block that's wrong in itself is
// damaged. Good blocks that don't fit together are a mix of saves.
import ../tree/entry_key { EntryKey, hash_of, key_of, no_limit }
import ../tree/index { BlockNumber, max_children }
import ../tree/leaf
import ../tree/name_hash { NameHash }
import ./label as labels { Height, Label }
import ./layout { StoredLeaf }
import ./unreadable { Unreadable }

// What a parent says of a block. Its keys are from `lowest` up to `limit`.
pub data Link { number: BlockNumber, level: Height, lowest: EntryKey, limit: EntryKey }

// Reads a label, and checks that it goes with this hash.
pub fn open(bytes: [u8], hash: NameHash) -> Label fails Unreadable {
  claim if succeeds { result.block_count <= result.max_blocks }

  label = Label.read(bytes)
  if label.seed_check != hash.seed_check() { fail :wrong_hash }
  label
}

pub fn root_of(label: Label) -> Link {
  Link { number: label.root, level: label.height, lowest: 0, limit: no_limit }
}

// Reads a block that should be at this level.
pub fn fetch<E>(
  label: Label,
  number: BlockNumber,
  level: Height,
  read_block: fn(BlockNumber) -> List<u8> fails E,
) -> List<u8> fails E | Unreadable {
  claim if succeeds { result.size == label.block_size }

  if number >= label.block_count { fail Unreadable.mixed_saves }
  block = read_block(number)
  if not layout.is_intact(block, number, label.block_size) { fail Unreadable.damaged_block(number) }
  if layout.level_of(block) != level { fail Unreadable.mixed_saves }
  block
}

pub spec fn Link.is_divided_by(self, links: [Link]) -> Bool {
  links.size > 0 and links[0].lowest == @lowest and every j in 0..links.size {
    links[j].level == @level - 1
      and links[j].limit == (if j + 1 < links.size { links[j + 1].lowest } else { @limit })
      and links[j].lowest < @limit
      and every i in 0..j { links[i].lowest < links[j].lowest }
  }
}

// Returns the links in an index block, which divide up its own range of keys.
pub fn links_in(block: [u8], link: Link, label: Label) -> List<Link> fails Unreadable {
  require block.size == label.block_size and link.level > 0
  claim if succeeds {
    link.is_divided_by(result) and 20 + 12 * result.size <= label.block_size
  }

  children = layout.read_index(block, label.block_size) else fail :damaged_block(link.number)
  if children[0].lowest != link.lowest or children[children.size - 1].lowest >= link.limit {
    fail :mixed_saves
  }

  // A split leaves at least this many, and it's what keeps a tree shallow.
  fewest = (max_children(label.block_size) + 1) / 2
  if link.level < label.height and children.size < fewest {
    // A root may have fewer, so one that starts at key 0 could be the root of another save.
    fail if link.lowest == 0 { :mixed_saves } else { :damaged_block(link.number) }
  }

  List.filled_by(children.size, slot => Link {
    number: children[slot].number,
    level: link.level - 1,
    lowest: children[slot].lowest,
    limit: children.get(slot + 1)?.lowest else link.limit,
  })
}

// Returns a leaf whose keys should start at `lowest`.
fn leaf_from(block: [u8], number: BlockNumber, lowest: EntryKey, label: Label) -> StoredLeaf
    fails Unreadable {
  require block.size == label.block_size
  claim if succeeds {
    leaf.can_fill(result.entries, lowest, result.limit, label.block_size)
  }

  stored = layout.read_leaf(block, label.block_size) else fail :damaged_block(number)
  if stored.limit <= lowest { fail :mixed_saves }
  if stored.entries.first() is some(first) and first.key < lowest { fail :mixed_saves }
  stored
}

pub fn leaf_in(block: [u8], link: Link, label: Label) -> StoredLeaf fails Unreadable {
  require block.size == label.block_size
  claim if succeeds {
    leaf.can_fill(result.entries, link.lowest, link.limit, label.block_size)
  }

  stored = leaf_from(block, link.number, link.lowest, label)
  if stored.limit != link.limit { fail :mixed_saves }
  stored
}

// Looks a name up by the same blocks that a tree in memory would read.
pub fn find<E>(
  label: Label,
  hash: u32,
  name: [u8],
  read_block: fn(BlockNumber) -> List<u8> fails E,
) -> u64? fails E | Unreadable {
  var link = root_of(label)
  while link.level > 0 {
    decreases link.level
    invariant link.lowest <= key_of(hash, 0)

    links = links_in(fetch(label, link.number, link.level, read_block), link, label)
    link = links[links.partition_point(child => child.lowest <= key_of(hash, 0)) - 1]
  }

  var step = search(leaf_in(fetch(label, link.number, 0, read_block), link, label), hash, name)
  loop {
    // Each leaf starts above the one before, so a chain can't go in a circle.
    decreases if step is :go_on(_, lowest) { no_limit - lowest } else { 0 }

    match step {
      :answer(inode) => return inode
      :go_on(number, lowest) => {
        block = fetch(label, number, 0, read_block)
        step = search(leaf_from(block, number, lowest, label), hash, name)
      }
    }
  }
}

// A search goes on to the next leaf, which starts at this key, if that may have the hash too.
type Step = answer(u64?) | go_on(BlockNumber, EntryKey)

fn search(stored: StoredLeaf, hash: u32, name: [u8]) -> Step {
  for entry in stored.entries {
    if hash_of(entry.key) == hash and entry.name == name { return :answer(entry.inode) }
  }

  if stored.limit == no_limit or hash_of(stored.limit) != hash { return :answer(none) }
  :go_on(stored.next, stored.limit)
}
