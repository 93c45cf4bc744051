import random
import ./sizes { max_name_size }

// A leaf, with what its parent would know of it.
data Sample { header: Header, body: List<u8>, block_size: BlockSize, reach: Reach }

fn Sample.new(block_size: BlockSize) -> Sample {
  (header, body, scales) = first(block_size)
  reach = Reach { id: 0, low: 0, high: u32.max_value(), scales }
  Sample { header, body, block_size, reach }
}

fn Sample.leaf(self) -> Leaf {
  Leaf { header: @header, body: @body, block_size: @block_size }
}

fn Sample.write(edit self, edit all: Contents, share: Share) {
  @body = List.filled(all.short_size(share), u8(0xee))
  @reach.low = share.bounds.low
  @reach.scales = all.write(share, edit @header, edit @body)
}

fn Sample.position(self, key: EntryKey) -> Position { @leaf().position_of_key(@reach, key) }

fn Sample.add(edit self, key: EntryKey, name: [u8]) {
  require @leaf().has_room(name)  // Otherwise the tree splits the leaf, or has refused the name.

  entry = Entry { key, name, inode: key + 100 }
  at = @position(key)
  widen_for(@header, edit @body, name, @block_size)
  if @leaf().is_ready_for(name) {
    insert(edit @header, edit @body, proof_only(homes_of(@reach)), at, entry)
  } else {
    @refill_for(entry)
  }
}

fn Sample.refill_for(edit self, entry: Entry) {
  var all = Contents(@leaf(), @reach, @position(entry.key), entry)
  whole = all.whole()
  @write(edit all, whole)
}

fn Sample.remove_key(edit self, key: EntryKey) {
  at = @position(key)
  remove(edit @header, edit @body, @reach, at)
}

// Lists the entries, and checks that a search finds each of them.
fn Sample.entries(self) -> List<Entry> {
  var entries = List<Entry>()
  for at in 0..@leaf().slot_count() {
    slot = @leaf().slot(at)
    if slot == empty { continue }
    expect @position(@leaf().key(slot)) == at
    entries.push(@leaf().entry(slot))
  }

  entries
}

fn Sample.names(self) -> List<Text> { @entries().map(entry => entry.name.utf8_lossy()) }

test "a leaf's bytes, worked by hand" {
  var sample = Sample(80)
  sample.add(key_of(0x8000_0000, 5), "ab")
  expect sample.header == Header { used: 22, heap_size: 14, slot_count: 3 }
  expect sample.body[..8] == [0xff; 8] and sample.body[16..24] == [0xff; 8]
  expect sample.body[8..16] == [14, 0, 5, 0, 0, 0, 0, 0x80]
  expect sample.body[24..32] == [0xfe, 0xff, 0xff, 0xff, 0xff, 0xff, 0xff, 0xff]
  expect sample.body[54..] == [105, 0, 0, 0, 0, 0, 0, 0x40, 'a', 'b', 5, 0, 0, 0]
}

test "a short body grows with its names, but never past its block" {
  var sample = Sample(4096)
  expect sample.body.size == 1024
  for n in 0..75 {
    sample.add(key_of(u32(n * 0x0333_3333), 0), "{n}".pad_end(34))
    expect sample.body.size <= min(2048 + 42 * n, 4096 - 12)
  }

  expect not sample.leaf().has_room("x".repeat(34))
  expect sample.names() == List.filled_by(75, n => "{n}".pad_end(34))
}

test "two gaps are closed for a name that needs every byte of both" {
  var sample = Sample(128)
  for key, name in ["aaaaaaa", "bbbbbbb", "ccccccc", "ddddddd"] { sample.add(u64(key), name) }
  expect not sample.leaf().has_room("")

  sample.remove_key(2)
  sample.remove_key(0)
  expect not sample.leaf().has_room("x".repeat(35))
  sample.add(2, "x".repeat(34))
  expect sample.names() == ["bbbbbbb", "x".repeat(34), "ddddddd"]
}

// A bad guess would only be slow, so no other test would notice one.
test "most records of a leaf that's written afresh are near their likely depths" {
  var rng = random.new(1), near = 0
  for _ in 0..20 {
    var sample = Sample(4096)
    for _ in 0..39 {
      sample.add(key_of(u32.wrap(rng.next()), 0), "x".repeat(8 + rng.below(53)))
    }

    sample.refill_for(Entry { key: 0, name: "first", inode: 1 })
    for at in 0..sample.leaf().slot_count() {
      slot = sample.leaf().slot(at)
      if slot == empty { continue }
      error = slots.depth(slot) - likely_depth(sample.reach, slots.hash(slot))
      near += Int(error.abs() <= depth_margin)
    }
  }

  expect near >= 20 * 40 * 3 / 4
}

// The proofs allow homes that are all in one place, since that too would only be slow.
test "most entries of a full leaf are among the slots that a probe reads first" {
  var rng = random.new(1), near = 0, total = 0
  for _ in 0..20 {
    var sample = Sample(4096)
    name = "x".repeat(8 + rng.below(53))
    while sample.leaf().has_room(name) { sample.add(key_of(u32.wrap(rng.next()), 0), name) }

    for entry in sample.entries() {
      distance = sample.position(entry.key) - home(sample.reach, hash_of(entry.key))
      near += Int(distance < probe_width)
      total += 1
    }
  }

  expect near >= total * 3 / 4
}

type FewKeys = u64 where it < 12
type NameSize = Int where 0 <= it <= 70

// Keys that share the lowest hash, are spread over the range, or share the highest hash.
fn key_among(number: u64, layout: Int) -> EntryKey {
  match layout {
    0 => number
    1 => key_of(u32(number * 0x1555_5555), 0)
    else => key_of(0xffff_ffff, number + 1)
  }
}

// Each step removes its key if the leaf has it, and otherwise adds it if there's room.
test "a leaf agrees with a sorted list" (steps: List<(FewKeys, NameSize)>) {
  var sample = Sample(200), model = List<(EntryKey, Text)>()
  layout = each(0..3)
  for (number, size) in steps {
    key = key_among(number, layout)
    name = "{Char(u8('a' + number))}".repeat(size)
    fits = model.sum(each => 20 + each.1.size) + 20 + size <= 180
    expect sample.leaf().has_room(name) == fits

    if model.find_where(each => each.0 == key) is some(at) {
      sample.remove_key(key)
      _ = model.remove(at)
    } else if fits {
      sample.add(key, name)
      model.push((key, name))
      model.sort()
    }

    expect sample.entries().map(entry => (entry.key, entry.name.utf8_lossy())) == model
    expect sample.entries().all(entry => entry.inode == entry.key + 100)
  }
}

test "the search agrees with a plain scan, at every count of entries" {
  (lowest, step) = each((0, 1), (0, 0x0199_0000), (0xffff_0000, 1))
  var sample = Sample(2048), hashes = List<u32>()
  for count in 0..80 {
    for n in 0..=2 * count + 1 {
      hash = u32(lowest + n * step)
      at = sample.leaf().position_of_hash(sample.reach, hash)
      before = List.filled_by(at, position => sample.leaf().slot(position))
      expect before.count(slot => slot != empty) == hashes.count(each => each < hash)
    }

    hashes.push(u32(lowest + (2 * count + 1) * step))
    sample.add(key_of(hashes[count], 0), "")
  }
}

test "one split makes room, whatever the sizes and wherever the new name goes" {
  set_time_limit(120s)
  sizes = [0, 1, 7, 16, 33, max_name_size(128)]
  layout = each(0..3)
  for choice in 0..sizes.size.pow(4) {
    var full = Sample(128)
    bounds = Bounds { low: 0, limit: key_among(11, layout) }
    full.header.next = 3
    full.reach.scales = write_table(edit full.header, edit full.body, [], 3, bounds)
    for i in 0..4 {
      name = "{i}".repeat(sizes[choice / sizes.size.pow(i) % sizes.size])
      if full.leaf().has_room(name) { full.add(key_among(u64(2 * i + 1), layout), name) }
    }

    for size in sizes {
      name = "x".repeat(size)
      if full.leaf().has_room(name) { continue }
      for number in 0..=8 by 2 {
        expect_sound_split(full, Entry { key: key_among(u64(number), layout), name, inode: 1 })
      }
    }
  }
}

fn expect_sound_split(full: Sample, added: Entry) {
  var lower = copy full, upper = Sample(full.block_size)
  var all = Contents(full.leaf(), full.reach, full.position(added.key), added)
  (below, above) = all.halves(7)
  lower.write(edit all, below)
  upper.write(edit all, above)

  boundary = below.bounds.limit
  expect lower.entries() + upper.entries() == (full.entries() + [added]).sorted_by(each => each.key)
  expect lower.entries().all(entry => entry.key < boundary) and boundary <= upper.entries()[0].key
  expect (lower.leaf().limit(), lower.leaf().next()) == (boundary, 7)
  expect (upper.leaf().limit(), upper.leaf().next()) == (full.leaf().limit(), 3)
}
