// Makes the same calls on a directory and on the plain one, and compares everything that a caller
// can see, down to the bookmarks and the counts of blocks and reads.
import hashdir { Bookmark, Directory, RenameRefusal }
import random
import siphash
import ./checks { failure_of }
import ./plain/directory as plain

data Pair { fast: Directory, plain: plain.Directory }

fn Pair.seeded(seed: [u8; 16], block_size: Int) -> Pair {
  Pair { fast: Directory(seed, block_size), plain: plain.Directory(seed, block_size) }
}

fn Pair.with_hashes(hashes: Hashes, block_size: Int, max_blocks: Int = 1 << 32) -> Pair {
  Pair {
    fast: Directory.with_hash(hash_among(_, hashes), block_size, max_blocks),
    plain: plain.Directory.with_hash(hash_among(_, hashes), block_size, max_blocks),
  }
}

// `count` hashes that are `step` apart. They wrap around, so they can crowd either end of the
// range.
data Hashes { first: u32, step: u32, count: Int }

fn hash_among(name: [u8], hashes: Hashes) -> u32 {
  hashes.first +% hashes.step *% u32(siphash.siphash([0; 16], name) % u64(hashes.count))
}

// Each has its own type of refusal, so this compares their messages.
fn Pair.insert(edit self, name: [u8], inode: u64) {
  message = failure_of(() => @fast.insert(name, inode)).map(refusal => "{refusal}")
  expect message == failure_of(() => @plain.insert(name, inode)).map(refusal => "{refusal}")
}

// A refusal has to leave even the bytes in memory as they were.
fn Pair.rename(edit self, old_name: [u8], new_name: [u8]) {
  before = copy @fast
  replaced = @plain.rename(old_name, new_name) catch refusal {
    same = RenameRefusal.from_name(refusal.name) else panic("both have the same refusals")
    expect @fast.rename(old_name, new_name) fails same
    expect @fast == before
    return
  }

  expect @fast.rename(old_name, new_name) == replaced
  @compare_lookup(new_name)
}

fn Pair.compare_lookup(self, name: [u8]) {
  expect @fast.find(name) == @plain.find(name)
  expect @fast.reads_to_find(name) == @plain.reads_to_find(name)
  expect @fast.size == @plain.size and @fast.block_count() == @plain.block_count()
}

// Returns the offset that the page ends at, or 0 at the end of the directory.
fn Pair.compare_page(self, offset: Int, limit: Int) -> Int {
  var fast = @fast.entries(Bookmark { offset }), end = offset
  var slow = @plain.entries(plain.Bookmark { offset })
  for _ in 0..limit {
    found = fast.next().map(entry => (copy entry.name, entry.inode, entry.resume.offset))
    expect found == slow.next().map(entry => (copy entry.name, entry.inode, entry.resume.offset))
    (_, _, resume) = found else return 0
    end = resume
  }

  end
}

// Mostly adds names for the first third of its steps, and mostly removes them for the last.
fn Pair.compare_random_calls(edit self, names: [List<u8>], edit rng: random.Rng) {
  steps = 4 * names.size
  var offset = 0
  for step in 0..steps {
    name = names[rng.below(names.size)]
    match rng.below(10) + 3 * (3 * step / steps) {
      0..=7 => @insert(name, rng.next())
      8 => expect @fast.replace(name, u64(step)) == @plain.replace(name, u64(step))
      else => expect @fast.remove(name) == @plain.remove(name)
    }

    @compare_lookup(name)
    if step % 3 == 0 {
      renamed = names[rng.below(names.size)]
      @rename(renamed, name)
      @compare_lookup(renamed)
    }

    if step % 8 == 0 { offset = @compare_page(offset, 1 + rng.below(9)) }
    if step % 32 == 0 { _ = @compare_page(Int(rng.next() >> 1), 2) }
  }

  for name in names { @compare_lookup(name) }
  expect @compare_page(0, @plain.size + 1) == 0
}

// These are all x's but for a byte or two. They're mostly short in some runs and long in others,
// and a few are a byte too long.
fn similar_names(count: Int, longest: Int, edit rng: random.Rng) -> List<List<u8>> {
  usual = min(longest, rng.choice([2, 8, 70, longest]) else longest)
  List.filled_by(count, _ => {
    size = if rng.below(20) == 0 { longest + 1 - rng.below(3) } else { rng.below(usual + 1) }
    var name = List.filled(size, u8('x'))
    for _ in 0..min(size, 2) { name[rng.below(size)] = u8(rng.below(256)) }
    name
  })
}

type SmallBlock = Int where 64 <= it <= 700

test "the same answers with SipHash" (key: [u8; 16], seed: u64, block_size: SmallBlock) {
  var pair = Pair.seeded(key, block_size), rng = random.new(seed)
  expect pair.fast.max_name_size() == pair.plain.max_name_size()
  pair.compare_random_calls(similar_names(200, pair.fast.max_name_size(), edit rng), edit rng)
}

test "the same answers with crowded hashes, and with few blocks" (
  seed: u64,
  block_size: SmallBlock,
) {
  var rng = random.new(seed)
  hashes = Hashes {
    first: try rng.choice([0, 0xffff_fffe, 0xffff_ffff, u32.wrap(rng.next())]),
    step: try rng.choice([1, 2, 1 << 24, 0xffff_ffff, u32.wrap(rng.next())]),
    count: try rng.choice([1, 2, 5, 40, 1000]),
  }

  max_blocks = try rng.choice([1 + rng.below(30), 1 << 32])
  var pair = Pair.with_hashes(hashes, block_size, max_blocks)
  pair.compare_random_calls(similar_names(150, pair.fast.max_name_size(), edit rng), edit rng)
}

test "the same answers with large blocks" {
  set_time_limit(120s)
  (block_size, count) = each((4096, 600), (65535, 4000), (65536, 4000))
  var rng = random.new(block_size)
  var pair = if each(false, true) {
    Pair.seeded([7; 16], block_size)
  } else {
    Pair.with_hashes(Hashes { first: 0xffff_ffff, step: 0xffff_ffff, count }, block_size)
  }

  short_names = List.filled_by(count, n => "{n}".into_bytes())
  for name in short_names { pair.insert(name, rng.next()) }
  names = similar_names(200, pair.fast.max_name_size(), edit rng) + short_names[..100]
  pair.compare_random_calls(names, edit rng)
}

test "the same answers for a spool's names" {
  var pair = Pair.seeded([7; 16], 4096), rng = random.new(1)
  names = List.filled_by(1500, n => {
    "job.2027.{n}".pad_end(if n % 100 == 0 { 255 } else { rng.below(61) }, '_').into_bytes()
  })

  pair.compare_random_calls(names, edit rng)
}
