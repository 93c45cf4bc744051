// Times a busy server's spool directory, and many small directories beside it. The checksums cover
// every answer, so two builds can be compared.
//
// Its first argument is how many names the spool grows to. Each name is spelled out just before
// it's used, so the program's memory is nearly all the directories', but a call can't start until
// the one before has ended. With `stored` as a second argument, they're all put in a list first.
import hashdir { Bookmark, Directory }
import random

const prefixes: List<Text> = ["q", "msg-", "job.2027.", "incoming-mail.host17.example.org."]
const id_digits = 7
const longest_name = 255
const page_size = 100

type Usage {}

Usage is Shown {
  fn text(self) -> Text {
    "give a count of names from 100 to 10,000,000, and optionally `stored`"
  }
}

type Names { padded_prefixes: List<List<u8>>, stored: List<List<u8>> = [] }

fn Names.new(stored_count: Int) -> Names {
  padded_prefixes = prefixes.map(prefix => prefix.pad_end(longest_name, '_').into_bytes())
  var names = Names { padded_prefixes }
  stored = List.filled_by(stored_count, id => names.spell(id, name => copy name))
  Names { ..names, stored }
}

// Visits an id's name, which is a shared prefix and then the id. One in a hundred has up to 255
// bytes, and the rest have 8 to 60.
inline fn Names.spell<R: Owned, E>(edit self, id: Int, visit: fn([u8]) -> R fails E) -> R fails E {
  if id < @stored.size { return visit(@stored[id]) }

  mixed = scramble(u64(id))
  sizes = if (mixed >> 48) % 100 == 0 { longest_name - 7 } else { 53 }
  size = 8 + ((Int((mixed >> 32) & 0xffff) * sizes) >> 16)

  edit name = @padded_prefixes[Int((mixed >> 30) & 3)][..size]
  padding = name.load_le64(size - 8)
  name.store_le64(size - 8, (letters_of(id) << 8) | (padding & 0xff))
  answer = visit(name)
  name.store_le64(size - 8, padding)
  answer
}

// Returns a letter from a to p for each four bits of an id.
fn letters_of(id: Int) -> u64 {
  var letters: u64 = 0
  for digit in 0..id_digits {
    letters |= u64('a' + ((id >> (4 * digit)) & 15)) << (8 * digit)
  }

  letters
}

fn scramble(n: u64) -> u64 {
  product = n *% 0x9e37_79b9_7f4a_7c15
  (product ^ (product >> 32)) *% 0xd6e8_feb8_6659_fd93
}

fn mix(edit checksum: u64, answer: u64) { checksum = checksum *% 31 +% answer }

// `ids` has the names that the directory holds, in random order. No id from `next_id` on is used.
type Spool { directory: Directory, names: Names, ids: List<u32>, next_id: Int, rng: random.Rng }

fn Spool.add_new_name(edit self) -> u32 {
  id = @next_id
  @names.spell(id, name => @directory.insert(name, u64(id)))
  @next_id += 1
  u32(id)
}

fn Spool.remove(edit self, id: u32) -> u64 {
  @names.spell(id, name => @directory.remove(name)) else panic("a name wasn't removed")
}

fn Spool.grow(edit self, count: Int) -> u64 {
  for _ in 0..count { @ids.push(@add_new_name()) }
  @rng.shuffle(edit @ids)
  u64(@directory.block_count())
}

// One lookup in five is for a name that isn't there.
fn Spool.look_up(edit self, lookups: Int) -> u64 {
  var checksum: u64 = 0
  for _ in 0..lookups {
    id = @rng.below(@next_id + @next_id / 4)
    mix(edit checksum, @names.spell(id, name => @directory.find(name)) else 1)
  }

  checksum
}

// Swaps every name for a new one, and gives one in ten a new inode.
fn Spool.churn(edit self) -> u64 {
  var checksum: u64 = 0
  for at in 0..@ids.size {
    mix(edit checksum, @remove(@ids[at]))
    @ids[at] = @add_new_name()
    if at % 10 == 0 {
      id = @ids[@rng.below(@ids.size)]
      mix(edit checksum, @names.spell(id, name => @directory.replace(name, u64(at))) else 1)
    }
  }

  checksum +% u64(@directory.block_count())
}

// Lists it all, and swaps two names for new ones after each page.
fn Spool.list_in_pages(edit self, edit checksum: u64) {
  var bookmark = Bookmark.start(), at = @rng.below(@ids.size)
  while read_page(@directory, edit bookmark, edit checksum) == page_size {
    for _ in 0..2 {
      at = (at + 1) % @ids.size
      mix(edit checksum, @remove(@ids[at]))
      @ids[at] = @add_new_name()
    }
  }
}

fn read_page(directory: Directory, edit bookmark: Bookmark, edit checksum: u64) -> Int {
  var listed = 0
  for entry in directory.entries(bookmark) {
    mix(edit checksum, entry.inode +% entry.name.load_le64(entry.name.size - 8))
    bookmark = entry.resume
    listed += 1
    if listed == page_size { break }
  }

  mix(edit checksum, u64(bookmark.offset))
  listed
}

fn Spool.empty(edit self) -> u64 {
  var checksum: u64 = 0
  while @ids.pop() is some(id) { mix(edit checksum, @remove(id)) }
  checksum +% u64(@directory.size)
}

fn fill_small(count: Int, edit names: Names, edit kept: List<Directory>) -> u64 {
  var rng = random.new(2), checksum: u64 = 0
  for number in 0..count {
    var directory = Directory.new(seed: [7; 16]), bookmark = Bookmark.start()
    first = number * 200
    end = first + 5 + rng.below(196)
    for id in first..end { names.spell(id, name => directory.insert(name, u64(id))) }
    for id in first..end {
      mix(edit checksum, names.spell(id, name => directory.find(name)) else 1)
    }

    while read_page(directory, edit bookmark, edit checksum) == page_size {}
    mix(edit checksum, u64(directory.block_count()))
    kept.push(directory)
  }

  checksum
}

// The times go to the log, so that what's printed is the same in every run.
fn time<E>(label: Str, work: fn() -> u64 fails E) fails E {
  start = Clock.monotonic()
  checksum = work()
  Log.line("{label} took {(Clock.monotonic() - start).ms()} ms")
  Console.print("{label.pad_end(8)}{checksum.hex(16)}")
}

// Returns how many names the spool grows to, and whether they're stored.
fn options() -> (Int, Bool) {
  args = Env.args()
  count = match args.first() {
    some(arg) => arg.to_int() else fail Usage {}
    none => 2_000_000
  }

  are_stored = args.size == 2 and args[1] == "stored"
  if count < 100 or count > 10_000_000 or (args.size > 1 and not are_stored) { fail Usage {} }
  (count, are_stored)
}

fn main() {
  (count, are_stored) = options()
  names = Names(if are_stored { count * 22 / 10 } else { 0 })
  directory = Directory.new(seed: [7; 16])
  var spool = Spool { directory, names, ids: [], next_id: 0, rng: random.new(1) }
  var small = List<Directory>()
  time("grow", () => spool.grow(count))
  time("small", () => fill_small(count / 100, edit spool.names, edit small))
  time("find", () => spool.look_up(5 * count))
  time("churn", () => spool.churn())
  time("list", () => {
    var checksum: u64 = 0
    for _ in 0..5 { spool.list_in_pages(edit checksum) }
    checksum
  })

  time("empty", () => spool.empty())
  Console.print("{small.sum(each => each.size)} names in {small.size} small directories")
}
