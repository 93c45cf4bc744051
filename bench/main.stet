// Times each call on a large directory. Its arguments are how many names to use, and their size.
import hashdir { Directory }

type Usage {}

Usage is Shown {
  fn text(self) -> Text {
    "give no arguments, or a count of names and their size (8 or more)"
  }
}

fn options() -> (Int, Int) {
  args = Env.args()
  if args.is_empty() { return (1_000_000, 20) }
  [some(count), some(size)] = args.map(arg => arg.to_int()) else fail Usage {}
  if count < 1 or size < 8 { fail Usage {} }
  (count, size)
}

fn time<E>(label: Str, count: Int, work: fn() fails E) fails E {
  start = Clock.monotonic()
  work()
  Console.print("{label.pad_end(8)}{(Clock.monotonic() - start).micros() * 1000 / count} ns a name")
}

// Visits `count` different names, each with its inode.
fn each_name<E>(count: Int, size: Int, visit: fn([u8], u64) fails E) fails E {
  var name = List.filled(size, u8('x'))
  for inode in 0..count {
    name.store_le64(0, u64(inode))
    visit(name, u64(inode))
  }
}

fn main() {
  (count, size) = options()
  var directory = Directory.new(seed: [7; 16])
  time(
    "insert",
    count,
    () => each_name(count, size, (name, inode) => directory.insert(name, inode)),
  )
  time("find", count, () => each_name(count, size, (name, inode) => {
    if directory.find(name) != inode { panic("a name wasn't found") }
  }))

  time("list", count, () => {
    if directory.entries().count() != count { panic("the listing has the wrong length") }
  })

  var names_by_reads = Map<Int, Int>()
  each_name(count, size, (name, _) => names_by_reads.increment(directory.reads_to_find(name)))

  time("remove", count, () => each_name(count, size, (name, inode) => {
    if directory.remove(name) != inode { panic("a name wasn't removed") }
  }))

  Console.print("{directory.block_count()} blocks")
  for reads, names in names_by_reads { Console.print("{reads} reads: {names} of the names") }
}
