// Checks saving, loading and finding at full size, and every lookup past every damaged byte.
import hashdir { Directory, Unreadable }
import ../tests/checks { verify }
import ../tests/drive { Drive, every_block }
import ../tests/names { name, seed, with_names }

const total = 1_000_000

fn check_a_million() {
  var directory = with_names(total), drive = Drive {}
  start = Clock.monotonic()
  verify(drive.save(edit directory) == every_block(directory), "the first save has every block")
  Console.print("saving took {Clock.monotonic() - start}")

  for n in [0, 500_000, 999_999] {
    verify(drive.find(name(n)) == (u64(n), 3), "a lookup takes three reads")
  }

  for n in 0..total {
    reads = directory.reads_to_find(name(n))
    if reads == 3 and n % 100 != 0 { continue }
    verify(drive.find(name(n)) == (u64(n), reads), "it reads what's counted")
  }

  loading = Clock.monotonic()
  var loaded = drive.load()
  Console.print("loading took {Clock.monotonic() - loading}")
  verify(loaded.block_count() == directory.block_count(), "every block is loaded")
  verify(loaded.size == total, "every name is counted")
  for n in 0..total {
    verify(loaded.find(name(n)) == u64(n), "every name has its inode")
    verify(loaded.reads_to_find(name(n)) == directory.reads_to_find(name(n)), "and its reads")
  }

  verify(
    loaded.remove(name(7)) == 7 and drive.save(edit loaded).size == 1,
    "a removal is one block",
  )
}

// The best of five, in case the machine is busy.
fn time_to_save_one_block(count: Int) -> Duration {
  var directory = Directory(seed, 64), drive = Drive {}
  for n in 0..count { directory.insert(u16(n).le_bytes(), 0) }
  _ = drive.save(edit directory)

  var best = 1h
  for _ in 0..5 {
    start = Clock.monotonic()
    for inode in 0..10_000 {
      _ = directory.replace([0, 0], u64(inode))
      verify(drive.save(edit directory).size == 1, "a replacement is one block")
    }

    best = min(best, Clock.monotonic() - start)
  }

  best
}

fn check_damage() {
  var directory = with_names(102), drive = Drive {}
  _ = drive.save(edit directory)
  names = List.filled_by(102, n => name(n))
  for at in 0..4096 {
    drive.blocks[1][at] ^= 0x10
    for n, each in names {
      (inode, _) = drive.find(each) catch Unreadable(why) {
        verify(why == :damaged_block(1), "a lookup names the damaged block")
        continue
      }

      verify(inode == u64(n), "a lookup that misses the damage is right")
    }

    drive.blocks[1][at] ^= 0x10
  }
}

fn main() {
  check_a_million()
  check_damage()

  (small, large) = (time_to_save_one_block(1), time_to_save_one_block(65_536))
  Console.print("small saves took {small} in a list, and {large} in a large tree")
  verify(large < small * 10, "a save takes no time for the blocks that it leaves out")
}
