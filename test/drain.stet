// Checks that the leaves which removals have emptied don't slow a listing down.
import hashdir { Bookmark, Directory }
import random

const total = 400_000

// Empties a large directory by removing its first name again and again, as a queue's reader does.
fn time_to_drain(resumes: Bool) -> Duration {
  var directory = Directory.new(seed: [7; 16]), bookmark = Bookmark.start()
  for id in 0..total { directory.insert("job-{id}".pad_end(20, '-'), u64(id)) }

  start = Clock.monotonic()
  while directory.entries(bookmark).first() is some(entry) {
    if resumes { bookmark = entry.resume }
    name = copy entry.name
    _ = directory.remove(name)
  }

  if directory.size != 0 { panic("a name was never listed") }
  Clock.monotonic() - start
}

fn time_to_resume(directory: Directory, bookmark: Bookmark, inode: u64?) -> Duration {
  start = Clock.monotonic()
  for _ in 0..2000 {
    if directory.entries(bookmark).first()?.inode != inode { panic("the wrong name came next") }
  }

  Clock.monotonic() - start
}

// The best of three, in case the machine is busy.
fn best<E>(time: fn() -> Duration fails E) -> Duration fails E { min(time(), min(time(), time())) }

fn rising_hash(name: [u8]) -> u32 { name.load_le32(0) / 3 }

// Empties thousands of leaves at the start, the end or the middle of a directory, or all of them.
fn check_emptied_stretch(edit rng: random.Rng) {
  block_size = 80 + rng.below(400)
  var directory = if rng.below(2) == 0 {
    Directory([7; 16], block_size)
  } else {
    Directory.with_hash(rising_hash, block_size)
  }

  for id in 0..total { directory.insert(u32(id).le_bytes(), u64(id)) }

  listed = directory.entries().map(entry => (entry.inode, entry.resume))
  first = rng.below(2) * rng.below(total / 4)
  end = total - rng.below(2) * rng.below(total / 4)
  bookmark = if first == 0 { Bookmark.start() } else { listed[first - 1].1 }
  full = best(() => time_to_resume(directory, bookmark, listed[first].0))

  for (inode, _) in listed[first..end] { _ = directory.remove(u32(inode).le_bytes()) }
  emptied = best(() => time_to_resume(directory, bookmark, listed.get(end).map(next => next.0)))
  Console.print("it took {full} to resume, and {emptied} across an emptied stretch")
  if emptied > full * 30 { panic("emptied leaves slow a listing down") }
}

fn main() {
  resuming = best(() => time_to_drain(resumes: true))
  restarting = best(() => time_to_drain(resumes: false))
  Console.print("it took {resuming} from a bookmark, and {restarting} from the start")
  if restarting > resuming * 10 { panic("emptied leaves slow a listing down") }

  var rng = random.new(1)
  for _ in 0..16 { check_emptied_stretch(edit rng) }
}
