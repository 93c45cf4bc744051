// Empties a large directory by removing its first name again and again, as a queue's reader does.
// Listing from the start each time has to be about as quick as resuming from a bookmark.
import hashdir { Bookmark, Directory }

const total = 400_000

fn time_to_drain(resumes: Bool) -> Duration {
  var directory = Directory.new(seed: [7; 16]), bookmark = Bookmark.start()
  for id in 0..total { directory.insert("job-{id}".pad_end(20, '-'), u64(id)) }

  start = Clock.monotonic()
  while directory.entries(bookmark).first() is some(entry) {
    if resumes { bookmark = entry.resume }
    name = copy entry.name
    _ = directory.remove(name)
  }

  if directory.size != 0 { panic("a name was never listed") }
  Clock.monotonic() - start
}

// The best of three, in case the machine is busy.
fn best_time(resumes: Bool) -> Duration {
  min(time_to_drain(resumes), min(time_to_drain(resumes), time_to_drain(resumes)))
}

fn main() {
  (resuming, restarting) = (best_time(resumes: true), best_time(resumes: false))
  Console.print("it took {resuming} from a bookmark, and {restarting} from the start")
  if restarting > resuming * 10 { panic("emptied leaves slow a listing down") }
}
