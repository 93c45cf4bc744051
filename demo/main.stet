// Lists a folder of photos a page at a time, while thousands of other files arrive between pages.
import hashdir { Bookmark, Directory }

const photos_per_page = 2

// Prints the next few photos. Returns where to resume, or none at the end of the directory.
fn print_page(directory: Directory, bookmark: Bookmark) -> Bookmark? {
  var printed = 0
  for entry in directory.entries(bookmark) {
    if not entry.name.ends_with(".jpg") { continue }
    Console.print("{entry.name.utf8_lossy()} is inode {entry.inode}")
    printed += 1
    if printed == photos_per_page { return entry.resume }
  }

  none
}

fn main() {
  // This seed is fixed so that the output repeats. A real file system needs a secret, random one.
  var directory = Directory.new(seed: [7; 16]), next_inode: u64 = 100
  for animal in ["gull", "heron", "otter", "seal", "tern"] {
    directory.insert("{animal}.jpg", next_inode)
    next_inode += 1
  }

  var bookmark = Bookmark.start()
  while print_page(directory, bookmark) is some(resume) {
    bookmark = resume
    before = directory.block_count()
    for _ in 0..20_000 {
      directory.insert("upload-{next_inode}.tmp", next_inode)
      next_inode += 1
    }

    Console.print("(paused, while the blocks grew from {before} to {directory.block_count()})")
  }

  reads = directory.reads_to_find("otter.jpg")
  Console.print("finding otter.jpg among {directory.size} names takes {reads} block reads")
}
