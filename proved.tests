// The claims only cover calls that return, so these run the same calls to see that they do.

fn hash_by_size(name: [u8]) -> u32 { u32.wrap(name.size) *% 0x5555_5555 }

// Adds 200 names that share three hashes, and then replaces, removes or renames each of them.
// Some of the saves in between fail.
fn churn() -> List<Change> {
  var changes = List.filled_by(200, n => Change.insert("{n}".into_bytes(), u64(n)))
  for n in 0..200 by 3 {
    changes.push(:replace("{n}".into_bytes(), 0))
    changes.push(:remove("{n + 1}".into_bytes()))
    changes.push(:rename("{n + 2}".into_bytes(), "{n * 2}".into_bytes()))
    changes.push(:save(if n % 2 == 0 { u32(n % 7) } else { none }))
  }

  changes
}

test "a lasting name is listed once, even if the blocks run out meanwhile" {
  var directory = Directory.with_hash(hash_by_size, 80, each(20, 1000))
  name = each("", "a", "ab", "abc")
  directory.insert(name, 7)

  var steps = List<Step>()
  for n, change in churn() { steps.extend([:change(change), :list(Int(n % 4 == 0))]) }
  expect times_listed(edit directory, name, steps) == 1
}

test "a name that's renamed over again and again is listed once" {
  var directory = Directory.with_hash(hash_by_size, 80), steps = List<Step>()
  for n in 10..60 { directory.insert("{n}", u64(n)) }
  directory.insert("ab", 7)
  for n in 10..60 by 2 {
    steps.extend([:list(1), :change(:rename("{n}".into_bytes(), copy "ab".bytes))])
  }

  expect times_listed(edit directory, "ab", steps) == 1
  expect released_by_rename(edit directory, "11", "ab") == 58
  expect released_by_rename(edit directory, "11", "ab") is none
}

test "a name keeps its inode while others with its hash come and go" {
  var directory = Directory.with_hash(hash_by_size, 80, each(20, 1000))
  expect find_after(edit directory, each("", "a", "ab", "abc"), 7, churn()) == 7
}

test "a saved name is found and loaded" {
  var directory = Directory([7; 16], 80), label = List<u8>(), blocks = List<List<u8>>()
  for n in 0..20 { directory.insert("{n}", u64(n)) }
  directory.save((_, bytes) => blocks.push(bytes), bytes => label = bytes)
  expect find_on(label, blocks, [7; 16], "12") == 12
  expect load_from(label, blocks, [7; 16]).find("12") == 12
  expect load_from(label, [], [7; 16]) fails DiskError {}
}
