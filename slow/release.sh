#!/bin/sh
# Releases new programs that have added the package, and runs them. Run it from the package's top.
#
# A program's release proves the package's claims again, without proofs/found. So the package's own
# proofs can pass while a program's don't. A proof that takes a long search in these programs may
# reach its limit in another, so that fails too. Stet shows one by making proofs/found.
set -eu

package=$PWD
work=$(mktemp -d)
trap 'rm -rf "$work"' EXIT
status=0

# Takes a name and the first line that the program should print, and reads its main.stet.
release() {
  rm -rf "$work/app"
  stet new "$work/app" tool empty > "$work/log" 2>&1
  cat > "$work/app/src/main.stet"
  if (
    cd "$work/app" &&
      stet add "$package" fs/hashdir &&
      stet check --fix &&
      stet release --fresh &&
      ! ls proofs/found/* &&
      test "$(out/main | head -n 1)" = "$2"
  ) > "$work/log" 2>&1; then
    echo "released: $1"
  else
    cat "$work/log"
    echo "FAILED: $1"
    status=1
  fi
}

release "a program that renames" 1 <<'END'
import fs/hashdir { Directory }

fn main() {
  var directory = Directory.new([7; 16])
  directory.insert("a", 1)
  _ = directory.rename("a", "b")
  Console.print("{directory.find("b") else 0}")
}
END

# Takes the example's place in README.md, and its first line of output.
release_example() {
  release "README.md's example $1" "$2" <<END
$(awk -v wanted="$1" '/^```$/ { on = 0 } on; /^```stet$/ { on = ++n == wanted }' README.md)
END
}

release_example 1 "notes.txt is inode 12"
release_example 2 "both find the same inode: true"
release_example 3 "the commit failed"

# Each of the public calls, as a line of a program. What a release has to prove depends on which of
# them the program makes.
calls='directory.insert("a", 1)
_ = directory.replace("a", 2)
_ = directory.rename("a", "b") catch :missing { none }
_ = (directory.find("b"), directory.reads_to_find("b"), directory.max_name_size())
_ = directory.entries(Bookmark.from_offset(0) else Bookmark.start()).count() + directory.size
_ = directory.remove("b")
directory.save((n, bytes) => blocks[n] = bytes, bytes => label = bytes)
directory.save_all((n, bytes) => blocks[n] = bytes, bytes => label = bytes)
directory.save_through(write => if write is :block(n, bytes) { blocks[n] = bytes })
directory.save_all_through(write => if write is :label(bytes) { label = bytes })
_ = Directory.loadKIND(label, KEY, n => blocks.get(n) else fail Lost {}) catch _ { directory }
_ = hashdir.find_savedKIND("b", label, KEY, n => blocks.get(n) else fail Lost {}) catch _ { none }'

seeded() {
  echo "var directory = Directory.new([7; 16])"
  echo "$1" | sed 's/KIND//; s/KEY/[7; 16]/'
}

own() {
  echo "var directory = Directory.with_hash(own_hash, 80, 100)"
  echo "$1" | sed 's/KIND/_with_hash/; s/KEY/own_hash/'
}

# Prints a program that makes these calls, with each of the kinds of hash that follow.
program() {
  lines=$1
  shift
  cat <<'END'
import fs/hashdir { Bookmark, Directory }

data Lost {}

fn own_hash(name: [u8]) -> u32 {
  var hash = u32(name[0])
  for byte in name { hash = (hash ^ u32(byte)) *% 16_777_619 }
  hash
}

END
  for kind in "$@"; do
    echo "fn use_$kind() -> Int {"
    echo "  var blocks = Map<u32, List<u8>>(), label = List<u8>()"
    $kind "$lines" | sed 's/^/  /'
    echo "  directory.block_count()"
    echo "}"
  done

  echo "fn main() {"
  for kind in "$@"; do echo "  Console.print(\"{use_$kind()}\")"; done
  echo "}"
}

release "every call, with both kinds of hash" 1 <<END
$(program "$calls" seeded own)
END

for kind in seeded own; do
  while read -r call; do
    release "with the $kind hash, $call" 1 <<END
$(program "$call" $kind)
END
  done <<END
$calls
END
done

exit $status
