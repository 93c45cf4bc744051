#!/bin/sh
# Releases new programs that have added the package, and runs them. Run it from the package's top.
#
# A program's release proves the package's claims again, without proofs/found. So the package's own
# proofs can pass while a program's don't.
set -eu

package=$PWD
work=$(mktemp -d)
trap 'rm -rf "$work"' EXIT
status=0

# Takes a name and the first line that the program should print, and reads its main.stet.
release() {
  rm -rf "$work/app"
  stet new "$work/app" tool empty > "$work/log" 2>&1
  cat > "$work/app/src/main.stet"
  if (
    cd "$work/app" &&
      stet add "$package" fs/hashdir &&
      stet release --fresh &&
      test "$(out/main | head -n 1)" = "$2"
  ) > "$work/log" 2>&1; then
    echo "released: $1"
  else
    cat "$work/log"
    echo "FAILED: $1"
    status=1
  fi
}

release "a program that renames" 1 <<'END'
import fs/hashdir { Directory }

fn main() {
  var directory = Directory.new([7; 16])
  directory.insert("a", 1)
  _ = directory.rename("a", "b")
  Console.print("{directory.find("b") else 0}")
}
END

exit $status
