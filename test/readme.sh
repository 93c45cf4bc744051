#!/bin/sh
# Runs each of README.md's examples as a new program that has added the package, and compares what
# it prints with the text that's shown after it.
set -eu

package=$PWD
work=$(mktemp -d)
trap 'rm -rf "$work"' EXIT
cd "$work"
awk '
  /^```$/ { file = "" }
  file { print > file }
  /^```stet$/ { file = "example" ++n ".stet" }
  /^```text$/ { file = "example" n ".shown" }
' "$package/README.md"

stet new app tool empty
cd app
stet add "$package" fs/hashdir
test -f ../example3.stet
for example in ../example*.stet; do
  cp "$example" src/main.stet
  stet run > ../printed
  diff "${example%.stet}.shown" ../printed
done
