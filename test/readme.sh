#!/bin/sh
# Runs each of README.md's examples as a new program that has added the package.
set -eu

package=$PWD
work=$(mktemp -d)
trap 'rm -rf "$work"' EXIT
cd "$work"
awk '/^```$/ { file = "" } file { print > file } /^```stet$/ { file = "example" ++n ".stet" }' \
  "$package/README.md"

stet new app tool empty
cd app
stet add "$package" fs/hashdir
for example in ../example*.stet; do
  cp "$example" src/main.stet
  stet run > "${example%.stet}.out"
done

cd ..
test "$(head -n 1 example1.out)" = "notes.txt is inode 12"
test "$(cat example2.out)" = "both find the same inode: true"
test "$(cat example3.out)" = "the commit failed
notes.txt is inode 12"
