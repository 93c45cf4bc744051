# Reviews

## 2027-01-07, at 8c6492f
No bug was found in the code. One sentence of README.md promised too much (the first gap below).

### What was tried
- 40 million random inserts, removals, replacements and renames on 10,000 directories, against a model that works out each name's key. They had blocks of 64 to 65,536 bytes, names from empty to too long, tight block limits, and 15 hashes, among them constant, lopsided and at either end of the range. Renames in the smaller ones were also compared with a removal and an insert.
- In those runs: saves that fail and leave half-written blocks, loads, `save_all` of what was loaded, `find_saved` and its count of reads, listings resumed after a load, and bookmarks up to 2^63 - 1. Nothing differed, and nothing panicked.
- tests/forged.tests for a minute, which forged the disks of 33,000 directories.
- Filling, saving and loading a million names of 6 to 2,018 bytes, and filling in hash order. The slowest step took 7 s. In blocks of 4,096 bytes, the lookup that was counted took three or four reads.
- Renames in small, just-full and colliding directories, and over an existing name. In one run each, they took 0.5 to 1.4 times as long as the separate calls.
- README.md's two examples from another project, after `stet add`, and the demo.

### Gaps for the owner to decide
Each was seen, and the tickets, README.md or NOTES.md allow it, but it could hurt a user. Name n is "file-" and then n in 15 digits, with inode n.

1. **On a mix of saves, `find_saved` can miss a name that both saves have.** Use blocks of 64 bytes and a constant hash. Insert "a" to "d" with inodes 1 to 4, and save. Remove "a" and "d", insert "d" with inode 4, and save. Put the first save's block 0 back. Each save gives 4 for "d", but the mix gives none, with no refusal. README.md said that such a lookup gives the older or newer save's answer.
2. **A torn save of a rename can hide a file from `find_saved`.** With a seed of sixteen 7s, insert names 0 to 101, and save. Rename name 7 to name 500, and let only block 0 of the next save reach the disk. Both names are then "not there". Loading refuses the disk.
3. **`find_saved` accepts another directory's block.** Save two directories that have only "passwd", with inodes 1 and 2. With the first's label and the second's block 0, it gives inode 2, or none if their seeds differ. Loading refuses both. With the wrong hash of your own, it also says "not there".
4. **A backup by `save_all` takes the changes that the main disk was due.** Save names 0 to 101 to disk A. Give name 7 inode 777, `save_all` to disk B, and `save` to disk A. Every call succeeds, but A gets just a label. It no longer loads (`:mixed_saves`), and `find_saved` there still gives 7. README.md doesn't warn that a directory keeps track of only one disk.
5. **A paused listing can miss a file that's renamed, or show it twice.** With the same seed, insert names 0 to 999, and list 500. Rename each n to n + 1,000, and list the rest. 255 files never appear, and 241 appear twice. That matters to a backup or a mail reader.
6. **A nearly empty directory can run out of blocks.** Use a job's number as its name and its hash, allow 100 blocks, and keep only the latest 200 jobs. Job 8,549 gets `:no_space`, though those names need only a few blocks.
7. **At `max_blocks`, a removal can't always be undone.** Use 3 blocks of 200 bytes and a constant hash. Insert "a" to "h" and a name of 70 bytes. Remove "a" and the long name. Putting the long name back gets `:no_space`.

### What's called proved
Each sentence was read against its claims. One said too much: that all the rules hold of whatever loads. No claim says that a loaded directory's `size` is its number of names, and in a scratch copy that halved it, hashdir.stet's claims were still proved. It was right in every run above.

## 2027-01-07, second review, at db684b5
Two bugs were found. Neither loses data. Name n is as above, and the seed is sixteen 7s.

### Bugs
1. **A program that calls `rename` can't be released.** Run `stet new app tool`, add the package as README.md says, and make this src/main.stet:

   ```stet
   import fs/hashdir { Directory }

   fn main() {
     var directory = Directory.new([7; 16])
     directory.insert("a", 1)
     _ = directory.rename("a", "b")
     Console.print("{directory.find("b") else 0}")
   }
   ```

   `stet release` should build it, since SPEC.md asks for a package that other programs import, and README.md offers `rename` with the other calls. It builds nothing, and ends with `FAILED: the claim at deps/fs.hashdir/tree/tree_exchange.stet:36 isn't proved`, having reached the limit of its search. `stet prove` stops there too, even with `--thorough`, and leaves the program's own claims unchecked.
   - It failed every time, for three programs that rename, and also with the package's proofs/found copied in. With a removal and an insert in place of the rename, the program above is released. So are README.md's two examples.
   - `stet run` prints the right answer, 1. `stet prove deps`, the package's own release and the gate all pass, so nothing here shows it.
2. **A torn save can be reported as a damaged block.** Insert names 0 to 101, and save. Insert names 102 to 29,999, and save, but lose the write of block 2, so that it keeps the first save's bytes. Load.

   The answer should be `:mixed_saves`, which README.md gives when the label and the blocks "are each intact, but don't belong together". Block 2 is just what the first save wrote, and each save loads by itself. The answer is `:damaged_block(2)`, which README.md keeps for changed bytes, a wrong length or number, or "contents that no save would write". A caller would blame the disk, and not the crash.
   - `find_saved` gives that refusal too, for 54 of the first 102 names. Losing block 0 or 1 instead gives `:mixed_saves`.
   - It happened with 16 of 40 seeds. For a small case, use blocks of 80 bytes and hash a name to its one byte. Save "a" to "c", add "d" to "k", and lose block 2 of the next save.

### What was tried
- A reader and a writer in another language, made from README.md's layout alone, against a caller that keeps its blocks in real files. The writer made 5,287 disks, with shuffled numbers, empty leaves, odd boundaries, sparse and highest ordinals, and blocks of 64 to 65,536 bytes. Each was loaded, searched, changed, saved and read back. In 2.4 million random steps, no answer or key differed from a model's, and every block and label kept to the layout.
- 80 of those under valgrind, which has no AVX-512, so they took the other machine code. The answers were right there too.
- Releasing programs that import the package, and the package itself.
- Saves that lose a write as the tree gains a level, and 9,000 random mixes of three saves. No mix loaded. The random ones didn't meet bug 2.
- One directory's blocks kept as names in another, and loaded from there. Renaming 3,000 names away and back, which left the disk's bytes as they were.
- The first table of speeds in README.md, up to 30 million names. Its blocks and reads are right, and its times are close.

README.md's list of what's proved wasn't checked again.

### More gaps for the owner to decide
8. **A transaction that aborts after `save` has returned loses those changes.** README.md says to put a save's writes in one transaction, but not that it has to commit before `write_label` returns. Save names 0 to 101. Give name 7 inode 777, save into a transaction, and abort it. Saving again succeeds with just a label. The disk then doesn't load (`:mixed_saves`), and `find_saved` gives 7. `save_all` mends it.
9. **So does going back to a copy.** Save names 0 to 101, and copy the directory. Remove name 7, and save. Go back to the copy, and save. Every call succeeds, but the disk doesn't load, and `find_saved` misses name 7. Like gap 4, this has no warning in README.md.
10. **A label can't be read back from a slot of 128 bytes.** README.md promises a label of "at most 128 bytes", so a file system may keep that much room for it. Padded with zeros, it's a `:damaged_label`, and it has no field for its length. The caller has to store that too.
11. **Colliding names slow lookups even once they're gone.** With a constant hash, insert names 0 to 9,999, and remove them all. A lookup in that empty directory reads 197 blocks.
