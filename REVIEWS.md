# Reviews

## 2027-01-07, at 8c6492f
No bug was found in the code. One sentence of README.md promised too much (the first gap below).

### What was tried
- 40 million random inserts, removals, replacements and renames on 10,000 directories, against a model that works out each name's key. They had blocks of 64 to 65,536 bytes, names from empty to too long, tight block limits, and 15 hashes, among them constant, lopsided and at either end of the range. Renames in the smaller ones were also compared with a removal and an insert.
- In those runs: saves that fail and leave half-written blocks, loads, `save_all` of what was loaded, `find_saved` and its count of reads, listings resumed after a load, and bookmarks up to 2^63 - 1. Nothing differed, and nothing panicked.
- tests/forged.tests for a minute, which forged the disks of 33,000 directories.
- Filling, saving and loading a million names of 6 to 2,018 bytes, and filling in hash order. The slowest step took 7 s. In blocks of 4,096 bytes, the lookup that was counted took three or four reads.
- Renames in small, just-full and colliding directories, and over an existing name. In one run each, they took 0.5 to 1.4 times as long as the separate calls.
- README.md's two examples from another project, after `stet add`, and the demo.

### Gaps for the owner to decide
Each was seen, and the tickets, README.md or NOTES.md allow it, but it could hurt a user. Name n is "file-" and then n in 15 digits, with inode n.

1. **On a mix of saves, `find_saved` can miss a name that both saves have.** Use blocks of 64 bytes and a constant hash. Insert "a" to "d" with inodes 1 to 4, and save. Remove "a" and "d", insert "d" with inode 4, and save. Put the first save's block 0 back. Each save gives 4 for "d", but the mix gives none, with no refusal. README.md said that such a lookup gives the older or newer save's answer.
2. **A torn save of a rename can hide a file from `find_saved`.** With a seed of sixteen 7s, insert names 0 to 101, and save. Rename name 7 to name 500, and let only block 0 of the next save reach the disk. Both names are then "not there". Loading refuses the disk.
3. **`find_saved` accepts another directory's block.** Save two directories that have only "passwd", with inodes 1 and 2. With the first's label and the second's block 0, it gives inode 2, or none if their seeds differ. Loading refuses both. With the wrong hash of your own, it also says "not there".
4. **A backup by `save_all` takes the changes that the main disk was due.** Save names 0 to 101 to disk A. Give name 7 inode 777, `save_all` to disk B, and `save` to disk A. Every call succeeds, but A gets just a label. It no longer loads (`:mixed_saves`), and `find_saved` there still gives 7. README.md doesn't warn that a directory keeps track of only one disk.
5. **A paused listing can miss a file that's renamed, or show it twice.** With the same seed, insert names 0 to 999, and list 500. Rename each n to n + 1,000, and list the rest. 255 files never appear, and 241 appear twice. That matters to a backup or a mail reader.
6. **A nearly empty directory can run out of blocks.** Use a job's number as its name and its hash, allow 100 blocks, and keep only the latest 200 jobs. Job 8,549 gets `:no_space`, though those names need only a few blocks.
7. **At `max_blocks`, a removal can't always be undone.** Use 3 blocks of 200 bytes and a constant hash. Insert "a" to "h" and a name of 70 bytes. Remove "a" and the long name. Putting the long name back gets `:no_space`.

### What's called proved
Each sentence was read against its claims. One said too much: that all the rules hold of whatever loads. No claim says that a loaded directory's `size` is its number of names, and in a scratch copy that halved it, hashdir.stet's claims were still proved. It was right in every run above.
