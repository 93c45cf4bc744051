# Notes

## Open questions
- **Does rule 12 cover a label that's been forged?** It's taken not to. A label with a good checksum and another block size makes every block the wrong length. And if a forged label's sum matches two leaves that share a name, loading can't tell which was forged, and names the later one.
- **Is a block from another directory, with another block size, damaged?** It's taken to be, as README.md says of any block of the wrong length. With the same block size, loading calls it a mix of saves.

## Rules that must always hold
1. A name that exists throughout a listing appears in it exactly once, however many blocks split along the way, and even across a save and a load.
2. Names with equal hashes are never confused.
3. A leaf splits only when the new entry won't fit after its gaps are closed.
4. A name that was added is found, with its own inode, until it's removed, renamed or given another inode.
5. A call that's refused changes nothing.
6. Finding a name among a million takes about three block reads. Four is "about three".
7. After any changes, saves and loads, and however many backups are taken in between, writing just what each ordinary save hands over leaves a main disk that loads as the directory last saved there: the same names, inodes and places in listings. After any other history of that disk, saving every block does.
8. No bytes, however damaged, crash a caller or load as a directory that breaks a rule.
9. The stored bytes contain neither the seed nor anything of a removed name, apart from its hash in a boundary between leaves. That goes for a rename's old name too.
10. After a rename, the new name has the inode that the old name had, and every name but those two is as it was.
11. A rename that's been saved is there when the disk is loaded or searched.
12. A block that's just as one of its directory's saves wrote it, at its own number, is never called damaged.
13. A program that uses the package as README.md describes can be released, with nothing marked as trusted.

## Other rules
- The one-block list is in hash order, and not in the order that names were added.
- A name takes its hash's lowest free key, even if that leaf is full and another with the same hash has room. So at `max_blocks`, a colliding name that was just removed may be refused when it's put back.
- Leaves that removals have emptied don't slow a listing down.
- A name is any bytes, compared exactly. It may be empty or contain `/` or a zero byte, and `.` and `..` aren't special. Refusing those is left to the file system.
- An inode is any 64-bit number, including 0, and several names may have the same one.
- A name that's removed and inserted again is a new entry, so one listing may show it twice, or not at all.
- A rename to a name that wasn't there makes a new entry too, so one listing may show the file under both names, or under neither. A name that's renamed over exists throughout, so it keeps its place.
- A rename places a new name just as an insert would once the old name had gone. So it's refused for space just when that insert would be, and a rename over a name that's there never is.
- A rename takes no more than about as long as a lookup, a removal and an insert together.
- A bookmark isn't tied to its directory. In another one it's accepted, and lists from an arbitrary place.
- `:no_space` is about one name's leaf, so another name may still fit. It's also the answer once 2^31 - 1 names share a hash.
- A replacement, a removal or an insert that splits nothing makes one block due for saving, even if it leaves the bytes as they were. An insert that adds k blocks makes at most 2k + 1 due, and a rename at most 2k + 2. Refused calls, misses and renaming a name to itself make none.
- A save takes time for the blocks that it hands over, and not for the rest. A directory that's never saved stays as fast as one that couldn't be.
- `save_all` can't tell a backup from a move to a new disk. So after a move, the first ordinary save hands over again what was due before it, which is every block if there had been no ordinary save.
- A block gets its number when it's first saved, by either kind of save, so the numbers depend on when the saves were made.
- Neither loading nor finding asks for a block beyond the label's count. So a crash that only wrote new blocks leaves a disk that loads as the save before.
