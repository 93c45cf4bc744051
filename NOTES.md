# Notes

## Rules that must always hold
1. A name that exists throughout a listing appears in it exactly once, however many blocks split along the way, and even across a save and a load.
2. A name is found, with its own inode, until it's removed, renamed or given another inode, so names with equal hashes are never confused. After a rename, the new name has the inode that the old name had, and every name but those two is as it was.
3. A leaf splits only when the new entry won't fit after its gaps are closed.
4. A call that's refused changes nothing.
5. Finding a name among a million takes about three block reads. Four is "about three".
6. After any changes, saves and loads, and however many backups are taken in between, writing just what each ordinary save hands over leaves a main disk that holds the directory last saved there. Whether it's loaded or searched, it has the same names and inodes, renames included, and the same places in listings. After any other history of that disk, saving every block does that.
7. No bytes, however damaged, crash a caller or load as a directory that breaks a rule.
8. The saved bytes contain neither the seed nor anything of a removed name, apart from its hash in a boundary between leaves. That goes for a rename's old name too.
9. A block that's just as one of its directory's saves wrote it, at its own number, is never called damaged. This doesn't cover a disk whose label has been forged.
10. A program that uses the package as README.md describes can be released, with nothing marked as trusted.

## Other rules
- A name is any bytes, compared exactly. It may be empty or contain `/` or a zero byte, and `.` and `..` aren't special. Refusing those is left to the file system.
- An inode is any 64-bit number, including 0, and several names may have the same one.
- A name that's removed and inserted again is a new entry, so one listing may show it twice, or not at all.
- A bookmark isn't tied to its directory. In another one it's accepted, and lists from an arbitrary place.
- `:no_space` is about one name's leaf, so another name may still fit. It's also the answer once 2^31 - 1 names share a hash. A rename to a new name gets it just when an insert would, once the old name had gone.
- A change makes its block due for saving even if it leaves the bytes as they were. Refused calls, misses and renaming a name to itself make none due.
- A save takes time for the blocks that it hands over, and not for the rest.
- `save_all` can't tell a backup from a move to a new disk. So after a move, the first ordinary save hands over again what was due before it, which is every block if there had been no ordinary save.
- A block gets its number when it's first saved, by either kind of save, so the numbers depend on when the saves were made.
- Neither loading nor finding asks for a block beyond the label's count. So a crash that only wrote new blocks leaves a disk that loads as the save before.
- A block from another directory is damaged if it has another size. If it has the same size and number, loading calls it a mix of saves.
