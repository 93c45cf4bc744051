# Notes

## Open questions
- **Does the "plain list" have to keep names in the order they were added?** We assume not. It's one block with no index, but it's already in hash order, so that a listing paused before the switch to a tree can resume after it.
- **Should a directory shrink?** We assume not. Removing names frees room in their blocks, but blocks are never merged or given back, and a tree never turns back into a list. So changing names cost blocks. A million names of 180 bytes, swapped for new ones 19 times, go from 71,380 blocks and three reads to 133,592 and four. With a caller's hash that rises with time there's no bound: a queue of 1,000 names has 19,723 blocks after a million have passed through. The alternative is to merge sparse leaves, which bookmarks would survive.
- **Is four reads "about three"?** We assume so. In blocks of 4,096 bytes, a million names take three reads if they have 200 bytes, and four if they have 220 or more. The alternative is a default of 8,192, which gives three for 255 bytes.
- **Should a name try another leaf before it splits one or is refused?** We assume not. It takes its hash's lowest free key, even if that leaf is full and another with the same hash has room. So at `max_blocks`, a colliding name that was just removed may be refused when it's put back.
- **Do the simulated blocks have to be saved and loaded?** We assume not. They live in memory.

## Rules that must always hold
1. A name that exists throughout a listing appears in it exactly once, however many blocks split along the way.
2. Names with equal hashes are never confused.
3. A leaf splits only when the new entry won't fit after its gaps are closed.
4. A name that was added is found, with its own inode, until it's removed.
5. A call that's refused changes nothing.
6. Finding a name among a million takes about three block reads.

## Other rules
- Leaves that removals have emptied don't slow a listing down.
- A name is any bytes, compared exactly. It may be empty or contain `/` or a zero byte, and `.` and `..` aren't special. Refusing those is left to the file system.
- An inode is any 64-bit number, including 0, and several names may have the same one.
- A name that's removed and inserted again is a new entry, so one listing may show it twice, or not at all.
- A bookmark isn't tied to its directory. In another one it's accepted, and lists from an arbitrary place.
- `:no_space` is about one name's leaf, so another name may still fit. It's also the answer once 2^31 - 1 names share a hash.
