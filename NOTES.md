# Notes

## Rules that must always hold
1. A lookup gives me only an answer that was committed at some moment during my call.
2. A scan never gives me a key twice, and never misses one that stayed put while it ran.
3. I can read with no right to write or lock anything, even after the writer has died.
4. If I keep losing races I'm told that the store is busy, and if it's damaged I'm told that. I never
   get a guess, or one of those reports in place of the other.
5. When I lose a race, I go back only as far as the nearest page that's still sound.
6. A transaction happens completely or not at all, and once I'm told that it's done, no crash or
   power cut undoes it.
7. Whatever a writer does to a sound store, of any size, my lookup or scan gives a right answer or
   says busy. It never crashes.
8. No command crashes or goes round forever on a damaged store, even if its checksums are right.

## Other rules
- A scan isn't a snapshot. Each leaf is from one commit, but a later leaf may be from a later one.
- A scan has its retries afresh for each leaf. If it stops as busy, what it printed is right, and
  `--from` the last key goes on from there, starting with that key.
- `check` needs one whole commit, so under a steady writer it may say that a large store is busy.
- A second writer waits, for as long as it takes, until the first one's transaction ends.
- A write that exits with 5 or is killed may or may not have committed.
- A bad line stops `apply` or `lookup`. Earlier batches stay committed, and none of that line's is.
- Deleting a key that isn't there succeeds.
- A transaction is held in memory until it commits, at about 200 bytes for each short key. `--batch`
  bounds that.
- The file of pages never shrinks. Freed pages are used again, and there can be up to 2^32 pages.
- Damage is reported and never repaired. If the journal is lost or spoiled after a crash, the pages
  that depended on it are damaged, so copy both files together, while nobody writes.
- A writer refuses the damage that it meets, but reads only the pages that it needs. If two nodes share
  a spill page, rewriting one can leave the other damaged, so run `check` on a store that's in doubt.
- Readers and the writer have to be on one machine. A write that's torn by a power cut is assumed to
  leave alone the bytes that it didn't cover.
