# Notes

## Open questions
None.

## Rules that must always hold
1. A lookup gives me only an answer that was committed at some moment during my call.
2. A scan never gives me a key twice, and never misses one that stayed put while it ran.
3. Everything that one read with `--at` tells me is from that one commit, whatever the writer does.
4. I can read the latest commit, and any other that's kept, with no right to write or lock anything, even after
   any crash.
5. A sound store, of any size, gives me a right answer, whatever a writer does and wherever its write is torn. If I
   keep losing races I'm told that the store is busy, and if it's damaged I'm told that. I never get a guess, or
   one of those reports in place of the other.
6. No command crashes, and none goes round forever on a damaged store, even if its checksums are right.
7. When I lose a race, I go back only as far as the nearest page that's still sound.
8. A transaction happens completely or not at all, and once I'm told that it's done, no crash or power cut
   undoes it.
9. No part of a line that was cut short is ever committed.
10. I'm never told that a transaction was rolled back while a page still holds its changes. The one exception is
    a sealed commit whose journal has lost its first image as well as its heading or index.
11. Another program's shared lock on a whole file never changes the answer that I read. A copy that I make under
    one on `pages`, of either kind, has only whole transactions.
12. `shrink` changes no key and no value. If it succeeds, it leaves no free page at the end of the store, and
    leaves every other free page there to be used.
13. No transaction or read mixes two stores, however they're moved or renamed.

## Other rules

**Reading**
- A scan has its retries afresh for each leaf. If it stops as busy, what it printed is right, and `--from` the
  last key goes on from there, starting with that key.
- A scan may go past the key that was last when it began. So one that's piped into an `apply --batch` which adds
  later keys can go on until the disk is full. `--before` bounds it.
- Without `--at`, `check` may say busy under a steady writer. It needs one whole commit, so on a large store it
  may never finish until the writer pauses.
- `--at` takes `latest` or decimal digits. A number that no commit can have, such as 0, is "not kept".
- `--retries` doesn't apply to `versions` or a read with `--at`. They say busy only after losing 1,000 races in a
  row for one page.
- A reader whose commit has been dropped goes on until it needs a page that has changed since.
- `check` looks at what's kept only with `--at`, and then only at that commit's pages.

**Writing**
- Every `keep` and every `put` is a commit, even if N or the value stays the same. A write that puts nothing and
  finds nothing to delete, or a `shrink` that removes no page, succeeds without a commit, and so drops none.
- A bad line stops `apply` or `lookup`. Earlier batches stay committed, and none of that line's is.
- `create` replaces no file, and doesn't wait for a writer. If the folder has a `pages` or a `journal` but isn't a
  store, it exits with 4 or 5. To start again, remove both.
- A write that's waiting for its turn keeps the store that it opened, even if that's renamed or another is moved
  into its place. If the store's files are moved out of their folder or removed, it exits with 5.

**Space**
- A store can have up to 2^32 pages.
- A value of more than 64 KB takes up to two more pages, for the empty ranges on each side of its key.
- Even a `shrink` that removes no page cuts off any bytes past the last one, which a crash can leave if its
  journal is then lost.
- Lowering N to 2 or more frees room for later commits, but only `keep 1` gives it back.
- A file named `kept-pages` in a store's folder is the store's. Every write cuts off what no commit has written
  there. The first `keep` above 1 makes it, with the permissions that `pages` has then.

**Damage**
- Damage is reported and never repaired. If the journal is lost or spoiled after a crash, the pages that depended
  on it are damaged.
- A spoiled page counts as a lost race if a transaction begins during each of 10 looks at it, and one of those is
  rolled back or is an earlier build's. Then it can't be told from a page that's being written.
- A writer refuses the damage that it meets, but reads only the pages that it needs, so run `check` on a store
  that's in doubt. For instance, it needn't notice two nodes that share a spill page, and rewriting one then damages
  the other. No writer makes that, and `check` finds it.
- While the oldest kept commit's entry is damaged, writes exit with 4 until `keep 1` has run. So does one that
  would drop any other commit whose entry is damaged. A write that's no commit doesn't look.
- `shrink` exits with 4 if the last page in use is torn, or if there are pages to remove and the list of free
  pages is damaged or leaves out one of them.
- If no page depends on a journal that can't be used, `recover` discards it, with any pages that its transaction
  had added. It says "finished" if the journal's image of the header is older than the header.
- If an older `pages` is put beside the journal of a later crash, writes exit with 4 until that copy's own journal
  is put back too.
- If the header is damaged between a crash and its recovery, readers take the transaction for unfinished, and may
  see part of it. `check` reports that, and writers refuse it.
- A write that's torn by a power cut is assumed to leave alone the bytes that it didn't cover, though it may garble
  those that it did.

**Earlier builds**
- One from before `keep` can write or `check` a store only while N is 1. Otherwise it calls the store damaged.
- One from before `shrink` may call a store damaged while it's being shrunk. It mustn't recover a `shrink` that
  was cut short: it may leave the pages in the file, and then every write exits with 4.
