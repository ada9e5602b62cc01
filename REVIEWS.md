# Reviews

## 2027-01-09, second review, at a1a5f50

The code is as it was for the review below, so that one's three bugs are still open. These are others.

### Bugs, worst first

**1. Writers don't wait for a shared `flock` on `pages`, so a copy made under one can have half of a transaction.**

    pagetree live create
    seq -w 500000 | sed 's/.*/put\t&\t0/' | pagetree live apply
    seq 20000 | sed 's/.*/put\t000001\t&\nput\t500000\t&/' > pairs
    pagetree live apply --batch 2 < pairs > /dev/null & sleep 0.2    # keeps two keys equal
    flock -s live/pages cp -r live copy
    printf '000001\n500000\n' | pagetree copy lookup

The two values should be equal. README.md says "Another program may hold a shared lock on the whole of any file.
Writers wait for one on `pages`", and NOTES.md says to copy the files while nobody writes. Instead the writer
carries on. In 5 tries of 10 the values differed, as in 156 and 162, with exit code 0, and `check` called the copy
damaged. Under an fcntl lock, all 10 copies were sound, but that sentence doesn't say that the kind of lock matters.
More simply, `flock -s live/pages pagetree live put a 1` commits at once.

**2. After one long key is deleted, a million short keys take 6.2 GB instead of 35 MB.**

    long=$(head -c 4100 /dev/zero | tr '\0' x)
    pagetree s create; pagetree s put a 1
    pagetree s put "query:${long}1" v; pagetree s put "query:${long}2" v
    pagetree s delete "query:${long}1"
    seq -w 1000000 | sed 's/.*/put\tlog:&\tv/' | pagetree s apply

It should take about what it does without the `delete`: 8,555 pages and 1.5 s. README.md allows keys of any length,
and the new keys have 11 bytes. It takes 1,508,478 pages, more than one for each key, and 12 to 19 s. The load needs
790 bytes of memory a key, where NOTES.md says about 200, and a scan takes 2.5 s instead of 0.15 s. `check` passes
and counts no free page. Deleting the other long key and running `shrink` gives back 3 pages.

**3. A `put` that changes nothing drops a kept commit.**

    pagetree s create; pagetree s keep 2; pagetree s put a old; pagetree s put a new
    pagetree s put a new
    pagetree s get a --at 3

It should print `old`, as it does before the repeat. NOTES.md says that a write that changes nothing "is no commit,
and drops none". Instead the repeat takes version 5, and the `get` exits with 6. So a job that puts the same values
again and again wipes out the real history.

### For the owner to decide

README.md or NOTES.md names each of these gaps. I tried them, and each could hurt a user.
- If an earlier build recovers a `shrink` that was killed, it says "finished". From then on this build's writes exit
  with 4, even `shrink`, and `recover` says "nothing to recover".
- One spoiled byte in the first free page, which holds no data, makes `shrink` and any write that needs a new page
  exit with 4. No command mends it.
- A store with one spoiled leaf takes writes to its other keys, but only until a writer is killed while it writes its
  journal. Then those exit with 4 too.
- `put KEY "$value"` with the value `-h` prints the help, stores nothing, and exits with 0.

Neither page names these:
- If another store's files are copied over a store's with `cp`, an open `lookup --at` gives answers from both, with
  exit code 0. An open `lookup` without `--at` may call the new store damaged, though it's sound.
- If `pages` has mode 640, and the first `keep 2` may not give a file its group, `kept-pages` gets mode 600. That
  would shut the group's readers out of `--at` (rule 13). `keep` exits with 0, and its warning names no file. I had
  strace refuse the `fchown`.
- Keys with a long common start take 8 to 12 times their size: 20,000 that share 1,000 bytes take 235 MB.

### What else I tried, and found right

- Real writers and four readers, stepped one system call at a time in random order, with half-made writes: about
  21,000 commits, 12,000 kills and 64,000 reads, with and without `--at`. Every answer fitted a plain map's history,
  and none was "busy" or "damaged".
- 9,000 imitated power cuts in those runs, which dropped or garbled writes that hadn't been synced, in recovery too.
  No acknowledged commit was lost, and kept commits still read and checked. About 220 unacknowledged ones were undone
  after readers could see them, as README.md allows.
- An error or a kill at each file call of `create`, `keep`, `apply`, `recover` and the readers, in 3,300 runs.
- 60 processes that create and write one store at once, a `put` beside a steady writer, and a value of 4.4 GB.
- Every code point in an argument, 30 odd store paths, and limits on open files and on a file's size.
- `apply` under signals, and with input that's non-blocking, partly read, a reset socket or a terminal that hangs up.
- A store that an earlier build left in mid-commit, and an earlier build's write while N is above 1.

I couldn't try a real power cut either, or a reader who is another user.

## 2027-01-09, at dd08eb7

### Bugs, worst first

**1. A writer whose store is replaced while it waits destroys the other store's kept commits.**

    pagetree live create
    pagetree new create; pagetree new keep 10; pagetree new put a one; pagetree new put a two
    seq 2000000 | shuf | sed 's/.*/put\tk&\tv/' > load
    pagetree live apply < load & sleep 1.5    # a long transaction
    pagetree live put b 1 & sleep 0.3         # waits for its turn
    mv live old; mv new live; wait
    pagetree live get a --at 3

The right answer is `one`. That commit is kept (rule 13), and a write to one store mustn't change another.
Instead, the `put` exits with 0 and goes into `old`, but empties the new store's `kept-pages`. The `get` exits
with 4, and so does the next `put`. The earlier commits are gone for good.

The writer can also be made to wait by a shared fcntl lock on `live/pages`, which is steadier. That way I saw:
- **A wrong answer with no warning.** Give `live` `keep 10` and `put a SECRET`, and `new` a third put,
  `put a three`. After the swap, `live get a --at 3` prints `SECRET` with exit code 0, and `check --at 3`
  passes. It should print `one`: `SECRET` was never in that store (rule 12). `old get a --at 3` exits with 4.
- The same loss if `live` is a symbolic link, and is switched by `ln -sfn new live`.
- If a store with `keep 10` is only renamed, the waiting `put` exits with 4 and advises `keep 1`, which would
  drop every earlier commit. Nothing is damaged, so it shouldn't say so (rule 4).

**2. A read with `--at` mixes two stores if one replaces the other as it starts.** Make stores `h` and `i`,
each by `create`, `keep 9`, one `apply` of the keys 0001 to 2000 with the store's name as every value, and
`put 0001 z`. The window is very short, so strace holds it open:

    (sleep 0.5; mv h j; mv i h) &
    strace -o /dev/null -e inject=openat2:delay_enter=1000000:when=3 pagetree h scan --at 3

Every value should be `h`, or every value `i` (rule 12), or it should fail. It prints 364 `i` and 1,636 `h`,
and exits with 0, so a backup would take it for good.

**3. One large value makes work on other keys thousands of times slower.**

    pagetree s create
    { printf 'put\tvideo\t'; head -c 20000000 /dev/zero | tr '\0' x; echo; } | pagetree s apply
    seq 5000 | sed 's/^/zone:/' | pagetree s lookup

None of those keys is there, so this should take a moment: without `video` it takes 0.007 s. It takes 55 s.
With 100,000 other keys in the store it's the same, and `--stats` shows 24 million pages read. Writes pay too.
After `keep 100`, ten rounds of `put work:N x` and `delete work:N` take 3 s and leave 407 MB in `kept-pages`,
though `video` never changed. README.md allows values of any length, and warns of no such cost.

### For the owner to decide

README.md or NOTES.md names each of these gaps. I tried them, and each could hurt a user.
- If the program that feeds `apply` dies just after a newline, half of its transaction is committed, with exit
  code 0.
- An open `lookup` goes on giving the old store's answers after another is moved into its place.
- With a `kept-pages` copied from a store with a like history, `get --at` prints that store's value.
- After a writer dies with its header written, a shared fcntl lock from the version's byte on makes `get` go
  back from the new value to the old one.
- If a writer dies while sealing and the header is then damaged, `lookup` shows half of the transaction, with
  no warning. `check` and `recover` do exit with 4.
- With the journal emptied after a crash, `recover` says "nothing to recover" of a store that has lost keys.
- With the first 8 KiB of a sealed commit's journal zeroed, `recover` says "rolled back", and the commit stays.
- With `keep 2`, `shrink` removed 9,322 pages, and the folder stayed at 37 MB, even after those commits were
  dropped. Its output doesn't hint that no room came back.
- `scan`, piped into an `apply --batch` that adds later keys, took 52,000 keys past a million before I stopped it.
- Any write empties a file of the user's named `kept-pages` in the store's folder. The first `keep 2` also removes
  one named `kept-pages.new`, which neither page mentions.

Neither page says this either: `apply --batch` follows the store's name, so if the store is replaced partway, its
batches are split between the two, with exit code 0.

I couldn't try a real power cut, or a reader who is another user.

### What else I tried, and found right

- About 10,000 random `apply`, `shrink`, `keep` and `recover` commands, with keys of up to 5 KB, and a fifth of them
  killed or given a disk error. After each, `scan`, `check`, `versions`, reads with `--at` and an open `lookup`
  matched a plain map's history.
- Four readers beside a writer, a shrinker and changes of N, for 150 s and 3,500 shrinks: no wrong answer, no
  "busy" and no false damage.
- 600 stores with a file cut short or a byte spoiled, read before and after `shrink`: the right answer, or exit code 4.
- The ticket's two million keys (`shrink` took 0.05 s), and a value of 2.2 GB.
- Empty, non-UTF-8 and option-like keys, the limits of each number, closed and full outputs, a store inside
  another, and one reached through a link. A store's file that's a link out of its folder is refused, with exit code 5.
