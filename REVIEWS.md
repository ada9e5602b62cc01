# Reviews

## 2027-01-09, at dd08eb7

### Bugs, worst first

**1. A writer whose store is replaced while it waits destroys the other store's kept commits.**

    pagetree live create
    pagetree new create; pagetree new keep 10; pagetree new put a one; pagetree new put a two
    seq 2000000 | shuf | sed 's/.*/put\tk&\tv/' > load
    pagetree live apply < load & sleep 1.5    # a long transaction
    pagetree live put b 1 & sleep 0.3         # waits for its turn
    mv live old; mv new live; wait
    pagetree live get a --at 3

The right answer is `one`. That commit is kept (rule 13), and a write to one store mustn't change another.
Instead, the `put` exits with 0 and goes into `old`, but empties the new store's `kept-pages`. The `get` exits
with 4, and so does the next `put`. The earlier commits are gone for good.

The writer can also be made to wait by a shared fcntl lock on `live/pages`, which is steadier. That way I saw:
- **A wrong answer with no warning.** Give `live` `keep 10` and `put a SECRET`, and `new` a third put,
  `put a three`. After the swap, `live get a --at 3` prints `SECRET` with exit code 0, and `check --at 3`
  passes. It should print `one`: `SECRET` was never in that store (rule 12). `old get a --at 3` exits with 4.
- The same loss if `live` is a symbolic link, and is switched by `ln -sfn new live`.
- If a store with `keep 10` is only renamed, the waiting `put` exits with 4 and advises `keep 1`, which would
  drop every earlier commit. Nothing is damaged, so it shouldn't say so (rule 4).

**2. A read with `--at` mixes two stores if one replaces the other as it starts.** Make stores `h` and `i`,
each by `create`, `keep 9`, one `apply` of the keys 0001 to 2000 with the store's name as every value, and
`put 0001 z`. The window is very short, so strace holds it open:

    (sleep 0.5; mv h j; mv i h) &
    strace -o /dev/null -e inject=openat2:delay_enter=1000000:when=3 pagetree h scan --at 3

Every value should be `h`, or every value `i` (rule 12), or it should fail. It prints 364 `i` and 1,636 `h`,
and exits with 0, so a backup would take it for good.

**3. One large value makes work on other keys thousands of times slower.**

    pagetree s create
    { printf 'put\tvideo\t'; head -c 20000000 /dev/zero | tr '\0' x; echo; } | pagetree s apply
    seq 5000 | sed 's/^/zone:/' | pagetree s lookup

None of those keys is there, so this should take a moment: without `video` it takes 0.007 s. It takes 55 s.
With 100,000 other keys in the store it's the same, and `--stats` shows 24 million pages read. Writes pay too.
After `keep 100`, ten rounds of `put work:N x` and `delete work:N` take 3 s and leave 407 MB in `kept-pages`,
though `video` never changed. README.md allows values of any length, and warns of no such cost.

### For the owner to decide

README.md or NOTES.md names each of these gaps. I tried them, and each could hurt a user.
- If the program that feeds `apply` dies just after a newline, half of its transaction is committed, with exit
  code 0.
- An open `lookup` goes on giving the old store's answers after another is moved into its place.
- With a `kept-pages` copied from a store with a like history, `get --at` prints that store's value.
- After a writer dies with its header written, a shared fcntl lock from the version's byte on makes `get` go
  back from the new value to the old one.
- If a writer dies while sealing and the header is then damaged, `lookup` shows half of the transaction, with
  no warning. `check` and `recover` do exit with 4.
- With the journal emptied after a crash, `recover` says "nothing to recover" of a store that has lost keys.
- With the first 8 KiB of a sealed commit's journal zeroed, `recover` says "rolled back", and the commit stays.
- With `keep 2`, `shrink` removed 9,322 pages, and the folder stayed at 37 MB, even after those commits were
  dropped. Its output doesn't hint that no room came back.
- `scan`, piped into an `apply --batch` that adds later keys, took 52,000 keys past a million before I stopped it.
- Any write empties a file of the user's named `kept-pages` in the store's folder. The first `keep 2` also removes
  one named `kept-pages.new`, which neither page mentions.

Neither page says this either: `apply --batch` follows the store's name, so if the store is replaced partway, its
batches are split between the two, with exit code 0.

I couldn't try a real power cut, or a reader who is another user.

### What else I tried, and found right

- About 10,000 random `apply`, `shrink`, `keep` and `recover` commands, with keys of up to 5 KB, and a fifth of them
  killed or given a disk error. After each, `scan`, `check`, `versions`, reads with `--at` and an open `lookup`
  matched a plain map's history.
- Four readers beside a writer, a shrinker and changes of N, for 150 s and 3,500 shrinks: no wrong answer, no
  "busy" and no false damage.
- 600 stores with a file cut short or a byte spoiled, read before and after `shrink`: the right answer, or exit code 4.
- The ticket's two million keys (`shrink` took 0.05 s), and a value of 2.2 GB.
- Empty, non-UTF-8 and option-like keys, the limits of each number, closed and full outputs, a store inside
  another, and one reached through a link. A store's file that's a link out of its folder is refused, with exit code 5.
