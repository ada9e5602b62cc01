import bytes
import random
import ./cursor { Cursor }
import ./damage
import ./header { Header }
import ./memory { Files, History, Memory }
import ./reader { Reader }
import ./sources { Rival }
import ./transaction { Change }
import ./workload { key_of }

// A root over a few leaves, and some free pages.
fn sample() -> Files {
  puts = List.filled_by(14, index => Change.put(key_of(index), []))
  deletes = List.filled_by(6, index => Change.delete(key_of(index)))
  Files { pages: stored.empty_store() }.changed(puts + deletes)
}

with Source = Memory { files: sample() }

fn fields() -> Header { header.decode(storage.read_settled(header.number)) }

test "a sound store is summed up" {
  expect run(0) is Summary { version: 2, keys: 8, height: 2, free_pages: 1.., .. }
}

test "a page that has dropped off the free list is found" {
  damage.set_page(
    edit Source.files,
    header.number,
    Header { ..fields(), first_free: none }.to_page(2),
  )
  expect run(0) fails Damaged { problem: :lost, .. }
}

test "a last page that nothing links to is found" {
  last = fields().page_count
  damage.set_page(edit Source.files, last, page.free(2))
  damage.set_page(
    edit Source.files,
    header.number,
    Header { ..fields(), page_count: last + 1 }.to_page(2),
  )
  expect run(0) fails Damaged { page: last, problem: :lost }
}

test "a free list that loops is found" {
  first = fields().first_free else panic("the sample has a free page")
  damage.set_page(edit Source.files, first, Page { ..storage.read_settled(first), next: first })
  expect run(0) fails Damaged { problem: :misplaced, .. }
}

test "a leaf in its sibling's place is found" {
  top = stored.load_settled(root).node
  damage.set_page(edit Source.files, top.child(0).page, storage.read_settled(top.child(1).page))
  expect run(0) fails Damaged { problem: :misplaced, .. }
}

test "a root that doesn't answer for every key is found" {
  var left = stored.load_settled(root).node
  right = left.split_off(left.separator_at(1))
  payload = bytes.encode(if each(true, false) { left } else { right })
  damage.set_page(edit Source.files, root.page, Page { ..storage.read_settled(root.page), payload })
  expect run(0) fails Damaged { page: 1, problem: :malformed }
}

test "a page of the wrong kind is found" {
  first = fields().first_free else panic("the sample has a free page")
  leaf = stored.load_settled(root).node.child(0).page
  (number, problem) =
    each<(page.Number, storage.Problem)>((0, :malformed), (leaf, :misplaced), (first, :misplaced))
  damage.set_page(edit Source.files, number, Page { ..storage.read_settled(number), kind: :spill })
  expect run(0) fails Damaged { page: number, problem }
}

test "a page that doesn't hold a header or a node is found" {
  number = each(header.number, root.page)
  damage.set_page(edit Source.files, number, Page { ..storage.read_settled(number), payload: [] })
  expect run(0) fails Damaged { page: number, problem: :malformed }
}

test "a page past the header's count is found" {
  last = fields().page_count - 1
  damage.set_page(
    edit Source.files,
    header.number,
    Header { ..fields(), page_count: last }.to_page(2),
  )
  expect run(0) fails Damaged { page: last, problem: :misplaced }
}

test "a branch with one child is found, since a delete would refuse it" {
  damage.add_needless_root(edit Source.files)
  deletes = List.filled_by(14, index => Change.delete(key_of(index)))
  expect transaction.prepare(deletes) fails Damaged { page: 1, problem: :malformed }
  expect run(0) fails Damaged { page: 1, problem: :malformed }
}

test "a page in use that nothing counts is found, since every write would refuse it" {
  damage.add_stray_page(edit Source.files)
  expect transaction.prepare([]) fails Damaged { page: 0, problem: :malformed }
  expect run(0) fails Damaged { page: 0, problem: :malformed }
}

test "a store that's spoiled is found to be damaged, or else can be read and written" (seed: u64) {
  tree = each(workload.Tree.all)
  var rng = random.new(seed)
  (history, _) = workload.random_history(edit rng, tree)
  for _ in 0..20 {
    var files = copy history.files
    damage.spoil(edit files, edit rng)
    Source.files = files
    found = run(0) catch Damaged(_) { continue }

    var keys = 0, searcher = Reader(0), cursor = Cursor([], none)
    searcher.scan(edit cursor, (_, _) => keys += 1)
    expect keys == found.keys
    expect transaction.prepare(workload.random_changes(edit rng, tree)) succeeds
  }
}

test "a page from the future is damage, and not a busy store" {
  damage.set_page(edit Source.files, root.page, Page {
    ..storage.read_settled(root.page),
    version: 3,
  })

  expect run(0) fails Damaged { page: 1, problem: :malformed }
}

// Commits a change to the root's leaves before each of the first few reads of the root.
fn rival(commits: Size) -> Rival {
  Rival { files: sample(), changes: [:put(key_of(13), [])], commits, only_before: root.page }
}

test "pages that a later commit adds aren't taken for strays" {
  var history = History(sample())
  puts = List.filled_by(20, index => Change.put(key_of(20 + index), []))
  history.change(puts)

  // The whole commit happens just before one of the audit's reads.
  pace = List.filled(each(0..10), Size(0)) + [history.steps.size]
  with Source = history.replay(0, pace) { expect run(1).keys is 8 | 28 }
}

test "an audit starts again as often as it may, and then says that the store is busy" {
  retries = each(0, 1, 5)
  with Source = rival(retries) { expect run(retries).version == 2 + retries }

  with Source = rival(retries + 1) { expect run(retries) fails Busy {} }
}

test "wherever a writer stops, the store is sound and has the committed keys" (seed: u64) {
  var rng = random.new(seed)
  (history, states) = workload.random_history(edit rng, shrinks: each(false, true))
  var replay = history.replay(0, [])
  while replay.position < history.steps.size {
    replay.advance(rng.below(20))
    found = with Source = edit replay { run(0) }
    expect found.keys == states[history.commits_at(replay.position)].size
  }
}

test "an audit that races with writers sees one commit, or says that the store is busy" (
  seed: u64,
) {
  var rng = random.new(seed)
  (history, states) = workload.random_history(edit rng, shrinks: each(false, true))
  var replay = history.replay(0, workload.random_pace(edit rng))
  while replay.position < history.steps.size {
    replay.advance(1)
    first = history.commits_at(replay.position)
    found = with Source = edit replay {
      run(1) catch Busy(_) { continue }
    }

    expect states[first..history.commits_at(replay.position) + 1].any(
      state => state.size == found.keys
    )
  }
}

test "wherever a shrink overtakes an audit, the audit sees the store before it or after it" {
  var history = History(sample())
  deletes = List.filled_by(14, index => Change.delete(key_of(index)))
  history.change(deletes)
  (start, before) = (history.steps.size, with Source = Memory { files: history.files } { run(0) })
  history.shrink()

  // The writer stands at any step, and then finishes just before one of the audit's reads.
  for position in start..=history.steps.size {
    for reads in 0..30 {
      pace = List.filled(reads, Size(0)) + [history.steps.size]
      found = with Source = history.replay(position, pace) { run(1) }
      expect found == before or found == Summary { ..before, version: 4, pages: 2, free_pages: 0 }
    }
  }
}

test "a file that's lost pages which its header counts is damaged" {
  last = fields().page_count - 1
  Source.files.pages.truncate(page.offset(last) + each(0, 100))
  expect run(0) fails Damaged { page: last, problem: :unsettled }
}
