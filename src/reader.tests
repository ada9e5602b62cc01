import bytes
import random
import ./damage
import ./memory { Files, History, Memory }
import ./sources { Rival, Slides, Watched }
import ./transaction { Change }
import ./workload { Model, Tree, key_count, key_of }

fn puts(from: Int, to: Int, value: Str) -> List<Change> {
  List.filled_by(to - from, index => Change.put(key_of(from + index), value.bytes))
}

fn deletes(from: Int, to: Int) -> List<Change> {
  List.filled_by(to - from, index => Change.delete(key_of(from + index)))
}

fn full_store() -> Files {
  Files { pages: stored.empty_store() }.changed(puts(0, key_count, "old"))
}

fn Reader.get_in(edit self, files: Files, index: Int) -> List<u8>? {
  with Source = Memory { files } { @get(key_of(index)) }
}

test "a lookup finds what was put, and nothing else" {
  files = full_store()
  var reader = Reader(0)
  for index in 0..key_count { expect reader.get_in(files, index) == "old".bytes }
  expect reader.get_in(files, key_count) is none
  expect reader.lost_races == 0 and reader.levels_backed_up == 0
}

// Looks up key 33, the last in its leaf, makes the changes, and looks it up again. Returns the
// answer, and how many levels the second lookup backed up and how many pages it read.
fn second_lookup(changes: [Change]) -> (List<u8>?, Int, Int) {
  files = full_store()
  var reader = Reader(0)
  _ = reader.get_in(files, 33)
  expect reader.path.size == 2
  first_reads = reader.viewpoint.view.pages_read
  value = reader.get_in(files.changed(changes), 33)
  (value, reader.levels_backed_up, reader.viewpoint.view.pages_read - first_reads)
}

test "a reader backs up only as far as the nearest sound page" {
  // The leaf is edited, and then the rest of the tree is rebuilt around it.
  expect second_lookup(puts(33, 34, "new")) == (some("new".bytes), 0, 1)
  expect second_lookup(deletes(0, 20) + deletes(40, key_count)) == (some("old".bytes), 0, 1)

  // A long value splits the key off into a new leaf, which the parent knows of.
  expect second_lookup([:put(key_of(32), List.filled(1500, u8(0)))]) == (some("old".bytes), 1, 3)

  // Every page but the root is freed, and then recycled.
  expect second_lookup(deletes(0, key_count)) == (none, 2, 3)
  expect second_lookup(deletes(0, key_count) + puts(0, key_count, "new"))
    == (some("new".bytes), 2, 5)
}

test "a reader backs up only to a branch that has absorbed its sibling, and not to the root" {
  var files = full_store(), reader = Reader(0)
  _ = reader.get_in(files, 52)

  // The reader meets the merged branch, but its copy of the root still links to the sibling.
  files = files.changed(deletes(10, 25))
  expect reader.get_in(files, 15) is none

  // Then the key is split off into a new leaf, which that branch knows of.
  value = "x".repeat(1500)
  files = files.changed(puts(19, 21, value))
  (levels, reads) = (reader.levels_backed_up, reader.viewpoint.view.pages_read)
  expect reader.get_in(files, 20) == value.bytes
  expect (reader.levels_backed_up - levels, reader.viewpoint.view.pages_read - reads) == (1, 3)
}

// The pages of the branches that the reader has kept, and needn't read again to find the key,
// because one below them still answers for it. A page that has been recycled is left out.
fn Reader.pages_above_sound(self, key: [u8]) -> List<page.Number> {
  start = @path.find_last_where(kept => kept.node.covers(key)) else return []
  nearest = @path[..start + 1].find_last_where(kept => load_now(kept)?.covers(key) == true)
  @path[..nearest else 0].filter(kept => load_now(kept) is not none).map(kept => kept.link.page)
}

fn load_now(kept: Stored) -> node.Node? {
  :found(now) =
    stored.load(kept.link, number => some(storage.read_settled(number))) else return none

  now.node
}

// Each reader stays in one neighborhood, so the branches that it keeps come from many commits.
test "however the tree changes, an open reader is right, and backs up no further than it must" (
  seed: u64,
) with Source = Watched { files: Files { pages: stored.empty_store() } } {
  tree = each(Tree.all)
  var rng = random.new(seed), model = Model(), readers = List.filled(key_count, Reader(0))
  for _ in 0..30 {
    changes = workload.random_changes(edit rng, tree)
    if workload.commit_of(Source.files, changes) is none { continue }
    Source.files = Source.files.changed(changes)
    model = workload.model_after(model, changes)

    for home, edit reader in readers {
      key = key_of(home + rng.below(8), tree)
      needless = reader.pages_above_sound(key).map(page.offset)
      Source.offsets_read.clear()
      expect reader.get(key) == model.get(key)
      for offset in Source.offsets_read { expect not needless.has(offset) }
    }
  }
}

// Rebuilds the tree before each read, so that every link is stale by the time it's followed.
fn rebuilder(commits: Size) -> Rival {
  Rival { files: full_store(), changes: deletes(0, key_count) + puts(0, key_count, "new"), commits }
}

test "a reader that keeps losing races says that the store is busy, and works again afterward" {
  var rival = rebuilder(9), reader = Reader(3)
  with Source = edit rival {
    expect reader.get(key_of(7)) fails Busy {}
    expect reader.lost_races == 4
    expect reader.get(key_of(7)) == "new".bytes
  }
}

test "a reader that loses no more races than it may retry gets its answer" {
  var reader = Reader(3)
  with Source = rebuilder(7) {
    expect reader.get(key_of(7)) == "new".bytes
    expect reader.lost_races == 3
  }
}

test "a bad link under an unchanged parent is damage, and not a busy store" {
  var files = full_store(), reader = Reader(each(0, 100))
  _ = reader.get_in(files, 31)
  leaf = reader.path[1].node.child(reader.path[1].node.child_index(key_of(31))).page
  damage.set_page(edit files, leaf, page.free(2))
  if each(true, false) { reader = Reader(0) }
  expect reader.get_in(files, 31) fails Damaged { problem: :misplaced, .. }
}

test "a root that isn't a node, or doesn't answer for the key, is damage" {
  var files = full_store(), reader = Reader(each(0, 100))
  var left = copy leftmost_nodes(files)[0].node
  top = damage.page_of(files, root.page)
  spoiled = each(
    page.Page { ..top, kind: :free },
    page.Page { ..top, born: 2 },
    page.Page { ..top, payload: bytes.encode(left.split_off(left.separator_at(1))) },
  )
  damage.set_page(edit files, root.page, spoiled)
  expect reader.get_in(files, 0) fails Damaged { page: 1, problem: :malformed }
}

// Points the first link of a branch at another node, and leaves the page's checksum right.
fn relink(edit files: Files, branch: Stored, target: node.Link) {
  var content = copy branch.node
  _ = content.put(Entry { key: content.low, target: :child(target) })
  original = damage.page_of(files, branch.link.page)
  damage.set_page(edit files, branch.link.page, page.Page {
    ..original,
    payload: bytes.encode(content),
  })
}

// The root, a branch and a leaf, which all answer for the first key.
fn leftmost_nodes(files: Files) -> List<Stored> {
  with Source = Memory { files } {
    top = stored.load_settled(root)
    branch = stored.load_settled(top.node.child(0))
    [top, branch, stored.load_settled(branch.node.child(0))]
  }
}

fn expect_misplaced(files: Files, number: page.Number) {
  var reader = Reader(each(0, 100)), cursor = Cursor([], none)
  with Source = Memory { files } {
    expect reader.get(key_of(0)) fails Damaged { page: number, problem: :misplaced }
    expect reader.scan(edit cursor, (_, _) => {}) fails Damaged {
      page: number,
      problem: :misplaced,
    }
  }

  expect reader.lost_races == 0
}

test "a link to its own branch, to one above it, or past a level is damage" {
  var files = full_store()
  nodes = leftmost_nodes(files)
  (from, to) = each((0, 0), (1, 1), (1, 0), (0, 2))
  relink(edit files, nodes[from], nodes[to].link)
  expect_misplaced(files, nodes[to].link.page)
}

// The twin leads to the right leaf, so only its level gives it away.
test "a link to another branch of the same level is damage" {
  var files = full_store()
  branch = leftmost_nodes(files)[each(0, 1)]
  twin: page.Number = files.pages.size / page.size
  damage.set_page(edit files, twin, damage.page_of(files, branch.link.page))
  relink(edit files, branch, node.Link { page: twin, born: branch.link.born })
  expect_misplaced(files, twin)
}

test "a lookup that races with writers gives what was committed during it" (seed: u64) {
  tree = each(Tree.all)
  var rng = random.new(seed)
  (history, states) = workload.random_history(edit rng, tree, shrinks: each(false, true))
  var replay = history.replay(0, workload.random_pace(edit rng)), reader = Reader()
  while replay.position < history.steps.size {
    key = key_of(rng.below(key_count), tree)
    first = history.commits_at(replay.position)
    value = with Source = edit replay { reader.get(key) }
    expect states[first..history.commits_at(replay.position) + 1].any(
      state => state.get(key) == value
    )
    replay.advance(1)
  }
}

fn Reader.scan_all(edit self, edit cursor: Cursor, edit found: List<(List<u8>, List<u8>)>) {
  @scan(edit cursor, (key, value) => found.push((copy key, copy value)))
}

test "a scan gives just the keys in its range" (start: u8, end: u8?) {
  var found = List<(List<u8>, List<u8>)>(), reader = Reader(0)
  var cursor = Cursor(key_of(start % 64), end.map(index => key_of(index % 64)))
  with Source = Memory { files: full_store() } { reader.scan_all(edit cursor, edit found) }

  wanted = List
    .filled_by(key_count, index => index)
    .filter(index => start % 64 <= index < (end else 63) % 64)
  expect found == wanted.map(index => (key_of(index), copy "old".bytes))
}

test "a scan carries on while the keys just ahead of it are deleted" with Source = Memory {} {
  keys = List.filled_by(32, index => key_of(index, :spilling))
  Source.files = Files { pages: stored.empty_store() }.changed(keys.map(key => Change.put(key, [])))

  var found = List<List<u8>>(), cursor = Cursor([], none), reader = Reader(0)
  reader.scan(edit cursor, (key, _) => {
    found.push(copy key)
    doomed = if key == keys[0] { keys[0..3] } else if key == keys[3] { keys[4..5] } else { return }
    Source.files = Source.files.changed(doomed.map(gone => Change.delete(gone)))
  })

  expect found == [keys[0], keys[3]] + keys[5..]
}

// With few retries, some of these scans are told that the store is busy, and then go on.
test "a scan that races with writers repeats no key, and misses none that stayed put" (
  seed: u64,
  is_patient: Bool,
) {
  var rng = random.new(seed)
  (history, states) = workload.random_history(edit rng, each(Tree.all), shrinks: each(false, true))
  var replay = history.replay(0, workload.random_pace(edit rng))
  var reader = Reader(if is_patient { default_retries } else { 0 })
  while replay.position < history.steps.size {
    first = history.commits_at(replay.position)
    var found = List<(List<u8>, List<u8>)>(), cursor = Cursor([], none)
    while cursor.next is not none {
      with Source = edit replay {
        reader.scan_all(edit cursor, edit found) catch Busy(_) { expect not is_patient }
      }
    }

    during = states[first..history.commits_at(replay.position) + 1]
    for index in 1..found.size { expect found[index - 1].0 < found[index].0 }
    for (key, value) in found { expect during.any(state => state.get(key) == value) }
    for key, _ in during[0] {
      if during.all(state => state.has(key)) { expect found.any(pair => pair.0 == key) }
    }

    replay.advance(1)
  }
}

test "after a crash that loses the journal, every answer is still one that was committed" (
  seed: u64,
) {
  var rng = random.new(seed), files = full_store()
  (lost, later) = (rng.below(key_count), rng.below(key_count))
  var dying = History(files)
  dying.change(puts(lost, lost + 1, "lost"))
  hold = dying.steps.find_where(step => step is :hold(_)) else panic("a commit holds its version")
  files = files.after(dying.steps[..hold - rng.below(3)])
  files.journal.truncate(rng.below(40))

  var history = History(files)
  work = workload.commit_of(files, puts(later, later + 1, "new")) catch Damaged(_) { return }
  history.commit(work else panic("it's a change"))
  var replay = history.replay(0, [])
  while replay.position < history.steps.size {
    replay.advance(1)
    is_committed = history.commits_at(replay.position) == 1
    for index in [lost, later] {
      var reader = Reader(0)
      value = with Source = edit replay {
        reader.get(key_of(index)) catch Damaged(_) { continue }
      }

      expect value == (if is_committed and index == later { "new" } else { "old" }).bytes
    }
  }
}

test "a link to a page that's been cut off is stale, wherever the writer that adds it again stops" {
  var history = History(full_store()), opened = Reader(0)
  _ = opened.get_in(history.files, 59)
  history.change(deletes(1, key_count))
  start = history.steps.size
  history.shrink()
  history.change(puts(0, key_count, "new"))

  var replay = history.replay(start, [])
  while replay.position < history.steps.size {
    replay.advance(1)
    var reader = copy opened
    value = with Source = edit replay { reader.get(key_of(59)) }
    expect value == if history.commits_at(replay.position) == 3 { "new".bytes } else { none }
  }
}

test "a page that's cut off, added and cut off again between any reads isn't taken for damage" {
  var history = History(full_store()), opened = Reader()
  _ = opened.get_in(history.files, 59)
  history.change(deletes(1, key_count))
  history.shrink()
  var stores: List<Files> = [history.files]
  for _ in 0..2 {
    history.change(puts(1, key_count, "new"))
    stores.push(history.files)
    history.change(deletes(1, key_count))
    history.shrink()
    stores.push(history.files)
  }

  slides = Frozen.of(stores)
  for moves in 0..1 << 12 {
    var reader = copy opened
    value = with Source = Slides { stores: slides, moves } { reader.get(key_of(59)) }
    expect value is none or value == "new".bytes
  }
}

test "a page that's blank is damage, and not a busy store, however often others commit" {
  var files = full_store(), reader = Reader(0)
  leaf = leftmost_nodes(files)[2].link.page
  files.apply(:write(:pages, page.offset(leaf), List.filled(page.size, u8(0))))
  expect reader.get_in(files, 0) fails Damaged { page: leaf, problem: :unsettled }

  var history = History(files), stores = List<Files>()
  for turn in 0..30 {
    history.change(puts(59, 60, "{turn}"))
    stores.push(history.files)
  }

  with Source = Slides { stores: Frozen.of(stores), moves: -1 } {
    expect reader.get(key_of(0)) fails Damaged { page: leaf, .. }
  }
}
