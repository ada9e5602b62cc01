import random
import ./audit
import ./cursor { Cursor }
import ./damage
import ./header { Header }
import ./memory { Files, Memory }
import ./reader { Reader }
import ./sources { Watched }
import ./storage { Sink, Source }
import ./workload { Model, key_of }

with Source, Sink = Memory { files: Files { pages: stored.empty_store() } }

fn apply(changes: [Change]) {
  if workload.commit_of(Source.files, changes) is some(work) { work.perform() }
  Source.steps = []
}

fn collect(parent: Node, edit found: Model) {
  for index, entry in parent.entries {
    match entry.target {
      :value(value) => found[entry.key] = value
      :child(link) => {
        child = stored.load_settled(link).node
        expect parent.is_parent_of(index, child) and not child.is_hollow()
        collect(child, edit found)
      }
    }
  }
}

fn contents() -> Model {
  var found = Model()
  collect(stored.load_settled(root).node, edit found)
  found
}

test "the tree agrees with a plain map" (seed: u64) {
  var rng = random.new(seed), model = Model()
  for _ in 0..12 {
    changes = workload.random_changes(edit rng)
    apply(changes)
    model = workload.model_after(model, changes)
    expect contents() == model
  }
}

test "keys and values may be empty, or longer than a page" (steps: List<(u8, u8?)>) {
  sizes = [0, 1, 1500, 4000, 4100, 9000]
  var model = Model()
  for (key_choice, value_choice) in steps {
    key = List.filled(sizes[key_choice % 6], u8(0)) + List.filled(key_choice / 6 % 3, key_choice)
    change: Change = match value_choice {
      some(choice) => :put(key, List.filled(sizes[choice % 6], choice))
      none => :delete(key)
    }

    apply([change])
    model = workload.model_after(model, [change])
  }

  expect contents() == model
}

test "a tree that's emptied shrinks to its root, and filling it again takes no more room" {
  puts = List.filled_by(workload.key_count, index => Change.put(key_of(index), "v".bytes))
  apply(puts)
  expect stored.load_settled(root).node.level >= 2
  size = Source.files.pages.size

  apply(List.filled_by(workload.key_count, index => Change.delete(key_of(index))))
  expect stored.load_settled(root).node == Node.empty_root()

  apply(puts)
  expect Source.files.pages.size == size
}

test "deleting a key that isn't there writes nothing" {
  expect prepare([:delete("a".bytes)]) is none
}

// One change needs pages for several nodes, and the other for several parts of a value.
test "a free list that loops is damage, and no page is given out twice" {
  puts = List.filled_by(30, index => Change.put(key_of(index), []))
  apply(puts + List.filled_by(30, index => Change.delete(key_of(index))))
  var files = copy Source.files
  first = damage.header_of(files).first_free else panic("pages were freed")
  damage.set_page(edit files, first, page.Page { ..damage.page_of(files, first), next: first })
  Source.files = files

  long_value: List<Change> = [:put("k".bytes, List.filled(10_000, u8(1)))]
  expect apply(each(puts, long_value)) fails Damaged { page: first, problem: :misplaced }
  expect Source.files == files
}

test "a header that counts too few pages is damage, and no page in use is given out" {
  apply(List.filled_by(30, index => Change.put(key_of(index), [])))
  var files = copy Source.files
  fields = damage.header_of(files)
  page_count: page.Number = each(2, fields.page_count - 1)
  damage.set_header(edit files, Header { ..fields, page_count })
  Source.files = files

  expect apply([:put(key_of(each(0, 29)), List.filled(3000, u8(1)))]) fails Damaged {
    page: 0,
    problem: :malformed,
  }

  expect Source.files == files
}

// The torn page hides that the count is too low.
test "a page that the transaction has loaded is never given to a new node" {
  apply(List.filled_by(14, index => Change.put(key_of(index), [])))
  var files = copy Source.files
  last = damage.header_of(files).page_count - 1
  damage.set_header(edit files, Header { page_count: last - 1, first_free: none })
  files.pages[page.offset(last - 1)] ^= 1
  Source.files = files

  puts = List.filled_by(20, index => Change.put(key_of(20 + index), []))
  expect apply(puts) fails Damaged { page: last, problem: :misplaced }
}

// Every node on the way to key 0 is too big, so a put splits all 256. The other links lead nowhere.
fn save_tallest_tree() {
  var work = Draft.begin(), content = Node.empty_root()
  for index in 0..=4 {
    _ = content.put(Entry { key: long_key(index), target: :value([]) })
  }

  for level in 0..255 {
    _ = content.split_off(content.separator_at(content.entries.size - 1))
    link = Link { page: work.allocate(), born: work.version() }
    stored.save(edit work, link, content)
    content = Node.root_above(u8(level), link)
    for index in 4..=8 {
      _ = content.put(Entry { key: long_key(4 * level + index), target: :child(link) })
    }
  }

  stored.save(edit work, root, content)
  draft.perform(work)
}

fn long_key(index: Int) -> List<u8> { concat(["-".repeat(1500), u16(index).be_bytes()]) }

test "a tree that has no level left to grow into is damaged" {
  save_tallest_tree()
  expect prepare([:put(long_key(0), [])]) fails Damaged { page: 1, problem: :malformed }
}

// What a reader gets for each key. Those that it reports as damaged are left out.
fn readable(tree: workload.Tree) -> Map<List<u8>, List<u8>?> {
  var found = Map<List<u8>, List<u8>?>(), searcher = Reader(0)
  for index in 0..workload.key_count {
    key = key_of(index, tree)
    found[key] = searcher.get(key) catch Damaged(_) { continue }
  }

  found
}

test "in a damaged store, a write is refused, or else is kept and spoils no other key" (seed: u64) {
  tree = each(workload.Tree.all)
  var rng = random.new(seed)
  for _ in 0..6 { apply(workload.random_changes(edit rng, tree)) }
  sound = copy Source.files

  for _ in 0..20 {
    var files = copy sound
    for _ in 0..=rng.below(3) { damage.spoil(edit files, edit rng) }
    Source.files = files
    var expected = readable(tree)
    changes = workload.random_changes(edit rng, tree)
    apply(changes) catch Damaged(_) {
      expect Source.files == files
      continue
    }

    for change in changes {
      match change {
        :put(key, value) => expected[key] = value
        :delete(key) => expected[key] = none
      }
    }

    found = readable(tree)
    for key, value in expected {
      // Rewriting a node frees its spill pages, and nothing in them says that another has them too.
      if not found.has(key) and damage.has_shared_spill(files) { continue }
      expect found.get(key) == some(value)
    }
  }
}

// The most pages that a get, a put or a delete of one of these keys reads or writes.
fn highest_cost(keys: [List<u8>]) -> Int {
  var watched = Watched { files: Source.files }, highest = 0
  for key in keys {
    var searcher = Reader(0)
    _ = searcher.get(key)
    highest = max(highest, searcher.viewpoint.view.pages_read)

    put = Change.put(key, "x".bytes)
    for changes in [List.filled(1, put), [:delete(key)], [put, :delete(key)]] {
      watched.offsets_read.clear()
      work = with Source = edit watched { prepare(changes) }
      highest = max(highest, max(watched.offsets_read.size, work?.pages.size else 0))
    }
  }

  highest
}

fn apply_to_both(edit model: Model, changes: [Change]) {
  apply(changes)
  model = workload.model_after(model, changes)
  var found = Model(), searcher = Reader(0), cursor = Cursor([], none)
  searcher.scan(edit cursor, (key, value) => found[key] = value)
  expect found == model and audit.run(0).keys == model.size
}

// The keys are as close as keys can be, and a few are long.
test "whatever is put and deleted, no work on a short key goes through another's large value" (
  steps: List<(u8, u8)>,
) {
  var short_keys: List<List<u8>> = [[]]
  for stem in [List.filled(1, u8('v')), [255], List.filled(253, u8('v'))] {
    short_keys.extend([stem, stem + [0], stem + [0, 0], stem + [1], stem + [255]])
  }

  keys = short_keys + [List.filled(4100, u8('v')), List.filled(300, u8(255))]
  var model = Model()
  for (key_choice, choice) in steps.first_items(12) {
    key = keys[key_choice % keys.size]
    value = List.filled([1, 3000, 300_000, 300_000][choice / 4 % 4], choice)
    apply_to_both(edit model, [if choice % 4 == 3 { :delete(key) } else { :put(key, value) }])
    expect highest_cost(short_keys.filter(short => model.get(short)?.size != 300_000)) <= 60
  }
}

// These keys leave room for few in a branch, so large values come at the ends of branches too.
test "large values leave no pages in use once they're deleted, in any order" (seed: u64) {
  var rng = random.new(seed), model = Model()
  var keys = List.filled_by(40, index => concat(["-".repeat(250), "{index.zero_pad(2)}"]))
  rng.shuffle(edit keys)
  for part in keys.chunks(20) {
    apply_to_both(edit model, part.map(key => {
      Change.put(key, List.filled(if rng.below(4) == 0 { 1 } else { 66_000 }, u8(1)))
    }))
  }

  rng.shuffle(edit keys)
  for part in keys.chunks(20) {
    apply_to_both(edit model, part.map(key => Change.delete(key)))
  }

  expect stored.load_settled(root).node == Node.empty_root()
}

test "large values that come and go among other keys leave no pages behind" {
  apply(List.filled_by(1000, index => Change.put("{index.zero_pad(3)}".bytes, "v".bytes)))
  before = audit.run(0)
  (stem, is_rising) = (each("", "500", "x"), each(true, false))
  for turn in 0..30 {
    key = "{stem}.{(if is_rising { turn } else { 30 - turn }).zero_pad(2)}"
    apply([:put(key.bytes, List.filled(100_000, u8(1)))])
    apply([:delete(key.bytes)])
  }

  after = audit.run(0)
  expect after.pages - after.free_pages <= before.pages - before.free_pages + 1
}

// An earlier build left a large value in a leaf that answered for other keys too.
test "a large value in an older store is read, and costs others nothing once it's put again" {
  var work = Draft.begin(), leaf = Node.empty_root()
  (key, value) = (copy "video".bytes, List.filled(500_000, u8(1)))
  _ = leaf.put(Entry { key, target: :value(value) })
  stored.save(edit work, root, leaf)
  draft.perform(work)
  expect contents() == Model.of_pairs([(key, value)])

  apply([:put(key, value)])
  expect highest_cost(["a".bytes, "zone:1".bytes]) < 30
}

fn pages_in_use() -> Int {
  found = audit.run(0)
  found.pages - found.free_pages
}

fn log_key(number: Int) -> List<u8> { copy "log:{number.zero_pad(6)}".bytes }

test "keys that are loaded before a deleted long key fill their pages" {
  long = "query:{"x".repeat(4100)}"
  for key in ["a", "{long}1", "{long}2"] { apply([:put(key.bytes, "v".bytes)]) }
  apply([:delete("{long}1".bytes)])
  apply(List.filled_by(10_000, index => Change.put(log_key(index), "v".bytes)))
  expect pages_in_use() <= 200
}

type Order = rising | falling | inward | outward | shuffled

fn Order.numbers(self, count: Size, edit rng: random.Rng) -> List<Int> {
  var numbers = List.filled_by(count, index => index)
  if self is :inward | :outward { numbers.sort_by(number => min(number, count - 1 - number)) }
  if self is :falling | :outward { numbers.reverse() }
  if self == :shuffled { rng.shuffle(edit numbers) }
  numbers
}

// The long keys have a common start, and fall before, among or after the short ones.
test "short keys fill their pages, in any order, beside any long keys that are or were there" {
  (start, size) = (each("b", "log:002500", "query:"), each(250, 1000, 1900, 3000, 4100, 100_000))
  stem = concat([start, "!".repeat(size)])

  // Each long key is kept, or is deleted.
  fates = each("k", "kk", "dk", "kd", "dkd", "kkkkk", "dkdkd")
  apply([:put("a".bytes, []), :put("z".bytes, [])])
  for index, _ in fates.bytes { apply([:put(stem + [u8(index)], [])]) }
  for index, fate in fates.bytes {
    if fate == 'd' { apply([:delete(stem + [u8(index)])]) }
  }

  // These come to 150 pages, or 300 that are half full. A branch that's full of long keys has to
  // be split at one, which copies that a few times.
  copies = if fates.size > 3 { 6 } else { 0 }
  before = pages_in_use()
  var rng = random.new(1)
  numbers = each(Order.all).numbers(5000, edit rng)
  apply(numbers.map(number => Change.put(log_key(number), List.filled(104, u8(0)))))
  expect pages_in_use() - before <= 340 + copies * size / page.capacity
}
