import ./damage
import ./memory { Files, Memory }
import ./recovery
import ./storage { Sink, Source }
import ./stored

with Source, Sink = Memory { files: Files { pages: stored.empty_store() } }

pub fn perform(take work: Draft) { (work.finish() else panic("it has changes")).perform() }

test "freed pages are used again before the file grows" {
  var first = Draft.begin()
  expect [first.allocate(), first.allocate(), first.allocate()] == [2, 3, 4]
  for number in 2..=4 { first.free(number) }
  perform(first)

  var second = Draft.begin()
  expect second.allocate() == 4
  second.free(4)
  expect List.filled_by(4, _ => second.allocate()) == [4, 3, 2, 5]
}

test "a version isn't used again after a rollback" {
  journal.save(Draft.begin().version(), 2, [0])
  expect recovery.recover() == :rolled_back
  expect Draft.begin().version() == 3
}

test "a version isn't used again if the journal is older than the pages, or is empty" {
  Sink.write(:pages, 0, Header { page_count: 2, first_free: none }.to_page(7).settled_bytes(0))
  Source.files.journal = if each(true, false) { journal.idle_bytes(1) } else { [] }
  expect Draft.begin().version() == 8
}

test "a free list that leads to a page in use is damage" {
  Sink.write(:pages, 0, Header { page_count: 2, first_free: 1 }.to_page(1).settled_bytes(0))
  var work = Draft.begin()
  expect work.allocate() fails Damaged { page: 1, problem: :misplaced }
}

test "the header's page is never freed" {
  var work = Draft.begin()
  expect work.free(header.number) fails Damaged { page: 0, problem: :misplaced }
}

test "a store that claims to have used up every version is damaged" {
  last: page.Version = (1 << 62) - 1
  var files = copy Source.files
  if each(true, false) {
    files.journal = journal.idle_bytes(last)
  } else {
    damage.set_page(edit files, header.number, damage.header_of(files).to_page(last))
  }

  Source.files = files
  expect Draft.begin() fails Damaged { page: 0, problem: :malformed }
}

test "a store that has every page number in use can't grow" {
  var files = copy Source.files
  damage.set_header(edit files, Header { page_count: (1 << 32) - 2, first_free: none })
  Source.files = files
  var work = Draft.begin()
  expect work.allocate() == (1 << 32) - 2
  expect work.allocate() fails OutOfPages {}
}
