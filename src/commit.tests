// recovery.tests stops these two commits at each step.
import ./memory { Files, Memory }
import ./recovery
import ./storage { Source }

pub fn sample(version: page.Version) -> Page {
  Page { kind: :node, version, born: 1, next: none, payload: List.filled(100, u8(version)) }
}

// A header, and then a page with each of these versions.
pub fn settled_pages(version: page.Version, others: [page.Version]) -> List<u8> {
  var bytes =
    Header { page_count: others.size + 1, first_free: none }.to_page(version).settled_bytes(0)
  for index, other in others { bytes.extend(sample(other).settled_bytes(index + 1)) }
  bytes
}

pub fn first_files() -> Files {
  Files { pages: settled_pages(1, [1, 1]), journal: journal.idle_bytes(1) }
}

// Overwrites page 2 and adds page 3.
pub fn second_commit() -> Commit {
  Commit {
    version: 2,
    old_page_count: 3,
    header: Header { page_count: 4, first_free: none },
    pages: Map.of_pairs([(2, sample(2)), (3, sample(2))]),
  }
}

with Source, Sink = Memory { files: first_files() }

// Leaves the files as a writer would that died after this many of the steps that were recorded.
pub fn die_after(start: Files, count: Size) {
  Source.files = Files { ..start.after(Source.steps[..count]), held: none }
  Source.steps = []
}

pub fn steps_until_hold() -> Size {
  Source.steps.find_where(step => step is :hold(_)) else panic("a commit holds its version")
}

// Pages 2 and 3 are free, and the header counts this many.
pub fn with_free_end(version: page.Version, page_count: page.Number) -> Files {
  first_free: page.Number? = if page_count > 2 { 2 } else { none }
  var pages = Header { page_count, first_free }.to_page(version).settled_bytes(0)
  pages.extend(sample(1).settled_bytes(1))
  pages.extend(page.free(1, 3).settled_bytes(2) + page.free(1).settled_bytes(3))
  Files { pages: pages[..page.offset(page_count)], journal: journal.idle_bytes(1) }
}

pub fn remove_free_end() {
  Source.files = with_free_end(1, 4)
  shorter = Header { page_count: 2, first_free: none }
  Commit { version: 2, old_page_count: 4, header: shorter, pages: Map() }.perform()
}

pub fn steps_until_cut() -> Size {
  Source.steps.find_where(step => step is :truncate(:pages, _)) else panic("it removes pages")
}

test "a commit leaves every page settled, and the journal idle" {
  second_commit().perform()
  expect Source.files == Files { pages: settled_pages(2, [1, 2, 2]), journal: Source.files.journal }
  expect journal.is_idle() and recovery.recover() == :clean
}

test "pages that are cut off take no room in the journal" {
  remove_free_end()
  die_after(with_free_end(1, 4), steps_until_cut())
  expect journal.load()?.saved_pages() == [header.number]
}
