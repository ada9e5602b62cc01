// Verifies the whole of one commit, as a reader: the tree fits together, and every page is either
// in it once or free.
import ./header
import ./node { Link, Node }
import ./page { Page }
import ./snapshot { Choice }
import ./storage { Busy, Damaged, Source }
import ./stored { root }
import ./tally
import ./view { View }
import ./viewpoint { Viewpoint }

pub data Summary { version: page.Version, keys: Int, height: Int, pages: Int, free_pages: Int }

type Audit {
  viewpoint: Viewpoint,
  version: page.Version,
  page_count: page.Number,
  seen: Set<page.Number>,
}

// The commit that's being verified is no longer all there.
data Overtaken {}

// Unless a commit is chosen, it starts again each time that a writer changes a page before it has
// been read.
pub fn run(retries: Size, at: Choice? = none) -> Summary uses Source {
  claim before View.consult_journal(view, _, _) { at is not none or view.trusted is none }

  for _ in 0..=retries {
    return attempt(at) catch Overtaken(_) { continue }
  }

  fail Busy {}
}

fn attempt(at: Choice?) -> Summary {
  var pages = Viewpoint()
  if at is some(choice) { pages.stay_at(choice) }
  first = pages.read(header.number) else fail Overtaken {}
  fields = header.decode(first)
  var audit = Audit {
    viewpoint: pages,
    version: first.version,
    page_count: fields.page_count,
    seen: Set(),
  }

  top = audit.load(root)
  if not top.low.is_empty() or top.high is not none {
    fail Damaged { page: root.page, problem: :malformed }
  }

  keys = audit.count_keys(top)
  free_pages = audit.count_free(fields.first_free)
  for number in root.page..fields.page_count {
    if not audit.seen.has(number) { fail Damaged { page: number, problem: :lost } }
  }

  // A shrink may have yet to cut the page off, but then its header isn't sealed. A later commit may
  // have added the page, but then the header has changed too.
  if header.is_settled()
      and fields.counts_too_few()
      and audit.viewpoint.latest_version() == first.version {
    fail Damaged { page: header.number, problem: :malformed }
  }

  Summary {
    version: first.version,
    keys,
    height: Int(top.level) + 1,
    pages: fields.page_count,
    free_pages,
  }
}

// A page that's no newer than the commit is still as that commit left it.
fn Audit.read(edit self, number: page.Number) -> Page {
  found = @viewpoint.read(number) else fail Overtaken {}
  if found.version > @version {
    // The header's version is never below a committed page's.
    latest = @viewpoint.latest_version() else fail Overtaken {}
    if latest < found.version { fail Damaged { page: number, problem: :malformed } }
    fail Overtaken {}
  }

  if number >= @page_count or @seen.has(number) {
    fail Damaged { page: number, problem: :misplaced }
  }

  @seen.add(number)
  found
}

fn Audit.load(edit self, link: Link) -> Node {
  claim if succeeds { old @seen.size < @seen.size }

  content = match take stored.load(link, number => some(@read(number))) {
    :found(found) => found.node
    :recycled | :raced => fail Damaged { page: link.page, problem: :misplaced }
  }

  if not content.is_leaf() and content.is_hollow() {
    fail Damaged { page: link.page, problem: :malformed }
  }

  content
}

// Walks the tree in key order. `pending` has each node that's left, with its next child's index.
fn Audit.count_keys(edit self, take top: Node) -> Int {
  var keys = 0, pending: List<(Node, Size)> = [(top, 0)]
  while pending.pop() is some((parent, index)) {
    invariant every (each, at) in pending { each.is_leaf() or at < each.entries.size }

    // No page is seen twice, and there are only so many page numbers.
    invariant @seen.size <= 1 << 32
    decreases ((1 << 32) - @seen.size, pending.size)

    if parent.is_leaf() {
      tally.add(edit keys, parent.entries.size)
      continue
    }

    link = parent.child(index)
    child = @load(link)
    if not parent.is_parent_of(index, child) {
      fail Damaged { page: link.page, problem: :misplaced }
    }

    if index + 1 < parent.entries.size { pending.push((parent, index + 1)) }
    pending.push((child, 0))
  }

  keys
}

fn Audit.count_free(edit self, first: page.Number?) -> Int {
  var count = 0, next = first
  while next is some(number) {
    decreases (1 << 32) - @seen.size

    found = @read(number)
    if found.kind != :free { fail Damaged { page: number, problem: :misplaced } }
    tally.add_one(edit count)
    next = found.next
  }

  count
}
