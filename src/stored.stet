// How a node lies in pages. Most take one. A node with a long key or value spills into a chain of
// further pages, which are always rewritten with it, and so have its version.
import bytes
import ./draft { Draft }
import ./header { Header }
import ./node { Link, Node }
import ./page { Page }
import ./storage { Damaged }

// The root never moves, so a reader can always start again from it.
pub const root = Link { page: 1, born: 1 }

pub data Stored { link: Link, version: page.Version, node: Node, spills: List<page.Number> }

// `recycled` means that the link is stale, and `raced` that it's worth following again.
pub type Loaded = found(Stored) | recycled | raced

// The file of pages for a store with no keys.
pub fn empty_store() -> List<u8> {
  payload = bytes.encode(Node.empty_root())
  leaf = Page { kind: :node, version: 1, born: root.born, next: none, payload }
  first = Header { page_count: 2, first_free: none }.to_page(1)
  first.settled_bytes(header.number) + leaf.settled_bytes(root.page)
}

// `read` gives a page's committed image, or none if it lost a race.
pub fn load<E>(link: Link, read: fn(page.Number) -> Page? fails E) -> Loaded {
  // A node comes from the page that the link meant, and all of its pages are from one commit.
  claim if succeeds and result is :found(found) {
    found.link == link
      and (any fetch(number, _) returned some(first) {
        number == link.page and first.kind == :node and first.born == link.born
      })
      and every fetch returned image { image is some(part) and part.version == found.version }
  }

  claim if succeeds and result is :recycled {
    any fetch(number, _) returned some(first) {
      number == link.page and (first.kind != :node or first.born != link.born)
    }
  }

  // It's only a race if a read lost one, or the node's first page changed.
  claim if succeeds and result is :raced {
    fetch returned none or any fetch(number, _) returned some(first) {
      any fetch(again, _) returned some(second) {
        number == link.page and again == number and second.version != first.version
      }
    }
  }

  Page { kind, version, born, next, payload } = fetch(link.page, read) else return :raced
  if kind != :node or born != link.born { return :recycled }

  var encoded = payload, spills = Set<page.Number>(), following = next
  while following is some(number) {
    // No page is followed twice, and there are only so many page numbers.
    decreases (1 << 32) - spills.size

    spill = fetch(number, read) else return :raced
    if spill.kind != :spill or spill.version != version or spills.has(number) {
      if fetch(link.page, read)?.version != version { return :raced }
      fail Damaged { page: number, problem: :misplaced }
    }

    spills.add(number)
    encoded.extend(spill.payload)
    following = spill.next
  }

  content = bytes.try_decode<Node>(encoded)
    else fail Damaged { page: link.page, problem: :malformed }
  :found(Stored { link, version, node: content, spills: spills.keys() })
}

// Claims can't name a closure's calls, so they all go through this.
fn fetch<E>(number: page.Number, read: fn(page.Number) -> Page? fails E) -> Page? { read(number) }

// For the writer, whom nobody races.
pub fn load_settled(link: Link) -> Stored {
  match take load(link, number => some(storage.read_settled(number))) {
    :found(found) => found
    :recycled | :raced => fail Damaged { page: link.page, problem: :misplaced }
  }
}

// For the writer. It reads no more than that many.
pub fn has_more_pages(link: Link, count: Size) -> Bool {
  var number = link.page
  for _ in 0..count { number = storage.read_settled(number).next else return false }
  true
}

// Any spill pages that the node had before have to be freed separately.
pub fn save(edit work: Draft, link: Link, content: Node) {
  encoded = bytes.encode(content)
  var number = link.page, kind = page.Kind.node, born = link.born
  for at in 0..encoded.size by page.capacity {
    end = min(at + page.capacity, encoded.size)
    next = if end < encoded.size { some(work.allocate()) } else { none }
    work.write(number, kind, born, next, encoded[at..end])
    if next is some(spill) { (number, kind, born) = (spill, :spill, work.version()) }
  }
}
