// Damages a store in ways that leave every checksum right, so that only its structure is wrong.
import bytes
import random
import ./header { Header }
import ./memory { Files, Memory }
import ./node { Entry, Link, Node }
import ./page { Page }
import ./storage { Damaged, Source }
import ./stored

pub fn page_of(files: Files, number: page.Number) -> Page {
  :settled(found) = page.inspect(number, files.read(:pages, page.offset(number), page.size))
    else panic("the store is at rest")

  found
}

pub fn set_page(edit files: Files, number: page.Number, content: Page) {
  files.apply(:write(:pages, page.offset(number), content.settled_bytes(number)))
}

pub fn header_of(files: Files) -> Header { header.decode(page_of(files, header.number)) }

pub fn set_header(edit files: Files, fields: Header) {
  set_page(edit files, header.number, fields.to_page(page_of(files, header.number).version))
}

// Whether two pages continue into the same spill page.
pub fn has_shared_spill(files: Files) -> Bool {
  pages = List.filled_by(files.pages.size / page.size, number => page_of(files, number))
  targets = pages.filter(found => found.kind != :free).filter_map(found => found.next)
  spills = targets.filter(number => pages[number].kind == :spill)
  Set.of(spills).size < spills.size
}

// Any page but the header.
fn any_page(files: Files, edit rng: random.Rng) -> page.Number {
  1 + rng.below(files.pages.size / page.size - 1)
}

fn spoil_node(edit content: Node, link: Link, edit rng: random.Rng) {
  size = content.entries.size
  if size < 2 { return }

  index = 1 + rng.below(size - 1)
  match rng.below(4) {
    0 => _ = content.split_off(content.separator_at(index))
    1 => content = content.split_off(content.separator_at(index))
    2 => content.remove_at(index)
    else => if not content.is_leaf() {
      _ = content.put(Entry { key: content.entries[rng.below(size)].key, target: :child(link) })
    }
  }
}

// Moves the root's first page to the end of the store, under a new root that has no other child.
pub fn add_needless_root(edit files: Files) {
  (fields, found) = (header_of(files), page_of(files, stored.root.page))
  level = with Source = Memory { files } {
    stored.load_settled(stored.root).node.level catch Damaged(_) { return }
  }

  payload = bytes.encode(Node.root_above(level, Link { page: fields.page_count, born: found.born }))
  set_page(edit files, fields.page_count, found)
  set_page(edit files, stored.root.page, Page { ..found, next: none, payload })
  set_header(edit files, Header { ..fields, page_count: fields.page_count + 1 })
}

// Adds a copy of the root past the header's count.
pub fn add_stray_page(edit files: Files) {
  set_page(edit files, header_of(files).page_count, page_of(files, stored.root.page))
}

pub fn spoil(edit files: Files, edit rng: random.Rng) {
  (number, other) = (any_page(files, edit rng), any_page(files, edit rng))
  (found, other_page) = (page_of(files, number), page_of(files, other))
  fields = header_of(files)
  match rng.below(12) {
    0 => set_header(edit files, Header { ..fields, first_free: other })
    1 => set_header(edit files, Header { ..fields, page_count: other + 1 })
    2 => set_page(edit files, number, other_page)
    3 => set_page(edit files, number, Page { ..found, kind: page.Kind.all[rng.below(4)] })
    4 => set_page(edit files, number, Page { ..found, next: none })
    5 => set_page(edit files, number, Page { ..found, next: other })
    6 => if fields.first_free is some(first) {
      set_page(edit files, number, Page { ..found, next: first })
    }
    7 => add_needless_root(edit files)
    8 => add_stray_page(edit files)
    else => {
      var content = bytes.try_decode<Node>(found.payload) else return
      spoil_node(edit content, Link { page: other, born: other_page.born }, edit rng)
      payload = bytes.encode(content)
      if payload.size <= page.capacity { set_page(edit files, number, Page { ..found, payload }) }
    }
  }
}
