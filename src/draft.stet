// The pages that a transaction will write, and the allocation of them. Nothing reaches the files
// until the draft's Commit is performed.
import ./commit { Commit }
import ./header { Header }
import ./journal
import ./page { Page }
import ./retention { Limit, Retention }
import ./storage { Damaged }

// `reused` has the pages that were taken off the free list. They look free until they're written.
pub type Draft { work: Commit, kept: Retention, reused: Set<page.Number> = Set() }
  claim not @work.pages.has(header.number)

// The numbers of pages and of slots have 32 bits, which is enough for 16 TiB.
pub data OutOfPages {}

// The store has to have been recovered.
pub fn Draft.begin() -> Draft {
  // Its version is after the last commit's, and after any that was rolled back since.
  claim if succeeds {
    last storage.read_settled(header.number) returned current and current.version < result.version()
  }

  claim if succeeds {
    last journal.last_version returned used and (used else 0) < result.version()
  }

  claim if succeeds {
    result.work.pages.is_empty() and result.work.old_page_count == result.work.header.page_count
  }

  current = storage.read_settled(header.number)
  fields = header.decode(current)

  // Pages past the count would be given out as new, and overwritten with no image in the journal.
  if fields.counts_too_few() { fail Damaged { page: header.number, problem: :malformed } }

  // No writer lives long enough to use up the versions.
  latest = max(current.version, journal.last_version() else current.version)
  version = page.Version.of(latest + 1)
    else fail Damaged { page: header.number, problem: :malformed }
  born = if header.shows_no_rollback(current, current.version, version) {
    current.born
  } else {
    version
  }

  Draft {
    work: Commit { version, old_page_count: fields.page_count, header: fields, pages: Map(), born },
    kept: header.retention_of(current),
  }
}

pub fn Draft.version(self) -> page.Version { @work.version }

pub fn Draft.write(
  edit self,
  number: page.Number,
  kind: page.Kind,
  born: page.Version,
  next: page.Number?,
  payload: [u8],
) {
  // The header's write is the commit, so it mustn't be written early with the other pages.
  if number == header.number { fail Damaged { page: number, problem: :misplaced } }
  @work.pages[number] = Page { kind, version: @version(), born, next, payload }
}

// The caller has to write or free the page.
pub fn Draft.allocate(edit self) -> page.Number {
  fields = @work.header
  number = fields.first_free else {
    page_count = page.Number.of(fields.page_count + 1) else fail OutOfPages {}
    @work.header = Header { ..fields, page_count }
    return fields.page_count
  }

  found = @work.pages.get(number) else storage.read_settled(number)
  if found.kind != :free or @reused.has(number) {
    fail Damaged { page: number, problem: :misplaced }
  }

  @reused.add(number)
  @work.header = Header { ..fields, first_free: found.next }
  number
}

// The page is overwritten, and not just listed. Otherwise a reader with a stale link to it would
// take its old contents for current.
pub fn Draft.free(edit self, number: page.Number) {
  @reused.swap_remove(number)
  @write(number, :free, @version(), @work.header.first_free, [])
  @work.header = Header { ..@work.header, first_free: number }
}

// Returns none if nothing changes.
pub fn Draft.finish(take self) -> Commit? {
  claim if succeeds and result is some(work) { work.is_ready() }

  if @work.pages.is_empty() { return none }

  limit = @kept.limit
  @finish_keeping(limit)
}

// The commit, after which the store keeps this many.
pub fn Draft.finish_keeping(take self, limit: Limit) -> Commit {
  claim if succeeds { result.is_ready() }
  claim if succeeds {
    identical(result.pages, (old self).work.pages)
      and result.old_page_count == (old self).work.old_page_count
      and result.header.page_count == (old self).work.header.page_count
      and result.header.first_free == (old self).work.header.first_free
  }

  var work = take @work
  work.header.retention = if limit == 1 {
    none
  } else {
    images = page.Number.of(work.replaced_pages().size + work.removed_count())
      else fail OutOfPages {}
    some(@kept.after_commit(limit, images) else fail OutOfPages {})
  }

  work
}

// Each free page and the one after it, in the order of the list.
type Links = Map<page.Number, page.Number?>

// The commit that removes every free page after the last one in use, or none if there's no such
// page. The store has to have been recovered.
pub fn prepare_shrink() -> Commit? {
  claim if succeeds and result is some(work) { work.is_ready() and work.removed_count() > 0 }

  // It removes and writes only free pages, so it can't touch a key or a value.
  claim if succeeds and result is some(work) {
    (every number in work.header.page_count..work.old_page_count { was_free(number) })
      and every number, written in work.pages { was_free(number) and written.kind == :free }
  }

  // The page that's last afterward is in use.
  claim if succeeds {
    last Draft.begin returned begun
      and was_in_use((result?.header.page_count else begun.work.old_page_count) - 1)
  }

  // The list afterward has just the free pages that weren't removed.
  claim if succeeds and result is some(work) {
    last read_free_list returned links
      and is_listed(links.keys().filter(number => number < work.header.page_count), links, work)
  }

  claim before read_free_list(listed) {
    last Draft.begin returned begun and listed.first_free == begun.work.header.first_free
  }

  var shrink = Draft.begin()
  fields = shrink.work.header
  page_count = end_of_use(fields.page_count)
  if page_count == fields.page_count { return none }

  links = read_free_list(fields)
  for number in page_count..fields.page_count {
    if not links.has(number) { fail Damaged { page: number, problem: :lost } }
  }

  shrink.work.header = Header { ..fields, page_count }
  shrink.relist(links.keys().filter(number => number < page_count), links)
  limit = shrink.kept.limit
  shrink.finish_keeping(limit)
}

// Makes these the list of free pages. It writes only those whose link has to change.
fn Draft.relist(edit self, numbers: [page.Number], links: Links) {
  proved require @work.pages.is_empty(), not links.has(header.number)
  proved require every number in numbers { links.has(number) }
  proved require every j in 0..numbers.size {
    every i in 0..j { numbers[i] != numbers[j] }
  }

  claim @work.old_page_count == old @work.old_page_count
  claim @work.header.page_count == old @work.header.page_count
  claim if succeeds { is_listed(numbers, links, @work) }
  claim every changed, written in @work.pages { links.has(changed) and written.kind == :free }

  for at, number in numbers {
    invariant every earlier in 0..at {
      next_free(numbers[earlier], links, @work) == numbers.get(earlier + 1)
    }

    invariant every later in at..numbers.size { not @work.pages.has(numbers[later]) }

    next = numbers.get(at + 1)
    if links[number] != next { @write(number, :free, @version(), next, []) }
  }

  @work.header = Header { ..@work.header, first_free: numbers.first() }
}

spec fn was_free(number: Int) -> Bool {
  any storage.read_settled(asked) returned found { asked == number and found.kind == :free }
}

spec fn was_in_use(number: Int) -> Bool {
  any storage.read_settled(asked) returned found { asked == number and found.kind != :free }
}

spec fn next_free(number: page.Number, links: Links, work: Commit) -> page.Number? {
  if work.pages.get(number) is some(written) { written.next } else { links.get(number) else none }
}

spec fn is_listed(numbers: [page.Number], links: Links, work: Commit) -> Bool {
  work.header.first_free == numbers.first()
    and every at in 0..numbers.size { next_free(numbers[at], links, work) == numbers.get(at + 1) }
}

// How many pages there are up to the last one in use.
fn end_of_use(page_count: page.Number) -> page.Number {
  require page_count >= 2
  claim if succeeds {
    2 <= result <= page_count
      and was_in_use(result - 1)
      and every number in result..page_count { was_free(number) }
  }

  for last in reverse 1..page_count {
    if storage.read_settled(last).kind != :free { return last + 1 }
  }

  // Even the root looks free.
  fail Damaged { page: 1, problem: :malformed }
}

fn read_free_list(fields: Header) -> Links {
  // It has the whole list, as the pages give it.
  claim if succeeds {
    (if fields.first_free is some(first) { result.has(first) } else { true })
      and every number, next in result {
        was_linked(number, next) and if next is some(other) { result.has(other) } else { true }
      }
  }

  claim if succeeds { not result.has(header.number) }

  var links = Links(), following = fields.first_free
  while following is some(number) {
    invariant following == fields.first_free
      or fields.first_free is some(first) and links.has(first)
    invariant every listed, next in links {
      was_linked(listed, next) and (next == following or next is some(other) and links.has(other))
    }

    // No page is followed twice, and there are only so many page numbers.
    decreases (1 << 32) - links.size

    found = storage.read_settled(number)
    if found.kind != :free or number >= fields.page_count or links.has(number) {
      fail Damaged { page: number, problem: :misplaced }
    }

    links[number] = found.next
    following = found.next
  }

  links
}

spec fn was_linked(number: page.Number, next: page.Number?) -> Bool {
  any storage.read_settled(asked) returned found {
    asked == number and found.kind == :free and found.next == next
  }
}
