// The pages that a transaction will write, and the allocation of them. Nothing reaches the files
// until the draft's Commit is performed.
import ./commit { Commit }
import ./header { Header }
import ./journal
import ./page { Page }
import ./retention { Limit, Retention }
import ./storage { Damaged }

// `reused` has the pages that were taken off the free list. They look free until they're written.
pub type Draft {
  pub readonly work: Commit,
  pub readonly kept: Retention,
  reused: Set<page.Number> = Set(),
}
  claim not @work.pages.has(header.number)

// The numbers of pages and of slots have 32 bits, which is enough for 16 TiB.
pub data OutOfPages {}

// The store has to have been recovered.
pub fn Draft.begin() -> Draft {
  // Its version is after the last commit's, and after any that was rolled back since.
  claim if succeeds {
    last storage.read_settled(header.number) returned current and current.version < result.version()
  }

  claim if succeeds {
    last journal.last_version returned used and (used else 0) < result.version()
  }

  claim if succeeds {
    result.work.pages.is_empty() and result.work.old_page_count == result.work.header.page_count
  }

  current = storage.read_settled(header.number)
  fields = header.decode(current)

  // Pages past the count would be given out as new, and overwritten with no image in the journal.
  if fields.counts_too_few() { fail Damaged { page: header.number, problem: :malformed } }

  // No writer lives long enough to use up the versions.
  latest = max(current.version, journal.last_version() else current.version)
  version = page.Version.of(latest + 1)
    else fail Damaged { page: header.number, problem: :malformed }

  // A rollback uses up a version. After one, or if the header doesn't say, the run starts here.
  is_unbroken = header.shows_no_rollback(current, current.version, version)
  no_rollback_since = if is_unbroken { header.no_rollback_since(current) } else { some(version) }

  Draft {
    work: Commit {
      version,
      old_page_count: fields.page_count,
      header: fields,
      pages: Map(),
      no_rollback_since,
    },
    kept: header.retention_of(current),
  }
}

pub fn Draft.version(self) -> page.Version { @work.version }

pub fn Draft.write(
  edit self,
  number: page.Number,
  kind: page.Kind,
  born: page.Version,
  next: page.Number?,
  payload: [u8],
) {
  // The header's write is the commit, so it mustn't be written early with the other pages.
  if number == header.number { fail Damaged { page: number, problem: :misplaced } }
  @work.pages[number] = Page { kind, version: @version(), born, next, payload }
}

// The caller has to write or free the page.
pub fn Draft.allocate(edit self) -> page.Number {
  fields = @work.header
  number = fields.first_free else {
    page_count = page.Number.of(fields.page_count + 1) else fail OutOfPages {}
    @work.header = Header { ..fields, page_count }
    return fields.page_count
  }

  found = @work.pages.get(number) else storage.read_settled(number)
  if found.kind != :free or @reused.has(number) {
    fail Damaged { page: number, problem: :misplaced }
  }

  @reused.add(number)
  @work.header = Header { ..fields, first_free: found.next }
  number
}

// The page is overwritten, and not just listed. Otherwise a reader with a stale link to it would
// take its old contents for current.
pub fn Draft.free(edit self, number: page.Number) {
  @reused.swap_remove(number)
  @write(number, :free, @version(), @work.header.first_free, [])
  @work.header = Header { ..@work.header, first_free: number }
}

// The caller has to take the pages from this one on off the list of free pages.
pub fn Draft.cut_to(edit self, page_count: page.Number) {
  require page_count >= 2

  @work.header.page_count = page_count
}

// The caller has to link this page to the other free ones.
pub fn Draft.start_free_list_at(edit self, first: page.Number?) {
  require first != header.number

  @work.header.first_free = first
}

// Returns none if nothing changes.
pub fn Draft.finish(take self) -> Commit? {
  claim if succeeds and result is some(work) { work.is_ready() }

  if @work.pages.is_empty() { return none }

  limit = @kept.limit
  @finish_keeping(limit)
}

// The commit, after which the store keeps this many.
pub fn Draft.finish_keeping(take self, limit: Limit) -> Commit {
  claim if succeeds { result.is_ready() }
  claim if succeeds {
    identical(result.pages, (old self).work.pages)
      and result.old_page_count == (old self).work.old_page_count
      and result.header.page_count == (old self).work.header.page_count
      and result.header.first_free == (old self).work.header.first_free
  }

  var work = take @work
  work.header.retention = if limit == 1 {
    none
  } else {
    images = page.Number.of(work.replaced_pages().size + work.removed_count())
      else fail OutOfPages {}
    some(@kept.after_commit(limit, images) else fail OutOfPages {})
  }

  work
}
