// Page 0. Every transaction rewrites it last, and that write is the commit.
import bytes { Bytes }
import ./page { Page }
import ./retention { Retention }
import ./storage { Damaged }

pub const number: page.Number = 0

// `retention` is none if only the latest commit is kept.
pub data Header { page_count: page.Number, first_free: page.Number?, retention: Retention? = none }
  where page_count >= 2, first_free != number

Header is Bytes { is_saved = true }

// A header with no retention is written without the field, which earlier builds would refuse.
data BareHeader { page_count: page.Number, first_free: page.Number? }

BareHeader is Bytes

// The header's page is never recycled, so its `born` field holds `no_rollback_since` instead. This
// value there stands for none, and is all that earlier builds write.
const not_known: page.Version = 1

pub fn Header.to_page(
  self,
  version: page.Version,
  no_rollback_since: page.Version? = none,
) -> Page {
  payload = if @retention is none {
    bytes.encode(BareHeader { page_count: @page_count, first_free: @first_free })
  } else {
    bytes.encode(self)
  }

  if payload.size > page.capacity { overflow_page() }
  Page { kind: :header, version, born: no_rollback_since else not_known, next: none, payload }
}

// The prover doesn't know how long an encoding is, so the writer's claims let off this one panic.
pub fn overflow_page() -> never { panic("a header is only a few numbers and runs") }

pub fn decode(found: Page) -> Header {
  if found.kind == :header and bytes.try_decode<Header>(found.payload) is some(header) {
    return header
  }

  fail Damaged { page: number, problem: :malformed }
}

pub fn retention_of(found: Page) -> Retention {
  decode(found).retention else Retention.only(found.version)
}

// The version from which every transaction has committed, up to this header's, if that's known.
pub fn no_rollback_since(found: Page) -> page.Version? {
  if found.born == not_known { none } else { found.born }
}

// Whether this header shows that none of the transactions from `first` up to `end` was rolled back.
pub fn shows_no_rollback(found: Page, first: page.Version, end: page.Version) -> Bool {
  no_rollback_since(found) is some(since) and since <= first and end - 1 <= found.version
}

// Whether the first page past the count is in use.
pub fn Header.counts_too_few(self) -> Bool {
  page.inspect(@page_count, storage.read_page(@page_count)) is :settled(_)
}

pub fn is_settled() -> Bool {
  page.inspect(number, storage.read_page(number)) is :settled(_)
}

// The header page as it's written now, settled or not. Returns none if it's torn.
pub fn latest() -> Page? {
  match page.inspect(number, storage.read_page(number)) {
    :settled(found) | :unsettled(found) => found
    :torn => none
  }
}
