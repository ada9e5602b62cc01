// What a writer does about a transaction that an earlier one left unfinished. commit.stet has the
// stages at which that one may have stopped.
import ./commit
import ./header
import ./journal { Journal }
import ./page { Page }
import ./storage { Damaged, Sink }

pub type Recovery = clean | rolled_back | finished

// Finishes or undoes what an earlier writer left. It doesn't change what readers see.
//
// It writes pages again even if they look done, since bytes whose sync failed still read back. But
// a power cut may garble any write, so it writes only what it could then repair. The pages show how
// far the writer got, and before it changes them it marks the journal, to tell the next recovery.
pub fn recover() -> Recovery {
  // It undoes a transaction only if the header's write wasn't complete, and keeps it only if it
  // was.
  claim before roll_back(left) {
    last header.latest returned latest
      and (latest is none or latest is some(found) and found.version < left.version())
  }

  claim before finish(left, header_page) {
    last header.latest returned some(header_page) and header_page.version == left.version()
  }

  // If it refuses, it has changed nothing.
  claim if fails Damaged(_) { Sink.write never called and Sink.truncate never called }

  // Unless the journal loads, it cuts no file before it has found every page settled.
  claim before Sink.truncate(_, _) { journal.load returned some(_) or has_read_every_page() }

  left = journal.load() else {
    // If the header isn't settled, the journal was spoiled, or these aren't a store's files at all.
    current = storage.read_settled(header.number)
    if journal.is_idle() { return :clean }

    has_committed = journal.began_before(current.version)
    discard_journal()
    return if has_committed { :finished } else { :rolled_back }
  }

  if header.latest() is some(latest) and latest.version >= left.version() {
    if latest.version == left.version() { finish(left, latest) } else { discard_journal() }
    return :finished
  }

  roll_back(left)
  :rolled_back
}

spec fn has_read_every_page() -> Bool {
  any storage.read_settled(first) returned header_page {
    any header.decode(decoded) returned fields {
      first == header.number
        and decoded == header_page
        and every number in 0..fields.page_count { storage.read_settled(number) returned _ }
    }
  }
}

// For a journal that can't be used. No page is touched until a journal is complete, but one that
// was spoiled later looks the same, and may have a page's only committed image.
fn discard_journal() {
  claim before Sink.truncate(_, _) { has_read_every_page() }
  claim before journal.retire() { Sink.sync(:pages) returned _ }

  fields = header.decode(storage.read_settled(header.number))
  for number in 0..fields.page_count {
    invariant every earlier in 0..number { storage.read_settled(earlier) returned _ }

    _ = storage.read_settled(number)
  }

  if fields.counts_too_few() { fail Damaged { page: header.number, problem: :malformed } }

  // The writer may have got as far as adding pages, or died before it synced its seals.
  commit.cut_to(fields.page_count)
  journal.retire()
}

fn finish(left: Journal, header_page: Page) {
  // A torn header undoes the transaction, so one that's known to be durable is left alone.
  claim before commit.publish(_) {
    Journal.is_marked returned false and has_sealed_page returned false
  }

  claim before Journal.mark(_) {
    commit.publish returned _
      or Journal.is_marked returned true
      or has_sealed_page returned true
      or is_cut returned true
  }

  claim before commit.settle(_, _, _) { Journal.mark returned _ }
  claim before commit.cut_to(_) { Journal.mark returned _ }

  saved = left.saved_pages()
  page_count = header.decode(header_page).page_count
  added = (left.page_count(), page_count)
  is_shrinking = page_count < left.page_count()
  for number in page_count..left.page_count() {
    if page.inspect(number, storage.read_page(number)) is :settled(found) and found.kind != :free {
      fail Damaged { page: header.number, problem: :malformed }
    }
  }

  is_durable = left.is_marked()
    or has_sealed_page(left.version(), saved, added)
    or (is_shrinking and is_cut(left))
  if not is_durable { commit.publish(header_page) }

  left.mark()
  if is_shrinking { commit.cut_to(page_count) }
  commit.settle(left.version(), saved, added)
}

fn has_sealed_page(
  version: page.Version,
  saved: [page.Number],
  added: (page.Number, page.Number),
) -> Bool {
  for number in saved {
    if settled_version(number) == version { return true }
  }

  for number in added.0..added.1 {
    if settled_version(number) == version { return true }
  }

  false
}

fn settled_version(number: page.Number) -> page.Version? {
  :settled(found) = page.inspect(number, storage.read_page(number)) else return none
  found.version
}

fn roll_back(left: Journal) {
  // A page is overwritten only from its image, and only once the journal has been synced.
  claim before Sink.write(file, at, bytes) {
    if file == :pages {
      Journal.mark returned _
        and any Journal.image(_, number) returned some(image) {
          at == page.offset(number) and bytes == image.settled_bytes(number)
        }
    }
  }

  claim before journal.retire() {
    after Sink.write(_, _, _) returned _ { Sink.sync(:pages) returned _ }
  }

  is_needed = has_touched_page(left) or left.is_marked()

  // This may free the room for the mark.
  Sink.truncate(:pages, page.offset(left.page_count()))

  // If no page was ever touched, the journal's own sync may have failed.
  if is_needed {
    left.mark()
    for number in left.saved_pages() {
      // A power cut can lose an image that no page depends on.
      if left.image(number) is some(committed) {
        Sink.write(:pages, page.offset(number), committed.settled_bytes(number))
      }
    }
  }

  Sink.sync(:pages)
  journal.retire()
}

// Until a transaction commits, each page that it saved is either as it was, or isn't settled.
// This fails unless a rollback would leave them all as they were.
fn has_touched_page(left: Journal) -> Bool {
  var is_touched = false
  for number in left.saved_pages() {
    version = settled_version(number)
    if version is none {
      // The old header would count pages that are gone for good.
      if left.image(number) is none or (number == header.number and is_cut(left)) {
        fail Damaged { page: number, problem: :unsettled }
      }

      is_touched = true
    } else if version != left.saved_version(number) {
      fail Damaged { page: number, problem: :mismatched }
    }
  }

  is_touched
}

// Whether the file has lost the last page that it had before the transaction.
fn is_cut(left: Journal) -> Bool {
  left.page_count() > 0 and storage.read_page(left.page_count() - 1).is_empty()
}
