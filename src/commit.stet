// How the writer changes pages in place. Each stage is synced before the next begins:
//
//   1. Save the committed images in the journal, and in the archive if earlier commits are kept.
//   2. Overwrite the pages, unsettled, with the new version.
//   3. Overwrite the header page. From here on, recovery keeps the transaction.
//   4. If the header counts fewer pages than before, cut the others off.
//   5. Seal the pages, and then retire the journal.
//
// So a settled page is always the committed one, and any other page is explained by the journal.
// Pages that are cut off need no images there, since nothing touches them until the commit is
// durable.
import ./archive
import ./header { Header }
import ./journal { Journal }
import ./page { Page }
import ./storage { Damaged, Sink }

// `pages` has every page that changes except the header, and that includes all the new ones.
// `born` is the header page's.
pub data Commit {
  version: page.Version,
  old_page_count: page.Number,
  header: Header,
  pages: Map<page.Number, Page>,
  born: page.Version = 1,
}

pub type Recovery = clean | rolled_back | finished

// The header is written only as the commit itself, and any pages that are to be kept have slots.
pub spec fn Commit.is_ready(self) -> Bool {
  not @pages.has(header.number)
    and if @header.retention is some(kept) {
      images = 1 + @pages.keys().count(number => number < @old_page_count) + @removed_count()
      kept.ring.holds(images) and images < 1 << 32
    } else {
      true
    }
}

// After a failure, the transaction may or may not have happened, and `recover` has to run.
pub fn Commit.perform(self) {
  proved require @is_ready()
  claim never panics except [header.overflow_page]
  claim before overwrite(_) { journal.save returned _ }
  claim before publish(_) { overwrite returned _ }
  claim before Sink.release(_) { publish returned _ }
  claim before settle(_, _, _) { Sink.release returned _ }
  claim if succeeds { publish returned _ and Sink.release(@version) returned _ }

  // Every page that's overwritten can be restored.
  claim before journal.save(version, page_count, saved) {
    version == @version
      and page_count == @old_page_count
      and saved.has(header.number)
      and every number, _ in @pages { number >= @old_page_count or saved.has(number) }
  }

  // If earlier commits are kept, so is every page that's overwritten or cut off, before it's
  // touched.
  claim before overwrite(_) { @header.retention is none or archive.save returned _ }
  claim before archive.save(slots, version, saved) {
    slots == @header.retention?.ring
      and version == @version
      and saved.has(header.number)
      and (every number, _ in @pages { number >= @old_page_count or saved.has(number) })
      and every number in @header.page_count..@old_page_count { saved.has(number) }
  }

  claim before Sink.write(file, _, _) {
    if file == :pages {
      Sink.write(:journal, 0, _) returned _ and Sink.sync(:journal) returned _
    }
  }

  // Nothing looks committed before the header is durable.
  claim before Sink.write(file, _, bytes) {
    if file == :pages { page.is_unsealed(bytes) or Sink.release(@version) returned _ }
  }

  // Readers rely on the hold to cover the header from before it's written until it's durable.
  claim before publish(written) {
    written.version == @version and Sink.hold(@version) returned _ and Sink.release never called
  }

  claim before Sink.write(file, at, _) {
    if file == :pages and at < page.size { Sink.hold(@version) returned _ }
  }

  claim before Sink.release(_) {
    after Sink.write(_, _, _) returned _ { Sink.sync(:pages) returned _ }
  }

  // The journal can't bring back a page that's cut off, so that waits until the header is durable.
  claim before Sink.truncate(file, size) {
    if file == :pages {
      Sink.release(@version) returned _ and size == page.offset(@header.page_count)
    }
  }

  claim before settle(_, _, _) {
    @removed_count() == 0 or cut_to(@header.page_count) returned _
  }

  saved = @replaced_pages()
  journal.save(@version, @old_page_count, saved)
  if @header.retention is some(kept) { archive.save(kept.ring, @version, saved + @removed_pages()) }
  overwrite(@pages)

  // Readers can see the header before it's durable. The hold tells them not to trust it yet.
  Sink.hold(@version)
  publish(@header.to_page(@version, @born))
  Sink.release(@version)

  if @header.page_count < @old_page_count { cut_to(@header.page_count) }
  settle(@version, saved, (@old_page_count, @header.page_count))
}

// How many pages it cuts off the end of the file.
pub fn Commit.removed_count(self) -> Size { max(@old_page_count - @header.page_count, 0) }

fn Commit.removed_pages(self) -> List<page.Number> {
  claim result.size == @removed_count()
  claim every number in @header.page_count..@old_page_count { result.has(number) }

  var numbers = List<page.Number>()
  for number in @header.page_count..@old_page_count { numbers.push(number) }
  numbers
}

// The pages that it overwrites, in order, starting with the header.
pub fn Commit.replaced_pages(self) -> List<page.Number> {
  proved require not @pages.has(header.number)
  claim result.size == 1 + @pages.keys().count(number => number < @old_page_count)
  claim result.has(header.number)
  claim every number, _ in @pages { number >= @old_page_count or result.has(number) }

  var numbers = @pages.keys().filter(number => number < @old_page_count)
  proof pigeonhole_in_range(numbers, number => number, 1, max(@old_page_count, 1))
  numbers.push(header.number)
  numbers.sort()
  numbers
}

fn overwrite(pages: Map<page.Number, Page>) {
  claim if succeeds {
    every number, _ in pages { Sink.write(:pages, page.offset(number), _) returned _ }
  }

  claim if succeeds {
    after Sink.write(_, _, _) returned _ { Sink.sync(:pages) returned _ }
  }

  for number, content in pages {
    Sink.write(:pages, page.offset(number), content.unsettled_bytes(number))
  }

  Sink.sync(:pages)
}

fn publish(header_page: Page) {
  claim if succeeds {
    Sink.write(:pages, 0, header_page.unsettled_bytes(header.number)) returned _
  }

  claim if succeeds {
    after Sink.write(_, _, _) returned _ { Sink.sync(:pages) returned _ }
  }

  Sink.write(:pages, page.offset(header.number), header_page.unsettled_bytes(header.number))
  Sink.sync(:pages)
}

pub fn cut_to(page_count: page.Number) {
  claim if succeeds {
    Sink.truncate(:pages, page.offset(page_count)) returned _
      and after Sink.truncate(_, _) returned _ { Sink.sync(:pages) returned _ }
  }

  Sink.truncate(:pages, page.offset(page_count))
  Sink.sync(:pages)
}

// Whether the file has lost the last page that it had before the transaction.
fn is_cut(left: Journal) -> Bool {
  left.page_count() > 0 and storage.read_page(left.page_count() - 1).is_empty()
}

fn settle(version: page.Version, saved: [page.Number], added: (page.Number, page.Number)) {
  claim before journal.retire() {
    after Sink.write(_, _, _) returned _ { Sink.sync(:pages) returned _ }
  }

  seal = page.seal(version)
  for number in saved { Sink.write(:pages, page.offset(number), seal) }
  for number in added.0..added.1 { Sink.write(:pages, page.offset(number), seal) }
  Sink.sync(:pages)
  journal.retire()
}

// Finishes or undoes what an earlier writer left. It doesn't change what readers see.
//
// It writes pages again even if they look done, since bytes whose sync failed still read back. But
// a power cut may garble any write, so it writes only what it could then repair. The pages show how
// far the writer got, and before it changes them it marks the journal, to tell the next recovery.
pub fn recover() -> Recovery {
  // It undoes a transaction only if the header's write wasn't complete, and keeps it only if it
  // was.
  claim before roll_back(left) {
    last header.latest returned latest
      and (latest is none or latest is some(found) and found.version < left.version())
  }

  claim before finish(left, header_page) {
    last header.latest returned some(header_page) and header_page.version == left.version()
  }

  // If it refuses, it has changed nothing.
  claim if fails Damaged(_) { Sink.write never called and Sink.truncate never called }

  // Unless the journal loads, it cuts no file before it has found every page settled.
  claim before Sink.truncate(_, _) { journal.load returned some(_) or has_read_every_page() }

  left = journal.load() else {
    // If the header isn't settled, the journal was spoiled, or these aren't a store's files at all.
    current = storage.read_settled(header.number)
    if journal.is_idle() { return :clean }

    has_committed = journal.began_before(current.version)
    discard_journal()
    return if has_committed { :finished } else { :rolled_back }
  }

  if header.latest() is some(latest) and latest.version >= left.version() {
    if latest.version == left.version() { finish(left, latest) } else { discard_journal() }
    return :finished
  }

  roll_back(left)
  :rolled_back
}

spec fn has_read_every_page() -> Bool {
  any storage.read_settled(first) returned header_page {
    any header.decode(decoded) returned fields {
      first == header.number
        and decoded == header_page
        and every number in 0..fields.page_count { storage.read_settled(number) returned _ }
    }
  }
}

// For a journal that can't be used. No page is touched until a journal is complete, but one that
// was spoiled later looks the same, and may have a page's only committed image.
fn discard_journal() {
  claim before Sink.truncate(_, _) { has_read_every_page() }
  claim before journal.retire() { Sink.sync(:pages) returned _ }

  fields = header.decode(storage.read_settled(header.number))
  for number in 0..fields.page_count {
    invariant every earlier in 0..number { storage.read_settled(earlier) returned _ }

    _ = storage.read_settled(number)
  }

  if fields.counts_too_few() { fail Damaged { page: header.number, problem: :malformed } }

  // The writer may have got as far as adding pages, or died before it synced its seals.
  cut_to(fields.page_count)
  journal.retire()
}

fn finish(left: Journal, header_page: Page) {
  // A torn header undoes the transaction, so one that's known to be durable is left alone.
  claim before publish(_) {
    Journal.is_marked returned false and has_sealed_page returned false
  }

  claim before Journal.mark(_) {
    publish returned _
      or Journal.is_marked returned true
      or has_sealed_page returned true
      or is_cut returned true
  }

  claim before settle(_, _, _) { Journal.mark returned _ }
  claim before cut_to(_) { Journal.mark returned _ }

  saved = left.saved_pages()
  page_count = header.decode(header_page).page_count
  added = (left.page_count(), page_count)
  is_shrinking = page_count < left.page_count()
  for number in page_count..left.page_count() {
    if page.inspect(number, storage.read_page(number)) is :settled(found) and found.kind != :free {
      fail Damaged { page: header.number, problem: :malformed }
    }
  }

  is_durable = left.is_marked()
    or has_sealed_page(left.version(), saved, added)
    or (is_shrinking and is_cut(left))
  if not is_durable { publish(header_page) }

  left.mark()
  if is_shrinking { cut_to(page_count) }
  settle(left.version(), saved, added)
}

fn has_sealed_page(
  version: page.Version,
  saved: [page.Number],
  added: (page.Number, page.Number),
) -> Bool {
  for number in saved {
    if settled_version(number) == version { return true }
  }

  for number in added.0..added.1 {
    if settled_version(number) == version { return true }
  }

  false
}

fn settled_version(number: page.Number) -> page.Version? {
  :settled(found) = page.inspect(number, storage.read_page(number)) else return none
  found.version
}

fn roll_back(left: Journal) {
  // A page is overwritten only from its image, and only once the journal has been synced.
  claim before Sink.write(file, at, bytes) {
    if file == :pages {
      Journal.mark returned _
        and any Journal.image(_, number) returned some(image) {
          at == page.offset(number) and bytes == image.settled_bytes(number)
        }
    }
  }

  claim before journal.retire() {
    after Sink.write(_, _, _) returned _ { Sink.sync(:pages) returned _ }
  }

  is_needed = has_touched_page(left) or left.is_marked()

  // This may free the room for the mark.
  Sink.truncate(:pages, page.offset(left.page_count()))

  // If no page was ever touched, the journal's own sync may have failed.
  if is_needed {
    left.mark()
    for number in left.saved_pages() {
      // A power cut can lose an image that no page depends on.
      if left.image(number) is some(committed) {
        Sink.write(:pages, page.offset(number), committed.settled_bytes(number))
      }
    }
  }

  Sink.sync(:pages)
  journal.retire()
}

// Until a transaction commits, each page that it saved is either as it was, or isn't settled.
// This fails unless a rollback would leave them all as they were.
fn has_touched_page(left: Journal) -> Bool {
  var is_touched = false
  for number in left.saved_pages() {
    version = settled_version(number)
    if version is none {
      // The old header would count pages that are gone for good.
      if left.image(number) is none or (number == header.number and is_cut(left)) {
        fail Damaged { page: number, problem: :unsettled }
      }

      is_touched = true
    } else if version != left.saved_version(number) {
      fail Damaged { page: number, problem: :mismatched }
    }
  }

  is_touched
}
