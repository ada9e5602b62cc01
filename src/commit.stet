// How the writer changes pages in place. Each stage is synced before the next begins:
//
//   1. Save the committed images in the journal, and in the archive if earlier commits are kept.
//   2. Overwrite the pages, unsettled, with the new version.
//   3. Overwrite the header page. From here on, recovery keeps the transaction.
//   4. If the header counts fewer pages than before, cut the others off.
//   5. Seal the pages, and then retire the journal.
//
// So a settled page is always the committed one, and any other page is explained by the journal.
// Pages that are cut off need no images there, since nothing touches them until the commit is
// durable. If the writer dies, recovery.stet finishes or undoes its work.
import ./archive
import ./header { Header }
import ./journal { Journal }
import ./page { Page }
import ./storage { Damaged, Sink }

// `pages` has every page that changes except the header, and that includes all the new ones.
// `no_rollback_since` goes into the header's page, for `header.no_rollback_since` to read.
pub data Commit {
  version: page.Version,
  old_page_count: page.Number,
  header: Header,
  pages: Map<page.Number, Page>,
  no_rollback_since: page.Version? = none,
}

// The header is written only as the commit itself, and any pages that are to be kept have slots.
pub spec fn Commit.is_ready(self) -> Bool {
  not @pages.has(header.number)
    and if @header.retention is some(kept) {
      images = 1 + @pages.keys().count(number => number < @old_page_count) + @removed_count()
      kept.ring.holds(images) and images < 1 << 32
    } else {
      true
    }
}

// After a failure, the transaction may or may not have happened, and recovery has to run.
pub fn Commit.perform(self) {
  proved require @is_ready()
  claim never panics except [header.overflow_page]
  claim before overwrite(_) { journal.save returned _ }
  claim before publish(_) { overwrite returned _ }
  claim before Sink.release(_) { publish returned _ }
  claim before settle(_, _, _) { Sink.release returned _ }
  claim if succeeds { publish returned _ and Sink.release(@version) returned _ }

  // Every page that's overwritten can be restored.
  claim before journal.save(version, page_count, saved) {
    version == @version
      and page_count == @old_page_count
      and saved.has(header.number)
      and every number, _ in @pages { number >= @old_page_count or saved.has(number) }
  }

  // If earlier commits are kept, so is every page that's overwritten or cut off, before it's
  // touched.
  claim before overwrite(_) { @header.retention is none or archive.save returned _ }
  claim before archive.save(slots, version, saved) {
    slots == @header.retention?.ring
      and version == @version
      and saved.has(header.number)
      and (every number, _ in @pages { number >= @old_page_count or saved.has(number) })
      and every number in @header.page_count..@old_page_count { saved.has(number) }
  }

  claim before Sink.write(file, _, _) {
    if file == :pages {
      Sink.write(:journal, 0, _) returned _ and Sink.sync(:journal) returned _
    }
  }

  // Nothing looks committed before the header is durable.
  claim before Sink.write(file, _, bytes) {
    if file == :pages { page.is_unsealed(bytes) or Sink.release(@version) returned _ }
  }

  // Readers rely on the hold to cover the header from before it's written until it's durable.
  claim before publish(written) {
    written.version == @version and Sink.hold(@version) returned _ and Sink.release never called
  }

  claim before Sink.write(file, at, _) {
    if file == :pages and at < page.size { Sink.hold(@version) returned _ }
  }

  claim before Sink.release(_) {
    after Sink.write(_, _, _) returned _ { Sink.sync(:pages) returned _ }
  }

  // The journal can't bring back a page that's cut off, so that waits until the header is durable.
  claim before Sink.truncate(file, size) {
    if file == :pages {
      Sink.release(@version) returned _ and size == page.offset(@header.page_count)
    }
  }

  claim before settle(_, _, _) {
    @removed_count() == 0 or cut_to(@header.page_count) returned _
  }

  saved = @replaced_pages()
  journal.save(@version, @old_page_count, saved)
  if @header.retention is some(kept) { archive.save(kept.ring, @version, saved + @removed_pages()) }
  overwrite(@pages)

  // Readers can see the header before it's durable. The hold tells them not to trust it yet.
  Sink.hold(@version)
  publish(@header.to_page(@version, @no_rollback_since))
  Sink.release(@version)

  if @header.page_count < @old_page_count { cut_to(@header.page_count) }
  settle(@version, saved, (@old_page_count, @header.page_count))
}

// How many pages it cuts off the end of the file.
pub fn Commit.removed_count(self) -> Size { max(@old_page_count - @header.page_count, 0) }

fn Commit.removed_pages(self) -> List<page.Number> {
  claim result.size == @removed_count()
  claim every number in @header.page_count..@old_page_count { result.has(number) }

  var numbers = List<page.Number>()
  for number in @header.page_count..@old_page_count { numbers.push(number) }
  numbers
}

// The pages that it overwrites, in order, starting with the header.
pub fn Commit.replaced_pages(self) -> List<page.Number> {
  proved require not @pages.has(header.number)
  claim result.size == 1 + @pages.keys().count(number => number < @old_page_count)
  claim result.has(header.number)
  claim every number, _ in @pages { number >= @old_page_count or result.has(number) }

  var numbers = @pages.keys().filter(number => number < @old_page_count)
  proof pigeonhole_in_range(numbers, number => number, 1, max(@old_page_count, 1))
  numbers.push(header.number)
  numbers.sort()
  numbers
}

fn overwrite(pages: Map<page.Number, Page>) {
  claim if succeeds {
    every number, _ in pages { Sink.write(:pages, page.offset(number), _) returned _ }
  }

  claim if succeeds {
    after Sink.write(_, _, _) returned _ { Sink.sync(:pages) returned _ }
  }

  for number, content in pages {
    Sink.write(:pages, page.offset(number), content.unsettled_bytes(number))
  }

  Sink.sync(:pages)
}

pub fn publish(header_page: Page) {
  claim if succeeds {
    Sink.write(:pages, 0, header_page.unsettled_bytes(header.number)) returned _
  }

  claim if succeeds {
    after Sink.write(_, _, _) returned _ { Sink.sync(:pages) returned _ }
  }

  Sink.write(:pages, page.offset(header.number), header_page.unsettled_bytes(header.number))
  Sink.sync(:pages)
}

pub fn cut_to(page_count: page.Number) {
  claim if succeeds {
    Sink.truncate(:pages, page.offset(page_count)) returned _
      and after Sink.truncate(_, _) returned _ { Sink.sync(:pages) returned _ }
  }

  Sink.truncate(:pages, page.offset(page_count))
  Sink.sync(:pages)
}

pub fn settle(version: page.Version, saved: [page.Number], added: (page.Number, page.Number)) {
  claim before journal.retire() {
    after Sink.write(_, _, _) returned _ { Sink.sync(:pages) returned _ }
  }

  seal = page.seal(version)
  for number in saved { Sink.write(:pages, page.offset(number), seal) }
  for number in added.0..added.1 { Sink.write(:pages, page.offset(number), seal) }
  Sink.sync(:pages)
  journal.retire()
}
