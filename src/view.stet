// Gives a reader the committed image of one page, whatever the writer is doing and even if it's
// dead. commit.stet has the writer's side, and suspect.stet says when a page counts as damaged.
import ./header
import ./journal { Journal }
import ./page { Page }
import ./storage { Damaged, Source }
import ./suspect { Suspect }
import ./tally

pub type View {
  journal: Journal? = none,
  pub readonly trusted: page.Version? = none,
  pub readonly pages_read: Int = 0,
  pub readonly journal_images: Int = 0,
}

// What one look at a page that isn't settled comes to. `changed` means that it lost a race.
type Look = found(Page) | changed | unexplained

pub fn View.new() -> View { View {} }

// For a version that's known to have committed, so that no lock can pass for its hold.
pub fn View.trust(edit self, version: page.Version) { @trusted = version }

// Returns an image that was the committed one at some moment during this call, or none if it lost
// a race with the writer.
pub fn View.read(edit self, number: page.Number) -> Page? uses Source {
  claim before storage.read_page(asked) { asked == number or asked == header.number }
  claim if succeeds and result is some(found) {
    page.inspect(number, _) returned :settled(found)
      or View.consult_journal(_, number, _) returned :found(found)
  }

  claim @trusted == old @trusted

  // It's only a race if the journal or the page's bytes changed between two reads.
  claim if succeeds and result is none {
    Suspect.has_journal_moved returned true or any storage.read_page(first) returned earlier {
      any storage.read_page(second) returned later {
        first == number and second == number and later != earlier
      }
    }
  }

  // It's only damage if the page is unexplained, and one of suspect.stet's grounds holds.
  claim if fails Damaged(_) {
    last View.consult_journal(_, number, _) returned :unexplained
  }

  claim if fails Damaged(_) {
    suspect.is_blank returned true
      or last Suspect.has_journal_moved returned false
      or header.shows_no_rollback returned true
  }

  tally.add_one(edit @pages_read)
  bytes = storage.read_page(number)
  if page.inspect(number, bytes) is :settled(found) { return found }

  var doubted = Suspect.watch(bytes)
  for look in 1..=suspect.looks {
    match take @consult_journal(number, bytes) {
      :found(image) => return image
      :changed => return none
      :unexplained => if doubted.is_damaged(look) {
        fail Damaged { page: number, problem: :unsettled }
      }
    }
  }

  none
}

// Like `read`, for a page that a shrink may have cut off since the link to it was read. That reads
// as a free page of the latest commit, so the caller has to find out whether its link is stale.
pub fn View.read_or_free(edit self, number: page.Number) -> Page? uses Source {
  @read(number) catch Damaged(damage) {
    @read_if_counted(number) catch Damaged(_) { fail damage }
  }
}

fn View.read_if_counted(edit self, number: page.Number) -> Page? {
  earlier = try @read(header.number)
  if number >= header.decode(earlier).page_count { return page.free(earlier.version) }

  // A page can be cut off, added and cut off again, but not without a commit.
  @read(number) catch Damaged(damage) {
    later = try @read(header.number)
    if later.version == earlier.version { fail damage }
    page.free(later.version)
  }
}

// The order of the reads here matters: the journal, then its outcome, and then an image.
fn View.consult_journal(edit self, number: page.Number, first_bytes: [u8]) -> Look {
  claim @trusted == old @trusted
  claim before Journal.image(saved, _) { has_committed(saved.version()) returned false }
  claim if succeeds and result is :found(found) {
    Journal.image(_, number) returned some(found)
      or page.inspect(number, _) returned :settled(found)
      or (page.inspect(number, _) returned :unsettled(found)
        and Journal.explains(_, number) returned true
        and (found.version == old @trusted or has_committed(found.version) returned true))
  }

  claim if succeeds and result is :changed {
    last storage.read_page(number) returned later and later != first_bytes
  }

  claim if succeeds and result is :unexplained {
    last storage.read_page(number) returned first_bytes
  }

  @journal = journal.load(@journal.take())
  var ended: page.Version? = none
  if @journal is some(latest) and latest.explains(number) {
    if latest.version() == @trusted or has_committed(latest.version()) {
      ended = latest.version()
    } else if latest.image(number) is some(image) {
      tally.add_one(edit @journal_images)
      return :found(image)
    }
  }

  bytes = storage.read_page(number)
  match page.inspect(number, bytes) {
    :settled(found) => :found(found)
    :unsettled(found) if found.version == ended => :found(found)
    _ => if bytes == first_bytes { :unexplained } else { :changed }
  }
}

// The hold is taken before the header is written, so it has to be looked at afterward. The answer
// can be a false no while a later commit tears the header, but by then the images are gone.
fn has_committed(version: page.Version) -> Bool {
  claim before Source.is_held(_) { header.latest returned some(_) }
  claim before header.latest() { Source.is_held never called }
  claim if succeeds and result {
    Source.is_held(version) returned false and shows_header_of(version)
  }

  claim if succeeds and not result {
    header.latest called and (Source.is_held(version) returned true or not shows_header_of(version))
  }

  header.latest() is some(latest) and latest.version >= version and not Source.is_held(version)
}

spec fn shows_header_of(version: page.Version) -> Bool {
  last header.latest returned some(latest) and latest.version >= version
}
