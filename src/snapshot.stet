// Reads the store as of one commit, while a writer may be changing it.
//
// A committed page that's no newer than that commit is still as it left it. For any other, the
// first commit to replace it saved its image in the archive. A Snapshot provides the files as
// they'd be if the writer had stopped at that commit, so the readers above it meet no races.
import ./archive { Label }
import ./header
import ./page { Page }
import ./retention { Retention }
import ./ring { Position, Ring }
import ./storage { Damaged, File, Source, Unreadable }
import ./view { View }

// A read of one page loses a race only if a transaction ends in the middle of it, and another has
// begun to overwrite that page. A steady writer doesn't do that many times in a row.
const patience = 1000

// `numbered` has none for a number that no commit can have.
pub type Choice = latest | numbered(page.Version?)

pub type Snapshot { finder: Finder, page_count: page.Number }

// `labels` has the labels before position `next` that cover the version.
type Finder {
  version: page.Version,
  view: View,
  labels: Map<page.Number, Label> = Map(),
  next: Position? = none,
}
  claim every number, label in @labels { label.page == number and label.covers(@version) }

// Which commits are kept, and the latest one's version, as they were at one moment.
pub fn versions() -> (Retention, page.Version) uses Source {
  var view = View()
  latest = committed(edit view, header.number)
  (header.retention_of(latest), latest.version)
}

fn committed(edit view: View, number: page.Number) -> Page {
  for _ in 0..patience {
    if view.read(number) is some(found) { return found }
  }

  fail Unreadable.busy
}

pub fn Snapshot.open(choice: Choice) -> Snapshot uses Source {
  var view = View(), first = committed(edit view, header.number)
  version = match choice {
    :latest => first.version
    :numbered(number) => number else fail Unreadable.not_kept
  }

  var finder = Finder { version, view }
  if version < first.version {
    first = finder.earlier_image(header.number, :spoiled(version))
  }

  // If that version was rolled back or is yet to come, this is an earlier commit's header.
  if first.version != version { fail Unreadable.not_kept }
  Snapshot { finder, page_count: header.decode(first).page_count }
}

pub Snapshot is Source {
  // It gives only whole pages, and the journal is empty.
  fn read(edit self, file: File, at: Size, _size: Size) -> List<u8> {
    if file != :pages { return [] }

    number = page.Number.of(at / page.size) else return []
    if number >= @page_count { return @stray_bytes(number) }

    with Source = AfterCommit { version: @finder.version } {
      @finder.image(number).settled_bytes(number) catch Damaged(damage) {
        fail Unreadable.damaged(damage)
      }
    }
  }

  fn is_held(self, _version: page.Version) -> Bool { false }
}

// Later commits may have added a page past the count. It was there then only if it's no newer.
fn Snapshot.stray_bytes(self, number: page.Number) -> List<u8> {
  bytes = storage.read_page(number)
  :settled(found) = page.inspect(number, bytes) else return []
  if found.version <= @finder.version { bytes } else { [] }
}

// Once a version is known to have committed, no other program's lock can pass for its hold.
type AfterCommit { version: page.Version }

AfterCommit is Source {
  forward read

  fn is_held(self, version: page.Version) -> Bool { version > @version and Source.is_held(version) }
}

// The page as of the version.
fn Finder.image(edit self, number: page.Number) -> Page {
  if not @labels.has(number) {
    // Damage that a later commit's page has come to needn't spoil this one.
    current = committed(edit @view, number) catch Damaged(damage) {
      return @earlier_image(number, :damaged(damage))
    }

    if current.version <= @version { return current }
  }

  @earlier_image(number, :spoiled(@version))
}

// Fails with `failure` if the archive doesn't have it, though the version is still kept.
fn Finder.earlier_image(edit self, number: page.Number, failure: Unreadable) -> Page {
  if not @labels.has(number) { @read_labels_until(number) }
  if @labels.get(number) is some(label) and label.image() is some(found) { return found }

  // A slot is used again only after a commit has dropped it, which the header then shows.
  _ = @current_ring()
  fail failure
}

// Fails if the version has been dropped.
fn Finder.current_ring(edit self) -> Ring {
  kept = header.retention_of(committed(edit @view, header.number))
  if @version < kept.oldest { fail Unreadable.not_kept }
  kept.ring
}

// No label is read twice. One that's spoiled is passed over, since it may be another page's.
fn Finder.read_labels_until(edit self, number: page.Number) {
  slots = @current_ring()
  var position = max(@next else first_position(slots, @version), slots.first)
  while not @labels.has(number) {
    decreases max(slots.end - position, 0)

    labels = archive.labels_from(slots, position)
    if labels.is_empty() { return }

    for each in labels {
      if each is some(label) and label.covers(@version) { @labels[label.page] = label }
    }

    position += labels.size
    @next = position
  }
}

// Where the commits after this version start. A label that can't be read only makes it earlier.
fn first_position(slots: Ring, version: page.Version) -> Position {
  var low = slots.first, high = slots.end
  while low < high {
    decreases high - low

    middle = low + (high - low) / 2
    if archive.label_at(slots, middle) is some(label) and label.until <= version {
      low = middle + 1
    } else {
      high = middle
    }
  }

  low
}
