// Reads the store as of one commit, while a writer may be changing it.
//
// A committed page that's no newer than that commit is still as it left it. For any other, the
// first commit to replace it or cut it off saved its image in the archive.
import ./archive { Label }
import ./header
import ./page { Page }
import ./retention { Retention }
import ./ring { Position, Ring }
import ./storage { Busy, Damaged, Source, Unreadable }
import ./view { View }

// A read of one page loses a race only if a transaction ends in the middle of it, and another has
// begun to overwrite that page. A steady writer doesn't do that many times in a row.
const patience = 1000

// `numbered` has none for a number that no commit can have.
pub type Choice = latest | numbered(page.Version?)

pub Choice is Shown {
  fn text(self) -> Text {
    if self is :numbered(number) { "{number else 0}" } else { "latest" }
  }
}

pub Choice is FromText {
  misfit = "has to be a version or latest"

  fn read(text: Str) -> Choice? {
    if text == "latest" { return :latest }
    if text.is_empty() or not text.bytes.all(byte => byte.is_digit()) { return none }

    number = text.to_int() else return :numbered(none)
    :numbered(page.Version.of(number))
  }
}

// `labels` has the labels before position `next` that cover the version.
pub type Snapshot {
  pub readonly version: page.Version,
  labels: Map<page.Number, Label> = Map(),
  next: Position? = none,
}
  claim every number, label in @labels { label.page == number and label.covers(@version) }

// Which commits are kept, and the latest one's version, as they were at one moment.
pub fn versions() -> (Retention, page.Version) uses Source {
  var view = View()
  latest = committed(edit view, header.number)
  (header.retention_of(latest), latest.version)
}

fn committed(edit view: View, number: page.Number) -> Page {
  claim if succeeds { last View.read(_, number) returned some(result) }

  for _ in 0..patience {
    if view.read(number) is some(found) { return found }
  }

  fail Busy {}
}

pub fn Snapshot.open(edit view: View, choice: Choice) -> Snapshot uses Source {
  claim if succeeds and choice is :numbered(number) { number == result.version }

  // Only a version that committed is read or trusted, since only a commit leaves its header.
  claim if succeeds { found_header_of(result.version) }
  claim before View.trust(_, version) { found_header_of(version) }
  claim if fails Unreadable(:spoiled(_)) { last Snapshot.earlier_image returned none }

  var first = committed(edit view, header.number)
  version = match choice {
    :latest => first.version
    :numbered(number) => number else fail Unreadable.not_kept
  }

  var opened = Snapshot { version }
  if version < first.version {
    first = opened.earlier_image(edit view, header.number) else fail Unreadable.spoiled(version)
  }

  // If that version was rolled back or is yet to come, this is an earlier commit's header.
  if first.version != version { fail Unreadable.not_kept }
  view.trust(version)
  opened
}

spec fn found_header_of(version: page.Version) -> Bool {
  (any committed(_, number) returned found { number == header.number and found.version == version })
    or any Label.image(label) returned some(found) {
      label.page == header.number and found.version == version
    }
}

// The page as this commit had it.
pub fn Snapshot.image(edit self, edit view: View, number: page.Number) -> Page {
  claim @version == old @version
  claim if fails Unreadable(:spoiled(_)) { last Snapshot.earlier_image returned none }
  claim if succeeds { result.version <= @version }

  // Nor had the image been replaced by then: it's either still current, or was replaced later.
  claim if succeeds {
    committed(_, number) returned result or was_kept(number, @version, result)
  }

  if not @labels.has(number) {
    // If a later commit cut the page off, or only its page is damaged, the archive has this one's.
    current = committed(edit view, number) catch Damaged(damage) {
      is_gone = @was_cut_off(edit view, number)
      if @earlier_image(edit view, number) is some(found) { return found }
      if is_gone { fail Unreadable.spoiled(@version) }
      fail damage
    }

    if current.version <= @version { return current }
  }

  @earlier_image(edit view, number) else fail Unreadable.spoiled(@version)
}

// Whether this commit had the page, and the latest doesn't.
fn Snapshot.was_cut_off(edit self, edit view: View, number: page.Number) -> Bool {
  claim @version == old @version

  number >= header.decode(committed(edit view, header.number)).page_count
    and @earlier_image(edit view, header.number) is some(first)
    and number < header.decode(first).page_count
}

spec fn was_kept(number: page.Number, version: page.Version, image: Page) -> Bool {
  any Label.image(label) returned some(found) {
    found == image and label.page == number and found.version <= version < label.until
  }
}

// Returns none if the archive doesn't have it, though the version is still kept.
fn Snapshot.earlier_image(edit self, edit view: View, number: page.Number) -> Page? {
  claim @version == old @version
  claim if succeeds and result is some(found) { was_kept(number, @version, found) }

  // A dropped commit isn't taken for damage: the header is asked after all that was looked for.
  claim if succeeds and result is none {
    ring_keeping(_, @version) returned _
      and (after Label.image(_) returned _ { ring_keeping(_, @version) returned _ })
      and after Snapshot.read_labels_until(_, _, _) returned _ {
        ring_keeping(_, @version) returned _
      }
  }

  if not @labels.has(number) {
    @read_labels_until(number, ring_keeping(edit view, @version))
  }

  if @labels.get(number) is some(label) and label.image() is some(found) { return found }

  // A slot is used again only after a commit has dropped it, which the header then shows.
  _ = ring_keeping(edit view, @version)
  none
}

// The ring as it is now. Fails if the version has been dropped.
fn ring_keeping(edit view: View, version: page.Version) -> Ring {
  claim if succeeds {
    last header.retention_of returned kept and kept.oldest <= version
  }

  claim if fails Unreadable(:not_kept) {
    last header.retention_of returned kept and version < kept.oldest
  }

  kept = header.retention_of(committed(edit view, header.number))
  if version < kept.oldest { fail Unreadable.not_kept }
  kept.ring
}

// No label is read twice. One that's spoiled is passed over, since it may be another page's.
fn Snapshot.read_labels_until(edit self, number: page.Number, slots: Ring) {
  var position = max(@next else first_position(slots, @version), slots.first)
  while not @labels.has(number) {
    decreases max(slots.end - position, 0)

    labels = archive.labels_from(slots, position)
    if labels.is_empty() { return }

    for each in labels {
      if each is some(label) and label.covers(@version) { @labels[label.page] = label }
    }

    position += labels.size
    @next = position
  }
}

// Where the commits after this version start. A label that can't be read only makes it earlier.
fn first_position(slots: Ring, version: page.Version) -> Position {
  var low = slots.first, high = slots.end
  while low < high {
    decreases high - low

    middle = low + (high - low) / 2
    if archive.label_at(slots, middle) is some(label) and label.until <= version {
      low = middle + 1
    } else {
      high = middle
    }
  }

  low
}
