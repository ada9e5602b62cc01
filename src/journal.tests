import ./commit { sample }
import ./memory { Files, Memory }

fn three_pages() -> Files {
  Files { pages: List.filled_by(3, number => sample(number + 1).settled_bytes(number)).flatten() }
}

with Source, Sink = Memory { files: three_pages() }

test "the journal gives back the pages that it saved" {
  save(4, 3, [0, 2])
  saved = load() else panic("it was saved")
  expect saved.version() == 4 and saved.page_count() == 3 and saved.saved_pages() == [0, 2]
  expect saved.image(0) == sample(1) and saved.image(2) == sample(3)
  expect saved.image(1) is none
  expect not is_idle()
}

test "a retired journal has no pages, but remembers its version" {
  save(4, 3, [0, 2])
  retire()
  expect is_idle() and load() is none and last_version() == 4
}

test "a journal that's partly written doesn't load" {
  save(4, 3, [0, 2])
  Source.files = three_pages().after(Source.steps[..each(0..Source.steps.size)])
  expect load() is none
}

test "a later transaction's image isn't taken for an earlier one's" {
  save(4, 3, [2])
  earlier = load() else panic("it was saved")
  Sink.write(:pages, page.offset(2), sample(4).settled_bytes(2))
  retire()
  save(5, 3, [2])
  expect earlier.image(2) is none
  expect load(earlier)?.image(2) == sample(4)
}

// A power cut can keep a journal's heading and index, and lose the write of one of its images.
test "an earlier transaction's image isn't taken for a later one's" {
  save(4, 3, [2])
  stale = Source.files.read(:journal, page.offset(1), page.size)
  Sink.write(:pages, page.offset(2), sample(4).settled_bytes(2))
  retire()
  save(5, 3, [2])
  Sink.write(:journal, page.offset(1), stale)
  expect (load() else panic("it was saved")).image(2) is none
}

test "a journal with any one byte of its heading or its index changed doesn't load" {
  save(4, 3, [0, 2])
  at = if each(true, false) {
    each(0..heading_size)
  } else {
    index_offset(2) + each(0..2 * index_entry_size)
  }

  Source.files.journal[at] ^= 2
  expect load() is none
}
