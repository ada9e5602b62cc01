// The journal keeps the committed image of each page that the latest transaction overwrites.
//
//   block 0        the heading: a checksum of the rest of it, the transaction's version, the number
//                  of pages before it, the number of images, and the index's checksum, 8 bytes each
//   blocks 1 to n  the images, starting with the header's
//   then           the index: each image's page number (4 bytes) and version (8 bytes)
//   then           the mark, if a recovery has added it: one byte, of any value
//
// Between transactions it's cut back to the heading. That remembers the version, so not even one
// that was rolled back is used twice.
import xxh
import ./header
import ./page { Page }
import ./storage { Sink, Source }

const heading_size = 40
const index_entry_size = 12

data Heading { version: page.Version, page_count: page.Number, images: page.Number, index_sum: u64 }
data Image { block: page.Number, version: page.Version }

pub type Journal { heading: Heading, images: Map<page.Number, Image> }

fn Heading.encode(self) -> List<u8> {
  var fields = List<u8>()
  for field in [@version, @page_count, @images] { fields.put_le64(u64(field)) }
  fields.put_le64(@index_sum)
  concat([xxh.xxh64(fields).le_bytes(), fields])
}

fn read_heading() -> Heading? { parse_heading(Source.read(:journal, 0, heading_size)) }

fn parse_heading(bytes: [u8]) -> Heading? {
  if bytes.size != heading_size or bytes.load_le64(0) != xxh.xxh64(bytes[8..]) { return none }

  Heading {
    version: try page.Version.of(try bytes.le_i64(8)),
    page_count: try page.Number.of(try bytes.le_i64(16)),
    images: try page.Number.of(try bytes.le_i64(24)),
    index_sum: bytes.load_le64(32),
  }
}

fn index_offset(images: page.Number) -> Size { page.offset(images) + page.size }

fn read_index(heading: Heading) -> Journal? {
  size = heading.images * index_entry_size
  index = Source.read(:journal, index_offset(heading.images), size)
  if index.size != size or xxh.xxh64(index) != heading.index_sum { return none }

  var images = Map<page.Number, Image>()
  for slot in 0..heading.images {
    at = slot * index_entry_size
    version = try page.Version.of(try index.le_i64(at + 4))
    images[index.load_le32(at)] = Image { block: slot + 1, version }
  }

  Journal { heading, images }
}

// Returns none if the journal is idle, incomplete or spoiled. Passing the last result as `known`
// saves reading a long index again.
pub fn load(take known: Journal? = none) -> Journal? uses Source {
  heading = try read_heading()
  if known?.heading == heading { known } else { read_index(heading) }
}

// The version of the latest transaction that got as far as its journal.
pub fn last_version() -> page.Version? { read_heading()?.version }

// Whether what's left of a journal that doesn't load shows that its transaction began before this
// version was committed. The heading alone can't: it's written last, so an unfinished journal still
// has the one before. But a later heading shows that the image is stale, as after a power cut.
pub fn began_before(version: page.Version) -> Bool {
  if last_version() is some(latest) and latest > version { return false }

  first_image = Source.read(:journal, page.offset(1), page.size)
  page.inspect(header.number, first_image) is :settled(saved) and saved.version < version
}

pub fn is_idle() -> Bool { Source.read(:journal, heading_size, 1).is_empty() }

// The heading, and whether anything follows it. A transaction changes this before it touches a
// page, and the heading stays changed even if it's rolled back.
pub type Stamp { bytes: List<u8> }

pub fn stamp() -> Stamp { Stamp { bytes: Source.read(:journal, 0, heading_size + 1) } }

// What `last_version` was when the stamp was taken.
pub fn Stamp.version(self) -> page.Version? {
  parse_heading(@bytes.first_items(heading_size))?.version
}

pub fn idle_bytes(version: page.Version) -> List<u8> {
  Heading { version, page_count: 0, images: 0, index_sum: 0 }.encode()
}

pub fn Journal.version(self) -> page.Version { @heading.version }

// How many pages the store had before this transaction.
pub fn Journal.page_count(self) -> page.Number { @heading.page_count }

pub fn Journal.saved_pages(self) -> List<page.Number> { @images.keys() }

pub fn Journal.saved_version(self, number: page.Number) -> page.Version? {
  @images.get(number)?.version
}

// Whether this transaction overwrites the page or adds it. The page's version doesn't show that,
// since the version of a journal that was lost is used again.
pub fn Journal.explains(self, number: page.Number) -> Bool {
  @images.has(number) or number >= @heading.page_count
}

// The page as it was before this transaction. Returns none if it wasn't saved, or if the journal
// has moved on since it was loaded.
pub fn Journal.image(self, number: page.Number) -> Page? uses Source {
  // The block may hold an image from an earlier journal, or from a later one.
  claim if succeeds and result is some(found) { @images.get(number)?.version == found.version }

  image = try @images.get(number)
  bytes = Source.read(:journal, page.offset(image.block), page.size)
  :settled(found) = page.inspect(number, bytes) else return none
  if found.version == image.version { found } else { none }
}

fn Journal.mark_offset(self) -> Size {
  index_offset(@heading.images) + @heading.images * index_entry_size
}

// Only the file's length counts, so a mark can't be spoiled by writing it again.
pub fn Journal.is_marked(self) -> Bool { not Source.read(:journal, @mark_offset(), 1).is_empty() }

// Durably records that what decides a recovery is on the disk: this journal, and the new header if
// there is one. A longer, earlier journal can leave a mark too, but only through a power cut, and
// then all that can be read is on the disk.
pub fn Journal.mark(self) {
  claim if succeeds {
    after Sink.write(_, _, _) returned _ { Sink.sync(:journal) returned _ }
  }

  Sink.write(:journal, @mark_offset(), [1])
  Sink.sync(:journal)
}

// Durably saves these pages as they are now.
pub fn save(version: page.Version, page_count: page.Number, numbers: [page.Number]) {
  claim before Sink.write(file, _, _) { file == :journal }
  claim if succeeds {
    Sink.write(:journal, 0, _) returned _ and Sink.sync(:journal) returned _
  }

  claim if succeeds {
    after Sink.write(_, _, _) returned _ { Sink.sync(:journal) returned _ }
  }

  var index = List<u8>()
  for slot, number in numbers {
    committed = storage.read_settled(number)
    Sink.write(:journal, page.offset(slot + 1), committed.settled_bytes(number))
    index.put_le32(u32(number))
    index.put_le64(u64(committed.version))
  }

  heading = Heading { version, page_count, images: numbers.size, index_sum: xxh.xxh64(index) }
  Sink.write(:journal, index_offset(heading.images), index)
  Sink.write(:journal, 0, heading.encode())
  Sink.sync(:journal)
}

// This needs no sync. If a power cut brings the journal back, its work is only done again.
pub fn retire() { Sink.truncate(:journal, heading_size) }
