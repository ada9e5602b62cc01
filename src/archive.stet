// The file of kept pages has the images that recent commits replaced or cut off, one in each slot.
// A commit's images have neighboring positions in the ring, starting with the header's. Each 128
// slots follow a block of their labels:
//
//   offset  bytes  field
//        0      8  checksum of all that follows, seeded with the position
//        8      4  the page's number
//       12      4  how many images the commit saved
//       16      8  the image's version
//       24      8  the version that replaced it
//
// A label says which commits had the image, and that stays true whatever happens to the store. So
// a reader can fail to find an image, but can't take one for another.
import xxh
import ./page { Page }
import ./ring { Position, Ring, Slot }
import ./storage { Sink, Source }

const label_size = 32
const group_size = page.size / label_size

pub data Label {
  slot: Slot,
  page: page.Number,
  images: page.Number,
  from: page.Version,
  until: page.Version,
}

// Whether the page had this image at that version.
pub fn Label.covers(self, version: page.Version) -> Bool { @from <= version < @until }

fn group_offset(slot: Slot) -> Size { slot / group_size * (group_size + 1) * page.size }
fn label_offset(slot: Slot) -> Size { group_offset(slot) + slot % group_size * label_size }
fn image_offset(slot: Slot) -> Size { group_offset(slot) + (1 + slot % group_size) * page.size }

// How much of the file has been written by transactions that committed.
pub fn file_size(slots: Ring) -> Size {
  if slots.reached == 0 { 0 } else { image_offset(slots.reached - 1) + page.size }
}

fn Label.encode(self, position: Position) -> List<u8> {
  var fields = List<u8>()
  for field in [@page, @images] { fields.put_le32(u32(field)) }
  for field in [@from, @until] { fields.put_le64(u64(field)) }
  concat([xxh.xxh64(fields, u64(position)).le_bytes(), fields])
}

fn parse(bytes: [u8], slot: Slot, position: Position) -> Label? {
  if bytes.size != label_size or bytes.load_le64(0) != xxh.xxh64(bytes[8..], u64(position)) {
    return none
  }

  Label {
    slot,
    page: bytes.load_le32(8),
    images: bytes.load_le32(12),
    from: try page.Version.of(try bytes.le_i64(16)),
    until: try page.Version.of(try bytes.le_i64(24)),
  }
}

// Returns none if the label is spoiled, or its slot has been used again.
pub fn label_at(slots: Ring, position: Position) -> Label? uses Source {
  run = try slots.run_at(position)
  parse(Source.read(:kept, label_offset(run.start), label_size), run.start, position)
}

// The labels from this position on, as many as one read gives. It's empty at the ring's end.
pub fn labels_from(slots: Ring, position: Position) -> List<Label?> uses Source {
  claim if succeeds { result.is_empty() or position + result.size <= slots.end }

  run = slots.run_at(position) else return []
  count = min(run.size, group_size - run.start % group_size)
  bytes = Source.read(:kept, label_offset(run.start), count * label_size)
  List.filled_by(count, index => {
    label = try bytes.slice(index * label_size, (index + 1) * label_size)
    parse(label, run.start + index, position + index)
  })
}

// Returns none if the image is spoiled, or its slot has been used again.
pub fn Label.image(self) -> Page? uses Source {
  claim if succeeds and result is some(found) {
    found.version == @from and page.inspect(@page, _) returned :settled(found)
  }

  bytes = Source.read(:kept, image_offset(@slot), page.size)
  :settled(found) = page.inspect(@page, bytes) else return none
  if found.version == @from { found } else { none }
}

// Durably saves these pages as they are now, at the ring's last positions.
pub fn save(slots: Ring, version: page.Version, numbers: [page.Number]) {
  proved require slots.holds(numbers.size)
  claim before Sink.write(file, _, _) { file == :kept }
  claim if succeeds {
    after Sink.write(_, _, _) returned _ { Sink.sync(:kept) returned _ }
  }

  for index, number in numbers {
    position = slots.end - numbers.size + index
    slot = slots.run_at(position)?.start else panic("the commit has taken a slot for each page")
    committed = storage.read_settled(number)
    label = Label {
      slot,
      page: number,
      images: numbers.size,
      from: committed.version,
      until: version,
    }

    Sink.write(:kept, image_offset(slot), committed.settled_bytes(number))
    Sink.write(:kept, label_offset(slot), label.encode(position))
  }

  Sink.sync(:kept)
}
