// The frame around every page of the store, which lets a reader judge a page from one read of it.
//
//   offset  bytes  field
//        0      8  seal: the version once the page is settled, and 0 until then
//        8      8  checksum of all that follows, seeded with the page's number
//       16      8  version
//       24      8  born
//       32      4  next, or 0 for none
//       36      2  the payload's size
//       38      2  kind
//       40         the payload, and then zeros
import xxh

pub const size = 4096
const payload_at = 40
pub const capacity = size - payload_at

pub type Number = Int where 0 <= it < 1 << 32

// Transactions are numbered from 1, and a page's version is the number of the last to write it.
pub type Version = Int where 1 <= it < 1 << 62

pub type Kind = header | node | spill | free

// `born` is the version at which the page was put to its present use, so it tells a page that was
// recycled from one that was only edited. Only the header's page has another use for that field,
// which header.stet gives. `next` continues a long node, or the list of free pages.
pub data Page { kind: Kind, version: Version, born: Version, next: Number?, payload: List<u8> }
  where payload.size <= capacity, next != 0

// What one read of a page found. An unsettled page is whole, but may not have been committed.
pub type Sighting = settled(Page) | unsettled(Page) | torn

pub fn free(version: Version, next: Number? = none) -> Page {
  Page { kind: :free, version, born: version, next, payload: [] }
}

pub fn offset(number: Number) -> Size { number * size }

// The bytes to write at the start of a page to settle it. They're outside the checksum, so a write
// of them that's torn spoils nothing. A flag wouldn't do: a read that raced with a write could see
// the old flag on the new contents, whereas the old seal never fits the new version.
pub fn seal(version: Version) -> [u8; 8] { u64(version).le_bytes() }

// Bytes that start like this are never taken for a settled page, since no version is 0.
pub spec fn is_unsealed(bytes: [u8]) -> Bool { bytes.size == size and bytes.load_le64(0) == 0 }

fn checksum(number: Number, bytes: [u8]) -> u64 { xxh.xxh64(bytes[16..], u64(number)) }

pub fn Page.unsettled_bytes(self, number: Number) -> List<u8> {
  claim is_unsealed(result)

  var bytes = List.filled(size, u8(0))
  bytes.store_le64(16, u64(@version))
  bytes.store_le64(24, u64(@born))
  bytes.store_le32(32, u32(@next else 0))
  bytes.store_le16(36, u16(@payload.size))
  bytes.store_le16(38, u16(Int(@kind)))
  bytes[payload_at..payload_at + @payload.size].copy_from(@payload)
  bytes.store_le64(8, checksum(number, bytes))
  bytes
}

pub fn Page.settled_bytes(self, number: Number) -> List<u8> {
  var bytes = @unsettled_bytes(number)
  bytes[..8].copy_from(seal(@version))
  bytes
}

fn parse(number: Number, bytes: [u8]) -> Page? {
  if bytes.size != size or bytes.load_le64(8) != checksum(number, bytes) { return none }

  next = bytes.load_le32(32)
  Page {
    kind: try Kind.all.get(bytes.load_le16(38)),
    version: try Version.of(try bytes.le_i64(16)),
    born: try Version.of(try bytes.le_i64(24)),
    next: if next == 0 { none } else { Int(next) },
    payload: try bytes.slice(payload_at, payload_at + bytes.load_le16(36)),
  }
}

pub fn inspect(number: Number, bytes: [u8]) -> Sighting {
  claim never panics
  claim if is_unsealed(bytes) { result is not :settled(_) }

  page = parse(number, bytes) else return :torn
  if bytes.load_le64(0) == u64(page.version) { :settled(page) } else { :unsettled(page) }
}
