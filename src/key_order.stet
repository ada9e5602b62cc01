// For proofs: keys that keep rising run out, since a list has room for only so many bytes. That
// rules out a scan that goes round forever, and says nothing useful about how long one takes.
const max_key_size = 1 << 48

// How many keys there are after this one.
pub spec fn keys_after(key: [u8]) -> Int {
  claim result >= 0

  count_after(key, max_key_size)
}

pub proof fn fewer_after_later(earlier: [u8], later: [u8]) {
  require earlier < later, later.size <= max_key_size
  claim keys_after(later) < keys_after(earlier)

  count_falls(earlier, later, max_key_size)
}

// How many keys there are of up to `room` bytes.
spec fn count_all(room: Int) -> Int {
  claim result >= 1

  if room <= 0 { 1 } else { 1 + 256 * count_all(room - 1) }
}

// How many of those come after this key.
spec fn count_after(key: [u8], room: Int) -> Int {
  claim 0 <= result < count_all(room)

  if key.size == 0 or room <= 0 { return count_all(room) - 1 }
  (255 - key[0]) * count_all(room - 1) + count_after(key[1..], room - 1)
}

proof fn count_falls(earlier: [u8], later: [u8], room: Int) {
  require earlier < later, later.size <= room
  claim count_after(later, room) < count_after(earlier, room)

  if earlier.size > 0 and earlier[0] == later[0] { count_falls(earlier[1..], later[1..], room - 1) }
}
