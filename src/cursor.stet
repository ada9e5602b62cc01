// Where a scan has got to. That's a key and not a page, so no split, merge or recycling can move
// it. The ranges that it takes from successive leaves meet end to end.
import ./key_order
import ./node { Entry, Node, is_below }

// `next` is the first key that the scan hasn't dealt with, or none when it's over. `end` is the
// first key that it leaves out.
pub type Cursor { pub readonly next: List<u8>?, pub readonly end: List<u8>? }
  claim if @next is some(key) { is_below(key, @end) }

pub fn Cursor.new(start: [u8], take end: List<u8>?) -> Cursor {
  claim every key: List<u8> {
    result.is_ahead(key)
      == (start <= key and if old end is some(limit) { key < limit } else { true })
  }

  Cursor { next: if is_below(start, end) { copy start } else { none }, end }
}

// Whether the scan has yet to deal with the key.
pub spec fn Cursor.is_ahead(self, key: [u8]) -> Bool {
  @next is some(next) and next <= key and if @end is some(end) { key < end } else { true }
}

// The most keys that the scan could still have to deal with.
pub spec fn Cursor.keys_left(self) -> Int {
  claim result >= 0

  if @next is some(next) { key_order.keys_after(next) + 1 } else { 0 }
}

// Moves past the leaf, and returns its entries that were ahead.
pub fn Cursor.advance(edit self, leaf: Node) -> List<Entry> {
  require @next is some(next) and leaf.covers(next)
  claim @keys_left() < (old self).keys_left() by {
    if (old self).next is some(earlier) and @next is some(later) {
      key_order.fewer_after_later(earlier, later)
    }
  }

  // No key is repeated: those returned ascend, were ahead, and are below all that's still ahead.
  claim every i in 1..result.size { result[i - 1].key < result[i].key }
  claim every entry in result { leaf.entries.has(entry) and (old self).is_ahead(entry.key) }
  claim every entry in result {
    if @next is some(next) { entry.key < next }
  }

  // No key is missed: the only ones passed are those the leaf answers for, and it gives them all.
  claim every key: List<u8> {
    @is_ahead(key) == ((old self).is_ahead(key) and not leaf.covers(key))
  }

  claim every entry in leaf.entries {
    if (old self).is_ahead(entry.key) { result.has(entry) }
  }

  first = leaf.position(@next else panic("the scan isn't over"))
  last = if @end is some(end) { leaf.position(end) } else { leaf.entries.size }
  @next = if leaf.high is some(high) and is_below(high, @end) { high } else { none }
  copy leaf.entries[first..last]
}
