// When to split and merge nodes. These choices affect only speed and space, since a node that's
// too big for its page spills into others.
import ./node { Entry, Node }
import ./page
import ./tally

// The most that the encoding adds to a node, and to the bytes of a key or a value, within a page.
const node_overhead = 40
const link_size = 22

// An entry above this size has a leaf that answers for no other short key, so that no work on those
// has to read or write it. That may take an empty leaf on each side.
const large_size = 16 * page.capacity
const short_key_size = 256

fn prefixed_size(bytes: [u8]) -> Int {
  bytes.size + if bytes.size < 24 { 1 } else { 3 }
}

// A split can't get rid of a long key in a branch, or at the end of a range. If it counted in full,
// the node that has it would always be too big, and would shed a tiny part at every put. So these
// sizes leave out some of such a key, and that spills.
fn entry_size(entry: Entry) -> Int {
  match entry.target {
    :value(value) => prefixed_size(entry.key) + 3 + prefixed_size(value)
    :child(_) => prefixed_size(entry.key.first_items(page.capacity / 3)) + link_size
  }
}

// An end of the range counts unless it's far longer than some key inside. A branch's first key is
// an end itself.
fn end_size(content: Node, end: [u8]) -> Size {
  inside = content.entries[if content.is_leaf() { 0 } else { 1 }..]
  is_outsize = end.size > short_key_size and inside.any(entry => end.size > 2 * entry.key.size)
  if is_outsize { 0 } else { end.size }
}

fn size_of(content: Node) -> Int {
  claim result >= 0

  var size = node_overhead + end_size(content, content.low)
  if content.high is some(high) { size += end_size(content, high) }
  for entry in content.entries { tally.add(edit size, entry_size(entry)) }
  size
}

fn is_large(entry: Entry) -> Bool { entry.target is :value(_) and entry_size(entry) > large_size }

// The most pages that a leaf takes if it has no large entry, and these are the ends of its range.
pub fn most_pages(low: [u8], high: List<u8>?) -> Size {
  (node_overhead + low.size + (high?.size else 0) + large_size).ceil_div(page.capacity)
}

// The ends of a range that has this key and no other short one. They're short themselves, since
// branches and neighbors have to hold them.
fn range_around(key: [u8]) -> List<List<u8>> {
  low = copy key.first_items(short_key_size)
  if low.size < short_key_size { return [low, low + [0]] }

  last = low.find_last_where(byte => byte < 255) else return [low]
  [low, low[..last] + [low[last] + 1]]
}

// The key at which to split the node, or none if it should stay as it is.
pub fn split_key(content: Node, is_appending: Bool) -> List<u8>? {
  claim if result is some(key) { content.can_split_at(key) }

  if size_of(content) <= page.capacity { return none }
  for entry in content.entries {
    if not is_large(entry) { continue }
    for end in range_around(entry.key) {
      if content.can_split_at(end) { return end }
    }
  }

  content.separator_at(off_long_keys(content, try split_point(content, is_appending)))
}

// The key at which a branch is split goes into both parts and the parent, so this finds the nearest
// that fits in a page, if there is one.
fn off_long_keys(content: Node, index: Size) -> Size {
  require 0 < index < content.entries.size
  claim 0 < result < content.entries.size

  if content.is_leaf() { return index }

  var nearest: Size? = none
  for at in content.min_entries()..=content.entries.size - content.min_entries() {
    is_nearer = if nearest is some(found) {
      (at - index).abs() < (found - index).abs()
    } else {
      true
    }

    if is_nearer and content.entries[at].key.size <= page.capacity { nearest = at }
  }

  nearest else index
}

// Where to split the entries, or none if they fit or are too few. When keys are being appended the
// left part is left nearly full, since no more are likely to go there.
fn split_point(content: Node, is_appending: Bool) -> Size? {
  claim if result is some(index) { 0 < index < content.entries.size }

  (least, size) = (content.min_entries(), size_of(content))
  if size <= page.capacity or content.entries.size < 2 * least { return none }

  // The left part will have an upper end too, which is likely to be about as long as the last key.
  range_size = end_size(content, content.low) + content.entries[content.entries.size - 1].key.size
  nearly_full = page.capacity * 9 / 10 - range_size
  var room = if is_appending { max(size / 2, nearly_full) } else { size / 2 }
  for index in 0..content.entries.size - least {
    room -= entry_size(content.entries[index])
    if room < 0 and index >= least { return index }
  }

  content.entries.size - least
}

pub fn is_sparse(content: Node) -> Bool {
  content.is_hollow() or size_of(content) < page.capacity / 4
}

// A hollow node is merged even if the result has to be split again, but not with a large entry.
pub fn should_merge(left: Node, right: Node) -> Bool {
  if left.entries.any(is_large) or right.entries.any(is_large) { return false }

  left.is_hollow() or right.is_hollow() or size_of(left) <= page.capacity - size_of(right)
}
