// When to split and merge nodes. A node that's too big for its page spills into others, so these
// choices affect only speed and space, as long as no branch is left hollow.
//
// A node is split while it weighs more than a page. Its weight is about its size in bytes, with two
// exceptions to the usual rules:
//
// - A large entry gets a leaf that answers for no other short key, so that no work on those has to
//   read or write it. That may take an empty leaf on each side, and its leaf is never merged.
// - A long key weighs less than its size where no split could get rid of it, which is in a branch
//   or at the end of a range. If it counted in full, the node that has it would always be too
//   heavy, and would shed a tiny part at every put. What isn't counted spills.
import ./node { Entry, Node }
import ./page
import ./tally

// The most that the encoding adds to a node, and to the bytes of a key or a value, within a page.
const node_overhead = 40
const link_size = 22

// An entry of a leaf is large if it weighs more than this.
const large_weight = 16 * page.capacity

// A key is short if it has fewer bytes than this.
const short_key_size = 256

// The key at which to split the node, or none if it should stay as it is.
pub fn split_key(content: Node, is_appending: Bool) -> List<u8>? {
  claim if result is some(key) { content.can_split_at(key) }

  weight = weight_of(content)
  if weight <= page.capacity { return none }
  if key_beside_large_entry(content) is some(key) { return key }
  if content.entries.size < 2 * content.min_entries() { return none }

  content.separator_at(off_long_keys(content, split_point(content, weight, is_appending)))
}

// Whether the node should look for a sibling to merge with.
pub fn is_sparse(content: Node) -> Bool {
  content.is_hollow() or weight_of(content) < page.capacity / 4
}

// Whether to merge two neighbors, which may be given in either order. A hollow node is merged even
// if the result has to be split again.
pub fn should_merge(one: Node, other: Node) -> Bool {
  if one.entries.any(is_large) or other.entries.any(is_large) { return false }

  one.is_hollow() or other.is_hollow() or weight_of(one) <= page.capacity - weight_of(other)
}

// The most pages that a leaf takes if it has no large entry, and these are the ends of its range.
pub fn most_pages(low: [u8], high: List<u8>?) -> Size {
  (node_overhead + low.size + (high?.size else 0) + large_weight).ceil_div(page.capacity)
}

fn weight_of(content: Node) -> Int {
  claim result >= 0

  var weight = node_overhead + end_weight(content, content.low)
  if content.high is some(high) { weight += end_weight(content, high) }
  for entry in content.entries { tally.add(edit weight, entry_weight(entry)) }
  weight
}

// In a branch, a key counts only up to a third of a page.
fn entry_weight(entry: Entry) -> Int {
  match entry.target {
    :value(value) => prefixed_size(entry.key) + 3 + prefixed_size(value)
    :child(_) => prefixed_size(entry.key.first_items(page.capacity / 3)) + link_size
  }
}

// An end of the range counts unless it's far longer than some key inside. A branch's first key is
// an end itself.
fn end_weight(content: Node, end: [u8]) -> Size {
  inside = content.entries[if content.is_leaf() { 0 } else { 1 }..]
  is_outsize = end.size > short_key_size and inside.any(entry => end.size > 2 * entry.key.size)
  if is_outsize { 0 } else { end.size }
}

fn prefixed_size(bytes: [u8]) -> Int {
  bytes.size + if bytes.size < 24 { 1 } else { 3 }
}

fn is_large(entry: Entry) -> Bool {
  entry.target is :value(_) and entry_weight(entry) > large_weight
}

// A key at which a split narrows the range around a large entry, or none if there's none to narrow.
fn key_beside_large_entry(content: Node) -> List<u8>? {
  claim if result is some(key) { content.can_split_at(key) }

  for entry in content.entries {
    if not is_large(entry) { continue }
    for end in range_around(entry.key) {
      if content.can_split_at(end) { return end }
    }
  }

  none
}

// The ends of a range that has this key and no other short one. They're short themselves, since
// branches and neighbors have to hold them.
fn range_around(key: [u8]) -> List<List<u8>> {
  low = copy key.first_items(short_key_size)
  if low.size < short_key_size { return [low, low + [0]] }

  last = low.find_last_where(byte => byte < 255) else return [low]
  [low, low[..last] + [low[last] + 1]]
}

// The index that parts the node's weight in half. When keys are being appended the left part is
// left nearly full, since no more are likely to go there.
fn split_point(content: Node, weight: Int, is_appending: Bool) -> Size {
  require content.entries.size >= 2 * content.min_entries(), weight >= 0
  claim 0 < result < content.entries.size

  least = content.min_entries()

  // The left part will have an upper end too, which is likely to be about as long as the last key.
  ends = end_weight(content, content.low) + content.entries[content.entries.size - 1].key.size
  nearly_full = page.capacity * 9 / 10 - ends
  var room = if is_appending { max(weight / 2, nearly_full) } else { weight / 2 }
  for index in 0..content.entries.size - least {
    room -= entry_weight(content.entries[index])
    if room < 0 and index >= least { return index }
  }

  content.entries.size - least
}

// The key at which a branch is split goes into both parts and the parent, so this finds the nearest
// that fits in a page, if there is one.
fn off_long_keys(content: Node, index: Size) -> Size {
  require 0 < index < content.entries.size
  claim 0 < result < content.entries.size

  if content.is_leaf() { return index }

  var nearest: Size? = none
  for at in content.min_entries()..=content.entries.size - content.min_entries() {
    is_nearer = if nearest is some(found) {
      (at - index).abs() < (found - index).abs()
    } else {
      true
    }

    if is_nearer and content.entries[at].key.size <= page.capacity { nearest = at }
  }

  nearest else index
}
