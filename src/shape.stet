// When to split and merge nodes. These choices affect only speed and space, since a node that's
// too big for its page spills into others.
import ./node { Entry, Node }
import ./page
import ./tally

// The most that the encoding adds to a node, and to the bytes of a key or a value, within a page.
const node_overhead = 40
const link_size = 22

fn prefixed_size(bytes: [u8]) -> Int {
  bytes.size + if bytes.size < 24 { 1 } else { 3 }
}

fn entry_size(entry: Entry) -> Int {
  prefixed_size(entry.key) + match entry.target {
    :value(value) => 3 + prefixed_size(value)
    :child(_) => link_size
  }
}

fn size_of(content: Node) -> Int {
  claim result >= 0

  var size = node_overhead + content.low.size + (content.high?.size else 0)
  for entry in content.entries { tally.add(edit size, entry_size(entry)) }
  size
}

// A branch needs two children, or the tree's height would have no bound.
fn min_entries(content: Node) -> Size {
  if content.is_leaf() { 1 } else { 2 }
}

// Where to split the node, or none if it fits or has too few entries. When keys are being appended
// the left part is left nearly full, since no more are likely to go there.
pub fn split_point(content: Node, is_appending: Bool) -> Size? {
  claim if result is some(index) { 0 < index < content.entries.size }

  (least, size) = (min_entries(content), size_of(content))
  if size <= page.capacity or content.entries.size < 2 * least { return none }

  // The left part will have an upper end too, which is likely to be about as long as the last key.
  range_size = content.low.size + content.entries[content.entries.size - 1].key.size
  nearly_full = page.capacity * 9 / 10 - range_size
  var room = if is_appending { max(size / 2, nearly_full) } else { size / 2 }
  for index in 0..content.entries.size - least {
    room -= entry_size(content.entries[index])
    if room < 0 and index >= least { return index }
  }

  content.entries.size - least
}

pub fn is_sparse(content: Node) -> Bool {
  is_hollow(content) or size_of(content) < page.capacity / 4
}

pub fn is_hollow(content: Node) -> Bool { content.entries.size < min_entries(content) }

// A hollow node is merged even if the result has to be split again.
pub fn should_merge(left: Node, right: Node) -> Bool {
  is_hollow(left) or is_hollow(right) or size_of(left) <= page.capacity - size_of(right)
}
