// A node of the tree, as a value. Every node carries the range of keys that it answers for, so a
// leaf says by itself whether a key is in the store, however stale the path that led to it was.
import bytes { Bytes }
import ./page

// A pointer to a node. It no longer fits once the page has been put to another use.
pub data Link { page: page.Number, born: page.Version }

pub type Target = value(List<u8>) | child(Link)
pub data Entry { key: List<u8>, target: Target }

// A node answers for the keys from `low` up to but not including `high`, where none is no limit. A
// leaf has level 0. In a branch, each entry's key is the `low` of its child.
pub type Node {
  pub readonly level: u8,
  pub readonly low: List<u8>,
  pub readonly high: List<u8>?,
  pub readonly entries: List<Entry>,
}
  claim is_below(@low, @high)
  claim every i in 1..@entries.size { @entries[i - 1].key < @entries[i].key }
  claim every entry in @entries { @low <= entry.key and is_below(entry.key, @high) }
  claim every entry in @entries { (entry.target is :value(_)) == (@level == 0) }
  claim @level == 0 or (@entries.size > 0 and @entries[0].key == @low)

pub Node is Bytes { is_saved = true }

pub fn is_below(key: [u8], limit: List<u8>?) -> Bool {
  if limit is some(high) { key < high } else { true }
}

pub fn Node.empty_root() -> Node { Node { level: 0, low: [], high: none, entries: [] } }

// A new root, with the old one as its only child.
pub fn Node.root_above(level: u8, child: Link) -> Node {
  Node {
    level: level + 1,
    low: [],
    high: none,
    entries: [Entry { key: [], target: :child(child) }],
  }
}

pub fn Node.is_leaf(self) -> Bool { @level == 0 }

// A branch needs two children, or the tree's height would have no bound.
pub fn Node.min_entries(self) -> Size {
  if @is_leaf() { 1 } else { 2 }
}

// A hollow leaf is sound. A transaction never leaves a hollow branch, so a stored one is damage.
pub fn Node.is_hollow(self) -> Bool { @entries.size < @min_entries() }

pub fn Node.covers(self, key: [u8]) -> Bool {
  claim result == (not key < @low and if @high is some(high) { key < high } else { true })

  @low <= key and is_below(key, @high)
}

// The index of the first entry whose key is at least `key`.
pub fn Node.position(self, key: [u8]) -> Size {
  claim result <= @entries.size
  claim every i in 0..@entries.size { (@entries[i].key < key) == (i < result) }

  @entries.partition_point(entry => entry.key < key)
}

fn Node.has_at(self, index: Size, key: [u8]) -> Bool {
  index < @entries.size and @entries[index].key == key
}

pub fn Node.value_of(self, key: [u8]) -> List<u8>? {
  require @is_leaf()
  claim (result is none) == every entry in @entries { entry.key != key }
  claim every entry in @entries {
    if entry.key == key { result is some(value) and entry.target == :value(value) }
  }

  index = @position(key)
  if @has_at(index, key) and @entries[index].target is :value(value) { value } else { none }
}

// The index of the child that answers for `key`.
pub fn Node.child_index(self, key: [u8]) -> Size {
  require not @is_leaf(), @covers(key)
  claim result < @entries.size and @entries[result].key <= key
  claim result + 1 == @entries.size or key < @entries[result + 1].key

  index = @position(key)
  if @has_at(index, key) { index } else { index - 1 }
}

pub fn Node.child(self, index: Size) -> Link {
  require not @is_leaf(), index < @entries.size

  :child(link) = @entries[index].target else panic("a branch holds only children")
  link
}

pub fn Node.child_for(self, key: [u8]) -> Link {
  require not @is_leaf(), @covers(key)

  @child(@child_index(key))
}

// Where the range of the child at `index` ends.
pub fn Node.high_of(self, index: Size) -> List<u8>? {
  if @entries.get(index + 1) is some(next) { next.key } else { @high }
}

// Whether `child` is exactly what the entry at `index` describes.
pub fn Node.is_parent_of(self, index: Size, child: Node) -> Bool {
  require index < @entries.size

  ends_alike = if @entries.get(index + 1) is some(next) {
    child.high == next.key
  } else {
    child.high == @high
  }

  Int(child.level) + 1 == @level and child.low == @entries[index].key and ends_alike
}

// Adds the entry, or replaces the one with its key, and returns its index.
pub fn Node.put(edit self, take entry: Entry) -> Size {
  require @covers(entry.key), (entry.target is :value(_)) == @is_leaf()
  claim @low == old @low and @high == old @high and @level == old @level
  claim result < @entries.size and @entries[result] == old entry
  claim @entries[..result] == (old @entries)[..result]
  claim @entries[result + 1..] == (old @entries)[result..]
    or (@entries[result + 1..] == (old @entries)[result + 1..]
      and (old @entries)[result].key == (old entry).key)

  index = @position(entry.key)
  if @has_at(index, entry.key) { @entries[index] = entry } else { @entries.insert(index, entry) }
  index
}

pub fn Node.remove_at(edit self, index: Size) {
  require index < @entries.size, @is_leaf() or index > 0
  claim @low == old @low and @high == old @high and @level == old @level
  claim @entries == (old @entries)[..index] + (old @entries)[index + 1..]

  _ = @entries.remove(index)
}

pub fn Node.index_of(self, key: [u8]) -> Size? {
  claim if result is some(index) { index < @entries.size and @entries[index].key == key }
  claim if result is none {
    every entry in @entries { entry.key != key }
  }

  index = @position(key)
  if @has_at(index, key) { index } else { none }
}

// The shortest key that parts two neighbors. Short ones let a branch have more children.
fn separator(left: [u8], right: [u8]) -> List<u8> {
  require left < right
  claim left < result and result <= right

  shared_size = left.common_prefix(right).size
  proof less_past(right, right[..shared_size + 1], shared_size + 1)
  copy right[..shared_size + 1]
}

// A leaf can be split anywhere inside its range, even if that leaves a part with no entries.
pub fn Node.can_split_at(self, key: [u8]) -> Bool {
  @low < key and is_below(key, @high) and (@is_leaf() or @index_of(key) is not none)
}

// The key that parts the entries from `index` on from those before.
pub fn Node.separator_at(self, index: Size) -> List<u8> {
  require 0 < index < @entries.size
  claim @can_split_at(result) and @entries[index - 1].key < result <= @entries[index].key

  if @is_leaf() {
    separator(@entries[index - 1].key, @entries[index].key)
  } else {
    copy @entries[index].key
  }
}

// Moves the keys from `low` on into a new right sibling, and returns it.
pub fn Node.split_off(edit self, take low: List<u8>) -> Node {
  require @can_split_at(low)
  claim @entries + result.entries == old @entries and result.low == old low
  claim @low == old @low and @high == result.low and result.high == old @high
  claim @level == old @level and result.level == @level
  claim (old self).covers(result.low)

  entries = @entries.split_off(@position(low))
  high = replace(edit @high, low)
  Node { level: @level, low, high, entries }
}

pub fn Node.is_left_of(self, right: Node) -> Bool { @level == right.level and @high == right.low }

// Takes over the range and the entries of the right sibling.
pub fn Node.absorb(edit self, take right: Node) {
  require @is_left_of(right)
  claim @entries == old @entries + (old right).entries
  claim @low == old @low and @high == (old right).high and @level == old @level

  Node { high, entries, .. } = take right
  @entries.append(entries)
  @high = high
}
