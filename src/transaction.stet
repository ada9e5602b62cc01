// The writer's changes to the tree. They're made in memory, and then turned into pages.
import ./commit { Commit }
import ./draft { Draft }
import ./header
import ./loaded { Nodes, is_path, is_under, keeps_nodes, keeps_others, keeps_ranges }
import ./node { Entry, Link, Node }
import ./page
import ./shape
import ./storage { Damaged }
import ./stored { Stored, root }

// Each leaf has a page number of its own.
const max_leaves = 1 << 32

pub type Change = put(key: List<u8>, value: List<u8>) | delete(key: List<u8>)

type Transaction { work: Draft, nodes: Nodes, changed: Set<page.Number> }
  claim @nodes.has(root.page)
  claim every number in @changed { @nodes.has(number) }

// Works out the pages that these changes come to, or none if they change nothing. The store has to
// have been recovered.
pub fn prepare(take changes: List<Change>) -> Commit? {
  claim if succeeds and result is some(work) { work.is_ready() }

  var transaction = Transaction.begin()
  for change in take changes {
    match take change {
      :put(key, value) => transaction.put(key, value)
      :delete(key) => transaction.delete(key)
    }
  }

  transaction.finish()
}

fn Transaction.begin() -> Transaction {
  nodes = Map.of_pairs([(root.page, stored.load_settled(root))])
  Transaction { work: Draft.begin(), nodes, changed: Set() }
}

fn Transaction.put(edit self, take key: List<u8>, take value: List<u8>) {
  path = @path_to(key)
  spec found = @nodes
  leaf = path[path.size - 1]
  @mark_changed(leaf)

  // allow(slow-guard): it only compares the key with the ends of the range.
  index = @node(leaf).put(Entry { key, target: :value(value) })
  is_appending = @node(leaf).high is none and index + 1 == @node(leaf).entries.size

  for depth in reverse 1..path.size {
    // Only the levels that have been dealt with differ from what was found.
    invariant keeps_ranges(found, @nodes, path.size - depth)

    proof loaded.step_is_kept(found, @nodes, path, old key, depth)

    if not @split(path[depth - 1], path[depth], is_appending) { return }
  }

  @grow_root(is_appending)
}

fn Transaction.delete(edit self, key: [u8]) {
  path = @path_to(key)
  spec found = @nodes
  leaf = path[path.size - 1]
  index = @node(leaf).index_of(key) else return
  @mark_changed(leaf)
  @node(leaf).remove_at(index)
  prove keeps_ranges(found, @nodes, 0)

  is_emptied = @node(leaf).entries.is_empty()
  was_leaf_reshaped = @rebalance(path, key)
  if is_emptied and was_leaf_reshaped { @merge_empty_leaves(key) }
}

// A large entry may have an empty leaf on each side, so deleting it can leave several empty leaves
// in a row, of which `rebalance` merges only two. This merges the others. The key's leaf then stays
// empty only if it's the root, or if each sibling beside it has a large entry.
fn Transaction.merge_empty_leaves(edit self, key: [u8]) {
  // Each round takes in another leaf, so this limit is only there to show that the loop ends.
  for _ in 0..max_leaves {
    path = @path_to(key)
    if not @node(path[path.size - 1]).entries.is_empty() { return }

    was_leaf_reshaped = @rebalance(path, key)
    if not was_leaf_reshaped { return }
  }
}

// Merges and splits the nodes on the path, from the leaf up to the first that needs neither.
// Returns whether the leaf was merged or split under its parent.
fn Transaction.rebalance(edit self, path: [page.Number], key: [u8]) -> Bool {
  proved require is_path(@nodes, path, key), @nodes[root.page].node.level == path.size - 1

  spec found = @nodes
  var was_leaf_reshaped = false

  // A merge that's split again may give the parent a longer key, so a branch can grow here too.
  for depth in reverse 1..path.size {
    invariant keeps_ranges(found, @nodes, path.size - depth)

    proof loaded.step_is_kept(found, @nodes, path, key, depth)

    parent = path[depth - 1]
    merged = @merge(parent, path[depth], key)
    was_split = @split(parent, merged else path[depth], false)
    if merged is none and not was_split { return was_leaf_reshaped }
    was_leaf_reshaped = true  // The leaf comes first.
  }

  @shrink_root()
  @grow_root(false)
  was_leaf_reshaped
}

fn Transaction.finish(take self) -> Commit? {
  numbers = @changed.keys().sorted()
  var work = take @work, nodes = take @nodes
  for at, number in numbers {
    invariant every later in at..numbers.size { nodes.has(numbers[later]) }

    Stored { link, node: content, .. } = nodes.swap_remove(number) else panic("it was loaded")
    stored.save(edit work, link, content)
  }

  work.finish()
}

fn Transaction.entry(self, number: page.Number) -> edit Stored {
  @nodes.get(number) else panic("a node is loaded before it's used")
}

// Call `mark_changed` before editing the result.
fn Transaction.node(self, number: page.Number) -> edit Node { @entry(number).node }

// The pages from the root down to the leaf that answers for the key.
fn Transaction.path_to(edit self, key: [u8]) -> List<page.Number> {
  claim if succeeds {
    is_path(@nodes, result, key) and @nodes[root.page].node.level == result.size - 1
  }

  var path: List<page.Number> = [root.page], number = root.page
  if not @node(number).covers(key) { fail Damaged { page: number, problem: :malformed } }
  while not @node(number).is_leaf() {
    invariant is_path(@nodes, path, key) and path.last() == number
    decreases @nodes[number].node.level

    number = @load_child(number, @node(number).child_index(key))
    path.push(number)
  }

  path
}

fn Transaction.load_child(edit self, parent: page.Number, index: Size) -> page.Number {
  proved require @nodes.has(parent),
    not @nodes[parent].node.is_leaf(),
    index < @nodes[parent].node.entries.size
  claim keeps_nodes(old @nodes, @nodes)
  claim if succeeds {
    is_under(@nodes, parent, result)
      and @nodes[parent].node.is_parent_of(index, @nodes[result].node)
  }

  link = @node(parent).child(index)
  if not @nodes.has(link.page) { @nodes[link.page] = stored.load_settled(link) }
  if not @node(parent).is_parent_of(index, @node(link.page)) {
    fail Damaged { page: link.page, problem: :misplaced }
  }

  link.page
}

fn Transaction.mark_changed(edit self, number: page.Number) {
  proved require @nodes.has(number)
  claim keeps_nodes(old @nodes, @nodes) and @nodes.size == old @nodes.size

  @changed.add(number)
  @free_spills(number)
}

// They're freed last first, so that they're allocated again in the same order.
fn Transaction.free_spills(edit self, number: page.Number) {
  proved require @nodes.has(number)
  claim keeps_nodes(old @nodes, @nodes) and @nodes.size == old @nodes.size

  while @entry(number).spills.pop() is some(spill) {
    invariant keeps_nodes(old @nodes, @nodes) and @nodes.size == old @nodes.size
    decreases @nodes[number].spills.size

    @work.free(spill)
  }
}

fn Transaction.add_node(edit self, take content: Node) -> Link {
  claim keeps_nodes(old @nodes, @nodes)
  claim if succeeds {
    not (old @nodes).has(result.page)
      and @nodes.size > old @nodes.size
      and @nodes.get(result.page) is some(added)
      and identical(added.node, old content)
  }

  link = Link { page: @work.allocate(), born: @work.version() }
  if @nodes.has(link.page) { fail Damaged { page: link.page, problem: :misplaced } }
  @nodes[link.page] = Stored { link, version: link.born, node: content, spills: [] }
  @changed.add(link.page)
  link
}

fn Transaction.remove_node(edit self, number: page.Number) -> Node {
  proved require @nodes.has(number), number != root.page
  claim if succeeds { identical(result, (old @nodes)[number].node) }
  claim keeps_others(old @nodes, @nodes, number, number)

  @free_spills(number)
  @work.free(number)
  _ = @changed.swap_remove(number)
  (@nodes.swap_remove(number) else panic("a node is loaded before it's removed")).node
}

// Splits the child into as many parts as it needs, and returns whether it needed any.
fn Transaction.split(
  edit self,
  parent: page.Number,
  child: page.Number,
  is_appending: Bool,
) -> Bool {
  proved require is_under(@nodes, parent, child)
  claim if succeeds {
    keeps_ranges(old @nodes, @nodes, (old @nodes)[parent].node.level)
  }

  // A left part waits until the part to its right has been split as far as it needs.
  var part = child, waiting = List<page.Number>(), was_split = false
  loop {
    // The parent keeps its range, so it answers for the key at which any part is split.
    invariant keeps_ranges(old @nodes, @nodes, (old @nodes)[parent].node.level)
    invariant every number in waiting { is_under(@nodes, parent, number) }

    // Each split adds a node, and there are only so many page numbers.
    invariant @nodes.size <= 1 << 32
    decreases ((1 << 32) - @nodes.size, waiting.size)

    if shape.split_key(@node(part), is_appending) is some(low) {
      waiting.push(part)
      part = @split_at(parent, part, low)
      was_split = true
    } else {
      part = waiting.pop() else return was_split
    }
  }
}

// Moves the child's keys from `low` on into a new sibling, and returns the sibling's page.
fn Transaction.split_at(
  edit self,
  parent: page.Number,
  child: page.Number,
  low: [u8],
) -> page.Number {
  proved require is_under(@nodes, parent, child), @nodes[child].node.can_split_at(low)
  claim if succeeds {
    keeps_ranges(old @nodes, @nodes, (old @nodes)[parent].node.level)
  }

  claim if succeeds {
    is_under(@nodes, parent, child) and is_under(@nodes, parent, result)
  }

  claim if succeeds {
    keeps_others(old @nodes, @nodes, parent, child) and @nodes.size > old @nodes.size
  }

  @mark_changed(child)
  @mark_changed(parent)

  // allow(slow-guard): it only looks for the key in one node.
  link = @add_node(@node(child).split_off(low))
  prove keeps_others(old @nodes, @nodes, child, child)
  prove identical(@nodes[parent].node, (old @nodes)[parent].node)
  prove (old @nodes)[child].node.covers(low)

  // allow(slow-guard): it only compares the key with the ends of the range.
  _ = @node(parent).put(Entry { key: low, target: :child(link) })
  link.page
}

// If the child that answers for the key is sparse, joins it with a sibling, and returns the page
// that has both.
fn Transaction.merge(
  edit self,
  parent: page.Number,
  child: page.Number,
  key: [u8],
) -> page.Number? {
  proved require is_under(@nodes, parent, child), @nodes[parent].node.covers(key)
  proved require @nodes[parent].node.level <= @nodes[root.page].node.level
  claim if succeeds {
    keeps_ranges(old @nodes, @nodes, (old @nodes)[parent].node.level)
  }

  claim if succeeds { is_under(@nodes, parent, result else child) }

  if not shape.is_sparse(@node(child)) { return none }
  if @node(parent).is_hollow() { fail Damaged { page: parent, problem: :malformed } }

  index = @node(parent).child_index(key)
  right_index = try @pair_to_merge(parent, child, index)
  left = @load_child(parent, right_index - 1)
  right = @load_child(parent, right_index)

  @mark_changed(parent)
  prove keeps_nodes(old @nodes, @nodes)
  prove is_under(@nodes, parent, left) and is_under(@nodes, parent, right)
  spec level = @nodes[parent].node.level
  @absorb(left, right)
  prove keeps_ranges(old @nodes, @nodes, level)
  @node(parent).remove_at(right_index)
  left
}

// Chooses a sibling for the child at `index`, and returns the index of the right one of the two.
fn Transaction.pair_to_merge(
  edit self,
  parent: page.Number,
  child: page.Number,
  index: Size,
) -> Size? {
  proved require @nodes.has(child), @nodes.has(parent), not @nodes[parent].node.is_leaf()
  proved require index < @nodes[parent].node.entries.size
  claim keeps_nodes(old @nodes, @nodes)
  claim if succeeds and result is some(right) { 0 < right < @nodes[parent].node.entries.size }

  looks_right =
    (@node(child).entries.is_empty() or index == 0) and index + 1 < @node(parent).entries.size
  right = if looks_right { @partner_at(parent, child, index + 1) } else { none }

  // An empty leaf joins an empty one first, since no delete would ever come to that one.
  if right is some(partner) and @node(partner).entries.is_empty() { return index + 1 }
  if index > 0 and @partner_at(parent, child, index - 1) is not none { return index }
  if right is none { none } else { index + 1 }
}

// The page of the child's sibling at this index, if the two should be merged.
fn Transaction.partner_at(
  edit self,
  parent: page.Number,
  child: page.Number,
  index: Size,
) -> page.Number? {
  proved require @nodes.has(child), @nodes.has(parent), not @nodes[parent].node.is_leaf()
  proved require index < @nodes[parent].node.entries.size
  claim keeps_nodes(old @nodes, @nodes)
  claim if succeeds and result is some(partner) { @nodes.has(partner) }

  if not @is_worth_loading(parent, index) { return none }

  sibling = @load_child(parent, index)
  if shape.should_merge(@node(child), @node(sibling)) { sibling } else { none }
}

// A leaf whose number of pages gives away a large entry wouldn't be merged, so it needn't be read.
fn Transaction.is_worth_loading(self, parent: page.Number, index: Size) -> Bool {
  proved require @nodes.has(parent), not @nodes[parent].node.is_leaf()
  proved require index < @nodes[parent].node.entries.size

  branch = @node(parent)
  link = branch.child(index)
  if branch.level > 1 or @nodes.has(link.page) { return true }

  not stored.has_more_pages(
    link,
    shape.most_pages(branch.entries[index].key, branch.high_of(index)),
  )
}

fn Transaction.absorb(edit self, left: page.Number, right: page.Number) {
  proved require @nodes.has(left), @nodes.has(right), right != root.page
  proved require @nodes[left].node.is_left_of(@nodes[right].node)
  claim keeps_others(old @nodes, @nodes, left, right)

  claim if succeeds {
    @nodes.get(left) is some(both)
      and both.node.level == (old @nodes)[left].node.level
      and both.node.low == (old @nodes)[left].node.low
      and both.node.high == (old @nodes)[right].node.high
  }

  @mark_changed(left)
  absorbed = @remove_node(right)
  @node(left).absorb(absorbed)
}

// The root can't move, so it's the root's contents that move down into a new child.
fn Transaction.grow_root(edit self, is_appending: Bool) {
  while shape.split_key(@node(root.page), is_appending) is not none {
    decreases 255 - @nodes[root.page].node.level

    @mark_changed(root.page)
    level = @node(root.page).level

    // Branches have two children or more, so a sound tree runs out of pages long before levels.
    if level == u8.max_value() { fail Damaged { page: root.page, problem: :malformed } }
    child = @add_node(replace(edit @node(root.page), Node.empty_root()))
    @node(root.page) = Node.root_above(level, child)
    _ = @split(root.page, child.page, is_appending)
    prove @nodes[root.page].node.level == level + 1
  }
}

fn Transaction.shrink_root(edit self) {
  while not @node(root.page).is_leaf() and @node(root.page).entries.size == 1 {
    decreases @nodes[root.page].node.level

    @mark_changed(root.page)
    only_child = @remove_node(@load_child(root.page, 0))
    @node(root.page) = only_child
  }
}
