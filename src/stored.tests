import ./memory { Files, Memory }
import ./node { Entry }
import ./storage { Sink, Source }

with Source, Sink = Memory { files: Files { pages: empty_store() } }

fn leaf_with_value(size: Size, fill: u8) -> Node {
  var leaf = Node.empty_root()
  _ = leaf.put(Entry { key: "k".bytes, target: :value(List.filled(size, fill)) })
  leaf
}

fn replace_root(content: Node) {
  var work = Draft.begin()
  for number in reverse load_settled(root).spills { work.free(number) }
  save(edit work, root, content)
  draft.perform(work)
}

test "a node of any size reads back" {
  size = each(0, 20_000) + each(page.capacity - 40..page.capacity)
  replace_root(leaf_with_value(size, 'a'))
  expect load_settled(root).node == leaf_with_value(size, 'a')
}

test "a link to a page that has had another use since is stale" {
  stale = Link { page: root.page, born: 2 }
  expect load(stale, number => some(storage.read_settled(number))) == :recycled
}

test "a long node that's rewritten while it's read is a lost race, and not a mixture" {
  replace_root(leaf_with_value(10_000, 'a'))
  var reads = 0
  overtaken_at = each(2, 3)
  loaded = load(root, number => {
    reads += 1
    if reads == overtaken_at { replace_root(leaf_with_value(10_000, 'b')) }
    some(storage.read_settled(number))
  })

  expect loaded == :raced
}

test "a spill page of another version is damage if the node hasn't changed" {
  replace_root(leaf_with_value(10_000, 'a'))
  Sink.write(
    :pages,
    page.offset(3),
    Page { ..storage.read_settled(3), version: 1 }.settled_bytes(3),
  )
  expect load_settled(root) fails Damaged { page: 3, problem: :misplaced }
}

test "a chain of spill pages that loops is damage" {
  replace_root(leaf_with_value(10_000, 'a'))
  target = each(root.page, 2, 3)
  Sink.write(
    :pages,
    page.offset(3),
    Page { ..storage.read_settled(3), next: target }.settled_bytes(3),
  )
  expect load_settled(root) fails Damaged { page: target, problem: :misplaced }
}
