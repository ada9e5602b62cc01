fn leaf(keys: [Str]) -> Node {
  var node = Node.empty_root()
  for key in keys {
    _ = node.put(Entry { key: key.bytes, target: :value(key.upper_ascii().bytes) })
  }

  node
}

fn keys_of(node: Node) -> Text { node.entries.map(entry => entry.key.utf8_lossy()).join(" ") }

test "a leaf keeps its keys in order, each once" {
  node = leaf(["pear", "apple", "fig", "apple"])
  expect keys_of(node) == "apple fig pear"
  expect node.value_of("fig") == "FIG".bytes
  expect node.value_of(each("", "fi", "figs", "z")) is none
}

test "a split parts the halves by a short key, and a merge undoes it" {
  whole = leaf(["apple", "apricot", "fig"])
  var left = copy whole
  right = left.split_off(left.separator_at(1))
  expect keys_of(left) == "apple" and keys_of(right) == "apricot fig"
  expect right.low == "apr".bytes
  expect left.covers("apq") and not left.covers("apr") and right.covers("apr")

  left.absorb(right)
  expect left == whole
}

test "a branch sends each key to the child that answers for it" {
  var branch = Node.root_above(0, Link { page: 2, born: 1 })
  _ = branch.put(Entry { key: "m".bytes, target: :child(Link { page: 3, born: 1 }) })
  expect branch.child(branch.child_index(each("", "a", "lzz"))).page == 2
  expect branch.child(branch.child_index(each("m", "m ", "z"))).page == 3
}

test "a node that breaks its rules can't be read" {
  encoded = bytes.encode(leaf(["aa", "bb"]))
  expect bytes.try_decode<Node>(encoded) == leaf(["aa", "bb"])
  expect bytes.try_decode<Node>(encoded.replace("aa", each("bb", "cc"))) is none
}
