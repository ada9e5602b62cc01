import bytes
import ./node { Link }

fn leaf(value_sizes: [Size]) -> Node {
  var content = Node.empty_root()
  for index, size in value_sizes {
    _ = content.put(Entry { key: u16(index).be_bytes(), target: :value(List.filled(size, u8(0))) })
  }

  content
}

// The index of the first entry that a split moves to the new node, or none if there's no split.
fn first_to_move(content: Node, is_appending: Bool) -> Size? {
  content.position(try split_key(content, is_appending))
}

test "a node is split in the middle, or near its end when keys are appended" {
  expect first_to_move(leaf(List.filled(30, 100)), false) is none
  expect first_to_move(leaf(List.filled(40, 100)), false) == 20
  expect first_to_move(leaf(List.filled(40, 100)), true) == 33
}

test "a long value is parted from its neighbors, and then left alone" {
  expect first_to_move(leaf([1, 1, 9000]), false) == 2
  expect first_to_move(leaf([9000, 1, 1]), false) == 1
  expect first_to_move(leaf([9000]), false) is none
}

test "a large entry's leaf is split until its range has no other key, and is never merged" {
  var content = leaf([1, 70_000, 1])
  expect split_key(content, false) == [0, 1]
  content = content.split_off([0, 1])
  expect split_key(content, false) == [0, 1, 0]
  _ = content.split_off([0, 1, 0])
  expect split_key(content, false) is none
  expect not should_merge(content, leaf([])) and not should_merge(leaf([]), content)
}

test "a branch isn't split at a key that's longer than a page, if it has another" {
  link = Link { page: 2, born: 1 }
  var branch = Node.root_above(0, link)
  for index, size in [1000, 1000, 5000, 1000, 1000] {
    _ = branch.put(Entry { key: List.filled(size, u8(index)), target: :child(link) })
  }

  expect first_to_move(branch, false) == 2
}

test "the size of a node with short keys is never underestimated" (sizes: List<u8>, link: Link) {
  expect bytes.encode(leaf(sizes.map(size => Size(size)))).size
    <= weight_of(leaf(sizes.map(size => Size(size))))

  var branch = Node.root_above(200, link)
  for size in sizes {
    _ = branch.put(Entry { key: List.filled(size, u8(1)), target: :child(link) })
  }

  expect bytes.encode(branch).size <= weight_of(branch)
}
