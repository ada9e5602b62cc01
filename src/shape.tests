import bytes
import ./node { Link }

fn leaf(value_sizes: [Size]) -> Node {
  var content = Node.empty_root()
  for index, size in value_sizes {
    _ = content.put(Entry { key: u16(index).be_bytes(), target: :value(List.filled(size, u8(0))) })
  }

  content
}

test "a node is split in the middle, or near its end when keys are appended" {
  expect split_point(leaf(List.filled(30, 100)), false) is none
  expect split_point(leaf(List.filled(40, 100)), false) == 20
  expect split_point(leaf(List.filled(40, 100)), true) == 33
}

test "a long value is parted from its neighbors, and then left alone" {
  expect split_point(leaf([1, 1, 9000]), false) == 2
  expect split_point(leaf([9000, 1, 1]), false) == 1
  expect split_point(leaf([9000]), false) is none
}

test "the size of a node with short keys is never underestimated" (sizes: List<u8>, link: Link) {
  expect bytes.encode(leaf(sizes.map(size => Size(size)))).size
    <= size_of(leaf(sizes.map(size => Size(size))))

  var branch = Node.root_above(200, link)
  for size in sizes {
    _ = branch.put(Entry { key: List.filled(size, u8(1)), target: :child(link) })
  }

  expect bytes.encode(branch).size <= size_of(branch)
}
