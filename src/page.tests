fn sample(version: Version, fill: u8) -> Page {
  Page { kind: :node, version, born: 1, next: 7, payload: List.filled(capacity, fill) }
}

test "a page reads back, and is unsettled until it's sealed" (page: Page, number: Number) {
  expect inspect(number, page.unsettled_bytes(number)) == :unsettled(page)
  expect inspect(number, page.settled_bytes(number)) == :settled(page)
}

test "a page that's cut short or in the wrong place is torn" {
  bytes = sample(3, 'a').settled_bytes(5)
  expect inspect(6, bytes) == :torn
  expect inspect(5, bytes[..each(0, 8, size - 1)]) == :torn
  expect inspect(0, List.filled(size, u8(0))) == :torn
}

test "a page with any one byte changed isn't settled" {
  var bytes = sample(3, 'a').settled_bytes(5)
  for at in 0..size {
    bytes[at] ^= 1
    expect inspect(5, bytes) is not :settled(_)
    bytes[at] ^= 1
  }
}

test "a read that races with an overwrite never finds the new page settled" {
  (before, after) = (sample(0x0101, 'a'), sample(0x0102, 'b'))
  (old_bytes, new_bytes) = (before.settled_bytes(5), after.unsettled_bytes(5))
  for cut in 0..=size {
    for mixed in [old_bytes[..cut] + new_bytes[cut..], new_bytes[..cut] + old_bytes[cut..]] {
      if inspect(5, mixed) is :settled(page) { expect page == before }
    }
  }
}
