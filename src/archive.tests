import ./memory { Files, Memory }

fn sample(number: page.Number) -> Page {
  Page { kind: :node, version: number + 1, born: 1, next: none, payload: "page {number}".bytes }
}

with Source, Sink = Memory {
  files: Files {
    pages: List.filled_by(200, number => sample(number).settled_bytes(number)).flatten(),
  },
}

// Two runs, and the first of them crosses from one block of labels to the next.
const sample_ring = Ring {
  runs: [ring.Run { start: 100, size: 50 }, ring.Run { start: 0, size: 100 }],
  first: 1000,
  end: 1070,
}

fn save_sample() {
  save(sample_ring, 500, List.filled_by(70, number => page.Number(number)))
}

fn image_at(position: Position) -> Page? { (try label_at(sample_ring, position)).image() }

test "the archive gives back the pages that it saved" {
  save_sample()
  for number in 0..70 { expect image_at(1000 + number) == sample(number) }
  expect label_at(sample_ring, 1051)
    == Label { slot: 1, page: 51, images: 70, from: 52, until: 500 }
  expect label_at(sample_ring, each(999, 1070)) is none
}

test "labels are read up to the end of a block, a run or the ring" {
  save_sample()
  for (position, count) in [(1000, 28), (1028, 22), (1050, 20), (1070, 0)] {
    expect labels_from(sample_ring, position)
      == List.filled_by(count, index => label_at(sample_ring, position + index))
  }
}

test "a slot's label from one time round isn't taken for another's" {
  save_sample()
  expect label_at(Ring { ..sample_ring, first: 850, end: 920 }, 850) is none
}

test "an image isn't taken for another version of its page" {
  save_sample()
  label = label_at(sample_ring, 1003) else panic("it was saved")
  Sink.write(:kept, image_offset(label.slot), Page { ..sample(3), version: 9 }.settled_bytes(3))
  expect label.image() is none
}

test "a changed byte spoils its own slot, and no other" {
  save_sample()
  at = each(label_offset(101), image_offset(101)) + each(0..label_size)
  Source.files.kept[at] ^= 1
  expect [image_at(1000), image_at(1001), image_at(1002)] == [sample(0), none, sample(2)]
}

test "a file that's lost has no labels" {
  expect labels_from(sample_ring, 1050) == List.filled(20, none)
}
