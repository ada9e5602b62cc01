import ./ring

test "any header fits in its page, and reads back" (fields: Header, version: page.Version) {
  (last, runs) =
    ((1 << 62) - 1, List.filled(ring.max_runs, ring.Run { start: 1 << 31, size: 1 << 31 }))
  slots = ring.Ring { runs, first: last, end: last, reached: 1 << 32 }
  kept = Retention { limit: 1_000_000, commits: 1_000_000, oldest: last, ring: slots }
  largest = Header { page_count: (1 << 32) - 1, first_free: (1 << 32) - 1, retention: kept }
  for header in [fields, largest] { expect decode(header.to_page(version)) == header }
}

test "a header that keeps only the latest commit is written as earlier builds wrote it" {
  expect Header { page_count: 2, first_free: none }.to_page(1).payload
    == [0x82, 0x5e, 0x99, 0x43, 0xa1, 0x02, 0xe0]
}

test "an earlier build's header doesn't say since when nothing was rolled back" {
  fields = Header { page_count: 2, first_free: none }
  expect fields.to_page(7).born == 1 and no_rollback_since(fields.to_page(7)) is none
  expect no_rollback_since(fields.to_page(7, 4)) == 4
}
