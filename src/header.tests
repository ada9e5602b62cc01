test "any header fits in its page, and reads back" (fields: Header, version: page.Version) {
  largest = Header { page_count: (1 << 32) - 1, first_free: (1 << 32) - 1 }
  for header in [fields, largest] { expect decode(header.to_page(version)) == header }
}
