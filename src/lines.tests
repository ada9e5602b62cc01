test "any key and value fit on one line, and read back" (key: List<u8>, value: List<u8>) {
  (line, rest) = record(key, value).cut('\n')
  expect rest?.size == 0
  expect parse_change("put\t".bytes + line) == :put(key, value)
}

test "only what would break a line up is escaped" {
  expect record("a\\\tb", "é\r\n".bytes) == concat([`a\\\tb`, "\t", `é\r\n`, "\n"])
  expect parse_field(`a\\\tb\r\n`) == "a\\\tb\r\n".bytes
  expect record("a", none) == "a\n".bytes
}

test "a line that could be misread is refused" {
  expect parse_change(each("", "put a b", "put\ta", "delete", "get\ta")) fails :not_a_change
  expect parse_change(each("put\ta\tb\tc", "delete\ta\tb", "delete\ta\r")) fails :bare_control
  expect parse_change(each("delete\ta\\", "delete\t\\x")) fails :bad_escape
}
