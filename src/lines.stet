// The text that commands read and print: a record on each line, with tabs between its fields. A
// field can hold any bytes, since \\, \t, \n and \r stand for those that would break a line up.
import ./transaction { Change }

pub table BadLine | message: LogLine {
  bad_escape      | "a backslash has to be followed by t, n, r or another backslash"
  bare_control    | "a tab or a carriage return in a key or a value has to be escaped"
  not_a_change    | "expected put, a key and a value, or delete and a key, with tabs between them"
  cut_short       | "the line has no newline, so it may have been cut short"
}

const escaped = ascii_set("\\\t\n\r")

fn add_field(edit out: List<u8>, field: [u8]) {
  var rest = field
  while rest.find_in(escaped) is some(at) {
    out.extend(rest[..at])
    out.extend(match rest[at] {
      '\t' => `\t`
      '\n' => `\n`
      '\r' => `\r`
      else => `\\`
    })

    rest = rest[at + 1..]
  }

  out.extend(rest)
}

// A key with no value is printed alone.
pub fn record(key: [u8], value: [u8]?) -> List<u8> {
  var out = List<u8>()
  out.reserve(key.size + (value?.size else 0) + 2)
  add_field(edit out, key)
  if value is some(bytes) {
    out.push('\t')
    add_field(edit out, bytes)
  }

  out.push('\n')
  out
}

pub fn parse_field(field: [u8]) -> List<u8> {
  var out = List<u8>(), rest = field
  while rest.find_in(escaped) is some(at) {
    if rest[at] != '\\' { fail BadLine.bare_control }
    out.extend(rest[..at])
    out.push(match rest.get(at + 1) {
      some('t') => '\t'
      some('n') => '\n'
      some('r') => '\r'
      some('\\') => '\\'
      else => fail BadLine.bad_escape
    })

    rest = rest[at + 2..]
  }

  out.extend(rest)
  out
}

pub fn parse_change(line: [u8]) -> Change {
  if line.strip_prefix("delete\t") is some(key) { return :delete(parse_field(key)) }

  fields = line.strip_prefix("put\t") else fail BadLine.not_a_change
  (key, some(value)) = fields.cut('\t') else fail BadLine.not_a_change
  :put(parse_field(key), parse_field(value))
}
