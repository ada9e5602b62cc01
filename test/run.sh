#!/bin/sh
# The output and exit codes of the built program.
set -e

expect() {
  expected_code=$1 expected_output=$2
  shift 2
  code=0
  output=$("$PROGRAM" "$@") || code=$?
  if [ "$code" != "$expected_code" ] || [ "$output" != "$expected_output" ]; then
    echo "$*: expected $expected_code and '$expected_output', but got $code and '$output'"
    exit 1
  fi
}

expect 5 '' fruit get apple
expect 0 '' fruit create
expect 0 '' fruit put apple red
expect 0 red fruit get apple
expect 1 '' fruit get pear
expect 2 '' fruit get

# Keys and values are bytes, and needn't be UTF-8.
odd=$(printf 'a\377\tb')
expect 0 '' fruit put "$odd" "$odd"
expect 0 "$odd" fruit get "$odd"

# A last line with no newline is refused, whether it comes from a file or a pipe.
printf 'put\tfig\tpurple\ndelete\tapple' > cut_short
expect 2 '' fruit apply < cut_short
cat cut_short | expect 2 'committed 1' fruit apply --batch 1
expect 0 red fruit get apple

# Output that can't be written is a failed file operation, and doesn't exit as a panic would.
for command in 'get apple' lookup scan check versions shrink recover apply; do
  input=apple
  if [ "$command" = apply ]; then input='delete\tpear'; fi
  code=0
  printf "$input\n" | "$PROGRAM" fruit $command > /dev/full || code=$?
  if [ "$code" != 5 ]; then
    echo "$command: expected 5 when its output is lost, but got $code"
    exit 1
  fi
done
