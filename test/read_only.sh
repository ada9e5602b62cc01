#!/bin/sh
# A writer is killed at each of its syncs. Readers then see the committed value, and their system
# calls show that they neither write nor lock. If they can't ask about the writer's lock, they fail.
set -e

if ! strace -o /dev/null true; then
  echo "strace can't run here" > "$SKIP_FILE"
  exit 0
fi

"$PROGRAM" store create

for case in '1 old' '2 old' '3 new' '4 new'; do
  set -- $case
  "$PROGRAM" store put key old
  if strace -o /dev/null -e "inject=fdatasync:signal=KILL:when=$1" "$PROGRAM" store put key new; then
    echo "the writer wasn't killed"
    exit 1
  fi

  before=$(cksum store/*)
  test "$(strace -f -o "get$1.calls" "$PROGRAM" store get key)" = "$2"
  test "$(echo key | strace -f -o "lookup$1.calls" "$PROGRAM" store lookup | cut -f 2)" = "$2"
  test "$(strace -f -o "scan$1.calls" "$PROGRAM" store scan | cut -f 2)" = "$2"
  strace -f -o "check$1.calls" "$PROGRAM" store check > /dev/null
  test "$(cksum store/*)" = "$before"
done

# The header is written and the pages are unsettled, so the answer depends on the writer's lock.
"$PROGRAM" store recover > /dev/null
strace -o /dev/null -e inject=fdatasync:signal=KILL:when=3 "$PROGRAM" store put key newer || true
for command in 'get key' lookup scan check; do
  code=0
  output=$(echo key | strace -o /dev/null -e inject=fcntl:error=ENOLCK "$PROGRAM" store $command) ||
    code=$?
  test "$code" = 5
  test -z "$output"
done
test "$("$PROGRAM" store get key)" = newer

# With earlier commits kept, the second sync is of their pages.
"$PROGRAM" store keep 3
for case in '1 old' '2 old' '3 old' '4 new' '5 new'; do
  set -- $case
  "$PROGRAM" store put key older
  earlier=$("$PROGRAM" store versions | sed -n 's/latest: //p')
  "$PROGRAM" store put key old
  strace -o /dev/null -e "inject=fdatasync:signal=KILL:when=$1" "$PROGRAM" store put key new || true

  before=$(cksum store/*)
  test "$(strace -f -o "latest$1.calls" "$PROGRAM" store get key --at latest)" = "$2"
  test "$(strace -f -o "earlier$1.calls" "$PROGRAM" store get key --at "$earlier")" = older
  strace -f -o "check_earlier$1.calls" "$PROGRAM" store check --at "$earlier" > /dev/null
  strace -f -o "versions$1.calls" "$PROGRAM" store versions > /dev/null
  test "$(cksum store/*)" = "$before"
done

grep -q 'kept-pages.*O_RDONLY' earlier2.calls
grep -q 'journal.*O_RDONLY' get2.calls
forbidden='open.*O_(RDWR|WRONLY|CREAT)|SETLK|flock\(|pwrite|truncate|sync\(|mkdir|rename'
if grep -E "$forbidden" ./*.calls; then
  exit 1
fi
