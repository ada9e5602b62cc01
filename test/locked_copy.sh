#!/bin/sh
# Copies that are made under a real flock, beside a writer that keeps two keys equal, are sound.
set -e

if ! command -v flock > /dev/null; then
  echo "flock isn't installed" > "$SKIP_FILE"
  exit 0
fi

"$PROGRAM" live create
awk 'BEGIN { for (i = 1; i <= 500000; i++) printf "put\t%06d\t0\n", i }' | "$PROGRAM" live apply
awk 'BEGIN { for (i = 1; i <= 1000000; i++) printf "put\t000001\t%d\nput\t500000\t%d\n", i, i }' |
  "$PROGRAM" live apply --batch 2 > /dev/null &
writer=$!
trap 'kill $writer' EXIT

for _ in 1 2 3 4 5 6 7 8 9 10; do
  sleep 0.1
  rm -rf copy
  flock -s live/pages cp -r live copy
  "$PROGRAM" copy check > /dev/null
  test "$("$PROGRAM" copy get 000001)" = "$("$PROGRAM" copy get 500000)"
  test "$("$PROGRAM" copy recover)" = 'nothing to recover'
done

test "$("$PROGRAM" copy get 000001)" -gt 0
