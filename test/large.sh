#!/bin/sh
# Half a million keys in one transaction, a 50 MB value and a 1 MB key.
set -e
export LC_ALL=C

# Multiplying by a number that's prime to the count scatters the keys.
awk 'BEGIN { for (i = 0; i < 500000; i++) printf "key%06d\tvalue %d\n", i * 7919 % 500000, i }' > rows
{ printf 'long value\t'; head -c 50000000 /dev/zero | tr '\0' v; echo; } >> rows
{ head -c 1000000 /dev/zero | tr '\0' k; printf '\tlong key\n'; } >> rows
tab=$(printf '\t')

"$PROGRAM" store create
test "$(sed "s/^/put$tab/" rows | "$PROGRAM" store apply)" = 'committed 500002'
"$PROGRAM" store check | grep -x 'keys: 500002'

"$PROGRAM" store scan > scanned
sort rows | cmp - scanned
tail -n 100000 rows > sample
cut -f 1 sample | "$PROGRAM" store lookup | cmp - sample

cut -f 1 rows | sed "s/^/delete$tab/" | "$PROGRAM" store apply --batch 100000 > /dev/null
"$PROGRAM" store check > summary
grep -x 'keys: 0' summary
grep -x 'height: 1' summary
