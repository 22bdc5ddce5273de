#!/bin/sh
# Resizes a store of half a million clusters, whose pages are spread over a file of some 40M.
set -eu

awk 'BEGIN {
  srand(1)
  for (i = 0; i < 500000; i++) printf "%d\n", rand() * 2000000000
}' > baskets.csv
"$PROGRAM" create store --columns 1 --size 16T --spare 50
"$PROGRAM" absorb store baskets.csv > /dev/null
head -n 50000 baskets.csv | "$PROGRAM" absorb store --batch 2 > /dev/null
"$PROGRAM" show store --sums > expected
"$PROGRAM" status store | grep -v '^leaves\|^bytes' > expected-status

expect_unchanged() {
  "$PROGRAM" show "$1" --sums | cmp expected -
  "$PROGRAM" status "$1" > status
  grep -v '^leaves\|^bytes' status | cmp expected-status -
  allowance=$(sed -n 's/^bytes: .* of //p' status)
  [ "$(wc -c < "$1")" -le "$allowance" ]
}

# A size that's too small is refused, with the least that will do.
before=$(cksum < store)
code=0
"$PROGRAM" resize store --size 1M --spare 0 2> refusal || code=$?
[ $code = 1 ]
[ "$(cksum < store)" = "$before" ]
least=$(($(sed 's/.* at least \([0-9]*\)K$/\1/' refusal) * 1024))
[ "$(wc -c < store)" -gt $least ]

# A resize that's killed leaves one size or the other, and can be run again.
for delay in 0.02 0.04 0.06 0.08 0.1 0.15; do
  cp store killed
  "$PROGRAM" resize killed --size $least --spare 0 &
  resizer=$!
  sleep $delay
  kill -9 $resizer 2> /dev/null || true
  code=0
  wait $resizer 2> /dev/null || code=$?
  [ $code = 0 ] || [ $code = 137 ]
  expect_unchanged killed
  [ "$allowance" = $least ] || [ "$allowance" = $((1 << 44)) ]

  "$PROGRAM" resize killed --size $least --spare 0
  expect_unchanged killed
  [ "$allowance" = $least ]
done

# With its room back, it takes new clusters without a rebuild.
"$PROGRAM" resize killed --size 16T
expect_unchanged killed
seq -100000 -1 | "$PROGRAM" absorb killed --batch 3 > /dev/null
"$PROGRAM" status killed | grep -qx 'rebuilds: 0'

# At the least size it's full, so it rebuilds and stays within that.
"$PROGRAM" resize store --size $least --spare 0
seq -1000 -1 | "$PROGRAM" absorb store --batch 3 > /dev/null
"$PROGRAM" status store > status
grep -qx 'baskets: 551000' status
grep -qx 'rebuilds: 1' status
[ "$(wc -c < store)" -le $least ]
