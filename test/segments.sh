#!/bin/sh
# Boils down a full 64M store. With a --min-size of 5, its million clusters are almost as far from
# one group as another. With 1, the groups are a sample of them all.
set -eu

awk 'BEGIN {
  for (i = 0; i < 2500; i++) print i % 500
  srand(1)
  for (i = 0; i < 1000000; i++) printf "%d\n", 2000000000 + int(rand() * 140000) * 1000 + i % 1000
}' > baskets.csv
"$PROGRAM" create store --columns 1 --size 64M --spare 5
"$PROGRAM" absorb store baskets.csv > /dev/null
[ "$("$PROGRAM" show store | wc -l)" -gt 900000 ]
before=$(cksum < store)

totals=$(awk '{ sum += $1 } END { printf "%d %.0f", NR, sum }' baskets.csv)
for least in 1 5; do
  timeout 120 "$PROGRAM" segments store --count 500 --min-size $least --sums > sums
  [ "$(awk -F, '{ n += $2; sum += $3 } END { printf "%d %.0f", n, sum }' sums)" = "$totals" ]
done

"$PROGRAM" segments store --count 1 --min-size 2 --within 0 > none.csv
[ "$(cut -d, -f1,2 none.csv)" = 0,1002500 ]
[ "$(cksum < store)" = "$before" ]

# Segments that nobody is reading don't hold up a writer.
awk 'BEGIN {
  for (i = 0; i < 500 * 100; i++) printf "%d%s", i, (i % 100 < 99 ? "," : "\n")
}' > wide.csv
"$PROGRAM" create wide --columns 100 --size 16M
"$PROGRAM" absorb wide wide.csv > /dev/null
mkfifo pipe
"$PROGRAM" segments wide --count 500 > pipe &
reader=$!
exec 3< pipe
read -r _ <&3
timeout 60 "$PROGRAM" absorb wide wide.csv --batch 2 > /dev/null
[ "$(wc -l <&3)" = 499 ]
wait $reader
