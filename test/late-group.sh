#!/bin/sh
# A small group that comes after a store has filled up, far from a big one, keeps its own clusters.
set -eu

awk 'BEGIN {
  srand(1)
  for (i = 0; i < 300000; i++) {
    reach = i % 3 ? 50 : 20000
    printf "%d,%d,%d\n", -rand() * reach, -rand() * reach, -rand() * reach
  }
}' > shop.csv
awk 'BEGIN { for (i = 0; i < 500; i++) printf "%d,%d,0\n", 5000 + i % 7, i % 5 }' > late.csv

"$PROGRAM" create store --columns 3 --size 1M --spare 50
"$PROGRAM" absorb store shop.csv > /dev/null
"$PROGRAM" status store | grep -q '^rebuilds: [1-9]'
"$PROGRAM" absorb store late.csv --batch 2 > /dev/null
[ "$("$PROGRAM" show store | awk -F, '$2 >= 5000 { n += $1 } END { print n + 0 }')" = 500 ]
