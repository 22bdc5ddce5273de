#!/bin/sh
# Runs the most columns and the largest amounts through $PROGRAM, until the store has been rebuilt.
set -eu

awk 'BEGIN {
  srand(1)
  for (row = 0; row < 70; row++) {
    for (column = 1; column <= 65535; column++) {
      printf "%s%s", (rand() < 0.5 ? "-2147483648" : "2147483647"), (column < 65535 ? "," : "\n")
    }
  }
}' > baskets.csv

"$PROGRAM" create store --columns 65535 --size 320M --spare 0
"$PROGRAM" absorb store baskets.csv > /dev/null
"$PROGRAM" status store | grep -q '^rebuilds: [1-9]'
[ "$("$PROGRAM" show store | cut -d, -f1 | awk '{ n += $1 } END { print n }')" = 70 ]
[ "$(wc -c < store)" -le $((320 * 1024 * 1024)) ]
