#!/bin/sh
# Labels baskets through pipes, and with the longest lines of segments.
set -eu

# The segments can come from a pipe, and the input needn't end.
"$PROGRAM" create store --columns 2 --size 64K
printf '0,0\n0,0\n9,9\n' | "$PROGRAM" absorb store > /dev/null
mkfifo pipe
"$PROGRAM" segments store --count 2 > pipe &
[ "$(yes 8,8 | timeout 60 "$PROGRAM" label pipe | head -n 3000000 | tail -n 1)" = 3000000,2 ]
wait $!

# With the most columns and the lowest amounts, a segment's line is longer than a basket's may be.
awk 'BEGIN {
  for (row = 0; row < 3; row++) {
    for (column = 1; column <= 65535; column++) {
      amount = row == 2 ? "2147483647" : row == 1 && column == 1 ? "-1000000000" : "-2147483648"
      printf "%s%s", amount, (column < 65535 ? "," : "\n")
    }
  }
}' > baskets.csv

"$PROGRAM" create widest --columns 65535 --size 320M --spare 0
"$PROGRAM" absorb widest baskets.csv > /dev/null
"$PROGRAM" segments widest --count 2 > segments.csv
[ "$(head -n 1 segments.csv | wc -c)" -gt 1048577 ]
[ "$("$PROGRAM" label segments.csv baskets.csv | tr '\n' ' ')" = '1,1 2,1 3,2 ' ]
[ "$("$PROGRAM" label segments.csv baskets.csv --within 0 | tr '\n' ' ')" = '1,0 2,0 3,2 ' ]
