#!/bin/sh
# A command whose output goes to a full disk exits 1, and says why.
set -eu

if [ ! -c /dev/full ]; then
  echo "there's no /dev/full" > "$SKIP_FILE"
  exit 0
fi

expect_full() {
  code=0
  echo 7 | "$PROGRAM" "$@" > /dev/full 2> errors || code=$?
  if [ $code != 1 ] || [ "$(cat errors)" != 'clusters: "standard output": the disk is full' ]; then
    echo "$*: exit $code: $(cat errors)"
    failed=1
  fi
}

failed=0
"$PROGRAM" create store --columns 1 --size 1M
expect_full absorb store

# The basket is saved all the same, and isn't counted again.
[ "$("$PROGRAM" show store)" = 1,7.000 ]
[ "$(echo 7 | "$PROGRAM" absorb store)" = 'absorbed 0 baskets, 1 in all' ]

"$PROGRAM" segments store --count 1 > segments.csv
expect_full show store
expect_full show store --sums
expect_full status store
expect_full segments store --count 1
expect_full label segments.csv
expect_full --help
expect_full absorb --help
exit $failed
