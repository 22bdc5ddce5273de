#!/bin/sh
# Tries the built program, $PROGRAM, on a real disk, in an empty folder.
set -eu

baskets=300000
allowance=262144
awk -v n=$baskets 'BEGIN {
  srand(1)
  for (i = 0; i < n; i++) {
    printf "%d,%d,%d\n", rand() * (i + 100), rand() * 5000 - 500, i % 7 * 1000
  }
}' > baskets.csv

"$PROGRAM" create calm --columns 3 --size $allowance --spare 0
"$PROGRAM" absorb calm baskets.csv > /dev/null
"$PROGRAM" show calm --sums > expected
if "$PROGRAM" status calm | grep -qx 'rebuilds: 0'; then
  echo "the store never filled up"
  exit 1
fi

# The clusters add up to the input.
awk -F, '{ a += $1; b += $2; c += $3; q += $2 * $2 }
  END { printf "%d %.0f %.0f %.0f %.0f\n", NR, a, b, c, q }' baskets.csv > input-totals
awk -F, '{ n += $1; a += $2; b += $3; c += $4; q += $6 }
  END { printf "%d %.0f %.0f %.0f %.0f\n", n, a, b, c, q }' expected > cluster-totals
diff input-totals cluster-totals

# Runs are read from while they work, and then killed. The clusters come out the same.
"$PROGRAM" create killed --columns 3 --size $allowance --spare 0
for round in $(seq 30); do
  "$PROGRAM" absorb killed baskets.csv > /dev/null &
  writer=$!
  sleep 0.0$((round % 5))
  shown=0
  "$PROGRAM" show killed > /dev/null || shown=$?
  kill -9 $writer 2> /dev/null || true
  code=0
  wait $writer 2> /dev/null || code=$?
  [ $shown = 0 ]
  [ $code = 0 ] || [ $code = 137 ]
  [ "$(wc -c < killed)" -le $allowance ]
done

cat baskets.csv | "$PROGRAM" absorb killed > /dev/null
"$PROGRAM" show killed --sums | diff expected -

# A basket from a pipe that has gone quiet is saved.
"$PROGRAM" create quiet --columns 2 --size 64K
mkfifo pipe
"$PROGRAM" absorb quiet < pipe > /dev/null &
writer=$!
exec 3> pipe
printf '1,2\n3,' >&3
for _ in $(seq 300); do
  [ -z "$("$PROGRAM" show quiet)" ] || break
  sleep 0.1
done

[ "$("$PROGRAM" show quiet)" = 1,1.000,2.000 ]
printf '4\n' >&3
exec 3>&-
wait $writer
"$PROGRAM" status quiet | grep -qx 'baskets: 2'

# A `show` whose output nobody is reading doesn't hold up a writer.
"$PROGRAM" create roomy --columns 3 --size 16M
head -n 30000 baskets.csv | "$PROGRAM" absorb roomy > /dev/null
"$PROGRAM" show roomy > pipe &
reader=$!
exec 3< pipe
read -r _ <&3
head -n 30001 baskets.csv | timeout 60 "$PROGRAM" absorb roomy > /dev/null
cat <&3 > /dev/null
wait $reader
