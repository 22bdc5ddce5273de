#!/bin/sh
# Pipes lines that are too long to $PROGRAM.
set -eu

endless_line() { yes 1,1 | tr '\n' '\r'; }

"$PROGRAM" create store --columns 2 --size 64K

# One that never ends is refused.
code=0
{ echo 1,1; endless_line; } | timeout 60 "$PROGRAM" absorb store 2> errors || code=$?
[ $code = 1 ]
grep -q 'line 2: .*too long' errors

# One of 180 MB is skipped, and then resumed past.
input() { echo 1,1; endless_line | head -c 180000000; printf '\n1,1\n'; }
[ "$(input | "$PROGRAM" absorb store --skip-invalid 2> errors)" = 'absorbed 1 basket, 2 in all' ]
[ "$(grep -c 'too long' errors)" = 1 ]
[ "$({ input; echo 1,1; } | "$PROGRAM" absorb store)" = 'absorbed 1 basket, 3 in all' ]
"$PROGRAM" status store | grep -qx 'lines read: 4'
