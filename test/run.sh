#!/bin/sh
# Tries the built program, $PROGRAM, in an empty folder.
set -eu

"$PROGRAM" create shop.clusters --columns 3 --size 64K --width 3
"$PROGRAM" status shop.clusters | grep -qx 'baskets: 0'
