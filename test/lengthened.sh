#!/bin/sh
# Interrupts the repair of a million rows, and then adds as many bytes again to the file's end.
set -eu

"$PROGRAM" create t --sample 1000000
"$PROGRAM" list t > rows
"$PROGRAM" damage t header > /dev/null
code=0
"$PROGRAM" repair t --stop-after 0 > report 2> err || code=$?
test "$code" = 3

size=$(wc -c < t)
head -c "$size" /dev/zero | tr '\0' x >> t
"$PROGRAM" repair t > report
grep -q '^finished the interrupted change' report
"$PROGRAM" list t | cmp - rows
