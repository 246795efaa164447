#!/bin/sh
# Puts a byte in front of a million rows, interrupts their repair, and then wipes the whole file.
set -eu

"$PROGRAM" create t --sample 1000000
{ printf x; cat t; } > moved
code=0
"$PROGRAM" repair moved --force --stop-after 1000 > report 2> err || code=$?
test "$code" = 3

size=$(wc -c < moved)
head -c "$size" /dev/zero | tr '\0' x > moved
"$PROGRAM" repair moved --force > report
"$PROGRAM" list t > rows
"$PROGRAM" list moved | cmp - rows
