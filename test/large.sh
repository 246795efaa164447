#!/bin/sh
# Repairs a table of a million rows, which is far more than the tool is meant for.
set -eu

"$PROGRAM" create t --sample 1000000
"$PROGRAM" list t > rows
test "$(wc -l < rows)" = 1000000

"$PROGRAM" damage t tree-loop > /dev/null
"$PROGRAM" damage t header > /dev/null
"$PROGRAM" repair t > report
"$PROGRAM" list t | cmp - rows

# Put 300 bytes in halfway, which ruins every page from there on. No row is lost.
half=$(($(wc -c < t) / 1024 * 512))
{ head -c "$half" t; head -c 300 /dev/zero; tail -c +"$((half + 1))" t; } > shifted
"$PROGRAM" repair shifted > report
{ "$PROGRAM" list shifted; "$PROGRAM" review shifted | cut -f 1,4-; } | sort -n | cmp - rows
