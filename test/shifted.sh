#!/bin/sh
# Puts 300 bytes into the middle of a million rows, which ruins every page from there on.
set -eu

"$PROGRAM" create t --sample 1000000
half=$(($(wc -c < t) / 1024 * 512))
{ head -c "$half" t; head -c 300 /dev/zero; tail -c +"$((half + 1))" t; } > shifted
"$PROGRAM" repair shifted > report
"$PROGRAM" list t > rows
"$PROGRAM" list shifted | cmp - rows
