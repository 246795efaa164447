#!/bin/sh
# Repairs a table of a million rows, which is far more than the tool is meant for.
set -eu

"$PROGRAM" create t --sample 1000000
"$PROGRAM" list t > rows
test "$(wc -l < rows)" = 1000000

"$PROGRAM" damage t tree-loop > /dev/null
"$PROGRAM" damage t header > /dev/null
"$PROGRAM" repair t > report
"$PROGRAM" list t | cmp - rows
