#!/bin/sh
# Loses a million rows, gets them back from a backup for review, and accepts them in one go.
set -eu

"$PROGRAM" create old --sample 1000000
head -c 512 old > t
"$PROGRAM" repair t --backup old > report
"$PROGRAM" put t 7 Zed Quito newer
test "$("$PROGRAM" accept-all t backup)" = '0 accepted, 1000000 left in review'
test "$("$PROGRAM" accept-all t)" = '999999 accepted, 1 left in review'

"$PROGRAM" put old 7 Zed Quito newer
"$PROGRAM" list old > rows
"$PROGRAM" list t | cmp - rows
