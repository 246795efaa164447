#!/bin/sh
# Wipes the header and 4 MB of a million rows, and fills them in from a backup.
set -eu

"$PROGRAM" create old --sample 1000000
cp old t
dd if=/dev/zero of=t bs=512 count=1 conv=notrunc 2> err
dd if=/dev/zero of=t bs=512 seek=100000 count=8192 conv=notrunc 2> err
"$PROGRAM" repair t --backup old > report
grep -q '^  backup: [0-9]* same, 0 changed, [1-9][0-9]* restored, 0 deleted, [1-9]' report

# No witness can say no, so each row is either in the table or in review.
"$PROGRAM" list old > rows
"$PROGRAM" list t > kept
"$PROGRAM" review t | cut -f 1,4- | sort -n - kept | cmp - rows
