#!/bin/sh
# Tries the built program, $PROGRAM, on real files. It runs in an empty folder.
set -eu

mkdir tables
"$PROGRAM" create tables/t --sample 100
"$PROGRAM" put "$PWD/tables/t" 500 Zed Quito
test "$("$PROGRAM" list tables/t | wc -l)" = 101
test "$(ls tables)" = t
