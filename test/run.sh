#!/bin/sh
# Tries the built program, $PROGRAM, on real files. It runs in an empty folder.
set -eu

# Runs the program, saves what it prints in the files out and err, and checks its exit code.
expect_exit() {
  expected=$1
  shift
  code=0
  timeout 20 "$PROGRAM" "$@" > out 2> err || code=$?
  [ "$code" = "$expected" ] || { echo "$*: exit code $code, not $expected: $(cat err)"; exit 1; }
}

mkdir tables
expect_exit 0 create tables/t --sample 100
expect_exit 0 put "$PWD/tables/t" 500 Zed Quito
"$PROGRAM" list tables/t > rows
test "$(wc -l < rows)" = 101

# A healthy file is left unchanged.
cp tables/t healthy
expect_exit 0 repair tables/t
cmp healthy tables/t

# A repair that's interrupted through a link is finished under the file's own name.
for kind in shared-page freed-page key-order tree-loop; do expect_exit 0 damage tables/t $kind; done
expect_exit 1 check tables/t
cp tables/t uninterrupted
expect_exit 0 repair uninterrupted
ln -s tables/t link
expect_exit 3 repair link --stop-after 1
test -f tables/t.journal
expect_exit 0 repair tables/t
cmp uninterrupted tables/t
test "$(ls tables)" = t
"$PROGRAM" list tables/t | cmp - rows

# A file that's cut off while its journal waits is finished and mended in one run. The cut takes
# the last page that the journal writes, so finishing leaves a hole before it.
cp healthy cut
expect_exit 0 damage cut stale-copy
expect_exit 3 repair cut --stop-after 0
head -c "$(($(wc -c < healthy) - 700))" cut > shorter
cat shorter > cut
expect_exit 2 list cut
expect_exit 0 repair cut
expect_exit 0 check cut

# Nothing is repaired if the report can't be printed.
expect_exit 0 damage tables/t wipe
cp tables/t damaged
if [ -w /dev/full ]; then
  if "$PROGRAM" repair tables/t > /dev/full 2> err; then exit 1; fi
  cmp damaged tables/t
fi

# What isn't a file is refused, and a pipe isn't waited for.
mkfifo pipe
for name in pipe tables missing; do
  expect_exit 2 check $name
  expect_exit 2 repair $name
  expect_exit 2 repair healthy --backup $name
  grep -q backup err
done

# A file that's its own backup isn't waited for, under any name.
ln healthy hard
ln -s healthy soft
for name in healthy hard soft; do expect_exit 0 repair healthy --backup $name; done

# The same goes for what's in the journal's place, and nothing is written through a link there.
cp healthy t
for make in mkfifo mkdir 'ln -s elsewhere'; do
  $make t.journal
  expect_exit 2 check t
  expect_exit 2 put t 1 a b
  rm -r t.journal
done
test ! -e elsewhere
cmp healthy t

# Text that isn't UTF-8 is refused, as load refuses it, and any other is kept just as it was typed.
latin1=$(printf 'M\374ller')
expect_exit 2 put t 1 "$latin1" b
expect_exit 2 put t 1 a "$latin1"
expect_exit 2 put t 1 a b "$latin1"
expect_exit 2 find t name "$latin1"
cmp healthy t
for text in Müller "$(printf '\364\217\273\274')"; do
  expect_exit 0 put t 1 "$text" "$text" "$text"
  expect_exit 0 find t name "$text"
  printf '1\t%s\t%s\t%s\n' "$text" "$text" "$text" | cmp - out
done
