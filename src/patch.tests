test "a patch turns one file into the other" (before: List<Block>, after: List<Block>) {
  var file = copy before
  between(before, after).apply(edit file)
  expect file == after
}

test "only the pages that differ are written" {
  expect between([[1], [2], [3]], [[1], [9], [3], [4]]).writes.map(write => write.number) == [1, 3]
}
