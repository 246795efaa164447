test "a row reads back from its line" (row: Row) { expect from_line(row.line()) == row }

test "the note is optional" {
  expect from_line("7\tAda\tOslo") == Row { id: 7, name: "Ada", city: "Oslo", note: "" }
}

test "a line that isn't a row is refused" {
  line = each(
    "",
    "7\tAda",
    "-7\tAda\tOslo",
    "9223372036854775808\tAda\tOslo",
    "7\tAda\tOslo\tnote\textra",
    "7\tA\nda\tOslo",
    "7\t{"a".repeat(41)}\tOslo",
    "7\tAda\tOslo\t{"a".repeat(65)}",
  )
  expect from_line(line) is none
}
