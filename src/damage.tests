import ./audit
import ./fixtures

test "a sample table is sound before it's damaged" {
  row_count = each(0, 1, 60, 700)
  expect audit.contents(fixtures.healthy(u32(row_count))).rows.size == row_count
}

test "each kind of damage makes a file unsound, and its seed repeats it" (seed: u16) {
  file = fixtures.healthy()
  for kind in Kind.all {
    expect not audit.is_sound(inflict(file, kind, seed).blocks)
    expect inflict(file, kind, seed) == inflict(file, kind, seed)
  }
}

test "an empty table has only its header to damage" {
  kind = each(Kind.all)
  if kind == :header {
    expect inflict(fixtures.healthy(0), kind, 1).description == "filled page 0 with zeros"
  } else {
    expect inflict(fixtures.healthy(0), kind, 1) fails NoTarget {}
  }
}

test "a file whose header claims the most pages possible can be damaged further" {
  var file = fixtures.healthy()
  file[0] = page.encode(0, :header(page.Header { page_count: u32.max_value() }))
  expect inflict(file, :stale_copy, 1).blocks.size == file.size + 1
}
