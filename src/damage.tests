import random
import ./audit
import ./fixtures

test "a sample table is sound before it's damaged" {
  row_count = each(0, 1, 60, 700)
  expect audit.contents(fixtures.healthy(u32(row_count))).rows.size == row_count
}

test "each kind of damage makes a file unsound, and its seed repeats it" (seed: u16) {
  file = fixtures.healthy()
  for kind in Kind.all {
    expect not audit.is_sound(inflict(file, kind, seed).blocks)
    expect inflict(file, kind, seed) == inflict(file, kind, seed)
  }
}

test "an empty table has only its header to damage" {
  kind = each(Kind.all)
  if kind == :header {
    expect inflict(fixtures.healthy(0), kind, 1).description == "filled page 0 with zeros"
  } else {
    expect inflict(fixtures.healthy(0), kind, 1) fails NoTarget {}
  }
}

test "a file whose header claims the most pages possible can be damaged further" {
  var file = fixtures.healthy()
  file[0] = page.encode(0, :header(page.Header { page_count: u32.max_value() }))
  expect inflict(file, :stale_copy, 1).blocks.size == file.size + 1
}

test "any kind of damage can be done to a file with wild numbers under right checksums" (
  seed: u32,
) {
  var rng = random.new(seed), file = fixtures.resealed(fixtures.healthy(), edit rng)

  // The header's count or one of its links is at an end of its range.
  file[0].store_be32(14 + 4 * rng.below(6), [0, u32.max_value()][rng.below(2)])
  fixtures.reseal(edit file[0], 0)
  for kind in Kind.all {
    damaged = inflict(file, kind, seed) catch NoTarget(_) { continue }
    expect damaged.blocks.all(block => block.size == page_size)
  }
}
