test "each kind of entry reads back from its key" (found: Row, index: Index, reason: Reason) {
  aside = Aside { row: found, reason }
  expect Tree.rows.accepts(row_key(found)) and to_row(row_key(found)) == found
  expect Tree.review.accepts(aside_key(aside)) and to_aside(aside_key(aside)) == aside
  expect index.tree.accepts(index_key(index, found))
  expect to_listing(index_key(index, found))
    == Listing { label: index.label_of(found), id: found.id }
}

test "rows sort by id" (first: Row, second: Row) {
  if first.id < second.id { expect row_key(first) < row_key(second) }
}

test "an id's backup versions sort after its others, and untraced ones last" (
  first: Aside,
  other: Row,
) {
  rival = Row { ..other, id: first.row.id }
  if first.reason == :untraced { return }
  expect aside_key(first) < aside_key(Aside { row: rival, reason: :untraced })
  if first.reason == :backup { return }
  expect aside_key(first) < aside_key(Aside { row: rival, reason: :backup })
}

test "a label's prefix doesn't match a longer label" {
  key = index_key(:name, Row { id: 1, name: "Adam", city: "", note: "" })
  expect key.starts_with(label_prefix("Adam")) and not key.starts_with(label_prefix("Ada"))
}

test "no tree accepts a malformed key" {
  tree = each(Tree.all)
  expect not tree.accepts([]) and not tree.accepts([255; 12])
  expect not tree.accepts(concat([id_prefix(1), "Ada\tOslo"]))
}

test "a key of the review list is its row's key, but for the reason" (aside: Aside) {
  expect without_reason(aside_key(aside)) == row_key(aside.row)
}
