import ./audit
import ./btree { Forest }
import ./entry { Aside, Listing }
import ./fixtures { Blows }
import ./sample { sample_row }

fn examine_edited(change: fn(edit Forest)) -> Diagnosis {
  var forest = sample.build(60)
  change(edit forest)
  examine(fixtures.file_of(forest))
}

fn Diagnosis.set_aside(self) -> List<Aside> { @rulings.filter_map(ruling => ruling.aside()) }

test "a file is called healthy exactly if the audit finds it sound" (blows: Blows) {
  file = fixtures.battered(fixtures.healthy(), blows)
  expect examine(file).is_healthy() == audit.is_sound(file)
}

test "index entries with no row are found" {
  found = examine_edited((edit forest) => forest.remove(:rows, entry.row_key(sample_row(7))))
  expect found.findings == [
    :entry_without_row(:name, Listing { label: "Ada", id: 7 }),
    :entry_without_row(:city, Listing { label: "Accra", id: 7 }),
  ]
}

test "a row stays if one index lacks it, and is set aside if both do" {
  one = examine_edited(
    (edit forest) => forest.remove(:names, entry.index_key(:name, sample_row(7)))
  )
  expect one.findings == [:row_without_entry(:name, 7)] and one.kept.size == 60

  both = examine_edited((edit forest) => forest.insert(:rows, entry.row_key(sample_row(99))))
  expect both.set_aside() == [Aside { row: sample_row(99), reason: :unconfirmed }]
  expect both.kept.size == 60
}

test "an index settles a conflict over its column" {
  rival = Row { ..sample_row(7), city: "Quito" }
  found = examine_edited((edit forest) => forest.insert(:rows, entry.row_key(rival)))
  expect found.findings == [:conflict(7, 2), :row_without_entry(:city, 7)]
  expect found.kept.has(sample_row(7))
  expect found.set_aside() == [Aside { row: rival, reason: :outvoted }]
}

test "nothing settles a conflict over the note, so both rows are set aside" {
  rival = Row { ..sample_row(7), note: "refunded" }
  found = examine_edited((edit forest) => forest.insert(:rows, entry.row_key(rival)))
  expect not found.kept.any(row => row.id == 7)
  expect found.set_aside()
    == [Aside { row: sample_row(7), reason: :conflict }, Aside { row: rival, reason: :conflict }]
}

test "indexes that disagree settle nothing" {
  rival = Row { ..sample_row(7), name: "Zed", city: "Quito" }
  found = examine_edited((edit forest) => {
    forest.insert(:rows, entry.row_key(rival))
    forest.remove(:names, entry.index_key(:name, sample_row(7)))
    forest.insert(:names, entry.index_key(:name, rival))
  })

  expect found.set_aside().map(aside => aside.reason) == [:conflict, :conflict]
}

test "deleted rows in an old, unlinked page don't come back" {
  var file = fixtures.healthy()
  fixtures.add_unlinked_leaf(edit file, :rows, [entry.row_key(sample_row(70))])
  for index in Index.all {
    fixtures.add_unlinked_leaf(edit file, index.tree, [entry.index_key(index, sample_row(70))])
  }

  found = examine(file)
  expect found.set_aside() == [Aside { row: sample_row(70), reason: :unconfirmed }]
}

test "the indexes vouch for every row when the header is lost" {
  found = examine(fixtures.damaged(:header))
  expect found.kept.size == 60 and found.recovered.size == 60 and found.rulings.is_empty()
}

test "a file of some other kind isn't diagnosed" {
  expect examine([]) fails Unrecognized.not_a_table
  expect examine(["Dear Ada"]) fails Unrecognized.not_a_table

  // An archive may hold a table's pages, but not at their own numbers.
  expect examine([List.filled(512, u8(7))] + fixtures.healthy()) fails Unrecognized.not_a_table
}
