import ./btree { Forest }
import ./entry { Aside }
import ./fixtures
import ./sample { sample_row }

const ada = Row { id: 1, name: "Ada", city: "Oslo", note: "old" }
const newer = Row { ..ada, note: "new" }
const her_name: Trace = :listed(:name, "Ada")
const her_city: Trace = :listed(:city, "Oslo")

// `letters` are what the witnesses say of the backup's row, such as "ny?".
fn fate_of_ada(letters: Str, kept: Row?, traces: [Trace]) -> Fate {
  witnesses = fixtures.witnesses(letters)
  fate(Version { row: ada, witnesses }, kept, traces, is_review_whole: true)
}

test fate_of_ada {
  "yyy", ada, []                                  => :same
  "ynn", none, [:in_review(ada)]                  => :same
  "nyy", newer, [:in_review(ada)]                 => :same
  "nyy", newer, []                                => :changed
  "nyy", none, [her_name, her_city]               => :restored
  "?y?", none, [her_name]                         => :restored
  "??y", none, [her_city]                         => :restored
  "ny?", none, [her_name]                         => :set_aside(:backup)
  "?ny", none, [her_city]                         => :set_aside(:backup)
  "?y?", none, [her_name, :listed(:city, "Lima")] => :set_aside(:backup)
  "?yy", none, [her_name, her_city, :listed(:name, "Oslo")] => :set_aside(:backup)
  "?yy", none, [:in_review(newer)]                => :set_aside(:backup)
  "nnn", none, [:in_review(newer)]                => :set_aside(:backup)
  "n??", none, []                                 => :deleted
  "??n", none, []                                 => :deleted
  "???", none, []                                 => :set_aside(:untraced)
}

// The backup has just row 7, which the file's row tree has lost.
fn merge_after(change: fn(edit Forest)) -> Merge {
  var forest = sample.build(60)
  forest.remove(:rows, entry.row_key(sample_row(7)))
  change(edit forest)
  merge(diagnosis.examine(fixtures.file_of(forest)), [sample_row(7)])
}

test "a lost row is restored, unless an earlier repair set a version of it aside" (reason: Reason) {
  expect merge_after((edit _) => {}) == Merge { restored: [sample_row(7)] }

  rival = Aside { row: Row { ..sample_row(7), note: "paid" }, reason }
  version = Version { row: sample_row(7), witnesses: [:no, :yes, :yes] }
  expect merge_after((edit forest) => forest.insert(:review, entry.aside_key(rival)))
    == Merge { set_aside: [Ruling { version, reason: :backup }] }
}

test "old, unlinked entries of whole indexes don't bring a deleted row back" {
  var file = fixtures.healthy()
  for index in Index.all {
    fixtures.add_unlinked_leaf(edit file, index.tree, [entry.index_key(index, sample_row(70))])
  }

  expect merge(diagnosis.examine(file), [sample_row(70)]) == Merge { deleted: 1 }
}

test "with the header lost, no witness can say that a row was deleted" {
  version = Version { row: sample_row(70), witnesses: [:unsure, :unsure, :unsure] }
  expect merge(diagnosis.examine(fixtures.damaged(:header)), [sample_row(7), sample_row(70)])
    == Merge { same: 1, set_aside: [Ruling { version, reason: :untraced }] }
}
