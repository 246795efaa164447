import random
import ./audit
import ./entry { Key, Tree }
import ./fixtures { Blows }
import ./referee
import ./row { Row }
import ./storage

test numbered {
  "page", [4]                 => "page 4"
  "page", [1, 2, 3, 7, 9, 10] => "pages 1-3, 7, 9-10"
  "row", [0, Int.max_value()] => "rows 0, 9223372036854775807"
}

test "a dispute says which claim is right, and why" {
  first = Link { owner: :tree(:rows), from: 5, to: 9 }
  second = Link { ..first, from: 6 }
  free = Link { owner: :free_list, from: 0, to: 9 }
  leaf: Page = :node(page.Node { tree: :rows, keys: [] })

  expect dispute(leaf, first, [second]).ends_with("since its level and keys fit best there")
  expect dispute(:unreadable([]), first, [free])
    == "by the row tree (from page 5) and the free list (from the header); "
      + "the first is right, since its surviving entries belong there"
  expect dispute(:free(0), none, [first, second])
    .ends_with("no claim holds, since it's a free page")
}

test "any damage can be put into words, and its plan writes something" (blows: Blows, seed: u32) {
  var rng = random.new(seed)
  battered = fixtures.battered(fixtures.healthy(), blows)
  expect_report(battered)
  expect_report(fixtures.resealed(battered, edit rng))

  mangled = fixtures.mangled(battered, edit rng)
  if audit.is_table(mangled) { expect_report(mangled) }
}

fn expect_report(file: [page.Block]) {
  (found, plan) = fixtures.planned(file)
  for number in 0..file.size {
    expect page_line(found.survey, number).starts_with("{number}\t")
  }

  expect diagnosis_lines(found)[0].starts_with("healthy") == found.is_healthy()
  if found.is_healthy() { return }

  change = patch.between(file, plan.blocks)
  expect not change.writes.is_empty()
  expect plan_lines(found, plan, change).last() is some(line) and line.starts_with("  write page")
}

const warning = "  other rows may have been lost without a trace"

// Returns the ids that are named by the steps which start with these words.
fn ids_named(lines: [Text], words: Str) -> Set<Int> {
  var ids = Set<Int>()
  for line in lines.filter(line => line.starts_with("  {words}")) {
    list = line.cut_text(" row").1 else panic("such a step names rows")
    for word in list.trim_prefix("s").words() {
      (low, high) = word.trim_chars(ascii_set(",:")).cut('-')
      first = low.to_int() else break
      for id in first..=((high else low).to_int() else panic("a range has an end")) { ids.add(id) }
    }
  }

  ids
}

fn id_of(line: Str) -> Int {
  line.cut('\t').0.to_int() else panic("a row starts with its id")
}

// Returns a healthy file that has been used and repaired, and so may have a review list.
fn seasoned(blows: Blows, edit rng: random.Rng) -> List<page.Block> {
  file = fixtures.battered(fixtures.used(fixtures.healthy(), edit rng), blows)
  fixtures.repaired(file, an_old_table(edit rng))
}

fn an_old_table(edit rng: random.Rng) -> List<Row>? {
  if rng.chance(0.5) { diagnosis.examine(fixtures.healthy()).kept } else { none }
}

// Returns the plan's lines, and what's in the file that it leaves.
fn planned(file: [page.Block], backup_rows: [Row]?) -> (List<Text>, audit.Contents) {
  (found, plan) = fixtures.planned(file, backup_rows)
  (plan_lines(found, plan, patch.between(file, plan.blocks)), audit.contents(plan.blocks))
}

// This takes the right answer from how the file was made.
test "if pages are wiped or cut off, the plan names each id that's gone, or warns of others" (
  blows: Blows,
  seed: u32,
) {
  var rng = random.new(seed)
  before = seasoned(blows, edit rng)
  var file = copy before
  share = rng.float() * rng.float()
  fixtures.wipe_share(edit file, share, edit rng)
  if rng.chance(0.3) {
    file = storage.to_blocks(file.join([])[..rng.below(file.size * 512)])
  }

  if not audit.is_table(file) or audit.is_sound(file) { return }
  (lines, after) = planned(file, an_old_table(edit rng))
  if lines.has(warning) { return }

  var named = Set<Int>()
  for words in ["give up on", "only the review list still has", "restore", "set aside"] {
    named.add_all(ids_named(lines, words))
  }

  had = audit.contents(before)
  expect had.rows.all(line => after.rows.has(line) or named.has(id_of(line)))
  expect had.review.all(line => after.review.has(line))
}

test "after any damage, the plan warns of other rows just when the referee does" (
  first: Blows,
  second: Blows,
  seed: u32,
) {
  var rng = random.new(seed), file = fixtures.battered(seasoned(first, edit rng), second)
  if rng.chance(0.5) { file = fixtures.mangled(file, edit rng) }
  if not audit.is_table(file) or audit.is_sound(file) { return }
  (lines, _) = planned(file, an_old_table(edit rng))
  expect lines.count(line => line == warning) == Int(referee.may_hide_loss(file))
}

test "the plan gives up on just the listed ids that the repaired file has no version of" (
  blows: Blows,
  seed: u32,
) {
  // The first repair puts old versions of any rows in review, and the damage may take the new ones.
  var rng = random.new(seed), file = fixtures.used(fixtures.healthy(), edit rng)
  for held in page.decode_all(fixtures.healthy()) {
    if held is :node(page.Node { tree: :rows, level: 0, keys, .. }) and rng.chance(0.5) {
      fixtures.add_unlinked_leaf(edit file, :rows, keys)
    }
  }

  file = fixtures.battered(fixtures.repaired(file), blows)
  if audit.is_sound(file) { return }
  (lines, after) = planned(file, an_old_table(edit rng))
  var listed = Set<Int>()
  for one in diagnosis.examine(file).findings {
    if one is :entry_without_row(_, listing) { listed.add(listing.id) }
  }

  missing = listed.difference(Set.of(after.rows.map(line => id_of(line))))
  in_review = Set.of(after.review.map(line => id_of(line)))
  expect ids_named(lines, "give up on") == missing.difference(in_review)
  expect ids_named(lines, "only the review list still has")
    == missing.intersection(in_review).difference(ids_named(lines, "set aside"))
}

// Adds a leaf that nothing links to for every ten of these keys.
fn with_orphans(tree: Tree, keys: [Key]) -> List<page.Block> {
  var file = fixtures.healthy()
  for part in keys.chunks(10) { fixtures.add_unlinked_leaf(edit file, tree, part) }
  file
}

// Work that grew with the square of this would be far over a test's time limit.
const crowd = 100_000

type Crowd = versions | copies | strays | listings | asides

// Returns one of very many entries that a repair has to weigh.
fn one_of(kind: Crowd, at: Size) -> page.Cell {
  row = Row { id: 700, name: "{at}", city: "b", note: "" }
  match kind {
    :versions => page.Cell { tree: :rows, key: entry.row_key(row) }
    :copies => page.Cell { tree: :rows, key: entry.row_key(Row { ..row, name: "a" }) }
    :strays => page.Cell { tree: :rows, key: entry.row_key(Row { ..row, id: at }) }
    :listings => page.Cell { tree: :names, key: entry.index_key(:name, row) }
    :asides => page.Cell {
      tree: :review,
      key: entry.aside_key(entry.Aside { row, reason: :conflict }),
    }
  }
}

test "very many of any one thing are repaired in good time, in readable or ruined pages" {
  kind = each(Crowd.all)
  file = with_orphans(one_of(kind, 0).tree, List.filled_by(crowd, at => one_of(kind, at).key))
  expect_report(fixtures.shifted(file, fixtures.healthy().size * 512, each(0, 1)))
}
