import random
import ./audit
import ./btree { Forest }
import ./damage
import ./engine
import ./fixtures { Blows }
import ./patch
import ./referee
import ./sample
import ./storage
import ./verdict { Ruling, Version }

// Forcing lets in the files whose first bytes have moved, and changes nothing for the rest.
fn repaired(file: [Block]) -> List<Block> { fixtures.repaired(file, is_forced: true) }

// The rules of a repair, as the audit and the referee see them.
fn expect_good_repair(file: [Block]) {
  if not audit.is_table(file) {
    expect diagnosis.examine(file) fails diagnosis.Unrecognized.not_a_table
    if audit.readable_rows(file).is_empty() {
      expect diagnosis.examine(file, is_forced: true) fails diagnosis.Unrecognized.not_a_table
      return
    }
  } else {
    expect diagnosis.examine(file) == diagnosis.examine(file, is_forced: true)
  }

  after = repaired(file)
  contents = audit.contents(after)
  expect Set.of(contents.rows + contents.review) == audit.readable_rows(file)

  ruling = referee.ruling(file)
  expect contents.rows.sorted() == ruling.rows
  expect contents.review.sorted() == ruling.review
  for cell in audit.cells(after).filter(cell => cell.tag == 4) {
    expect ruling.reasons[cell.line()].has(cell.key[8])
  }

  expect diagnosis.examine(file, is_forced: true).is_healthy() == audit.is_sound(file)
  expect audit.is_sound(file) == (after == file)
  expect repaired(after) == after
}

test "after any damage, the file is sound and has every row that could be read" (
  first: Blows,
  second: Blows,
) {
  // The second round damages a file that has been repaired, and so may have a review list.
  once = fixtures.battered(fixtures.healthy(), first)
  expect_good_repair(once)
  expect_good_repair(fixtures.battered(repaired(once), second))
}

test "a tree of three levels is repaired too" {
  file = fixtures.healthy(700)
  for kind in damage.Kind.all { expect_good_repair(damage.inflict(file, kind, 3).blocks) }
}

test "damage to the structure alone costs no row, and sets none aside" (seed: u16) {
  file = fixtures.healthy()
  kinds: List<damage.Kind> = [
    :shared_page,
    :freed_page,
    :key_order,
    :tree_loop,
    :free_loop,
    :orphan,
    :lost_entry,
    :header,
  ]
  for kind in kinds {
    expect audit.contents(repaired(damage.inflict(file, kind, seed).blocks)) == audit.contents(file)
  }
}

test "both sides of an unsettled conflict are kept for review, and neither is in the table" {
  contents = audit.contents(repaired(fixtures.damaged(:conflict)))
  expect contents.review == ["37\tChen\tAccra\t?", "37\tChen\tAccra\torder 37"]
  expect contents.rows.size == 59 and not contents.rows.any(line => line.starts_with("37\t"))
}

// Lists some of a file's rows for review, for any reasons, in leaves that nothing links to. So one
// row may be listed for several, as it is when old copies of the review list's pages survive.
fn with_old_asides(take file: List<Block>, edit rng: random.Rng) -> List<Block> {
  for cell in audit.cells(file).filter(cell => cell.tag == 1) {
    for _ in 0..rng.below(3) {
      key = entry.aside_key(Aside { row: entry.to_row(cell.key), reason: Reason.all[rng.below(5)] })
      fixtures.add_unlinked_leaf(edit file, :review, [key])
    }
  }

  file
}

// This takes the right answer from how the file was made, and not from the rule of evidence.
test "whatever was in review before a tie, accept-all takes neither side" (
  seed: u16,
  asked_for: Reason?,
) {
  var rng = random.new(seed)
  tied = damage.inflict(fixtures.healthy(8), :conflict, seed).blocks
  file = with_old_asides(tied, edit rng)
  var forest = fixtures.forest_of(repaired(file))
  _ = engine.accept_all(edit forest, asked_for)
  expect engine.get(forest, 1) is none
  expect engine.review_list(forest).filter(aside => aside.row.id == 1).map(aside => aside.reason)
    == [:conflict, :conflict]
}

test "a row in review keeps its reason through any damage, unless it ties" (
  seed: u32,
  blows: Blows,
) {
  var rng = random.new(seed)
  file = with_old_asides(fixtures.battered(fixtures.healthy(20), blows), edit rng)
  expect_good_repair(file)
  expect_good_repair(fixtures.battered(repaired(file), blows))
}

test "moving bytes along the file doesn't settle a conflict" {
  file = fixtures.damaged(:conflict)
  rivals: List<Text> = ["37\tChen\tAccra\t?", "37\tChen\tAccra\torder 37"]

  // They're in page 12, which the tree still links to. Each takes more than 16 bytes, so one of
  // these shifts leaves the first there, and pushes the second into a page of the city index.
  for count in 0..=1024 by 16 {
    contents = audit.contents(repaired(fixtures.shifted(file, 12 * 512, count)))
    expect contents.review.filter(line => line.starts_with("37\t")) == rivals
    expect not contents.rows.any(line => line.starts_with("37\t"))
  }
}

test "a small fault takes a small repair" {
  (kind, writes) = each((damage.Kind.free_loop, 1), (:freed_page, 1), (:orphan, 1), (:key_order, 1))
  file = fixtures.damaged(kind)
  expect patch.between(file, repaired(file)).writes.size == writes
}

// Makes a table's history from random changes to long rows. Returns the file at several times.
fn history(edit rng: random.Rng) -> List<List<Block>> {
  var forest = Forest.new(), files = List<List<Block>>()
  for _ in 0..3 {
    for _ in 0..25 {
      id = rng.below(30)
      label = ["a", "b".repeat(40)][rng.below(2)]
      engine.put(edit forest, Row { id, name: label, city: label, note: "n".repeat(rng.below(65)) })
      if rng.chance(0.3) { _ = engine.delete(edit forest, rng.below(30)) }
    }

    files.push(fixtures.file_of(forest))
  }

  files
}

// Some pages of the last file go back to what they were earlier, wholly or in part.
fn with_lost_writes(files: [List<Block>], edit rng: random.Rng) -> List<Block> {
  var file = copy files[files.size - 1]
  for number, edit block in file {
    earlier = files[rng.below(files.size - 1)].get(number) else continue
    end = [0, 0, 512, rng.below(512)][rng.below(4)]
    block[..end].copy_from(earlier[..end])
  }

  file
}

test "lost and torn writes are repaired" (seed: u32) {
  var rng = random.new(seed)
  files = history(edit rng)
  expect_good_repair(with_lost_writes(files, edit rng))
}

test "old versions of rows are weighed rightly when there's other damage too" (
  seed: u32,
  blows: Blows,
) {
  var rng = random.new(seed)
  files = history(edit rng)
  file = fixtures.battered(with_lost_writes(files, edit rng), blows)
  expect_good_repair(file)
  expect_good_repair(fixtures.mangled(file, edit rng))
}

test "a repair that was left half done, and has lost its journal, is repaired" (
  seed: u32,
  blows: Blows,
) {
  var rng = random.new(seed)
  file = fixtures.battered(fixtures.healthy(), blows)
  expect_good_repair(with_lost_writes([file, repaired(file)], edit rng))
}

// This takes the right answer from how the file was made, and not from the rule of evidence.
test "an old, unlinked copy of any page changes nothing in the table" (seed: u32) {
  var rng = random.new(seed)
  files = history(edit rng)
  for old_page in page.decode_all(files[0])[1..] {
    file = files[2] + [page.encode(files[2].size, old_page)]
    expect audit.contents(repaired(file)).rows == audit.contents(files[2]).rows
  }
}

test "wild links and levels are repaired, even with the right checksums" (seed: u32) {
  var rng = random.new(seed), pages = sample.build(60).into_pages()
  reach = pages.size + 2
  for edit held in pages {
    if not rng.chance(0.3) { continue }
    match edit held {
      :header(header) => header.roots[rng.below(4)] = rng.below(reach)
      :free(next) => next = rng.below(reach)
      :node(node) if node.level > 0 => {
        node.level += u8(rng.below(2))
        for edit child in node.children {
          if rng.chance(0.4) { child = rng.below(reach) }
        }
      }
      :node(node) => rng.shuffle(edit node.keys)
      :unreadable(_) => {}
    }
  }

  expect_good_repair(page.encode_all(pages))
}

// The referee takes a page with the right checksum to be well formed, so it can't judge these.
test "a page that's malformed under the right checksum loses no row" (seed: u32) {
  var rng = random.new(seed)
  file = fixtures.resealed(fixtures.healthy(), edit rng)
  contents = audit.contents(repaired(file))
  expect Set.of(contents.rows + contents.review) == audit.readable_rows(file)
}

test "a leaf that's stamped as a branch loses no row" {
  file = fixtures.healthy(each(3, 60))
  for number, held in page.decode_all(file) {
    if held is not :node(page.Node { level: 0, .. }) { continue }
    var damaged = copy file
    damaged[number][6] = 1
    fixtures.reseal(edit damaged[number], number)
    expect audit.contents(repaired(damaged)) == audit.contents(file)
  }
}

test "a file that ends anywhere is repaired" (size: u16) {
  bytes = fixtures.healthy().join([])
  kept = bytes[..13 + Int(size) % (bytes.size - 13)]  // Any less isn't recognized as a table.
  expect_good_repair(storage.to_blocks(kept))
}

test "rows that have slid across the edges of pages are all found" {
  file = fixtures.healthy(1000)
  contents = audit.contents(repaired(fixtures.shifted(file, file.size / 2 * 512, 300)))
  expect (contents.rows + contents.review).sorted() == audit.contents(file).rows.sorted()
}

test "a row is found wherever the edge of a page cuts it" {
  file = fixtures.healthy(3)
  rows = Set.of(audit.contents(file).rows)
  for count in 1..=512 {
    contents = audit.contents(repaired(fixtures.shifted(file, 512, count)))
    expect Set.of(contents.rows + contents.review) == rows
  }
}

test "damage that takes no notice of pages is repaired" (blows: Blows, seed: u32) {
  // The first repair may leave a review list for the damage to reach.
  var rng = random.new(seed), file = repaired(fixtures.battered(fixtures.healthy(), blows))
  for _ in 0..3 {
    file = fixtures.mangled(file, edit rng)
    expect_good_repair(file)
  }
}

test "a file whose first bytes have moved is repaired if it's forced" (blows: Blows, seed: u32) {
  var rng = random.new(seed)
  file = repaired(fixtures.battered(fixtures.healthy(), blows))
  count = if rng.chance(0.5) { rng.below(1200) } else { -rng.below(file.size * 512) }
  expect_good_repair(fixtures.shifted(file, 0, count))
}

test "a row in the review list is enough for a file to be forced" {
  aside = Aside { row: sample.sample_row(1), reason: :conflict }
  leaf = fixtures.leaf(1, :review, [entry.aside_key(aside)])
  expect audit.contents(repaired([leaf])).review == [aside.row.line()]
}

test "a repair's own check refuses a row that's on the wrong side" {
  file = fixtures.damaged(:conflict)
  var forest = fixtures.forest_of(repaired(file))
  expect is_faithful(diagnosis.examine(file), fixtures.file_of(forest), none)
  engine.put(edit forest, sample.sample_row(37))
  expect not is_faithful(diagnosis.examine(file), fixtures.file_of(forest), none)
}

test "a repair's own check refuses a file that's damaged or has lost a row" {
  found = diagnosis.examine(fixtures.damaged(:orphan))
  expect is_faithful(found, fixtures.healthy(), none)
  expect not is_faithful(found, fixtures.damaged(:orphan), none)
  expect not is_faithful(found, fixtures.healthy(59), none)
}

test "a repair's own check refuses a file that lacks a backup's row, or has it on the wrong side" {
  found = diagnosis.examine(fixtures.damaged(:orphan))
  row = sample.sample_row(61)
  expect is_faithful(found, fixtures.healthy(61), Merge { restored: [row] })
  expect not is_faithful(found, fixtures.healthy(60), Merge { restored: [row] })
  expect not is_faithful(found, fixtures.healthy(61), none)

  ruling = Ruling { version: Version { row, witnesses: [:unsure; 3] }, reason: :untraced }
  expect not is_faithful(found, fixtures.healthy(each(60, 61)), Merge { set_aside: [ruling] })
}

// Judges a repair that's given a backup, and returns the file that it leaves.
fn expect_good_merge(file: [Block], older: [Block]) -> List<Block> {
  found = diagnosis.examine(file, is_forced: true) catch _ {
    expect not audit.is_table(file) and audit.readable_rows(file).is_empty()
    return file
  }

  planned = plan(file, found, engine.rows(fixtures.forest_of(older)))
  if audit.is_sound(file) {
    expect planned.blocks == file
    return file
  }

  fates = referee.fates(file, older)
  (alone, contents) = (audit.contents(repaired(file)), audit.contents(planned.blocks))
  expect contents.rows.sorted() == (alone.rows + fated(fates, :restored)).sorted()
  expect contents.review.sorted()
    == (alone.review + fated(fates, :backup) + fated(fates, :untraced)).sorted()

  merge = planned.merge else panic("it was given a backup")
  expect merge.same == fated(fates, :same).size and merge.changed == fated(fates, :changed).size
  expect merge.deleted == fated(fates, :deleted).size

  // The file's own versions keep their reasons.
  own = engine.review_list(fixtures.forest_of(repaired(file)))
  for aside in engine.review_list(fixtures.forest_of(planned.blocks)) {
    expect own.has(aside) or fates.get(aside.row.line())?.name == aside.reason.name
  }

  planned.blocks
}

fn fated(fates: Map<Text, referee.Fate>, wanted: referee.Fate) -> List<Text> {
  fates.filter((_, fate) => fate == wanted).keys()
}

test "after any damage, a backup adds just the rows that the referee says" (
  seed: u32,
  first: Blows,
  second: Blows,
) {
  var rng = random.new(seed)
  older = fixtures.healthy()
  once = expect_good_merge(fixtures.battered(fixtures.used(older, edit rng), first), older)

  // The second round may find the backup's rows in review.
  again = fixtures.mangled(fixtures.battered(once, second), edit rng)
  expect_good_repair(again)
  _ = expect_good_merge(again, older)
  _ = expect_good_merge(again, fixtures.used(older, edit rng))
}

test "a backup fills in for any share of wiped pages" (seed: u32) {
  var rng = random.new(seed), file = fixtures.used(fixtures.healthy(), edit rng)
  for _ in 0..2 {
    share = rng.float() / 2.0
    fixtures.wipe_share(edit file, share, edit rng)
    file = expect_good_merge(file, fixtures.healthy())
  }
}

test "a backup is weighed rightly against old copies of pages" (seed: u32) {
  var rng = random.new(seed)
  files = history(edit rng)
  file = with_lost_writes(files, edit rng)
  for older in files { _ = expect_good_merge(file, older) }
}

// This takes the right answer from how the file was made, and not from the rule of evidence.
test "if any one page is wiped, each unchanged row is back, and no deleted or renamed one" (
  seed: u32,
) {
  var rng = random.new(seed), file = fixtures.used(fixtures.healthy(), edit rng)
  (older, latest) = (diagnosis.examine(fixtures.healthy()).kept, diagnosis.examine(file).kept)
  file[rng.below(file.size)].fill(0)
  rows = diagnosis.examine(fixtures.repaired(file, older)).kept
  expect latest.all(row => rows.has(row) or not older.has(row))
  expect rows.all(row => latest.any(held => Row { ..held, note: row.note } == row))
}

// This takes the right answer from how the file was made too.
test "if nobody deletes a row, a backup leaves none out, however often pages are wiped" (
  seed: u32,
) {
  var rng = random.new(seed), file = fixtures.healthy(30)
  rows = audit.readable_rows(file)
  for _ in 0..3 {
    share = rng.float()
    fixtures.wipe_share(edit file[1..], share, edit rng)
    file = expect_good_merge(file, fixtures.healthy(30))
    expect audit.readable_rows(file) == rows
  }
}
