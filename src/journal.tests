import random { Rng }
import ./audit
import ./damage
import ./fixtures { Blows, noise }
import ./storage

fn free_pages(links: [Int]) -> List<Block> {
  List.filled_by(links.size, number => page.encode(number, :free(links[number])))
}

// This change rewrites page 2 and adds page 3.
fn example() -> Journal {
  before = free_pages([0, 0, 0])
  Journal(before, patch.between(before, free_pages([0, 0, 7, 7])))
}

test "a journal reads back, unless it's cut short or a byte has changed" (position: u16) {
  var saved = example().encode()
  at = Int(position) % saved.size
  expect decode(saved) == example()
  expect decode(saved[..at]) is none
  saved[at] ^= 1
  expect decode(saved) is none
}

test "a journal fits its file at any point in the change" {
  expect example().fits(free_pages([0, 0, 0]))
  expect example().fits(free_pages([0, 0, 7]))
  expect example().fits(free_pages([0, 0, 0, 7]))
  expect example().fits(free_pages([0, 0, 7, 7]))

  var torn = free_pages([0, 0, 7, 7])
  torn[2][..100].fill(255)
  torn[3].truncate(9)
  expect example().fits(torn)
}

test "a journal fits its file when other pages are damaged or cut off" {
  expect example().fits(free_pages([0]) + [List.filled(512, u8(9))] + free_pages([0, 0, 7])[2..])
  expect example().fits(free_pages([0, 0]))
}

test "a journal doesn't fit another file" {
  expect not example().fits(free_pages([0]))
  expect not example().fits(free_pages([0, 5, 0]))
  expect not example().fits(free_pages([0, 0, 5]))
  expect not example().fits(free_pages([0, 0, 7, 7, 0]))

  // A change that writes every page still can't have left less than the old file had.
  before = free_pages([0, 0])
  whole = Journal(before, patch.between(before, free_pages([7, 7])))
  expect not whole.fits([]) and not whole.fits([[0]])
}

// A damaged table, and what a repair makes of it. After an early shift, that rewrites every page.
fn a_repair(blows: Blows, edit rng: Rng) -> (List<Block>, List<Block>) {
  battered = fixtures.battered(fixtures.healthy(20), blows)
  at = [100, battered.size * 256][rng.below(2)]
  shifted = fixtures.shifted(battered, at, rng.below(3))
  before = if audit.is_table(shifted) { shifted } else { battered }
  (before, fixtures.repaired(before))
}

// Another table that's damaged, a later version's, or something else altogether.
fn a_stranger(edit rng: Rng) -> List<Block> {
  match rng.below(3) {
    0 => fixtures.shifted(fixtures.healthy(60), 20, -1 - rng.below(9000))
    1 => [fixtures.later_header()] + storage.to_blocks(noise(rng.below(5000), edit rng))
    else => storage.to_blocks(noise(1 + rng.below(5000), edit rng))
  }
}

test "whatever file a journal fits, finishing it loses nothing that the change didn't know of" (
  blows: Blows,
  seed: u32,
) {
  var rng = random.new(seed)
  (before, after) = a_repair(blows, edit rng)
  record = Journal(before, patch.between(before, after))

  // The stranger replaces the whole file, or just the pages that the change writes.
  stranger = a_stranger(edit rng)
  var blend = copy before
  for write in record.patch.writes {
    if write.number < min(blend.size, stranger.size - 1) {
      blend[write.number] = stranger[write.number]
    }
  }

  for file in [stranger, blend] {
    if audit.is_table(file) {
      expect record.fits(file, is_forced: true) == record.fits(file)
    }

    if not record.fits(file) { continue }
    expect audit.is_table(file) and file[0] != fixtures.later_header()
    expect audit.readable_rows(before).has_all(audit.readable_rows(file))
  }
}

test "finishing a journal never writes over a row that has slid into its pages" {
  before = fixtures.healthy()
  for number in 2..before.size {
    var after = copy before
    after[number] = page.encode(number, :free(999))
    record = Journal(before, patch.between(before, after))
    for count in 1..512 by 19 {
      file = fixtures.shifted(before, (number - 1) * 512, count)[..before.size]
      if not record.fits(file) { continue }
      var finished = copy file
      record.patch.apply(edit finished)
      expect audit.readable_rows(finished + [before[number]]).has_all(audit.readable_rows(file))
    }
  }
}

test "finishing a journal never takes a row from a backup" (seed: u32) {
  var rng = random.new(seed)
  backup = fixtures.healthy(20)
  for kind in damage.Kind.all {
    before = fixtures.battered(backup, [fixtures.Blow { kind, seed: u16(rng.below(65536)) }])
    after = fixtures.repaired(before)
    if Journal(before, patch.between(before, after)).fits(backup) {
      expect audit.readable_rows(after).has_all(audit.readable_rows(backup))
    }
  }
}

test "a journal never fits a file with an undamaged page that its change couldn't have left" (
  blows: Blows,
  seed: u32,
) {
  var rng = random.new(seed)
  (before, repaired) = a_repair(blows, edit rng)
  after = if before.size > 1 and rng.chance(0.3) { before[..before.size - 1] } else { repaired[..] }
  record = Journal(before, patch.between(before, after))

  // Other pages may be damaged too. The foreign one may be the last, and have lost its last zeros.
  var file = audit.padded(before)
  for number in 0..file.size {
    if file.size > 1 and rng.chance(0.2) { file[number] = fixtures.ruined(file, number, edit rng) }
  }

  planted = rng.below(file.size)
  file[planted] = match planted {
    0 if rng.chance(0.5) => fixtures.later_header()
    0 => page.encode(0, :header(page.Header { page_count: 999 }))
    else => page.encode(planted, :free(999))
  }

  if planted > 0 and rng.chance(0.3) {
    file = storage.to_blocks(file.join([])[..planted * 512 + 99])
  }

  expect not record.fits(file) and not record.fits(file, is_forced: true)
}

test "a journal fits its own file when the pages after the header are garbled" (
  blows: Blows,
  seed: u32,
) {
  var rng = random.new(seed)
  (before, after) = a_repair(blows, edit rng)
  record = Journal(before, patch.between(before, after))
  var file = copy after
  for write in record.patch.writes.filter(write => write.number > 0) {
    size = rng.below(513)
    file[write.number] = concat([write.block[..size], noise(512 - size, edit rng)])
  }

  expect record.fits(file)
}

test "a journal fits a file whose every page is garbled only if it's forced" (
  blows: Blows,
  seed: u32,
) {
  var rng = random.new(seed)
  (before, after) = a_repair(blows, edit rng)
  record = Journal(before, patch.between(before, after))
  file = after.map(block => {
    size = rng.below(513 - 16)
    concat([noise(512 - size, edit rng), block[512 - size..]])
  })

  expect not record.fits(file) and record.fits(file, is_forced: true)
}

test "a small journal doesn't fit another table, though none of its pages can be read" {
  // One of these changes only adds a page, so it fits any shorter file as far as its writes go.
  after = fixtures.healthy()
  before = each(fixtures.damaged(:free_loop), copy after[..after.size - 1])
  record = Journal(before, patch.between(before, after))
  expect not record.fits(fixtures.shifted(fixtures.healthy(40), 20, -7))
  expect not record.fits(["Dear Ada"])
  expect record.fits(fixtures.shifted(before, 20, -7))
}

test "a journal doesn't fit an unreadable table just because it knows all of its rows" {
  before = fixtures.healthy(20)
  var after = copy before
  for number in 1..after.size - 1 { after[number] = page.encode(number, :free(999)) }
  other = fixtures.shifted(fixtures.healthy(each(1, 2, 5)), 20, -7)
  expect not Journal(before, patch.between(before, after)).fits(other, is_forced: each(false, true))
}

// The last release without marks saved this, as it started to repair `damage free-loop`.
const unmarked: [u8] = embed "unmarked.journal"

test "an earlier release's journal still fits its file, and no other" {
  record = decode(unmarked) else panic("it has to be read")
  var file = fixtures.damaged(:free_loop)
  expect record.fits(file) and record.fits(fixtures.healthy())
  expect not record.fits(fixtures.battered(file, [fixtures.Blow { kind: :lost_row, seed: 1 }]))
  record.patch.apply(edit file)
  expect file == fixtures.healthy()
}

test "a journal fits a longer table, unless an added page is undamaged" {
  file = fixtures.damaged(:free_loop)
  earlier = decode(unmarked) else panic("it has to be read")
  record = each(earlier, Journal(file, patch.between(file, fixtures.healthy())))
  expect record.fits(file + ["\n"]) and record.fits(file + file)
  expect not record.fits(file + [page.encode(file.size, :free(0))], is_forced: each(false, true))
}

test "a journal doesn't fit a longer file that doesn't look like a table, even if it's forced" {
  before = fixtures.shifted(fixtures.healthy(), 0, 512)
  after = fixtures.repaired(before, is_forced: true)
  record = Journal(before, patch.between(before, after))
  expect record.fits(before) and not record.fits(before + ["\n"], is_forced: true)
}

test "each ground for refusal has its own objection, and forcing waives only the last" {
  file = fixtures.damaged(:free_loop)
  earlier = decode(unmarked) else panic("it has to be read")
  record = Journal(file, earlier.patch)
  var rng = random.new(1), wiped = copy file, overwritten = copy file
  wiped[1].fill(0)
  overwritten[record.patch.writes[0].number] = file[1]
  (journal, held, objection) = each(
    (record, storage.to_blocks(noise(30 * 512, edit rng)), Objection.longer_non_table),
    (record, fixtures.healthy(40), Objection.foreign_page),
    (earlier, wiped, Objection.unmarked_page),
    (record, fixtures.shifted([fixtures.later_header()], 0, 1), Objection.other_version),
    (record, fixtures.shifted(fixtures.healthy(40), 20, -7), Objection.unrecognized_table),
    (record, overwritten, Objection.unknown_entry),
    (record, storage.to_blocks("Dear Ada"), Objection.not_a_table),
  )
  expect journal.objection_to(held) == objection
  expect journal.fits(held, is_forced: true) == (objection == :not_a_table)
}

test "a journal knows where its file started to grow" {
  expect example().first_added_page() == 3

  after = free_pages([0, 0, 0])
  var before = free_pages([0, 5, 0])
  expect Journal(before, patch.between(before, after)).first_added_page() is none
  before[2].truncate(7)
  expect Journal(before, patch.between(before, after)).first_added_page() == 2
}

// It has the same bytes as a Journal, without its claims.
data Forged { patch: Patch, replaced: List<Block>, old_page_count: Size = 0, untouched: u64 = 0 }
Forged is Bytes { is_saved = true }

fn forged(number: Size, replaced: List<Block>) -> Journal? {
  change = Patch { page_count: 1, writes: [patch.Write { number, block: [7] }] }
  var saved = bytes.encode(Forged { patch: change, replaced })
  saved.put_be64(crc.crc64(0, saved))
  decode(saved)
}

test "a journal that makes no sense isn't read, even with the right checksum" {
  expect forged(0, [[]]) is not none
  expect forged(1, [[]]) is none
  expect forged(0, []) is none
}
