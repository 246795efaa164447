// The files, and the steps on them, that the tests of several modules share.
import crc
import random { Rng }
import ./btree { Forest }
import ./damage
import ./diagnosis { Diagnosis }
import ./engine
import ./entry { Key, Tree }
import ./page { Block }
import ./repair { Plan }
import ./row { Row }
import ./sample
import ./storage
import ./verdict { Testimony }

pub data Blow { kind: damage.Kind, seed: u16 }
pub type Blows = List<Blow> where it.size <= 8

pub fn forest_of(file: [Block]) -> Forest { Forest.of_healthy(page.decode_all(file)) }

pub fn file_of(take forest: Forest) -> List<Block> { page.encode_all(forest.into_pages()) }

pub fn healthy(row_count: u32 = 60) -> List<Block> { file_of(sample.build(row_count)) }

// Examines a file, and plans its repair.
pub fn planned(
  file: [Block],
  backup_rows: [Row]? = none,
  is_forced: Bool = false,
) -> (Diagnosis, Plan) {
  found = diagnosis.examine(file, is_forced)
  plan = repair.plan(file, found, backup_rows)
  (found, plan)
}

pub fn repaired(file: [Block], backup_rows: [Row]? = none, is_forced: Bool = false) -> List<Block> {
  planned(file, backup_rows, is_forced).1.blocks
}

table testimony(letter: u8) -> Testimony {
  'y'  => :yes
  'n'  => :no
  else => :unsure
}

// `letters` are what the row tree, the name index and the city index say, such as "yn?".
pub fn witnesses(letters: Str) -> [Testimony; 3] {
  [testimony(letters[0]), testimony(letters[1]), testimony(letters[2])]
}

// Returns a sample table after some rows have been added, deleted or changed in one field.
pub fn used(file: [Block], edit rng: Rng) -> List<Block> {
  var forest = forest_of(file)
  for _ in 0..30 {
    var row = sample.sample_row(rng.below(70))
    match rng.below(3) {
      0 => row.name = "Zoe"
      1 => row.city = "Quito"
      else => row.note = "paid"
    }

    if rng.chance(0.3) {
      _ = engine.delete(edit forest, row.id)
    } else {
      engine.put(edit forest, row)
    }
  }

  file_of(forest)
}

// Gives a page that has been edited the right checksum for its place.
pub fn reseal(edit block: Block, number: Int) {
  block.store_be32(0, crc.crc32c(u32(number), block[4..]))
}

pub fn leaf(number: Int, tree: Tree, keys: [Key]) -> Block {
  page.encode(number, :node(page.Node { tree, keys: copy keys }))
}

// Nothing links to the leaf, and the header doesn't count it.
pub fn add_unlinked_leaf(edit file: List<Block>, tree: Tree, keys: [Key]) {
  file.push(leaf(file.size, tree, keys))
}

// Each page has this chance of being filled with zeros.
pub fn wipe_share(edit pages: [Block], share: F64, edit rng: Rng) {
  for edit block in pages {
    if rng.chance(share) { block.fill(0) }
  }
}

// The first page of a later version's table.
pub fn later_header() -> Block {
  var block = copy healthy(0)[0]
  block[13] = 2
  reseal(edit block, 0)
  block
}

pub fn damaged(kind: damage.Kind, seed: Int = 1) -> List<Block> {
  damage.inflict(healthy(), kind, seed).blocks
}

// A blow that finds nothing to damage does nothing.
pub fn battered(take file: List<Block>, blows: [Blow]) -> List<Block> {
  for blow in blows {
    file = (damage.inflict(file, blow.kind, blow.seed) catch damage.NoTarget(_) { continue }).blocks
  }

  file
}

pub fn noise(size: Size, edit rng: Rng) -> List<u8> {
  List.filled_by(size, _ => u8(rng.below(256)))
}

// Returns this page with a flipped bit, or else zeros, noise or another page in its place.
pub fn ruined(file: [Block], number: Int, edit rng: Rng) -> Block {
  var block = copy file[number]
  match rng.below(4) {
    0 => block[rng.below(512)] ^= u8(1) << rng.below(8)
    1 => block.fill(0)
    2 => block = noise(512, edit rng)
    else => block = file[(number + 1 + rng.below(file.size - 1)) % file.size]
  }

  block
}

// Puts in zeros at an offset, or takes out bytes there if `count` is negative.
pub fn shifted(file: [Block], at: Int, count: Int) -> List<Block> {
  bytes = file.join([])
  storage.to_blocks(concat([
    bytes[..at],
    List.filled(max(count, 0), u8(0)),
    bytes[min(at + max(-count, 0), bytes.size)..],
  ]))
}

// Does damage that takes no notice of pages: bytes are put in, taken out, scribbled on, or copied
// over others.
pub fn mangled(file: [Block], edit rng: Rng) -> List<Block> {
  var bytes = file.join([])
  if bytes.is_empty() { return [] }
  at = rng.below(bytes.size)
  count = min([1 + rng.below(8), 1 + rng.below(1200), 512][rng.below(3)], bytes.size - at)
  match rng.below(4) {
    0 => return shifted(file, at, count)
    1 => return shifted(file, at, -count)
    2 => for edit byte in bytes[at..at + count] { byte = u8(rng.below(256)) }
    else => {
      source = rng.below(bytes.size - count + 1)
      bytes[at..at + count].copy_from(file.join([])[source..source + count])
    }
  }

  storage.to_blocks(bytes)
}

// Changes a few bytes near the start of some pages, and gives those pages the right checksums, as
// a bug in an engine would. The header keeps its version, since another version's file is refused.
pub fn resealed(take file: List<Block>, edit rng: Rng) -> List<Block> {
  for _ in 0..=rng.below(3) {
    number = rng.below(file.size)
    edit block = file[number]
    at = if number == 0 { 14 + rng.below(30) } else { 4 + rng.below([4, 40, 508][rng.below(3)]) }
    block[at] = u8(rng.below([5, 256][rng.below(2)]))
    reseal(edit block, number)
  }

  file
}
