// Works out from a damaged file's bytes which rows belong in the table and which in the review
// list, and why. It follows README.md and NOTES.md, and like the audit it calls none of the
// program's code.
import ./audit { Cell }

// The pages that a tree links to and that are its own. It's whole if every link led to such a page,
// and all of them are readable.
data Reach { pages: Set<Int> = Set(), is_whole: Bool = false }

data Evidence { cells: List<Cell>, is_ruined: List<Bool>, trees: List<Reach> = [] }

// A yes is true, a no is false, and a witness that's unsure is none.
type Answers = [Bool?; 3]

fn children(branch: [u8]) -> List<Int> {
  var found: List<Int> = [Int(branch.load_be32(8))], at = 12
  for _ in 0..branch[7] {
    at += 5 + Int(branch[at])
    found.push(branch.load_be32(at - 4))
  }

  found
}

// A root may have any level.
fn Evidence.follow(self, file: [List<u8>], tag: u8, number: Int, level: u8?, edit reach: Reach) {
  is_unclaimed = 0 < number < file.size
    and not reach.pages.has(number)
    and not @trees.any(earlier => earlier.pages.has(number))
  if not is_unclaimed {
    reach.is_whole = false
  } else if @is_ruined[number] {
    reach.is_whole = false
    has_own_cell = @cells.any(cell => cell.number == number and cell.tag == tag)
    if (level else 0) == 0 and has_own_cell { reach.pages.add(number) }
  } else if file[number][4..7] == ['N', tag, level else file[number][6]] {
    reach.pages.add(number)
    if file[number][6] == 0 { return }
    for child in children(file[number]) {
      @follow(file, tag, child, file[number][6] - 1, edit reach)
    }
  } else {
    reach.is_whole = false
  }
}

fn gather(file: [List<u8>]) -> Evidence {
  is_ruined = List.filled_by(file.size, number => not audit.has_right_checksum(file, number))
  var evidence = Evidence { cells: audit.cells(file), is_ruined }
  for tag in [u8(1), 2, 3, 4] {
    var reach = Reach { is_whole: not is_ruined[0] }
    root: Int = file[0].load_be32(14 + 4 * Int(tag))
    if reach.is_whole and root != 0 { evidence.follow(file, tag, root, none, edit reach) }
    evidence.trees.push(reach)
  }

  evidence
}

// `of_row` has every cell with the same id as `key`.
fn Evidence.ask_tree(self, key: [u8], of_row: [Cell]) -> Bool? {
  tree = @trees[0]
  for cell in of_row.filter(cell => cell.key == key) {
    for linked in of_row.filter(other => tree.pages.has(other.number)) {
      if linked.number == cell.number { return true }
      if @is_ruined[linked.number] and @is_ruined[cell.number] { return true }
    }
  }

  if tree.is_whole { false } else { none }
}

fn Evidence.ask_index(self, key: [u8], field: Int) -> Bool? {
  @ask_for_entry(audit.index_key(key, field), field)
}

fn Evidence.ask_for_entry(self, wanted: [u8], field: Int) -> Bool? {
  index = @trees[1 + field]
  copies = @cells.filter(cell => cell.tag == 2 + field and cell.key == wanted)
  if not index.is_whole {
    return if copies.is_empty() { none } else { true }
  }

  if copies.is_empty() { return false }
  if copies.any(cell => index.pages.has(cell.number)) { true } else { none }
}

fn yeses(answers: Answers) -> Int { answers.count(answer => answer == true) }

// The rows and the review list are in the order of their text. `reasons` has the codes that a line
// in review may be listed under, which are several only if old pages disagree about it.
pub data Ruling { rows: List<Text>, review: List<Text>, reasons: Map<Text, List<u8>> }

const conflict: u8 = 1
const outvoted: u8 = 2
const unconfirmed: u8 = 3

// Returns what a repair has to leave.
pub fn ruling(file: [List<u8>]) -> Ruling {
  evidence = gather(audit.padded(file))
  var rows = List<Text>(), reasons = Map<Text, List<u8>>()
  for cell in evidence.cells.filter(cell => cell.tag == 4) {
    reasons.get_or_insert(cell.line(), []).push(cell.key[8])
  }

  for _, of_row in evidence.cells
      .filter(cell => cell.tag == 1)
      .group_by(cell => cell.key.load_be64(0)) {
    versions = Map.of(of_row, cell => {
      key = cell.key
      answers: Answers = [
        evidence.ask_tree(key, of_row),
        evidence.ask_index(key, 0),
        evidence.ask_index(key, 1),
      ]
      (cell.line(), answers)
    })

    for line, answers in versions {
      noes = answers.count(answer => answer == false)
      is_backed = if yeses(answers) == noes { answers[0] == true } else { yeses(answers) > noes }
      if versions.any((_, theirs) => yeses(theirs) > yeses(answers)) {
        _ = reasons.get_or_insert(line, [outvoted])
      } else if versions.any((rival, theirs) => rival != line and yeses(theirs) == yeses(answers)) {
        reasons[line] = [conflict]
      } else if is_backed {
        rows.push(line)
      } else {
        _ = reasons.get_or_insert(line, [unconfirmed])
      }
    }
  }

  // What has tied once stays a conflict.
  for line in reasons.keys() {
    if reasons[line].has(conflict) { reasons[line] = [conflict] }
  }

  Ruling { rows: rows.sorted(), review: reasons.keys().sorted(), reasons }
}

// Whether a row could be gone with nothing to show for it.
pub fn may_hide_loss(file: [List<u8>]) -> Bool {
  trees = gather(audit.padded(file)).trees
  trees[..3].all(witness => not witness.is_whole) or not trees[3].is_whole
}

pub type Fate = same | changed | restored | deleted | backup | untraced

// Returns the entries for this id that an index stands by, and that no readable row has.
fn Evidence.entries_without_row(self, id: [u8]) -> List<Cell> {
  @cells.filter(cell => {
    if cell.tag is not 2 | 3 or not cell.key.ends_with(id) { return false }
    field = Int(cell.tag) - 2
    @ask_for_entry(cell.key, field) == true and not @cells.any(row => {
      row.tag == 1 and row.key.starts_with(id) and audit.index_key(row.key, field) == cell.key
    })
  })
}

// `own` is what a repair leaves without a backup.
fn Evidence.fate(self, own: Ruling, row: Cell) -> Fate {
  if own.rows.has(row.line()) or own.review.has(row.line()) { return :same }
  start = "{row.key.load_be64(0)}\t"
  if own.rows.any(line => line.starts_with(start)) { return :changed }

  indexes = [@ask_index(row.key, 0), @ask_index(row.key, 1)]
  vouching = indexes.count(answer => answer == true)
  is_denied = @trees[0].is_whole or indexes.any(answer => answer == false)
  is_in_review = own.review.any(line => line.starts_with(start))
  entries = @entries_without_row(row.key[..8])
  agrees = entries.all(cell => cell.key == audit.index_key(row.key, Int(cell.tag) - 2))
  if (vouching == 2 or (vouching == 1 and not is_denied)) and not is_in_review and agrees {
    return :restored
  }

  has_trace = is_in_review or not entries.is_empty()
  if not has_trace and is_denied and @trees[3].is_whole { return :deleted }
  if has_trace { :backup } else { :untraced }
}

// Returns what a repair of a damaged file has to do with each row of a healthy one, by its line.
pub fn fates(file: [List<u8>], backup: [List<u8>]) -> Map<Text, Fate> {
  evidence = gather(audit.padded(file))
  own = ruling(file)
  rows = audit.cells(backup).filter(cell => cell.tag == 1)
  Map.of(rows, row => (row.line(), evidence.fate(own, row)))
}
