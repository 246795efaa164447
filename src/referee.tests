// Works out from a damaged file's bytes which rows belong in the table and which in the review
// list. It follows README.md and NOTES.md, and like the audit it calls none of the program's code.
import ./audit { Cell, Contents }

// The pages that a tree links to and that are its own. It's whole if every link led to such a page,
// and all of them are readable.
data Reach { pages: Set<Int> = Set(), is_whole: Bool = false }

data Evidence { cells: List<Cell>, is_ruined: List<Bool>, trees: List<Reach> = [] }

// A yes is true, a no is false, and a witness that's unsure is none.
type Answers = [Bool?; 3]

fn children(branch: [u8]) -> List<Int> {
  var found: List<Int> = [Int(branch.load_be32(8))], at = 12
  for _ in 0..branch[7] {
    at += 5 + Int(branch[at])
    found.push(branch.load_be32(at - 4))
  }

  found
}

// A root may have any level.
fn Evidence.follow(self, file: [List<u8>], tag: u8, number: Int, level: u8?, edit reach: Reach) {
  is_unclaimed = 0 < number < file.size
    and not reach.pages.has(number)
    and not @trees.any(earlier => earlier.pages.has(number))
  if not is_unclaimed {
    reach.is_whole = false
  } else if @is_ruined[number] {
    reach.is_whole = false
    has_own_cell = @cells.any(cell => cell.number == number and cell.tag == tag)
    if (level else 0) == 0 and has_own_cell { reach.pages.add(number) }
  } else if file[number][4..7] == ['N', tag, level else file[number][6]] {
    reach.pages.add(number)
    if file[number][6] == 0 { return }
    for child in children(file[number]) {
      @follow(file, tag, child, file[number][6] - 1, edit reach)
    }
  } else {
    reach.is_whole = false
  }
}

fn gather(file: [List<u8>]) -> Evidence {
  is_ruined = List.filled_by(file.size, number => not audit.has_right_checksum(file, number))
  var evidence = Evidence { cells: audit.cells(file), is_ruined }
  for tag in [u8(1), 2, 3] {
    var reach = Reach { is_whole: not is_ruined[0] }
    root: Int = file[0].load_be32(14 + 4 * Int(tag))
    if reach.is_whole and root != 0 { evidence.follow(file, tag, root, none, edit reach) }
    evidence.trees.push(reach)
  }

  evidence
}

// `of_row` has every cell with the same id as `key`.
fn Evidence.ask_tree(self, key: [u8], of_row: [Cell]) -> Bool? {
  tree = @trees[0]
  for cell in of_row.filter(cell => cell.key == key) {
    for linked in of_row.filter(other => tree.pages.has(other.number)) {
      if linked.number == cell.number { return true }
      if @is_ruined[linked.number] and @is_ruined[cell.number] { return true }
    }
  }

  if tree.is_whole { false } else { none }
}

fn Evidence.ask_index(self, key: [u8], field: Int) -> Bool? {
  index = @trees[1 + field]
  wanted = audit.index_key(key, field)
  copies = @cells.filter(cell => cell.tag == 2 + field and cell.key == wanted)
  if not index.is_whole {
    return if copies.is_empty() { none } else { true }
  }

  if copies.is_empty() { return false }
  if copies.any(cell => index.pages.has(cell.number)) { true } else { none }
}

fn yeses(answers: Answers) -> Int { answers.count(answer => answer == true) }

// Returns what a repair has to leave, with each list in the order of its text.
pub fn ruling(file: [List<u8>]) -> Contents {
  evidence = gather(audit.padded(file))
  var rows = List<Text>()
  var review = Set.of(evidence.cells.filter(cell => cell.tag == 4).map(cell => cell.line()))
  for _, of_row in evidence.cells
      .filter(cell => cell.tag == 1)
      .group_by(cell => cell.key.load_be64(0)) {
    versions = Map.of(of_row, cell => {
      key = cell.key
      answers: Answers = [
        evidence.ask_tree(key, of_row),
        evidence.ask_index(key, 0),
        evidence.ask_index(key, 1),
      ]
      (cell.line(), answers)
    })

    for line, answers in versions {
      is_ahead = versions.all((rival, theirs) => rival == line or yeses(theirs) < yeses(answers))
      noes = answers.count(answer => answer == false)
      is_backed = if yeses(answers) == noes { answers[0] == true } else { yeses(answers) > noes }
      if is_ahead and is_backed { rows.push(line) } else { review.add(line) }
    }
  }

  Contents { rows: rows.sorted(), review: review.keys().sorted() }
}
