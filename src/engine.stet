// Reads and changes the rows of a healthy table, and keeps its indexes in step with them.
import ./btree { Forest }
import ./entry { Aside, Index, Reason }
import ./row { Id, Label, Row }

pub fn rows(forest: Forest) -> List<Row> { forest.scan(:rows).map(key => entry.to_row(key)) }

pub fn get(forest: Forest, id: Id) -> Row? {
  entry.to_row(try forest.scan(:rows, entry.id_prefix(id)).first())
}

pub fn find(forest: Forest, index: Index, label: Label) -> List<Row> {
  forest.scan(index.tree, entry.label_prefix(label)).map(key => {
    get(forest, entry.to_listing(key).id) else panic("a healthy index lists only rows that exist")
  })
}

// Returns false if there was no such row.
pub fn delete(edit forest: Forest, id: Id) -> Bool {
  held = get(forest, id) else return false
  forest.remove(:rows, entry.row_key(held))
  for index in Index.all { forest.remove(index.tree, entry.index_key(index, held)) }
  true
}

// Replaces any row that has the same id.
pub fn put(edit forest: Forest, row: Row) {
  if get(forest, row.id) == row { return }
  _ = delete(edit forest, row.id)
  forest.insert(:rows, entry.row_key(row))
  for index in Index.all { forest.insert(index.tree, entry.index_key(index, row)) }
}

// Returns what's waiting for review, with each row's versions together.
pub fn review_list(forest: Forest) -> List<Aside> {
  forest.scan(:review).map(key => entry.to_aside(key))
}

// Takes every version of a row off the review list, and returns them in the list's order.
pub fn withdraw(edit forest: Forest, id: Id) -> List<Row> {
  keys = forest.scan(:review, entry.id_prefix(id))
  for key in keys { forest.remove(:review, key) }
  keys.map(key => entry.to_aside(key).row)
}

// A `conflict` has to be asked for by name, since losing its rival doesn't make it right.
spec fn is_asked_for(aside: Aside, reason: Reason?) -> Bool {
  if reason is some(wanted) { aside.reason == wanted } else { aside.reason != :conflict }
}

// Returns the one of an id's versions that can be accepted without choosing for the user. Earlier
// releases let a row keep its reason when it tied, so any rival of a `conflict` may have tied too.
fn sole_candidate(versions: [Aside], reason: Reason?) -> Aside? {
  claim if result is some(chosen) { versions.has(chosen) and is_asked_for(chosen, reason) }
  claim (result is not none)
    == (versions.count(aside => is_asked_for(aside, reason)) == 1
      and (versions.size == 1 or every aside in versions { aside.reason != :conflict }))

  // Neither side of a tie is passed off as the right one, and nor is one of two with one reason.
  claim if result is some(chosen) {
    every rival in versions {
      rival == chosen
        or (rival.reason != chosen.reason
          and rival.reason != :conflict
          and chosen.reason != :conflict)
    }
  }

  has_conflict = versions.any(aside => aside.reason == :conflict)
  if has_conflict and (versions.size > 1 or reason is none) { return none }
  [candidate] = versions.filter(aside => reason is none or aside.reason == reason) else return none
  candidate
}

pub data Tally { accepted: Int, left_in_review: Int }

// Fills gaps in the table from the review list, with rows that have this reason, if one is given.
pub fn accept_all(edit forest: Forest, reason: Reason?) -> Tally {
  // A row is put only if the table lacks its id, and it was in review for the reason given.
  claim before put(target, row) {
    get(target, row.id) is none
      and any aside in review_list(old forest) { aside.row == row and is_asked_for(aside, reason) }
  }

  // Nothing is taken out of the table or its indexes.
  claim before Forest.remove(_, tree, _) { tree == :review }

  waiting = review_list(forest)
  var accepted = 0
  for versions in waiting.chunks_by(aside => aside.row.id) {
    candidate = sole_candidate(versions, reason) else continue
    if get(forest, candidate.row.id) is not none { continue }
    put(edit forest, candidate.row)
    forest.remove(:review, entry.aside_key(candidate))
    accepted += 1
  }

  Tally { accepted, left_in_review: waiting.size - accepted }
}
