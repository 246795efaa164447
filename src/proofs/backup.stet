// The rule for restoring a backup's row, and the harm that it rules out.
part of backup

spec fn is_trace(found: Diagnosis, id: Id, one: Trace) -> Bool {
  match one {
    :listed(index, label) => found.findings.has(:entry_without_row(index, Listing { label, id }))
    :in_review(row) => row.id == id and found.is_in_review(row)
  }
}

spec fn has_trace(traces: Map<Id, List<Trace>>, id: Id, one: Trace) -> Bool {
  traces.get(id) is some(of_id) and of_id.has(one)
}

spec fn has_enough_yeses(witnesses: [Testimony; 3]) -> Bool {
  [tree, names, cities] = witnesses
  (names == :yes and cities == :yes)
    or ((names == :yes or cities == :yes) and tree != :no and names != :no and cities != :no)
}

spec fn agrees(one: Trace, row: Row) -> Bool {
  one == :listed(:name, row.name) or one == :listed(:city, row.city)
}

// The indexes vouch for it, no version of its id is kept or in review, and no entry with no row
// gives it another name or city.
spec fn deserves_restoring(found: Diagnosis, row: Row) -> Bool {
  has_enough_yeses(evidence.said_of_lost(found.survey, row))
    and (every held in found.kept { held.id != row.id })
    and every one: Trace {
      if is_trace(found, row.id, one) { agrees(one, row) }
    }
}

spec fn has_index_for_it(layout: Survey, row: Row) -> Bool {
  evidence.index_says(layout, :names, entry.index_key(:name, row)) == :yes
    or evidence.index_says(layout, :cities, entry.index_key(:city, row)) == :yes
}

// Whether this key is a readable version of the id, in the row tree's form or the review list's.
spec fn is_readable_version(layout: Survey, id: Id, key: Key) -> Bool {
  (evidence.is_readable(layout, :rows, key) and entry.read_id(key) == id)
    or (evidence.is_readable(layout, :review, key) and entry.read_aside(key)?.row.id == id)
}

// A backup's row is restored only if an index vouches for it, and no version of its id can be read
// anywhere in the file.
pub proof fn restores_only_lost_rows(
  blocks: [Block],
  is_forced: Bool,
  found: Diagnosis,
  rows: [Row],
  row: Row,
  key: Key,
) {
  require diagnosis.examine(blocks, is_forced) returns examined and identical(examined, found)
  require merge(found, rows) returns _, merge(found, rows).restored.has(row)

  claim has_index_for_it(found.survey, row) and not is_readable_version(found.survey, row.id, key)

  prove deserves_restoring(found, row)
  prove entry.read_row(key) is not some(held) or not is_trace(found, row.id, :in_review(held))
  prove entry.read_aside(key) is not some(held) or not is_trace(found, row.id, :in_review(held.row))
}
