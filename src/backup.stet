// Decides what becomes of each row of an older backup. The backup has no vote, so this starts from
// a finished diagnosis, and can only add to it.
part proofs/backup

import ./diagnosis { Diagnosis }
import ./entry { Index, Key, Listing, Reason }
import ./evidence
import ./page { Block }
import ./row { Id, Label, Row }
import ./survey { Survey }
import ./verdict { Ruling, Testimony, Version }

// What became of a backup's rows. The lists are in the backup's order.
pub data Merge {
  same: Int = 0,
  changed: Int = 0,
  restored: List<Row> = [],
  deleted: Int = 0,
  set_aside: List<Ruling> = [],
}

// Returns the rows that go into the file, for its table or for review.
pub fn Merge.added(self) -> List<Row> { @restored + @set_aside.map(ruling => ruling.version.row) }

type Fate = same | changed | restored | deleted | set_aside(Reason)

// A sign that the file had a row with some id: an entry with no row, or a version in review.
type Trace = listed(Index, Label) | in_review(Row)

fn add_trace(edit traces: Map<Id, List<Trace>>, id: Id, added: Trace) {
  claim every other: Id {
    every one: Trace {
      has_trace(traces, other, one)
        == (has_trace(old traces, other, one) or (other == id and one == added))
    }
  }

  traces.get_or_insert(id, []).push(added)
}

fn find_traces(found: Diagnosis) -> Map<Id, List<Trace>> {
  claim every id: Id {
    every one: Trace { has_trace(result, id, one) == is_trace(found, id, one) }
  }

  var traces = Map<Id, List<Trace>>()
  for at, finding in found.findings {
    invariant every id: Id {
      every one: Trace {
        has_trace(traces, id, one)
          == (one is :listed(index, label)
            and found.findings[..at].has(:entry_without_row(index, Listing { label, id })))
      }
    }

    :entry_without_row(index, listing) = finding else continue
    add_trace(edit traces, listing.id, :listed(index, listing.label))
  }

  asides = found.in_review()
  for at, aside in asides {
    invariant every id: Id {
      every one: Trace {
        has_trace(traces, id, one) == match one {
          :listed(..) => is_trace(found, id, one)
          :in_review(row) => row.id == id and any done in asides[..at] { done.row == row }
        }
      }
    }

    add_trace(edit traces, aside.row.id, :in_review(aside.row))
  }

  traces
}

fn Trace.stands_in_way_of(self, row: Row) -> Bool {
  match self {
    :listed(index, label) => label != index.label_of(row)
    :in_review(_) => true
  }
}

fn is_vouched_for(version: Version) -> Bool {
  match version.witnesses {
    [_, :yes, :yes] => true
    [_, :yes, _] | [_, _, :yes] => version.votes(:no) == 0
    else => false
  }
}

// `kept` and `traces` are what the file has of this version's id.
fn fate(version: Version, kept: read Row?, traces: [Trace], is_review_whole: Bool) -> Fate {
  claim (result == :restored)
    == (has_enough_yeses(version.witnesses)
      and kept is none
      and every one in traces { agrees(one, version.row) })

  row = version.row
  if kept == row or traces.any(one => one is :in_review(held) and held == row) { return :same }
  if kept is not none { return :changed }
  if is_vouched_for(version) and not traces.any(one => one.stands_in_way_of(row)) {
    return :restored
  }

  if not traces.is_empty() { return :set_aside(:backup) }

  // The witnesses say no to a row that was only in review, too.
  if version.votes(:no) > 0 and is_review_whole { :deleted } else { :set_aside(:untraced) }
}

// `rows` are the backup's, in the order of their ids.
pub fn merge(found: Diagnosis, rows: [Row]) -> Merge {
  // A backup's row is restored exactly if it deserves to be, and no other row is added.
  claim every row in result.restored { rows.has(row) and deserves_restoring(found, row) }
  claim every row in rows {
    if deserves_restoring(found, row) { result.restored.has(row) }
  }

  claim every ruling in result.set_aside {
    rows.has(ruling.version.row) and ruling.reason is not none
  }

  // No row is left out as deleted if it may have been lost from the review list.
  claim result.deleted == 0 or found.survey.is_whole(:review)

  // The totals count every row.
  claim rows.size
    == result.same + result.changed + result.restored.size + result.deleted + result.set_aside.size

  // An empty backup needn't call the witnesses again.
  if rows.is_empty() { return Merge {} }

  var kept = Map<Id, read Row>()
  for at, row in found.kept {
    invariant every id: Id {
      kept.has(id) == any done in found.kept[..at] { done.id == id }
    }

    kept[row.id] = row
  }

  traces = find_traces(found)
  is_review_whole = found.survey.is_whole(:review)

  // Every row is heard as if it were lost. One that isn't is `same`, whatever the witnesses say.
  var merged = Merge {}
  for at, version in take diagnosis.hear_lost(found.survey, rows) {
    invariant every row in rows[..at] {
      if deserves_restoring(found, row) { merged.restored.has(row) }
    }

    id = version.row.id
    decided = fate(version, kept.get(id), traces.get(id) else [], is_review_whole)
    prove every one: Trace {
      (traces.get(id) else []).has(one) == is_trace(found, id, one)
    }

    match decided {
      :same => merged.same += 1
      :changed => merged.changed += 1
      :restored => merged.restored.push(version.row)
      :deleted => merged.deleted += 1
      :set_aside(reason) => merged.set_aside.push(Ruling { version, reason })
    }
  }

  merged
}
