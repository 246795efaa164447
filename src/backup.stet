// Decides what becomes of each row of an older backup. The backup has no vote, so this starts from
// a finished diagnosis, and can only add to it.
import ./diagnosis { Diagnosis }
import ./entry { Index, Reason }
import ./row { Id, Label, Row }
import ./verdict { Version }

pub data Doubt { version: Version, reason: Reason }

// What became of a backup's rows. The lists are in the backup's order.
pub data Merge {
  same: Int = 0,
  changed: Int = 0,
  restored: List<Row> = [],
  deleted: Int = 0,
  set_aside: List<Doubt> = [],
}

// Returns the rows that go into the file, for its table or for review.
pub fn Merge.added(self) -> List<Row> { @restored + @set_aside.map(doubt => doubt.version.row) }

type Fate = same | changed | restored | deleted | set_aside(Reason)

// A sign that the file had a row with some id: an entry with no row, or a version in review.
type Trace = listed(Index, Label) | in_review(Row)

fn find_traces(found: Diagnosis) -> Map<Id, List<Trace>> {
  var traces = Map<Id, List<Trace>>()
  for one in found.findings {
    :entry_without_row(index, listing) = one else continue
    traces.get_or_insert(listing.id, []).push(:listed(index, listing.label))
  }

  for aside in found.in_review() {
    traces.get_or_insert(aside.row.id, []).push(:in_review(aside.row))
  }

  traces
}

fn Trace.stands_in_way_of(self, row: Row) -> Bool {
  match self {
    :listed(index, label) => label != index.label_of(row)
    :in_review(_) => true
  }
}

fn is_vouched_for(version: Version) -> Bool {
  match version.witnesses {
    [_, :yes, :yes] => true
    [_, :yes, _] | [_, _, :yes] => version.votes(:no) == 0
    else => false
  }
}

// `kept` and `traces` are what the file has of this version's id.
fn fate(version: Version, kept: read Row?, traces: [Trace]) -> Fate {
  row = version.row
  if kept == row or traces.any(one => one is :in_review(held) and held == row) { return :same }
  if kept is not none { return :changed }
  if is_vouched_for(version) and not traces.any(one => one.stands_in_way_of(row)) {
    return :restored
  }

  if not traces.is_empty() { return :set_aside(:backup) }
  if version.votes(:no) > 0 { :deleted } else { :set_aside(:untraced) }
}

// `rows` are the backup's, in the order of their ids.
pub fn merge(found: Diagnosis, rows: [Row]) -> Merge {
  // Most repairs have no backup, and needn't call the witnesses again.
  if rows.is_empty() { return Merge {} }

  var kept = Map<Id, read Row>()
  for row in found.kept { kept[row.id] = row }
  traces = find_traces(found)

  // A row that can be read in the file is the same, whatever's said of it here.
  var merged = Merge {}
  for version in take diagnosis.hear_lost(found.survey, rows) {
    match fate(version, kept.get(version.row.id), traces.get(version.row.id) else []) {
      :same => merged.same += 1
      :changed => merged.changed += 1
      :restored => merged.restored.push(version.row)
      :deleted => merged.deleted += 1
      :set_aside(reason) => merged.set_aside.push(Doubt { version, reason })
    }
  }

  merged
}
