// Cross-examines the row tree and the indexes, and gets a verdict on every row that can be read.
part proofs/diagnosis

import ./entry { Aside, Index, Key }
import ./evidence
import ./finding { Finding }
import ./page { Block }
import ./row { Id, Row }
import ./survey { Survey }
import ./verdict { Ruling, Testimony, Version }

// These files aren't diagnosed, since a repair would wipe them.
pub type Unrecognized = not_a_table | other_version

pub type Diagnosis {
  pub readonly survey: Survey,
  pub readonly findings: List<Finding>,
  pub readonly kept: List<Row> = [],  // The rows that belong in the table, in order.
  pub readonly recovered: List<Id> = [],  // Those that weren't in a readable page of the row tree.
  pub readonly rulings: List<Ruling> = [],  // On each version of the rows with any set aside.
}

// A row's id and key, and the page that it was read from.
type Sighting { id: Id, key: Key, number: Int }
  claim entry.read_id(@key) == @id

// An entry is linked if it's in a page that its index owns.
data Mention { is_linked: Bool = false, has_row: Bool = false }

// Everything that can be read of one index.
data Witness { index: Index, is_whole: Bool, entries: Map<Key, Mention> }

pub fn Diagnosis.is_healthy(self) -> Bool { @findings.is_empty() }

pub fn Diagnosis.into_pages(take self) -> List<page.Page> { @survey.into_pages() }

// Returns what earlier repairs have set aside, and then what this one does.
pub fn Diagnosis.in_review(self) -> List<Aside> {
  claim every row: Row {
    @is_in_review(row) == any aside in result { aside.row == row }
  }

  @survey.entries(:review).map(held => entry.to_aside(held.key))
    + @rulings.filter_map(ruling => ruling.aside())
}

pub spec fn Diagnosis.is_in_review(self, row: Row) -> Bool {
  is_set_aside(@rulings, row) or any key: Key {
    evidence.is_readable(@survey, :review, key) and entry.read_aside(key)?.row == row
  }
}

spec fn is_set_aside(rulings: [Ruling], row: Row) -> Bool {
  any ruling in rulings { ruling.reason is not none and ruling.version.row == row }
}

// Whether this version of a row is on the side that the evidence puts it on.
spec fn is_placed(layout: Survey, kept: [Row], rulings: [Ruling], key: Key) -> Bool {
  entry.read_row(key) is some(row)
    and if evidence.deserves_to_stay(layout, key) {
      kept.has(row)
    } else {
      is_set_aside(rulings, row)
    }
}

// Whether the row was read from the file, and the evidence is for it, or else against it.
spec fn was_read(layout: Survey, row: Row, stays: Bool) -> Bool {
  any key: Key {
    evidence.is_readable(layout, :rows, key)
      and entry.read_row(key) == row
      and evidence.deserves_to_stay(layout, key) == stays
  }
}

spec fn are_justified(layout: Survey, kept: [Row], rulings: [Ruling]) -> Bool {
  (every row in kept { was_read(layout, row, stays: true) }) and every ruling in rulings {
    ruling.reason is none or was_read(layout, ruling.version.row, stays: false)
  }
}

spec fn has_readable_row(layout: Survey) -> Bool {
  any key: Key {
    evidence.is_readable(layout, :rows, key) or evidence.is_readable(layout, :review, key)
  }
}

// `is_forced` is the user's word that this is a table, though it may not look like one.
pub fn examine(blocks: [Block], is_forced: Bool = false) -> Diagnosis {
  // Forcing lets in just the files that have a row, and never another version's.
  claim succeeds
    == (not page.has_other_version(blocks)
      and (page.is_table(blocks)
        or (is_forced and not blocks.is_empty() and has_readable_row(survey.survey(blocks)))))

  claim if succeeds { identical(result.survey, survey.survey(blocks)) }
  claim if succeeds and result.is_healthy() { result.survey.is_undisputed() }

  // Each version of a row that can be read is kept if the evidence is for it, and else set aside.
  claim if succeeds {
    every key: Key {
      if evidence.is_readable(result.survey, :rows, key) {
        is_placed(result.survey, result.kept, result.rulings, key)
      }
    }
  }

  // If two versions tie, and none has more evidence, then the table gets no row with their id.
  claim if succeeds {
    every key: Key {
      if evidence.is_tied(result.survey, key) {
        every row in result.kept { entry.read_id(key) != row.id }
      }
    }
  }

  // No row is kept against a whole witness, unless the row tree or both indexes vouch for it.
  claim if succeeds {
    every row in result.kept {
      any key: Key {
        entry.read_row(key) == row
          and evidence.is_readable(result.survey, :rows, key)
          and not evidence.is_discredited(result.survey, key)
      }
    }
  }

  // Nothing else is kept, or set aside.
  claim if succeeds { are_justified(result.survey, result.kept, result.rulings) }

  is_table = page.is_table(blocks)
  if not is_table and (not is_forced or blocks.is_empty()) { fail Unrecognized.not_a_table }
  if page.has_other_version(blocks) { fail Unrecognized.other_version }
  layout = survey.survey(blocks)
  if not is_table and layout.entries(:rows).is_empty() and layout.entries(:review).is_empty() {
    fail Unrecognized.not_a_table
  }

  var witnesses = [call_witness(layout, :name), call_witness(layout, :city)]
  var diagnosis = Diagnosis { findings: layout.findings, survey: layout }
  diagnosis.try_rows(edit witnesses)
  for witness in witnesses {
    for key, mention in witness.entries {
      if not mention.has_row and witness.stands_by(mention) {
        diagnosis.findings.push(:entry_without_row(witness.index, entry.to_listing(key)))
      }
    }
  }

  diagnosis
}

fn call_witness(layout: Survey, index: Index) -> Witness {
  claim result.speaks_for(layout, index)

  var entries = Map<Key, Mention>()
  listed = layout.entries(index.tree)
  for at, found in listed {
    invariant every key: Key {
      entries.has(key) == any done in listed[..at] { done.key == key }
    }

    invariant every key, mention in entries {
      mention.is_linked
        == any done in listed[..at] { done.key == key and layout.owns(index.tree, done.number) }
    }

    edit mention = entries.get_or_insert(found.key, Mention {})
    if layout.owns(index.tree, found.number) { mention.is_linked = true }
  }

  Witness { index, is_whole: layout.is_whole(index.tree), entries }
}

// A page that a whole index doesn't link to may be an old copy. Once the index is broken, it's
// more likely to be a piece that was cut off.
fn Witness.stands_by(self, mention: Mention) -> Bool { mention.is_linked or not @is_whole }

fn Witness.testify(edit self, row: Row) -> Testimony {
  claim result == (old self).answer(entry.index_key(@index, row))
  claim @index == old @index and every key: Key { @answer(key) == (old self).answer(key) }

  edit mention = @entries.get(entry.index_key(@index, row)) else {
    return if @is_whole { :no } else { :unsure }
  }

  mention.has_row = true
  if @stands_by(copy mention) { :yes } else { :unsure }
}

// Whether the tree links to a ruined page with any of one row's sightings.
fn links_to_ruin(layout: Survey, sightings: [Sighting]) -> Bool {
  proved require are_of_one_row(layout, sightings)

  claim every key: Key {
    if evidence.are_rivals(sightings[0].key, key) {
      result == evidence.has_linked_ruin(layout, key)
    }
  }

  sightings.any(seen => layout.is_ruined(seen.number) and layout.owns(:rows, seen.number))
}

// `copies` are those of the row's sightings that have one version. Bytes may have slid from one
// ruined page into another, so the tree can't prefer a version for the ruined page that it's in.
fn tree_testimony(layout: Survey, copies: [Sighting], has_linked_ruin: Bool) -> Testimony {
  claim if are_copies(layout, copies)
      and has_linked_ruin == evidence.has_linked_ruin(layout, copies[0].key) {
    result == evidence.tree_says(layout, copies[0].key)
  }

  if copies.any(seen => layout.owns(:rows, seen.number)) { return :yes }
  if has_linked_ruin and copies.any(seen => layout.is_ruined(seen.number)) { return :yes }
  if layout.is_whole(:rows) { :no } else { :unsure }
}

// Asks the three witnesses about one version of a row.
fn hear(
  layout: Survey,
  copies: [Sighting],
  has_linked_ruin: Bool,
  edit witnesses: [Witness; 2],
) -> Version {
  proved require are_sworn(layout, witnesses)
  proved require are_copies(layout, copies)
    and has_linked_ruin == evidence.has_linked_ruin(layout, copies[0].key)

  claim are_sworn(layout, witnesses) and is_version_of(layout, copies[0].key, result)

  row = entry.to_row(copies[0].key)
  testimony = [
    tree_testimony(layout, copies, has_linked_ruin),
    witnesses[0].testify(row),
    witnesses[1].testify(row),
  ]
  Version { row, witnesses: testimony }
}

// Asks the three witnesses about rows from elsewhere, of which the file has no readable copy.
pub fn hear_lost(layout: Survey, rows: [Row]) -> List<Version> {
  claim result.size == rows.size and every at, version in result {
    version.row == rows[at] and version.witnesses == evidence.said_of_lost(layout, version.row)
  }

  var names = call_witness(layout, :name), cities = call_witness(layout, :city)
  tree = tree_testimony(layout, copies: [], has_linked_ruin: false)
  var versions = List<Version>()
  for row in rows {
    versions.push(Version { row, witnesses: [tree, names.testify(row), cities.testify(row)] })
  }

  versions
}

fn hear_all(layout: Survey, sightings: [Sighting], edit witnesses: [Witness; 2]) -> List<Version> {
  proved require are_sworn(layout, witnesses)
    and are_of_one_row(layout, sightings)
    and is_in_order(sightings)

  claim are_sworn(layout, witnesses) and are_versions_of(layout, distinct_keys(sightings), result)

  proof runs_are_versions(layout, sightings)
  has_linked_ruin = links_to_ruin(layout, sightings)
  var versions = List<Version>()
  for at, copies in sightings.chunks_by(seen => seen.key[..]) {
    invariant are_sworn(layout, witnesses)
      and are_versions_of(layout, distinct_keys(sightings)[..at], versions)

    versions.push(hear(layout, copies, has_linked_ruin, edit witnesses))
  }

  versions
}

// `sightings` are those of one row.
fn try_row(layout: Survey, sightings: [Sighting], edit witnesses: [Witness; 2]) -> List<Ruling> {
  proved require are_sworn(layout, witnesses)
    and are_of_one_row(layout, sightings)
    and is_in_order(sightings)

  claim are_sworn(layout, witnesses)
  claim follows_evidence(layout, sightings[0].id, result)

  versions = hear_all(layout, sightings, edit witnesses)
  proof runs_are_versions(layout, sightings)
  proof verdict_follows_evidence(layout, sightings[0].id, distinct_keys(sightings), versions)
  verdict.judge(versions)
}

fn find_rows(layout: Survey) -> List<Sighting> {
  claim are_all_sightings(layout, result) and is_in_order(result)

  var sightings = layout.entries(:rows)
    .map(found => Sighting { id: entry.id_in(found.key), key: found.key, number: found.number })
  sightings.sort_by(seen => (seen.id, seen.key[..]))
  sightings
}

fn Diagnosis.try_rows(edit self, edit witnesses: [Witness; 2]) {
  proved require are_sworn(@survey, witnesses) and @kept.is_empty() and @rulings.is_empty()

  claim identical(@survey, old @survey)
  claim @findings.size >= (old @findings).size
  claim are_justified(@survey, @kept, @rulings)
  claim every key: Key {
    if evidence.is_readable(@survey, :rows, key) { is_placed(@survey, @kept, @rulings, key) }
  }

  sightings = find_rows(@survey)
  proof runs_are_rows(@survey, sightings)
  rows = sightings.chunks_by(seen => seen.id)
  for at, of_one_id in rows {
    invariant every key: Key {
      every done in 0..at {
        if evidence.is_readable(@survey, :rows, key) and entry.read_id(key) == rows[done][0].id {
          is_placed(@survey, @kept, @rulings, key)
        }
      }
    }

    rulings = try_row(@survey, of_one_id, edit witnesses)
    @findings.append(disagreements(of_one_id[0].id, rulings))
    if verdict.winner(rulings) is some(kept) { @keep(kept.row, of_one_id) }
    if rulings.any(ruling => ruling.reason is not none) { @rulings.append(rulings) }
  }
}

// Returns what's wrong with one row, given the rulings on its versions.
fn disagreements(id: Id, rulings: [Ruling]) -> List<Finding> {
  var findings = List<Finding>()
  if rulings.size > 1 { findings.push(:conflict(id, rulings.size)) }
  for index in Index.all {
    if rulings.any(ruling => ruling.version.is_missing_from(index)) {
      findings.push(:row_without_entry(index, id))
    }
  }

  findings
}

fn Diagnosis.keep(edit self, row: Row, sightings: [Sighting]) {
  claim identical(@survey, old @survey) and @rulings == old @rulings and @findings == old @findings
  claim @kept == old @kept + [row]

  @kept.push(row)
  is_in_place = sightings.any(seen => {
    @survey.owns(:rows, seen.number) and @survey.salvaged[seen.number].is_empty()
  })

  if not is_in_place { @recovered.push(row.id) }
}
