// Cross-examines the row tree and the indexes, and gets a verdict on every row that can be read.
import ./entry { Index, Key }
import ./finding { Finding }
import ./page { Block }
import ./row { Id, Row }
import ./survey { Survey }
import ./verdict { Testimony, Verdict, Version }

// These files aren't diagnosed, since a repair would wipe them.
pub type Unrecognized = not_a_table | other_version

pub data Ruling { id: Id, versions: List<Version>, verdict: Verdict }

pub type Diagnosis {
  pub readonly survey: Survey,
  pub readonly findings: List<Finding>,
  pub readonly kept: List<Row> = [],  // The rows that belong in the table, in order.
  pub readonly recovered: List<Id> = [],  // Those that weren't in a readable page of the row tree.
  pub readonly rulings: List<Ruling> = [],  // Each verdict that sets something aside.
}

// A row's key, and the page that it was read from.
data Sighting { key: Key, number: Int }

// An entry is linked if it's in a page that its index owns.
data Mention { is_linked: Bool = false, has_row: Bool = false }

// Everything that can be read of one index.
data Witness { index: Index, is_whole: Bool, entries: Map<Key, Mention> }

pub fn Diagnosis.is_healthy(self) -> Bool { @findings.is_empty() }

pub fn Diagnosis.into_pages(take self) -> List<page.Page> { @survey.into_pages() }

pub fn examine(blocks: [Block]) -> Diagnosis {
  if blocks.is_empty() { fail Unrecognized.not_a_table }
  if page.is_other_version(blocks[0]) { fail Unrecognized.other_version }
  layout = survey.survey(blocks)
  if not page.has_magic(blocks[0]) and layout.pages.all(held => held is :unreadable(_)) {
    fail Unrecognized.not_a_table
  }

  var sightings =
    layout.entries(:rows).map(found => Sighting { key: found.key, number: found.number })
  sightings.sort_by(sighting => sighting.key[..])

  var witnesses = [call_witness(layout, :name), call_witness(layout, :city)]
  var diagnosis = Diagnosis { findings: layout.findings, survey: layout }
  for of_one_id in sightings.chunks_by(sighting => entry.id_in(sighting.key)) {
    diagnosis.try_row(of_one_id, edit witnesses)
  }

  for witness in witnesses {
    for key, mention in witness.entries {
      if not mention.has_row and witness.stands_by(mention) {
        diagnosis.findings.push(:entry_without_row(witness.index, entry.to_listing(key)))
      }
    }
  }

  diagnosis
}

fn call_witness(layout: Survey, index: Index) -> Witness {
  var entries = Map<Key, Mention>()
  for found in layout.entries(index.tree) {
    edit mention = entries.get_or_insert(found.key, Mention {})
    if layout.owner(found.number) == :tree(index.tree) { mention.is_linked = true }
  }

  Witness { index, is_whole: layout.is_whole(index.tree), entries }
}

// A page that a whole index doesn't link to may be an old copy. Once the index is broken, it's
// more likely to be a piece that was cut off.
fn Witness.stands_by(self, mention: Mention) -> Bool { mention.is_linked or not @is_whole }

fn Witness.testify(edit self, row: Row) -> Testimony {
  edit mention = @entries.get(entry.index_key(@index, row)) else {
    return if @is_whole { :no } else { :unsure }
  }

  mention.has_row = true
  if @stands_by(copy mention) { :yes } else { :unsure }
}

fn Diagnosis.is_linked(self, sighting: Sighting) -> Bool {
  @survey.owner(sighting.number) == :tree(:rows)
}

fn Diagnosis.is_salvaged(self, sighting: Sighting) -> Bool {
  @survey.pages[sighting.number] is :unreadable(_)
}

// `copies` are those of the row's sightings that have one version. Bytes may have slid from one
// ruined page into another, so the tree can't prefer a version for the ruined page that it's in.
fn Diagnosis.tree_testimony(self, copies: [Sighting], sightings: [Sighting]) -> Testimony {
  if copies.any(sighting => @is_linked(sighting)) { return :yes }
  if copies.any(sighting => @is_salvaged(sighting))
      and sightings.any(sighting => @is_salvaged(sighting) and @is_linked(sighting)) {
    return :yes
  }

  if @survey.is_whole(:rows) { :no } else { :unsure }
}

fn Diagnosis.try_row(edit self, sightings: [Sighting], edit witnesses: [Witness; 2]) {
  id = entry.id_in(sightings[0].key)
  var versions = List<Version>()
  for copies in sightings.chunks_by(sighting => sighting.key[..]) {
    row = entry.to_row(copies[0].key)
    testimony = [
      @tree_testimony(copies, sightings),
      witnesses[0].testify(row),
      witnesses[1].testify(row),
    ]
    versions.push(Version { row, witnesses: testimony })
  }

  if versions.size > 1 { @findings.push(:conflict(id, versions.size)) }
  for at, witness in witnesses {
    if versions.any(version => version.witnesses[0] == :yes and version.witnesses[at + 1] == :no) {
      @findings.push(:row_without_entry(witness.index, id))
    }
  }

  decided = verdict.judge(versions)
  if decided.kept is some(row) {
    @kept.push(row)
    is_in_place = sightings.any(sighting => {
      @is_linked(sighting) and @survey.pages[sighting.number] is :node(_)
    })

    if not is_in_place { @recovered.push(id) }
  }

  if not decided.set_aside.is_empty() { @rulings.push(Ruling { id, versions, verdict: decided }) }
}
