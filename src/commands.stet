// What each command does with its file.
import io
import ./btree { Forest }
import ./damage
import ./diagnosis { Diagnosis }
import ./engine
import ./entry { Index, Reason }
import ./page { Block }
import ./patch
import ./repair { Plan }
import ./report
import ./row { Id, Label, Row }
import ./sample
import ./storage { Snapshot }

pub type Problem =
  | damaged
  | unforced
  | no_such_row(Id)
  | not_in_review(Id)
  | no_such_version(Id, version: Int)
  | bad_line(number: Int)

spec fn listing(lines: [Text]) -> [u8] { lines.flat_map(line => "{line}\n".bytes) }

fn print_lines(lines: [Text]) {
  claim if succeeds { io.printed() == listing(lines) }

  io.with_stdout(add => for line in lines { add("{line}\n") })
}

pub spec fn was_found_healthy(blocks: [Block]) -> Bool {
  any diagnosis.examine(examined, _) returned found { examined == blocks and found.is_healthy() }
}

// Only a healthy file opens, so damage can't give a wrong answer, or spread.
fn open_forest(blocks: [Block]) -> Forest {
  claim if succeeds { was_found_healthy(blocks) }

  found = diagnosis.examine(blocks)
  if not found.is_healthy() { fail Problem.damaged }
  Forest.of_healthy(found.into_pages())
}

fn read_table(path: Path) -> Forest { open_forest(storage.read(path).blocks) }

fn change_table<E>(path: Path, change: fn(edit Forest) fails E) {
  writer = storage.open(path)
  var forest = open_forest(writer.blocks)
  change(edit forest)
  writer.commit(page.encode_all(forest.into_pages()))
}

pub fn create(path: Path, sample_rows: u32) {
  storage.create(path, page.encode_all(sample.build(sample_rows).into_pages()))
}

// Only an id's last row is put. The earlier ones could split and free pages, and would do so anew
// if the command were run again after an interruption.
pub fn put(path: Path, rows: [Row]) {
  var last_position = Map<Id, Int>()
  for at, each_row in rows { last_position[each_row.id] = at }
  change_table(
    path,
    (edit forest) => for _, at in last_position { engine.put(edit forest, rows[at]) },
  )
}

// All the input is read first, so that the file isn't locked while this waits for it.
pub fn load(path: Path) {
  var rows = List<Row>()
  io.each_stdin_line(
    line => rows.push(row.from_line(line) else fail Problem.bad_line(rows.size + 1))
  )
  put(path, rows)
}

pub fn delete(path: Path, id: Id) {
  change_table(path, (edit forest) => {
    if not engine.delete(edit forest, id) { fail Problem.no_such_row(id) }
  })
}

pub fn get(path: Path, id: Id) {
  found = engine.get(read_table(path), id) else fail Problem.no_such_row(id)
  print_lines([found.line()])
}

pub fn find(path: Path, index: Index, label: Label) {
  print_lines(engine.find(read_table(path), index, label).map(found => found.line()))
}

pub fn read_rows(path: Path) -> List<Row> { engine.rows(read_table(path)) }

pub fn list(path: Path) { print_lines(read_rows(path).map(found => found.line())) }

pub fn review(path: Path) {
  var lines = List<Text>()
  for versions in engine.review_list(read_table(path)).chunks_by(aside => aside.row.id) {
    for at, aside in versions {
      lines.push("{aside.row.id}\t{at + 1}\t{aside.reason.name}\t{aside.row.fields()}")
    }
  }

  print_lines(lines)
}

// Takes a row's versions off the review list, and returns them.
fn end_review(edit forest: Forest, id: Id) -> List<Row> {
  versions = engine.withdraw(edit forest, id)
  if versions.is_empty() { fail Problem.not_in_review(id) }
  versions
}

pub fn accept(path: Path, id: Id, number: u32) {
  change_table(path, (edit forest) => {
    versions = end_review(edit forest, id)
    version = versions.get(Int(number) - 1) else fail Problem.no_such_version(id, number)
    engine.put(edit forest, version)
  })
}

pub fn discard(path: Path, id: Id) {
  change_table(path, (edit forest) => { _ = end_review(edit forest, id) })
}

pub fn accept_all(path: Path, reason: Reason?) {
  // It's one change, and it's reported only once it's written.
  claim storage.Writer.commit.calls.size <= 1
  claim before print_lines(_) { storage.Writer.commit returned _ }

  var tally = engine.Tally { accepted: 0, left_in_review: 0 }
  change_table(path, (edit forest) => { tally = engine.accept_all(edit forest, reason) })
  print_lines(["{tally.accepted} accepted, {tally.left_in_review} left in review"])
}

// Unlike the commands above, this works on a file that's damaged already.
pub fn inflict(path: Path, kind: damage.Kind, seed: Int) {
  writer = storage.open(path)
  _ = diagnosis.examine(writer.blocks)  // This refuses a file that isn't a table.
  damaged = damage.inflict(writer.blocks, kind, seed)
  writer.commit(damaged.blocks)
  print_lines([damaged.description])
}

pub fn pages(path: Path) {
  layout = diagnosis.examine(storage.read(path).blocks).survey
  print_lines(List.filled_by(layout.pages.size, number => report.page_line(layout, number)))
}

// Fails with `unforced` if forcing the file would get it diagnosed.
fn diagnose(blocks: [Block], is_forced: Bool) -> Diagnosis {
  diagnosis.examine(blocks, is_forced) catch refusal {
    if is_forced { fail refusal }
    _ = diagnosis.examine(blocks, is_forced: true) catch _ { fail refusal }
    fail Problem.unforced
  }
}

fn print_plan(blocks: [Block], found: Diagnosis, plan: Plan) {
  claim if succeeds {
    any print_lines(lines) returned _ {
      lines == report.plan_lines(found, plan, patch.between(blocks, plan.blocks))
    }
  }

  print_lines(report.plan_lines(found, plan, patch.between(blocks, plan.blocks)))
}

fn needs_no_work(snapshot: Snapshot, found: Diagnosis) -> Bool {
  found.is_healthy() and not snapshot.has_unfinished_change
}

// What's found is what will be left to repair once any interrupted change has been finished.
fn print_findings(snapshot: Snapshot, found: Diagnosis) {
  if snapshot.has_unfinished_change {
    print_lines(["interrupted: the journal has a change that repair will finish"])
    if found.is_healthy() { return }
  }

  print_lines(report.diagnosis_lines(found))
}

// Returns true if `repair` would have nothing to do.
pub fn check(path: Path, is_forced: Bool) -> Bool {
  claim never uses files except [storage.read]

  snapshot = storage.read(path, is_forced)
  found = diagnose(snapshot.blocks, is_forced)
  print_findings(snapshot, found)
  needs_no_work(snapshot, found)
}

// Returns true if `repair` would have nothing to do.
pub fn show_plan(path: Path, is_forced: Bool, backup_rows: [Row]?) -> Bool {
  claim never uses files except [storage.read]

  snapshot = storage.read(path, is_forced)
  found = diagnose(snapshot.blocks, is_forced)
  print_findings(snapshot, found)
  if not found.is_healthy() {
    print_plan(snapshot.blocks, found, repair.plan(snapshot.blocks, found, backup_rows))
  }

  needs_no_work(snapshot, found)
}

pub fn apply_repair(path: Path, stop_after: Size?, is_forced: Bool, backup_rows: [Row]?) {
  // A file that's found healthy is never written.
  claim before storage.Writer.commit(target, _) {
    any diagnosis.examine(blocks, _) returned verdict {
      blocks == target.blocks and not verdict.is_healthy()
    }
  }

  // What's written is the plan that was made for this file's own diagnosis and backup, and printed.
  claim before storage.Writer.commit(target, after) {
    last diagnosis.examine(target.blocks, is_forced) returned found
      and last repair.plan(target.blocks, planned_for, backup_rows) returned plan
      and last print_plan(target.blocks, printed_for, printed) returned _
      and identical(planned_for, found)
      and identical(printed_for, found)
      and printed == plan
      and after == plan.blocks
  }

  // It doesn't report success on a damaged file without having written that.
  claim if succeeds {
    storage.Writer.commit returned _
      or any storage.open(_, _, _) returned opened { was_found_healthy(opened.blocks) }
  }

  claim never uses files except [storage.open, storage.Writer.commit]

  writer = storage.open(path, stop_after, is_forced)
  if writer.has_resumed { print_lines(["finished the interrupted change"]) }
  found = diagnose(writer.blocks, is_forced)
  print_lines(report.diagnosis_lines(found))
  if found.is_healthy() { return }

  // The report is the only record of what was lost, so nothing is written unless it was printed.
  plan = repair.plan(writer.blocks, found, backup_rows)
  print_plan(writer.blocks, found, plan)
  writer.commit(plan.blocks)
  print_lines(["repaired"])
}
