// The command line, the error messages and the exit codes.
import cli { File }
import io
import system
import ./commands
import ./damage
import ./diagnosis
import ./entry { Index, Reason }
import ./row { Id, Label, Note, Row }
import ./storage

// Builds, damages, checks and repairs table files.
type Command =
  | create(file: File, Create)  // make a new table
  | put(file: File, id: Id, name: Label, city: Label, note: Note?)  // add or replace a row
  | load(file: File)  // put each line of standard input: ID, NAME, CITY and NOTE, between tabs
  | delete(file: File, id: Id)  // delete a row
  | get(file: File, id: Id)  // print a row
  | find(file: File, index: Index, value: Label)  // print the rows with this name or city
  | list(file: File)  // print every row
  | damage(file: File, Damage)  // damage a table on purpose
  | pages(file: File)  // print each page's owner and links
  | check(file: File, Check)  // print what's wrong
  | plan(file: File, Plan)  // print what's wrong, and how repair would mend it
  | repair(file: File, Repair)  // print the plan, and carry it out
  | review(file: File)  // print the rows that repairs have set aside
  | accept(file: File, id: Id, version: u32)  // put one of them in the table, and drop its rivals
  | accept_all(file: File, reason: Text?)  // fill gaps with the rows set aside, or those for REASON
  | discard(file: File, id: Id)  // drop every version of a row that was set aside

data Create {
  sample: u32 = 0,  // fill it with N sample rows
}

data Damage {
  kind: damage.Kind,
  seed: Int = 1,  // choose where the damage goes
}

data Check {
  force: Bool,  // this is my table, even if it doesn't look like one
}

data Plan {
  force: Bool,    // this is my table, even if it doesn't look like one
  backup: File?,  // fill in lost rows from this older copy of the table
}

data Repair {
  stop_after: Size?,  // interrupt the repair once N pages are written
  force: Bool,        // this is my table, even if it doesn't look like one
  backup: File?,      // fill in lost rows from this older copy of the table
}

Command is cli.Cli
Damage is cli.Cli { kind as "COMMAND" }
Plan is cli.Cli { backup as "--backup OLD" }
Repair is cli.Cli { backup as "--backup OLD" }

const exit_no: u8 = 1
const exit_failed: u8 = 2
const exit_stopped: u8 = 3

// Every change goes through the journal, and every answer through `print_lines`.
claim never uses files except [storage.create, storage.read, storage.open, storage.Writer.commit]
claim never uses storage.carry_out except [storage.open, storage.Writer.commit]
claim never uses Stdout except [commands.print_lines, cli.read, cli.report]

// Only these take a damaged file. A command that's added later has to find its file healthy.
spec fn is_about_damage(command: Command) -> Bool {
  command is :damage(..) | :pages(_) | :check(..) | :plan(..) | :repair(..)
}

spec fn has_healthy_file() -> Bool {
  (any storage.read(_, _) returned snapshot { commands.was_found_healthy(snapshot.blocks) })
    or any storage.open(_, _, _) returned writer { commands.was_found_healthy(writer.blocks) }
}

spec fn has_read_backup(command: Command) -> Bool {
  match command {
    :plan(_, options) => read_backup(options.backup) returned _
    :repair(_, options) => read_backup(options.backup) returned _
    else => true
  }
}

type NotUtf8 {}

// An argument comes with escapes in place of any bytes that aren't UTF-8.
fn as_typed(argument: Str) -> Text {
  system.raw_name_bytes(argument).into_text() else fail NotUtf8 {}
}

type UnknownReason {}

fn parse_reason(word: Str?) -> Reason? { Reason.from_name(try word) else fail UnknownReason {} }

type BadBackup { why: Text }

// This lets go of the backup before the table is locked, since they may be one file, and another
// command may have them the other way around.
fn read_backup(file: File?) -> List<Row>? {
  claim never uses files except [storage.read]
  claim if succeeds and file is not none { result is not none and has_healthy_file() }

  commands.read_rows((try file).path()) catch failure {
    why = match failure {
      commands.Problem(problem) => explain_problem(problem).1
      storage.Refusal(refusal) => explain_refusal(refusal, can_force: false).1
      diagnosis.Unrecognized(kind) => explain_unrecognized(kind)
      io.Error(e) => e.unquoted()
    }

    fail BadBackup { why }
  }
}

fn run(command: Command) -> u8 {
  // A damaged file never answers a query, not even by an exit code, and never takes a change.
  claim before commands.print_lines(_) { is_about_damage(command) or has_healthy_file() }
  claim if succeeds
      or (fails commands.Problem(problem) and problem is not :damaged | :bad_line(_)) {
    command is :create(..) or is_about_damage(command) or has_healthy_file()
  }

  claim before storage.Writer.commit(writer, _) {
    command is :damage(..) | :repair(..) or commands.was_found_healthy(writer.blocks)
  }

  // A file is forced only on the user's word.
  claim before storage.open(_, _, is_forced) {
    is_forced == (command is :repair(_, options) and options.force)
  }

  // Nothing is printed, and no journal is finished, until any backup has been read.
  claim before storage.open(_, _, _) { has_read_backup(command) }
  claim before commands.print_lines(_) { has_read_backup(command) }

  // An unknown reason is refused before any journal is finished.
  claim before storage.open(_, _, _) {
    if command is :accept_all(_, some(word)) { Reason.from_name(word) is not none }
  }

  // The commands that only look never open a file to write.
  claim if command is :get(..)
      | :find(..)
      | :list(_)
      | :review(_)
      | :pages(_)
      | :check(..)
      | :plan(..) {
    storage.open never called and storage.create never called
  }

  match command {
    :create(file, options) => commands.create(file.path(), options.sample)
    :put(file, id, name, city, note) => {
      typed = Row { id, name: as_typed(name), city: as_typed(city), note: as_typed(note else "") }
      commands.put(file.path(), [typed])
    }
    :load(file) => commands.load(file.path())
    :delete(file, id) => commands.delete(file.path(), id)
    :get(file, id) => commands.get(file.path(), id)
    :find(file, index, value) => commands.find(file.path(), index, as_typed(value))
    :list(file) => commands.list(file.path())
    :damage(file, options) => commands.inflict(file.path(), options.kind, options.seed)
    :pages(file) => commands.pages(file.path())
    :check(file, options) => if not commands.check(file.path(), options.force) { return exit_no }
    :plan(file, options) => {
      backup_rows = read_backup(options.backup)
      if not commands.show_plan(file.path(), options.force, backup_rows) { return exit_no }
    }
    :repair(file, options) => {
      backup_rows = read_backup(options.backup)
      commands.apply_repair(file.path(), options.stop_after, options.force, backup_rows)
    }
    :review(file) => commands.review(file.path())
    :accept(file, id, version) => commands.accept(file.path(), id, version)
    :accept_all(file, reason) => commands.accept_all(file.path(), parse_reason(reason))
    :discard(file, id) => commands.discard(file.path(), id)
  }

  0
}

const force_advice = "If it's your table, use --force"

table explain_problem(problem: commands.Problem) -> (u8, Text) {
  :damaged                      => (exit_failed, "the file is damaged, and won't open until it's repaired")
  :unforced                     => (exit_failed, "this isn't a table file, though it has rows. {force_advice}")
  :no_such_row(id)              => (exit_no, "there's no row {id}")
  :not_in_review(id)            => (exit_no, "row {id} isn't set aside")
  :no_such_version(id, version) => (exit_no, "row {id} has no version {version}")
  :bad_line(number)             => (
    exit_failed,
    "line {number}: expected an id, a name and a city of up to 40 bytes, and a note of up to 64",
  )
}

const journal_advice = "It may have rows that the file lacks, so copy both, then move it away"

fn explain_refusal(refusal: storage.Refusal, can_force: Bool) -> (u8, Text) {
  match refusal {
    :damaged_journal(name) => (exit_failed, "{name} is damaged. {journal_advice}")
    :unforced_journal(name) if can_force =>
      (exit_failed, "{name} is waiting, but this isn't a table file. {force_advice}")
    :foreign_journal(name) | :unforced_journal(name) =>
      (exit_failed, "{name} is another file's, or this one was damaged since. {journal_advice}")
    :replaced => (exit_failed, "another program has changed or moved the file; try again")
    :stopped(written, total) =>
      (exit_stopped, "stopped after writing {written} of {total} pages; run repair again to finish")
  }
}

table explain_unrecognized(kind: diagnosis.Unrecognized) -> Text {
  :not_a_table   => "this isn't a table file"
  :other_version => "this is another version's table"
}

fn main() -> u8 {
  command = cli.read<Command>("tablefix") catch e { return cli.report(e) }
  can_force = command is :check(..) | :plan(..) | :repair(..)
  run(command) catch failure {
    (code, message): (u8, Text) = match failure {
      commands.Problem(problem) => explain_problem(problem)
      storage.Refusal(refusal) => explain_refusal(refusal, can_force)
      diagnosis.Unrecognized(kind) => (exit_failed, explain_unrecognized(kind))
      damage.NoTarget(_) => (exit_failed, "the file has no page that this damage applies to")
      NotUtf8(_) => (exit_failed, "text has to be UTF-8")
      UnknownReason(_) =>
        (exit_failed, "the reason has to be one of {Reason.all.map(one => one.name).join(", ")}")
      BadBackup(bad) => (exit_failed, "can't read the backup: {bad.why}")
      io.Error(e) => (exit_failed, e.unquoted())
    }

    io.report(code, "tablefix: {system.unquoted_line(message)}")
  }
}
