// These tests run the real main on a simulated machine. So do those in scenes/, which has a file
// for each subject, and shares the helpers here.
import random
import server/scenarios { CommandResult, read_file_bytes, run_command, write_file }
import ./fixtures { Blow }
import ./journal { Journal }
import ./page { Block }
import ./patch { Patch }

// The machine starts with a healthy table of 60 rows, named t.
pub fn with_tool(scene: fn()) {
  scenarios.run(main, autostart: false, () => {
    write_file("t", fixtures.healthy().join([]))
    scene()
  })
}

pub fn read_pages(name: Str) -> List<Block> {
  storage.to_blocks(read_file_bytes(name) else panic("the test has made it"))
}

pub fn printed(lines: [Str]) -> CommandResult {
  CommandResult { stdout: lines.map(line => "{line}\n").join("") }
}

pub fn refused(exit_code: Int, message: Str) -> CommandResult {
  CommandResult { exit_code, stderr: "tablefix: {message}\n" }
}

// How the refusal of a journal ends, unless --force would help.
pub const advice: Text = "{journal_advice}\n"

// This damage takes a repair that rewrites pages of every tree, and grows the file.
pub fn with_damaged_table(scene: fn()) {
  with_tool(() => {
    file = fixtures.battered(fixtures.healthy(), [
      Blow { kind: :conflict, seed: 1 },
      Blow { kind: :bit_flip, seed: 2 },
    ])
    write_file("t", file.join([])[..22 * 512 + 7])
    scene()
  })
}

// Runs `check` on each state that an interruption could leave this change in: with its journal and
// any number of its pages written, and just after the journal was removed.
pub fn after_each_page(name: Str, before: [Block], after: [Block], check: fn()) {
  change = patch.between(before, after)
  for count in 0..=change.writes.size {
    var file = copy before
    Patch { ..change, writes: change.writes[..count] }.apply(edit file)
    write_file(name, file.join([]))
    write_file("{name}.journal", Journal(before, change).encode())
    check()
  }

  write_file(name, after.join([]))
  check()
}

// When this repair stops, both versions of row 37 are in the journal alone.
pub fn with_interrupted_repair(scene: fn()) {
  with_tool(() => {
    _ = run_command("damage t bit-flip --seed 2")
    _ = run_command("damage t conflict")
    expect run_command("repair t --stop-after 7").exit_code == 3
    scene()
  })
}

pub fn flip_lowest_bit(at: Int) {
  var file = read_file_bytes("t") else panic("the machine starts with it")
  file[at] ^= 1
  write_file("t", file)
}

// This repair rewrites every page, and a power cut has garbled them all.
pub fn with_garbled_repair(scene: fn()) {
  with_tool(() => {
    write_file("t", fixtures.shifted(fixtures.healthy(), 20, -7).join([]))
    expect run_command("repair t --stop-after 3").exit_code == 3
    var rng = random.new(1)
    write_file("t", fixtures.noise(23 * 512, edit rng))
    scene()
  })
}

test "rows can be put, found and deleted" with scenarios {
  with_tool(() => {
    expect run_command("create new") == printed([])
    expect run_command("put new 2 Ada Oslo 'first order'") == printed([])
    expect run_command("load new", input: "1\tBo\tOslo\n3\tAda\tLima\tlate\n") == printed([])
    expect run_command("get new 2") == printed(["2\tAda\tOslo\tfirst order"])
    expect run_command("delete new 2") == printed([])
    expect run_command("find new name Ada") == printed(["3\tAda\tLima\tlate"])
    expect run_command("find new city Oslo") == printed(["1\tBo\tOslo\t"])
    expect run_command("list new") == printed(["1\tBo\tOslo\t", "3\tAda\tLima\tlate"])
  })
}

test "the last of an id's rows is the one that's loaded" with scenarios {
  with_tool(() => {
    expect run_command("load t", input: "7\ta\tb\n8\tc\td\n7\te\tf\n") == printed([])
    expect run_command("get t 7") == printed(["7\te\tf\t"])
    expect run_command("get t 8") == printed(["8\tc\td\t"])
  })
}

test "a refused command changes nothing" with scenarios {
  with_tool(() => {
    before = read_file_bytes("t")
    expect run_command("get t 99") == refused(1, "there's no row 99")
    expect run_command("delete t 99") == refused(1, "there's no row 99")
    expect run_command("put x 1 a b") == refused(2, "x: no such file or folder")
    expect run_command("create t").exit_code == 2
    expect run_command("put t -1 a b").exit_code == 2
    expect run_command("put t 1 {"a".repeat(41)} b").stderr.contains("at most 40 bytes")
    expect run_command("load t", input: "1\ta\tb\n2\n").stderr.contains("line 2: expected an id")
    expect read_file_bytes("t") == before and read_file_bytes("x") is none
  })
}

test "a damaged file doesn't open, and isn't changed" with scenarios {
  file = fixtures.damaged(each(damage.Kind.all)).join([])
  with_tool(() => {
    write_file("t", file)
    queries = ["get t 1", "get t 99", "find t name Ada", "list t", "review t"]
    changes = [
      "put t 1 a b", "load t", "delete t 1", "accept t 37 1", "accept-all t", "discard t 37",
    ]
    for command in queries[..] + changes {
      expect run_command(command)
        == refused(2, "the file is damaged, and won't open until it's repaired")
    }

    expect read_file_bytes("t") == file and read_file_bytes("t.journal") is none
  })
}
