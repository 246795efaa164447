// What check, pages, plan and repair say of a damaged file.
import server/scenarios { CommandResult, read_file_bytes, run_command, write_file }
import /src/damage
import /src/fixtures
import /src/main { printed, with_tool }

// How the first line about each kind of damage starts.
table symptom(kind: damage.Kind) -> Str {
  :shared_page => "claimed twice: page 11, by the row tree (from page 5) and the city index"
  :freed_page  => "claimed twice: page 14, by the row tree (from page 5) and the free list"
  :key_order   => "keys out of order: page 14, in the row tree"
  :tree_loop   => "loop: the city index (from page 10) leads back to page 10"
  :free_loop   => "loop: the free list (from page 19) leads back to page 22"
  :orphan      => "orphaned: page 13, of the city index"
  :lost_row    => "entry with no row: the name index has \"Goran\" for row 41"
  :lost_entry  => "row with no entry: the name index lacks row 30"
  :conflict    => "conflict: row 37 has 2 versions"
  :stale_copy  => "orphaned: page 23, of the row tree"
  :bit_flip    => "unreadable: page 14"
  :wipe        => "unreadable: page 14"
  :misplace    => "unreadable: page 11"
  :header      => "unreadable: the header"
  :truncate    => "wrong size: 11264 bytes, but the header says 11776"
}

test "check names each kind of damage, and changes nothing" with scenarios {
  kind = each(damage.Kind.all)
  with_tool(() => {
    expect run_command("check t") == printed(["healthy: 60 rows, 0 set aside, 23 pages, 3 free"])
    expect run_command("damage t {kind.name.replace("_", "-")}").exit_code == 0
    before = read_file_bytes("t")
    checked = run_command("check t")
    expect checked.exit_code == 1 and checked.stdout.starts_with(symptom(kind))
    expect read_file_bytes("t") == before
  })
}

test "pages shows who owns each page" with scenarios {
  with_tool(() => {
    _ = run_command("damage t orphan")
    lines = run_command("pages t").stdout
    expect lines.contains("\n13\tnobody\ta leaf of the city index\t10 entries\n")
    expect lines.contains("\n22\tthe free list\ta free page\tnext 20\n")
  })
}

test "a healthy file is left unchanged, and isn't even written" with scenarios {
  with_tool(() => {
    before = read_file_bytes("t")
    for command in ["check t", "plan t", "repair t", "repair t --stop-after 0"] {
      expect run_command(command) == printed(["healthy: 60 rows, 0 set aside, 23 pages, 3 free"])
    }

    expect read_file_bytes("t") == before and read_file_bytes("t.journal") is none
  })
}

test "repair carries out the plan that was printed" with scenarios {
  with_tool(() => {
    _ = run_command("damage t bit-flip")
    _ = run_command("damage t stale-copy")
    _ = run_command("damage t free-loop")
    before = read_file_bytes("t")
    planned = run_command("plan t")
    expect planned == CommandResult { exit_code: 1, stdout: expected_plan }
    expect read_file_bytes("t") == before

    expect run_command("repair t") == CommandResult { stdout: "{expected_plan}repaired\n" }
    expect run_command("check t") == printed(["healthy: 59 rows, 1 set aside, 24 pages, 3 free"])
  })
}

const expected_plan = """
  loop: the free list (from page 19) leads back to page 22
  unreadable: page 14
  orphaned: page 23, of the row tree
  conflict: row 37 has 2 versions
  entry with no row: the name index has "Ada" for row 49
  entry with no row: the city index has "Perth" for row 49
  plan:
    recover rows 45-48, 50-53
    set aside as outvoted: row 37 "Chen" "?" "order 37" (row tree: unsure, name index: yes, city index: no)
    keep: row 37 "Chen" "Accra" "order 37" (row tree: yes, name index: yes, city index: yes)
    give up on row 49: only index entries are left
    rebuild the row tree: 59 entries, in 6 old and 1 new leaves
    rebuild the name index: 59 entries, in 3 old and 1 new leaves
    rebuild the city index: 59 entries, in 4 old and 1 new leaves
    rebuild the review list: 1 entry, in 0 old and 1 new leaves
    relink the free list
    write pages 0, 2, 5, 8, 10, 14, 19, 21, 23

  """

test "a plan says when it can't name every row that's gone" with scenarios {
  with_tool(() => {
    write_file("t", fixtures.healthy(1000).join([])[..50_000])
    for command in ["plan t", "repair t"] {
      expect run_command(command).stdout.contains(
        ": only index entries are left\n  other rows may have been lost without a trace\n  rebuild"
      )
    }

    expect run_command("list t").stdout.lines().size < 400
  })
}

test "an old copy that a whole index contradicts is set aside" with scenarios {
  with_tool(() => {
    expect run_command("create t.db --sample 8") == printed([])
    expect run_command("damage t.db stale-copy")
      == printed(["page 6 is now a copy of page 1, with another city for row 1"])
    expect run_command("damage t.db wipe --seed 2") == printed(["filled page 1 with zeros"])
    expect run_command("repair t.db") == CommandResult { stdout: old_copy_report }
    expect run_command("review t.db") == printed(["1\t1\tunconfirmed\tBruno\t?\torder 1"])
  })
}

const old_copy_report = """
  unreadable: page 1
  orphaned: page 6, of the row tree
  entry with no row: the city index has "Lima" for row 1
  plan:
    recover rows 2-8
    set aside as unconfirmed: row 1 "Bruno" "?" "order 1" (row tree: unsure, name index: yes, city index: no)
    rebuild the row tree: 7 entries, in 0 old and 1 new leaves
    rebuild the name index: 7 entries, in 0 old and 1 new leaves
    rebuild the city index: 7 entries, in 0 old and 1 new leaves
    rebuild the review list: 1 entry, in 0 old and 1 new leaves
    write pages 0-3, 6
  repaired

  """
