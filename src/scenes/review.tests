// The review list, and accept, discard and accept-all.
import server/scenarios {
  CommandResult, check_all_or_nothing, check_concurrent, read_file_bytes, run_command, write_file,
}
import /src/audit
import /src/fixtures
import /src/main {
  after_each_page, flip_lowest_bit, printed, read_pages, refused, with_interrupted_repair,
  with_tool,
}
import /src/patch
import /src/scraps

test "both rows of a conflict wait for review, until one is accepted" with scenarios {
  with_tool(() => {
    _ = run_command("damage t conflict")
    expect run_command("repair t").exit_code == 0
    expect run_command("get t 37") == refused(1, "there's no row 37")
    expect run_command("accept t 37 3") == refused(1, "row 37 has no version 3")
    expect run_command("accept t 37 0") == refused(1, "row 37 has no version 0")
    expect run_command("review t")
      == printed(["37\t1\tconflict\tChen\tAccra\t?", "37\t2\tconflict\tChen\tAccra\torder 37"])

    expect run_command("accept t 37 2") == printed([])
    expect run_command("review t") == printed([])
    expect audit.contents(read_pages("t")) == audit.contents(fixtures.healthy())
  })
}

test "discarding an outvoted row leaves the winner, and other rows' versions" with scenarios {
  with_tool(() => {
    _ = run_command("damage t stale-copy")
    _ = run_command("damage t conflict --seed 2")
    expect run_command("repair t").exit_code == 0
    expect run_command("discard t 37") == printed([])
    expect run_command("discard t 37") == refused(1, "row 37 isn't set aside")
    expect run_command("get t 37") == printed(["37\tChen\tAccra\torder 37"])
    expect run_command("review t").stdout.lines().size == 2
  })
}

// f.db has only row 2. In review are row 15, as unconfirmed, and rows 1 to 4, as untraced.
fn with_rows_in_review(scene: fn()) {
  with_tool(() => {
    write_file("f.db", scraps.row_alone())
    expect run_command("create old.db --sample 4") == printed([])
    expect run_command("repair f.db --force --backup old.db")
      == CommandResult { stdout: doubtful_report }
    expect run_command("put f.db 2 Zoe Quito paid") == printed([])
    scene()
  })
}

const doubtful_report = """
  unreadable: the header, so nothing links to the other pages
  plan:
    backup: 0 same, 0 changed, 0 restored, 0 deleted, 4 set aside
    set aside as unconfirmed: row 15 "Ada" "Oslo" "order 6" (row tree: unsure, name index: unsure, city index: unsure)
    set aside as untraced: row 1 "Bruno" "Lima" "order 1" (row tree: unsure, name index: unsure, city index: unsure)
    set aside as untraced: row 2 "Chen" "Accra" "order 2" (row tree: unsure, name index: unsure, city index: unsure)
    set aside as untraced: row 3 "Dara" "Kyoto" "order 3" (row tree: unsure, name index: unsure, city index: unsure)
    set aside as untraced: row 4 "Emeka" "Perth" "order 4" (row tree: unsure, name index: unsure, city index: unsure)
    other rows may have been lost without a trace
    leave the row tree empty
    leave the name index empty
    leave the city index empty
    rebuild the review list: 5 entries, in 0 old and 1 new leaves
    relink the free list
    write pages 0-1
  repaired

  """

test "accept-all fills the table's gaps, for one reason or for all" with scenarios {
  with_rows_in_review(() => {
    expect run_command("accept-all f.db untraced") == printed(["3 accepted, 2 left in review"])
    expect run_command("accept-all f.db") == printed(["1 accepted, 1 left in review"])
    expect run_command("list f.db") == printed([
      "1\tBruno\tLima\torder 1",
      "2\tZoe\tQuito\tpaid",
      "3\tDara\tKyoto\torder 3",
      "4\tEmeka\tPerth\torder 4",
      "15\tAda\tOslo\torder 6",
    ])
    expect run_command("review f.db") == printed(["2\t1\tuntraced\tChen\tAccra\torder 2"])
    for query in ["get f.db 15", "find f.db name Ada", "find f.db city Oslo"] {
      expect run_command(query) == printed(["15\tAda\tOslo\torder 6"])
    }
  })
}

test "accept-all refuses an unknown reason before it touches the file" with scenarios {
  with_interrupted_repair(() => {
    before = (read_file_bytes("t"), read_file_bytes("t.journal"))
    for operands in ["t lost", "t ''", "t Backup", "missing lost"] {
      expect run_command("accept-all {operands}") == refused(
        2,
        "the reason has to be one of conflict, outvoted, unconfirmed, backup, untraced",
      )
    }

    expect (read_file_bytes("t"), read_file_bytes("t.journal")) == before
  })
}

test "accept-all finishes a waiting journal, though it has nothing to accept" with scenarios {
  with_interrupted_repair(() => {
    expect run_command("accept-all t") == printed(["0 accepted, 2 left in review"])
    expect run_command("check t").exit_code == 0 and read_file_bytes("t.journal") is none
  })
}

test "accept-all settles no conflict, and replaces no row that won its vote" with scenarios {
  with_tool(() => {
    expect run_command("accept-all t") == printed(["0 accepted, 0 left in review"])
    _ = run_command("damage t stale-copy")
    _ = run_command("damage t conflict --seed 2")
    expect run_command("repair t").exit_code == 0
    before = read_file_bytes("t")
    for reason in ["", "conflict", "outvoted", "unconfirmed", "backup", "untraced"] {
      expect run_command("accept-all t {reason}") == printed(["0 accepted, 3 left in review"])
    }

    expect read_file_bytes("t") == before
  })
}

test "accept-all settles no conflict of which one side was in review already" with scenarios {
  with_rows_in_review(() => {
    _ = run_command("put f.db 2 Chen Accra 'order 2'")
    _ = run_command("damage f.db conflict")
    expect run_command("repair f.db").exit_code == 0
    expect run_command("review f.db").stdout
      .contains("2\t1\tconflict\tChen\tAccra\t?\n2\t2\tconflict\tChen\tAccra\torder 2\n")

    expect run_command("accept-all f.db conflict") == printed(["0 accepted, 6 left in review"])
    expect run_command("accept-all f.db untraced") == printed(["3 accepted, 3 left in review"])
    expect run_command("get f.db 2") == refused(1, "there's no row 2")
  })
}

// f.db has only row 15. In review are rows 1 and 2 of old.db, both versions of row 4, and row 15.
fn with_late_tie(scene: fn()) {
  with_tool(() => {
    expect run_command("create old.db --sample 2") == printed([])
    write_file("f.db", scraps.late_tie())
    expect run_command("repair f.db --force --backup old.db")
      == CommandResult { stdout: late_tie_report }
    scene()
  })
}

const late_tie_report = """
  unreadable: the header, so nothing links to the other pages
  conflict: row 4 has 2 versions
  plan:
    backup: 0 same, 0 changed, 0 restored, 0 deleted, 2 set aside
    recover row 15
    set aside as conflict: row 4 "Ada" "Oslo" "cancelled order 109" (row tree: unsure, name index: unsure, city index: unsure)
    set aside as conflict: row 4 "Ada" "Oslo" "order 104" (row tree: unsure, name index: unsure, city index: unsure)
    set aside as untraced: row 1 "Bruno" "Lima" "order 1" (row tree: unsure, name index: unsure, city index: unsure)
    set aside as untraced: row 2 "Chen" "Accra" "order 2" (row tree: unsure, name index: unsure, city index: unsure)
    other rows may have been lost without a trace
    rebuild the row tree: 1 entry, in 0 old and 1 new leaves
    rebuild the name index: 1 entry, in 0 old and 1 new leaves
    rebuild the city index: 1 entry, in 0 old and 1 new leaves
    rebuild the review list: 5 entries, in 0 old and 1 new leaves
    relink the free list
    write pages 0-4
  repaired

  """

test "versions that were in review before they tied become a conflict" with scenarios {
  with_late_tie(() => {
    expect run_command("accept-all f.db backup") == printed(["0 accepted, 5 left in review"])
    expect run_command("review f.db") == printed([
      "1\t1\tuntraced\tBruno\tLima\torder 1",
      "2\t1\tuntraced\tChen\tAccra\torder 2",
      "4\t1\tconflict\tAda\tOslo\tcancelled order 109",
      "4\t2\tconflict\tAda\tOslo\torder 104",
      "15\t1\toutvoted\tAda\tOslo\tlate order 1007",
    ])
  })
}

test "the plan doesn't give up on a row that the review list has" with scenarios {
  with_late_tie(() => {
    expect run_command("damage f.db wipe --seed 2") == printed(["filled page 1 with zeros"])
    expect run_command("plan f.db") == CommandResult { exit_code: 1, stdout: still_in_review_plan }
  })
}

const still_in_review_plan = """
  unreadable: page 1
  entry with no row: the name index has "Ada" for row 15
  entry with no row: the city index has "Oslo" for row 15
  plan:
    only the review list still has row 15
    leave the row tree empty
    leave the name index empty
    leave the city index empty
    free pages 1-3
    write pages 0-3

  """

test "a repair that has lost the review list warns of it, and calls no row deleted" with scenarios {
  with_late_tie(() => {
    expect run_command("damage f.db wipe --seed 2") == printed(["filled page 1 with zeros"])
    expect run_command("damage f.db wipe --seed 1") == printed(["filled page 4 with zeros"])
    expect run_command("repair f.db --backup old.db")
      == CommandResult { stdout: lost_review_report }
  })
}

const lost_review_report = """
  unreadable: page 1
  unreadable: page 4
  entry with no row: the name index has "Ada" for row 15
  entry with no row: the city index has "Oslo" for row 15
  plan:
    backup: 0 same, 0 changed, 0 restored, 0 deleted, 2 set aside
    set aside as untraced: row 1 "Bruno" "Lima" "order 1" (row tree: unsure, name index: no, city index: no)
    set aside as untraced: row 2 "Chen" "Accra" "order 2" (row tree: unsure, name index: no, city index: no)
    give up on row 15: only index entries are left
    other rows may have been lost without a trace
    leave the row tree empty
    leave the name index empty
    leave the city index empty
    rebuild the review list: 2 entries, in 0 old and 1 new leaves
    free pages 2-4
    write pages 0-4
  repaired

  """

test "accept-all takes the survivor of a conflict only if it's asked for by name" with scenarios {
  with_tool(() => {
    _ = run_command("damage t conflict")
    expect run_command("repair t").exit_code == 0
    flip_lowest_bit((read_file_bytes("t") else []).find_bytes("order 37") else panic("it's there"))
    expect run_command("repair t").exit_code == 0
    expect run_command("review t") == printed(["37\t1\tconflict\tChen\tAccra\t?"])

    expect run_command("accept-all t") == printed(["0 accepted, 1 left in review"])
    expect run_command("accept-all t conflict") == printed(["1 accepted, 0 left in review"])
    expect run_command("get t 37") == printed(["37\tChen\tAccra\t?"])
  })
}

test "an accept-all that's stopped after any page is seen whole, and ends with the same file"
    with scenarios {
  command = each("accept-all f.db", "accept-all f.db untraced")
  with_tool(() => {
    write_file("f.db", scraps.row_alone())
    expect run_command("repair f.db --force --backup t").exit_code == 0
    before = read_pages("f.db")
    expect run_command(command).exit_code == 0
    after = read_pages("f.db")
    (rows, left) = (run_command("list f.db"), run_command("review f.db"))

    expect patch.between(before, after).writes.size > 10
    after_each_page("f.db", before, after, () => {
      expect run_command("list f.db") == rows and run_command("review f.db") == left
      expect run_command(command).stdout.starts_with("0 accepted")
      expect read_pages("f.db") == after and read_file_bytes("f.db.journal") is none
    })
  })
}

test "whatever fails, accept-all takes all of its rows or none" with scenarios {
  with_rows_in_review(() => {
    check_all_or_nothing("accept-all f.db", reads: ["list f.db", "review f.db"])
  })
}

test "accept-all can run beside another command" with scenarios {
  other = each("accept-all f.db", "put f.db 3 Zed Quito", "discard f.db 3", "list f.db")
  with_rows_in_review(() => check_concurrent("accept-all f.db", other))
}
