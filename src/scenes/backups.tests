// Filling in lost rows with --backup.
import server/scenarios {
  CommandResult, check_all_or_nothing, check_concurrent, read_file_bytes, run_command, write_file,
}
import /src/fixtures
import /src/main {
  advice, printed, refused, with_garbled_repair, with_interrupted_repair, with_tool,
}
import /src/scraps

// Since old.db was made, t.db has had rows added, changed and deleted. It then loses rows 0 to 9.
fn with_backup(scene: fn()) {
  with_tool(() => {
    expect run_command("create old.db --sample 20") == printed([])
    expect run_command("create t.db --sample 19") == printed([])
    input = "2\tChen\tQuito\torder 2\n3\tDara\tKyoto\tpaid\n"
      + "12\tFreya\tAccra\tpaid\n0\tZoe\tOslo\tnew\n"
    expect run_command("load t.db", input: input) == printed([])
    expect run_command("damage t.db wipe --seed 9") == printed(["filled page 1 with zeros"])
    scene()
  })
}

test "--backup fills in lost rows, as its plan says" with scenarios {
  with_backup(() => {
    (older, before) = (read_file_bytes("old.db"), read_file_bytes("t.db"))
    expect run_command("plan t.db --backup old.db")
      == CommandResult { exit_code: 1, stdout: backup_plan }
    expect read_file_bytes("t.db") == before

    expect run_command("repair t.db --backup old.db")
      == CommandResult { stdout: "{backup_plan}repaired\n" }
    expect run_command("list t.db") == printed([
      "1\tBruno\tLima\torder 1",
      "3\tDara\tKyoto\torder 3",
      "4\tEmeka\tPerth\torder 4",
      "5\tFreya\tOslo\torder 5",
      "6\tGoran\tLima\torder 6",
      "7\tAda\tAccra\torder 7",
      "8\tBruno\tKyoto\torder 8",
      "9\tChen\tPerth\torder 9",
      "10\tDara\tOslo\torder 10",
      "11\tEmeka\tLima\torder 11",
      "12\tFreya\tAccra\tpaid",
      "13\tGoran\tKyoto\torder 13",
      "14\tAda\tPerth\torder 14",
      "15\tBruno\tOslo\torder 15",
      "16\tChen\tLima\torder 16",
      "17\tDara\tAccra\torder 17",
      "18\tEmeka\tKyoto\torder 18",
      "19\tFreya\tPerth\torder 19",
    ])
    expect run_command("review t.db") == printed(["2\t1\tbackup\tChen\tAccra\torder 2"])
    expect read_file_bytes("old.db") == older
  })
}

const backup_plan = """
  unreadable: page 1
  entry with no row: the name index has "Ada" for row 7
  entry with no row: the name index has "Bruno" for row 1
  entry with no row: the name index has "Bruno" for row 8
  entry with no row: the name index has "Chen" for row 2
  entry with no row: the name index has "Chen" for row 9
  entry with no row: the name index has "Dara" for row 3
  entry with no row: the name index has "Emeka" for row 4
  entry with no row: the name index has "Freya" for row 5
  entry with no row: the name index has "Goran" for row 6
  entry with no row: the name index has "Zoe" for row 0
  entry with no row: the city index has "Accra" for row 7
  entry with no row: the city index has "Kyoto" for row 3
  entry with no row: the city index has "Kyoto" for row 8
  entry with no row: the city index has "Lima" for row 1
  entry with no row: the city index has "Lima" for row 6
  entry with no row: the city index has "Oslo" for row 0
  entry with no row: the city index has "Oslo" for row 5
  entry with no row: the city index has "Perth" for row 4
  entry with no row: the city index has "Perth" for row 9
  entry with no row: the city index has "Quito" for row 2
  plan:
    backup: 9 same, 1 changed, 8 restored, 1 deleted, 1 set aside
    restore rows 1, 3-9 from the backup
    set aside as backup: row 2 "Chen" "Accra" "order 2" (row tree: unsure, name index: yes, city index: no)
    give up on row 0: only index entries are left
    rebuild the row tree: 18 entries, in 2 old and 1 new leaves
    rebuild the name index: 18 entries, in 0 old and 1 new leaves
    rebuild the city index: 18 entries, in 1 old and 1 new leaves
    rebuild the review list: 1 entry, in 0 old and 1 new leaves
    free page 10
    write pages 0-2, 5, 7-10

  """

test "a backup that list would refuse stops the command before anything else" with scenarios {
  with_backup(() => {
    write_file("letter.txt", "Dear Ada,\nyour order 7 is on its way to Accra.\n")
    write_file("scrap", scraps.row_and_entry())
    write_file("later", fixtures.later_header())
    write_file("old.db.journal", "junk")
    write_file("waiting", fixtures.damaged(:wipe).join([]))
    expect run_command("repair waiting --stop-after 1").exit_code == 3

    names = ["t", "t.db", "t.db.journal", "waiting", "waiting.journal", "missing"]
    before = names.map(name => read_file_bytes(name))
    for older in ["letter.txt", "scrap", "later", "old.db", "t.db", "missing"] {
      why = run_command("list {older}").stderr
      refusal = refused(2, "can't read the backup: {why.trim_prefix("tablefix: ").trim()}")
      for command in ["plan t", "repair t", "plan t.db", "repair t.db", "repair waiting"] {
        expect run_command("{command} --backup {older}") == refusal
        expect run_command("{command} --backup {older} --force") == refusal
      }
    }

    expect names.map(name => read_file_bytes(name)) == before
  })
}

test "--force isn't named for a backup, since it wouldn't help" with scenarios {
  with_garbled_repair(() => {
    _ = run_command("create new")
    expect run_command("repair new --backup t").stderr.ends_with(advice)
  })
}

test "a healthy file takes nothing from a backup" with scenarios {
  with_tool(() => {
    _ = run_command("create larger --sample 70")
    for command in ["plan t", "repair t"] {
      expect run_command("{command} --backup larger") == run_command(command)
      expect run_command("{command} --backup t") == run_command(command)
    }

    expect read_file_bytes("t") == fixtures.healthy().join([])
  })
}

test "a backup is read as if its waiting change were finished, and without its review list"
    with scenarios {
  with_interrupted_repair(() => {
    write_file("lost", fixtures.damaged(:lost_row).join([]))
    before = (read_file_bytes("t"), read_file_bytes("t.journal"))
    expect run_command("repair lost --backup t").stdout.contains(
      "plan:\n  backup: 58 same, 0 changed, 1 restored, 0 deleted, 0 set aside\n"
        + "  restore row 41 from the backup\n  rebuild"
    )
    expect run_command("review lost") == printed([])
    expect (read_file_bytes("t"), read_file_bytes("t.journal")) == before
  })
}

test "a backup that adds nothing changes only the plan's first step" with scenarios {
  rows: u32 = each(0, 1060)
  with_tool(() => {
    write_file("old", fixtures.healthy(rows).join([]))
    _ = run_command("damage t conflict")
    counts = if rows == 0 {
      "0 same, 0 changed, 0 restored, 0"
    } else {
      "60 same, 0 changed, 0 restored, 1000"
    }

    totals = "  backup: {counts} deleted, 0 set aside\n"
    expect run_command("plan t --backup old").stdout
      == run_command("plan t").stdout.replace("plan:\n", "plan:\n{totals}")
  })
}

test "--backup works with --force, and its rows are reviewed like any others" with scenarios {
  with_tool(() => {
    write_file("f.db", scraps.row_and_entry())
    _ = run_command("create old --sample 2")
    expect run_command("repair f.db --force --backup old --stop-after 1").stdout.contains(
      "plan:\n  backup: 0 same, 0 changed, 0 restored, 0 deleted, 2 set aside\n  recover row 15\n"
        + "  set aside as untraced: row 1 \"Bruno\" \"Lima\" \"order 1\""
        + " (row tree: unsure, name index: unsure, city index: unsure)\n"
        + "  set aside as untraced: row 2 "
    )
    expect run_command("repair f.db").exit_code == 0

    // The version that's in review is a trace of its id.
    _ = run_command("put old 1 Zed Quito")
    _ = run_command("damage f.db header")
    expect run_command("repair f.db --backup old").exit_code == 0
    expect run_command("review f.db") == printed([
      "1\t1\tbackup\tZed\tQuito\t",
      "1\t2\tuntraced\tBruno\tLima\torder 1",
      "2\t1\tuntraced\tChen\tAccra\torder 2",
    ])

    expect run_command("accept f.db 1 2") == printed([])
    expect run_command("discard f.db 2") == printed([])
    expect run_command("review f.db") == printed([])
    expect run_command("list f.db")
      == printed(["1\tBruno\tLima\torder 1", "15\tAda\tOslo\torder 6"])
  })
}

test "a backup's rows that were lost from the review list are set aside again" with scenarios {
  with_tool(() => {
    expect run_command("create old --sample 8") == printed([])
    write_file("t", fixtures.healthy(8)[0])
    expect run_command("repair t --backup old").exit_code == 0
    waiting = run_command("review t")
    expect run_command("damage t wipe").exit_code == 0

    expect run_command("repair t --backup old").stdout
      .contains("backup: 0 same, 0 changed, 0 restored, 0 deleted, 8 set aside\n")
    expect run_command("review t") == waiting
  })
}

test "a repair with a backup that's stopped after any page is finished with or without it"
    with scenarios {
  with_backup(() => {
    damaged = read_file_bytes("t.db") else panic("it was just damaged")
    expect run_command("repair t.db --backup old.db").exit_code == 0
    repaired = read_file_bytes("t.db")
    for stop_after in 0..8 {
      for option in ["", "--backup old.db", "--backup t", "--backup t.db"] {
        write_file("t.db", damaged)
        expect run_command("repair t.db --backup old.db --stop-after {stop_after}").exit_code == 3
        expect run_command("repair t.db {option}").stdout
          .starts_with("finished the interrupted change\nhealthy")
        expect read_file_bytes("t.db") == repaired and read_file_bytes("t.db.journal") is none
      }
    }
  })
}

test "whatever fails, a repair and its backup's rows happen completely or not at all"
    with scenarios {
  with_backup(() => {
    check_all_or_nothing("repair t.db --backup old.db", reads: ["list t.db", "review t.db"])
  })
}

test "a repair with a backup can run beside a command on either file" with scenarios {
  other = each("repair t.db", "put old.db 5 Zed Quito", "repair old.db --backup t.db")
  with_backup(() => check_concurrent("repair t.db --backup old.db", other))
}
