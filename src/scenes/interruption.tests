// Changes that are stopped, that fail, or that run beside other commands.
import server/scenarios {
  CommandResult, check_all_or_nothing, check_concurrent, read_file_bytes, run_command, write_file,
}
import /src/audit
import /src/main { after_each_page, printed, read_pages, refused, with_damaged_table, with_tool }
import /src/storage

test "a repair that's stopped after any page ends with the same file" with scenarios {
  with_damaged_table(() => {
    damaged = read_file_bytes("t") else panic("it was just written")
    expect run_command("repair t").exit_code == 0
    repaired = read_file_bytes("t") else panic("it was just repaired")
    expect audit.is_sound(storage.to_blocks(repaired))
    rows = run_command("list t")

    var stop_after = 0
    loop {
      write_file("t", damaged)
      stopped = run_command("repair t --stop-after {stop_after}")
      if stopped.exit_code == 0 { break }
      expect stopped.exit_code == 3 and run_command("list t") == rows
      expect run_command("check t").stdout.starts_with("interrupted")

      // Finishing it can be interrupted too.
      expect run_command("repair t --stop-after {stop_after / 2}").exit_code == 3
      expect run_command("repair t").stdout.starts_with("finished the interrupted change\nhealthy")
      expect read_file_bytes("t") == repaired and read_file_bytes("t.journal") is none
      stop_after += 1
    }

    expect stop_after > 5
  })
}

test "accept finishes a stopped repair, and then settles its conflict" with scenarios {
  with_tool(() => {
    expect run_command("create t.db --sample 25") == printed([])
    expect run_command("damage t.db conflict --seed 2")
      == printed(["page 1 now has two versions of row 1"])
    expect run_command("damage t.db freed-page")
      == printed(["the free list now goes on from page 11 to page 8"])
    expect run_command("repair t.db --stop-after 2") == CommandResult {
      ..refused(3, "stopped after writing 2 of 9 pages; run repair again to finish"),
      stdout: stopped_plan,
    }

    expect run_command("check t.db") == CommandResult {
      exit_code: 1,
      stdout: "interrupted: the journal has a change that repair will finish\n",
    }

    expect run_command("accept t.db 1 2") == printed([])
    expect run_command("find t.db name Bruno") == printed([
      "1\tBruno\tLima\torder 1",
      "8\tBruno\tKyoto\torder 8",
      "15\tBruno\tOslo\torder 15",
      "22\tBruno\tAccra\torder 22",
    ])
    expect run_command("pages t.db") == printed([
      "0\tthe header\tthe header\troots [2, 5, 10, 0], first free 12",
      "1\tthe row tree\ta leaf of the row tree\t9 entries",
      "2\tthe row tree\ta level 1 branch of the row tree\tchildren [1, 4, 6]",
      "3\tthe name index\ta leaf of the name index\t14 entries",
      "4\tthe row tree\ta leaf of the row tree\t9 entries",
      "5\tthe name index\ta level 1 branch of the name index\tchildren [3, 7]",
      "6\tthe row tree\ta leaf of the row tree\t7 entries",
      "7\tthe name index\ta leaf of the name index\t11 entries",
      "8\tthe city index\ta leaf of the city index\t13 entries",
      "9\tthe city index\ta leaf of the city index\t7 entries",
      "10\tthe city index\ta level 1 branch of the city index\tchildren [8, 9, 13]",
      "11\tthe free list\ta free page\tnext 0",
      "12\tthe free list\ta free page\tnext 11",
      "13\tthe city index\ta leaf of the city index\t5 entries",
    ])
  })
}

const stopped_plan = """
  claimed twice: page 8, by the name index (from the header) and the free list (from page 11); the first is right, since it's a level 1 branch of the name index
  conflict: row 1 has 2 versions
  plan:
    set aside as conflict: row 1 "Bruno" "Lima" "?" (row tree: yes, name index: yes, city index: yes)
    set aside as conflict: row 1 "Bruno" "Lima" "order 1" (row tree: yes, name index: yes, city index: yes)
    rebuild the row tree: 24 entries, in 2 old and 1 new leaves
    rebuild the name index: 24 entries, in 1 old and 1 new leaves
    rebuild the city index: 24 entries, in 2 old and 1 new leaves
    rebuild the review list: 2 entries, in 0 old and 1 new leaves
    relink the free list
    write pages 0-3, 5, 8, 10-12

  """

// It gives each of eight ids a long row and then a short one.
fn repeating_input() -> Text {
  long = "{"n".repeat(40)}\t{"c".repeat(40)}\t{"x".repeat(64)}"
  [long, "a\tb"].map(fields => List.filled_by(8, id => "{id}\t{fields}\n").join("")).join("")
}

test "a change that's run again after an interruption ends with the same file" with scenarios {
  command = each("put t 5 Zed Quito", "load t", "delete t 5", "accept t 37 2", "discard t 37")
  with_tool(() => {
    _ = run_command("damage t conflict")
    _ = run_command("repair t")
    before = read_pages("t")
    expect run_command(command, input: repeating_input()).exit_code == 0
    after = read_pages("t")

    after_each_page("t", before, after, () => {
      _ = run_command(command, input: repeating_input())
      expect read_pages("t") == after and read_file_bytes("t.journal") is none
    })
  })
}

test "whatever fails, a repair happens completely or not at all" with scenarios {
  with_damaged_table(() => check_all_or_nothing("repair t", reads: ["pages t", "list t"]))
}

test "a repair that grew the file lasts, though its first sync failed" with scenarios {
  faults = "error(Disk.sync_yielding, 3, failed(other)), late_power_loss(after_failed_sync, 1)"
  with_damaged_table(() => check_all_or_nothing("repair t", reads: ["pages t"], replay: faults))
}

test "a repair can run beside another command" with scenarios {
  other = each("repair t", "check t", "put t 5 Zed Quito")
  with_damaged_table(() => check_concurrent("repair t", other))
}

table Concurrent | arguments: Str {
  put            | "put t 5 Zed Quito"
  delete         | "delete t 5"
  list           | "list t"
}

test "two commands at once act as if one ran after the other" with scenarios {
  (first, second) = (each(Concurrent.all), each(Concurrent.all))
  with_tool(() => check_concurrent(first.arguments, second.arguments))
}

test "whatever fails, a put happens completely or not at all" with scenarios {
  with_tool(() => check_all_or_nothing("put t 5 Zed Quito", reads: ["list t"]))
}
