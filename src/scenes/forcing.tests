// Files that don't look like tables, and --force.
import server/scenarios {
  CommandResult, check_all_or_nothing, read_file_bytes, run_command, write_file,
}
import /src/audit
import /src/engine
import /src/fixtures
import /src/main { advice, printed, read_pages, refused, with_garbled_repair, with_tool }
import /src/sample
import /src/scraps
import /src/storage

test "a file that isn't a table is never written" with scenarios {
  with_tool(() => {
    write_file("t", "Dear Ada")
    expect run_command("repair t") == refused(2, "this isn't a table file")
    expect run_command("damage t header") == refused(2, "this isn't a table file")
    expect read_file_bytes("t") == "Dear Ada".bytes
  })
}

test "--force repairs a table whose first bytes have moved" with scenarios {
  file = fixtures.shifted(fixtures.healthy(), 0, each(1, -512)).join([])
  with_tool(() => {
    rows = run_command("list t")
    write_file("t", file)
    expect run_command("check t --force").exit_code == 1
    planned = run_command("plan t --force")
    expect planned.exit_code == 1 and read_file_bytes("t") == file

    expect run_command("repair t --force") == CommandResult { stdout: "{planned.stdout}repaired\n" }
    expect run_command("list t") == rows
  })
}

test "--force recovers a row from a scrap of a table" with scenarios {
  with_tool(() => {
    write_file("f.db", scraps.row_and_entry())
    expect run_command("repair f.db --force") == CommandResult { stdout: scrap_report }
    expect run_command("list f.db") == printed(["15\tAda\tOslo\torder 6"])
  })
}

const scrap_report = """
  unreadable: the header, so nothing links to the other pages
  plan:
    recover row 15
    other rows may have been lost without a trace
    rebuild the row tree: 1 entry, in 0 old and 1 new leaves
    rebuild the name index: 1 entry, in 0 old and 1 new leaves
    rebuild the city index: 1 entry, in 0 old and 1 new leaves
    leave the review list empty
    relink the free list
    write pages 0-3
  repaired

  """

test "the commands that take --force name it, if the file has a row" with scenarios {
  with_tool(() => {
    write_file("t", scraps.row_and_entry())
    for command in ["check t", "plan t", "repair t"] {
      expect run_command(command) == refused(
        2,
        "this isn't a table file, though it has rows. If it's your table, use --force",
      )
    }

    for command in ["list t", "pages t", "put t 1 a b", "damage t header"] {
      expect run_command(command) == refused(2, "this isn't a table file")
    }

    expect read_file_bytes("t") == scraps.row_and_entry()
  })
}

test "--force doesn't write a file that has no row" with scenarios {
  letter = copy "Dear Ada,\nyour order 6 is on its way to Oslo.\n".bytes
  file = each(letter, List<u8>(), scraps.entry_alone())
  with_tool(() => {
    write_file("t", file)
    for command in ["check t", "plan t", "repair t"] {
      expect run_command(command) == refused(2, "this isn't a table file")
      expect run_command("{command} --force") == refused(2, "this isn't a table file")
    }

    expect read_file_bytes("t") == file and read_file_bytes("t.journal") is none
  })
}

test "--force doesn't write a later version's table, even if its bytes have moved" with scenarios {
  file = fixtures.shifted([fixtures.later_header()] + fixtures.healthy()[1..], 0, each(0, 1, 512))
  with_tool(() => {
    write_file("t", file.join([]))
    expect not run_command("repair t").stderr.contains("--force")
    expect run_command("repair t --force") == refused(2, "this is another version's table")
    expect read_file_bytes("t") == file.join([])
  })
}

test "--force changes nothing on a file that's accepted anyway" with scenarios {
  file = each(fixtures.healthy(), fixtures.damaged(:header), fixtures.healthy(0)).join([])
  with_tool(() => {
    write_file("t", file)
    write_file("forced", file)
    for command in ["check", "plan", "repair"] {
      expect run_command("{command} forced --force") == run_command("{command} t")
    }

    expect read_file_bytes("forced") == read_file_bytes("t")
  })
}

test "another version's table isn't repaired" with scenarios {
  file = concat([fixtures.later_header(), fixtures.healthy()[1..].join([])])
  with_tool(() => {
    write_file("t", file)
    expect run_command("repair t") == refused(2, "this is another version's table")
    expect read_file_bytes("t") == file
  })
}

test "--force finishes a journal whose file has had every page garbled" with scenarios {
  with_garbled_repair(() => {
    garbled = read_file_bytes("t")
    for command in ["check t", "plan t", "repair t"] {
      refusal = run_command(command)
      expect refusal.exit_code == 2 and refusal.stderr.ends_with("use --force\n")
    }

    expect run_command("list t").stderr.ends_with(advice)
    for command in ["check t --force", "plan t --force"] {
      expect run_command(command).stdout.starts_with("interrupted")
    }

    expect read_file_bytes("t") == garbled
    expect run_command("repair t --force").exit_code == 0
    expect audit.contents(read_pages("t")) == audit.contents(fixtures.healthy())
  })
}

test "--force doesn't finish a journal that's refused for another reason" with scenarios {
  var other = sample.build(0)
  engine.put(edit other, sample.sample_row(99))
  file = each(
    fixtures.healthy(40),
    fixtures.shifted(fixtures.file_of(other), 0, 1),
    fixtures.shifted([fixtures.later_header()], 0, 1),
    storage.to_blocks("Dear Ada".repeat(2000)),
  ).join([])
  with_garbled_repair(() => {
    write_file("t", file)
    refusal = run_command("repair t")
    expect refusal.exit_code == 2 and refusal.stderr.ends_with(advice)
    expect run_command("repair t --force") == refusal
    expect read_file_bytes("t") == file and read_file_bytes("t.journal") is not none
  })
}

test "whatever fails, a forced repair happens completely or not at all" with scenarios {
  with_tool(() => {
    write_file("t", fixtures.shifted(fixtures.healthy(3), 0, 1).join([]))
    check_all_or_nothing("repair t --force", reads: ["pages t", "list t"])
  })
}
