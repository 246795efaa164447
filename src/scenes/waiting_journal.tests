// Files that are damaged, made longer or replaced while a journal waits.
import random { Rng }
import server/scenarios {
  CommandResult, check_all_or_nothing, read_file_bytes, run_command, write_file,
}
import /src/audit
import /src/entry
import /src/fixtures { Blows }
import /src/main {
  advice, flip_lowest_bit, printed, read_pages, refused, with_damaged_table,
  with_interrupted_repair, with_tool,
}
import /src/page { Block }
import /src/patch
import /src/sample
import /src/storage

test "a backup that's restored over an interrupted repair isn't spoiled" with scenarios {
  with_tool(() => {
    _ = run_command("damage t wipe")
    expect run_command("repair t --stop-after 1").exit_code == 3
    write_file("t", fixtures.healthy().join([]))
    expect run_command("repair t").stderr
      .ends_with("t.journal is another file's, or this one was damaged since. {advice}")
    expect read_file_bytes("t") == fixtures.healthy().join([])
  })
}

test "a backup from before a bit flipped isn't taken for a torn write" with scenarios {
  with_tool(() => {
    _ = run_command("damage t bit-flip --seed 4")
    expect run_command("repair t --stop-after 0").exit_code == 3
    write_file("t", fixtures.healthy().join([]))
    expect run_command("repair t").exit_code == 2
    expect read_file_bytes("t") == fixtures.healthy().join([])
  })
}

test "a repair is finished though another page was damaged while its journal waited"
    with scenarios {
  with_interrupted_repair(() => {
    flip_lowest_bit(1023)
    expect run_command("list t")
      == refused(2, "the file is damaged, and won't open until it's repaired")
    expect run_command("check t") == CommandResult {
      exit_code: 1,
      stdout: "interrupted: the journal has a change that repair will finish\nunreadable: page 1\n",
    }

    expect run_command("repair t").exit_code == 0 and read_file_bytes("t.journal") is none
    expect run_command("list t").stdout.lines().size == 59
    expect run_command("review t")
      == printed(["37\t1\tconflict\tChen\tAccra\t?", "37\t2\tconflict\tChen\tAccra\torder 37"])
  })
}

// A repair of t that has been stopped: what it will leave, and the pages that it writes.
data Stopped { after: List<Block>, written: List<Size> }

// Stops the repair of this file at any page. Does nothing if it isn't a damaged table.
fn with_stopped_repair(before: [Block], edit rng: Rng, scene: fn(Stopped, edit Rng)) {
  if not audit.is_table(before) or audit.is_sound(before) { return }
  after = fixtures.repaired(before)
  stopped = Stopped {
    written: patch.between(before, after).writes.map(write => write.number),
    after,
  }

  with_tool(() => {
    write_file("t", before.join([]))
    stop_at_any_page(stopped, edit rng)
    scene(stopped, edit rng)
  })
}

fn stop_at_any_page(repair: Stopped, edit rng: Rng) {
  expect run_command("repair t --stop-after {rng.below(repair.written.size)}").exit_code == 3
}

// The file named finished is what t would be, had its change ended before it was disturbed.
fn expect_to_read_as_finished() {
  expect run_command("list t") == run_command("list finished")
  expect run_command("pages t") == run_command("pages finished")
}

fn expect_to_end_as_finished() {
  expect run_command("repair t").stdout
    == "finished the interrupted change\n{run_command("repair finished").stdout}"
  expect read_file_bytes("t") == read_file_bytes("finished")
  expect read_file_bytes("t.journal") is none
}

test "damage beside a waiting journal ends as if it had come after the change" (
  blows: Blows,
  seed: u32,
) with scenarios {
  var rng = random.new(seed)
  before = fixtures.battered(fixtures.healthy(20), blows)
  with_stopped_repair(before, edit rng, (repair, edit dice) => {
    Stopped { after, written } = repair

    // Any share of the other pages is ruined, and the file may be cut off anywhere.
    var waiting = read_pages("t"), finished = copy after
    share = dice.float()
    end = if dice.chance(0.5) { dice.below(waiting.size * 512) } else { waiting.size * 512 }
    for number in 0..after.size {
      if written.has(number) { continue }
      if dice.chance(share) { waiting[number] = fixtures.ruined(after, number, edit dice) }
      finished[number] = copy waiting[number]
      finished[number][(end - number * 512).clamp(0, 512)..].fill(0)
    }

    left = waiting.join([])[..end]
    if not audit.is_table(storage.to_blocks(left)) { return }
    write_file("t", left)
    write_file("finished", finished.join([])[..max(end, written[written.size - 1] * 512 + 512)])
    expect_to_read_as_finished()
    expect_to_end_as_finished()
  })
}

// Puts bytes into t, this far from its end.
fn lengthen(added: [u8], from_end: Int = 0) {
  file = read_file_bytes("t") else panic("the machine starts with it")
  write_file("t", concat([file[..file.size - from_end], added, file[file.size - from_end..]]))
}

test "a repair is finished though its file was made longer while its journal waited"
    with scenarios {
  from_end = each(0, 512)
  with_tool(() => {
    write_file("t", fixtures.healthy(25).join([]))
    _ = run_command("damage t conflict --seed 2")
    expect run_command("repair t --stop-after 2").exit_code == 3
    lengthen("\n", from_end)

    expect run_command("repair t").exit_code == 0 and read_file_bytes("t.journal") is none
    expect run_command("check t") == printed(["healthy: 24 rows, 2 set aside, 15 pages, 2 free"])
    expect run_command("review t")
      == printed(["1\t1\tconflict\tBruno\tLima\t?", "1\t2\tconflict\tBruno\tLima\torder 1"])
  })
}

// Returns a page's worth of bytes that hold a row which no sample has.
fn stray_row() -> List<u8> {
  fixtures.leaf(999, :rows, [entry.row_key(sample.sample_row(999))])
}

test "bytes that are added beside a waiting journal end as if they had come after the change" (
  blows: Blows,
  seed: u32,
) with scenarios {
  var rng = random.new(seed)
  battered = fixtures.battered(fixtures.healthy(20), blows).join([])

  // The repair of a file that's cut short makes it grow.
  size = if rng.chance(0.5) { rng.below(battered.size) } else { battered.size }
  with_stopped_repair(storage.to_blocks(battered[..size]), edit rng, (repair, edit dice) => {
    after = repair.after
    count = 1 + dice.below([8, 1024, 20_000][dice.below(3)])
    lengthen(
      if dice.chance(0.7) { fixtures.noise(count, edit dice) } else { List.filled(count, u8(0)) }
    )
    if dice.chance(0.5) {
      lengthen(List.filled(after.size * 512 - size, u8(0)) + stray_row())
    }

    // The change writes over any that lie in its own pages.
    waiting = read_pages("t")
    write_file("finished", (after + waiting[min(after.size, waiting.size)..]).join([]))
    expect_to_read_as_finished()

    // Finishing it can be interrupted too.
    if dice.chance(0.5) {
      stop_at_any_page(repair, edit dice)
      expect_to_read_as_finished()
    }

    expect_to_end_as_finished()
  })
}

test "an interrupted repair isn't finished on another file that has no readable page"
    with scenarios {
  // This repair rewrites every page, so it leaves none to tell its file by.
  first = fixtures.shifted(fixtures.healthy(30), 100, 7).join([])
  second = each(fixtures.shifted(fixtures.healthy(40), 20, -1500).join([]), copy "Dear Ada".bytes)
  with_tool(() => {
    write_file("t", first)
    expect run_command("repair t --stop-after 1").exit_code == 3
    write_file("t", second)
    expect run_command(each("get t 1", "repair t")).exit_code == 2
    expect read_file_bytes("t") == second
  })
}

test "whatever fails, a repair that follows new damage can be run again" with scenarios {
  with_interrupted_repair(() => {
    flip_lowest_bit(1023)
    check_all_or_nothing("repair t", reads: ["pages t", "list t"])
  })
}

test "whatever fails, a repair that grows the file keeps a row that was added after its end"
    with scenarios {
  with_damaged_table(() => {
    expect run_command("repair t --stop-after 2").exit_code == 3
    lengthen(List.filled(2000, u8(0)) + stray_row())
    expect run_command("plan t").stdout.contains("set aside as unconfirmed: row 999")
    check_all_or_nothing("repair t", reads: ["pages t", "review t"])
  })
}
