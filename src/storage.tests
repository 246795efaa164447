import system { FakeDisk }
import tasks
import ./fixtures

with Fs, Disk, FileInfo, FileControl = FakeDisk.new()

fn blocks_of(fills: [u8]) -> List<Block> { fills.map(fill => List.filled(page_size, fill)) }

test "a change can grow or shrink a file, and leaves no journal" {
  after = each(blocks_of([1, 9, 3, 4]), blocks_of([9]))
  create("t", blocks_of([1, 2, 3]))
  open("t").commit(after)
  expect io.read("t") == after.join([]) and not io.exists("t.journal")
}

test "a reader sees an interrupted change whole, and the next writer finishes it" {
  after = blocks_of([7, 2, 8, 9])
  create("t", blocks_of([1, 2, 3]))
  expect open("t", stop_after: each(0..3)).commit(after) fails Refusal.stopped(_, 3)
  interrupted = io.read("t")

  expect read("t") == Snapshot { blocks: after, has_unfinished_change: true }
  expect io.read("t") == interrupted

  expect open("t").has_resumed
  expect read("t") == Snapshot { blocks: after, has_unfinished_change: false }
}

test "a change that grew its file lasts, and so do bytes that were added after its sync failed" {
  after = fixtures.healthy()
  create("t", fixtures.healthy(3))
  expect open("t", stop_after: 0).commit(after) fails Refusal.stopped(0, _)
  file = io.open_to_write("t")
  file.write_at(0, after.join([]))
  Disk.failing_syncs = 1
  expect file.sync() fails io.Error { .. }
  io.open_to_write("t").add("tail")

  expect open("t").has_resumed
  Disk.restart(0)
  expect io.read("t") == concat([after.join([]), "tail"])
}

test "a change that shrinks its file cuts nothing off one that has outgrown it" {
  before = fixtures.healthy(3)
  create("t", before)
  io.save("t.journal", Journal(before, patch.between(before, before[..3])).encode())
  io.open_to_write("t").add("tail")
  expect open("t").blocks == before + ["tail"]
  expect io.read("t") == concat([before.join([]), "tail"])
}

test "a journal isn't applied to another file, or when it's damaged" {
  create("t", blocks_of([1, 2]))
  expect open("t", stop_after: 0).commit(blocks_of([1, 9])) fails Refusal.stopped(0, 1)

  io.remove("t")
  expect create("t", blocks_of([5])) fails Refusal.foreign_journal(_)

  io.save("t", blocks_of([5, 2]).join([]))
  expect open("t") fails Refusal.unforced_journal(_)  // These pages are no table's.

  io.save("t.journal", "junk")
  expect open("t") fails Refusal.damaged_journal(_)
  expect io.read("t") == blocks_of([5, 2]).join([])
}

test "a backup that's restored while a change is being worked out isn't spoiled" {
  backup = blocks_of([5, 6]).join([])
  create("t", blocks_of([1, 2]))
  writer = open("t")

  // These do what cp and mv do, and neither waits for the lock.
  if each(true, false) { io.open_to_write("t").write_at(0, backup) } else { io.save("t", backup) }
  expect writer.commit(blocks_of([1, 9])) fails Refusal.replaced
  expect io.read("t") == backup and not io.exists("t.journal")
}

test "a writer that waited for a file doesn't use up the journal of the one that replaced it" {
  after = blocks_of([7, 8])
  create("t", blocks_of([1, 2]))
  holder = io.open_to_write("t")
  holder.lock()
  _ = tasks.all(
    () => {
      _ = tasks.sleep(1s)
      io.rename("t", "original")
      io.copy_file("original", "t")
      expect open("t", stop_after: 1).commit(after) fails Refusal.stopped(1, 2)
      holder.unlock()
    },
    () => { expect open("t") fails Refusal.replaced },
  )

  expect read("t").blocks == after
}
