// Reads table files, and rewrites their pages in place under a journal.
//
// A change has happened once its journal is saved. Until the journal is removed, readers see the
// file as if the change were finished, and the next writer finishes it.
import io
import system
import ./journal { Journal, Unfinished }
import ./page { Block, page_size }
import ./patch { Patch }

pub type Refusal =
  | damaged_journal(name: Text)
  | foreign_journal(name: Text)
  | unforced_journal(name: Text)  // It would be accepted if the file were forced.
  | replaced
  | stopped(written: Int, total: Int)

pub data Snapshot { blocks: List<Block>, has_unfinished_change: Bool }

// The file is locked for as long as this is held.
pub type Writer {
  path: Path,
  file: io.File,
  journal_path: Path,
  stop_after: Size?,
  pub readonly blocks: List<Block>,
  pub readonly has_resumed: Bool,
}

// The last block is short if the file ends inside a page.
pub fn to_blocks(contents: [u8]) -> List<Block> {
  contents.chunks(page_size).map(part => copy part)
}

fn read_blocks(file: io.File) -> List<Block> {
  // A pipe or a device might never end.
  if file.stat().kind != :file { fail file.error(:not_file) }
  to_blocks(file.read_all())
}

// Programs such as mv don't wait for the lock, so the name may have passed to another file.
fn check_in_place(file: io.File, path: Path) {
  named = io.stat(path) else fail Refusal.replaced
  if not named.is_same_file(file.stat()) { fail Refusal.replaced }
}

// The journal goes beside the file itself, so that it's found through any symbolic link.
fn journal_path_for(path: Path) -> Path { system.any_path("{io.real_path(path)}.journal") }

// Returns the change that was interrupted, if there was one.
fn read_journal(journal_path: Path, blocks: [Block], is_forced: Bool) -> Journal? {
  claim if succeeds and result is some(record) {
    record.fits(blocks, is_forced) and any io.read(path, _) returned saved {
      path == journal_path and journal.decode(saved) == record
    }
  }

  // Only a plain file is read, since a pipe might never end, and a link could lead anywhere.
  claim before io.read(path, _) {
    last io.stat_no_follow(path) returned entry and (entry is not some(held) or held.kind == :file)
  }

  // A journal is overlooked only if it isn't there.
  claim if succeeds and result is none { io.read failed io.Error { reason: :missing, .. } }

  if io.stat_no_follow(journal_path) is some(found) and found.kind != :file {
    fail Refusal.damaged_journal("{journal_path}")
  }

  saved = io.read(journal_path) catch io.Error { reason: :missing, .. } { return none }
  found = journal.decode(saved) else fail Refusal.damaged_journal("{journal_path}")
  objection = found.objection_to(blocks, is_forced) else return found
  if objection == :not_a_table { fail Refusal.unforced_journal("{journal_path}") }
  fail Refusal.foreign_journal("{journal_path}")
}

// A change doesn't bring back pages that were cut off. Any that lie before one that it writes
// become zeros, and the rest stay missing.
fn as_on_disk(take blocks: List<Block>) -> List<Block> {
  claim if every block in old blocks { block.size == page_size } { result == old blocks }

  last = blocks.find_last_where(block => not block.is_empty()) else return []
  blocks.truncate(last + 1)
  for edit block in blocks[..last] { block.grow_to(page_size, 0) }
  blocks
}

// Returns any interrupted change, ready to be finished on these blocks.
fn find_unfinished(journal_path: Path, blocks: [Block], is_forced: Bool) -> Unfinished? {
  (try read_journal(journal_path, blocks, is_forced)).resume(blocks)
}

// Returns what the file will hold once any interrupted change is finished.
fn finished(take blocks: List<Block>, unfinished: Unfinished?) -> List<Block> {
  change = unfinished else return blocks
  change.record.patch.apply(edit blocks)
  as_on_disk(blocks)
}

pub fn create(path: Path, blocks: [Block]) {
  leftover: Path = "{path}.journal"
  if io.exists(leftover) and not io.exists(path) { fail Refusal.foreign_journal("{leftover}") }
  io.save_new(path, blocks.join([]))
}

// Whether this name was last seen to lead to the file that's open.
spec fn was_found_in_place(path: Path) -> Bool {
  last io.stat(path) returned some(named)
    and any io.File.stat(_) returned opened { named.is_same_file(opened) }
}

// Whether `seen` is what was read from the file, with any interrupted change finished.
spec fn is_up_to_date(seen: [Block]) -> Bool {
  any read_journal(_, blocks, _) returned unfinished {
    read_blocks returned blocks and match unfinished {
      none => seen == blocks
      some(record) => every after: [Block] {
        if patch.leads_to(record.patch, blocks, after) {
          seen == as_on_disk(record.with_tail(after, blocks))
        }
      }
    }
  }
}

pub fn read(path: Path, is_forced: Bool = false) -> Snapshot {
  claim if succeeds { is_up_to_date(result.blocks) }
  claim never uses files except [files.read, io.File.lock]

  file = io.open(path)
  file.lock(shared: true)
  blocks = read_blocks(file)
  unfinished = find_unfinished(journal_path_for(path), blocks, is_forced)
  Snapshot { blocks: finished(blocks, unfinished), has_unfinished_change: unfinished is not none }
}

// A file ends where its change does, unless it's shorter than that already.
spec fn is_final_size(size: Int, change: Patch) -> Bool {
  any io.File.size(_) returned held { size == min(held, change.page_count * page_size) }
}

// Finishes any interrupted change. `stop_after` interrupts a change on purpose, once that many of
// its pages have been written.
pub fn open(path: Path, stop_after: Size? = none, is_forced: Bool = false) -> Writer {
  // What's finished is the change that the journal records, and only on the file that it fits.
  claim before carry_out(_, change, journal_path, _) {
    any read_journal(found_at, blocks, forced) returned some(record) {
      found_at == journal_path
        and forced == is_forced
        and read_blocks returned blocks
        and last Journal.resume(record, blocks) returned resumed
        and resumed.record.patch == change
    }
  }

  claim before carry_out(_, _, _, _) { was_found_in_place(path) }

  // The file is only cut where the change added pages, or at the size that it ends with.
  claim before io.File.resize(_, size) {
    any Journal.resume(_, _) returned resumed {
      is_final_size(size, resumed.record.patch)
        or (resumed.record.first_added_page() is some(number) and size == number * page_size)
    }
  }

  // The journal is only replaced by one of the same change, which has the file's tail too.
  claim before io.save_private(target, saved) {
    any read_journal(found_at, blocks, _) returned some(record) {
      found_at == target
        and last Journal.resume(record, blocks) returned resumed
        and journal.decode(saved) == resumed.record
    }
  }

  claim if succeeds { is_up_to_date(result.blocks) }

  // No new change can start until that one is finished.
  claim if succeeds {
    last read_journal(result.journal_path, _, _) returned unfinished
      and (unfinished is none or carry_out returned _)
  }

  claim never uses files except [
    files.read,
    io.open_to_write,
    io.File.lock,
    io.sync_parent,
    io.save_private,
    io.File.resize,
    carry_out,
  ]

  file = io.open_to_write(path, create: false)
  file.lock()
  check_in_place(file, path)
  journal_path = journal_path_for(path)
  blocks = read_blocks(file)
  unfinished = find_unfinished(journal_path, blocks, is_forced)
  if unfinished is some(change) { finish(file, change, journal_path, stop_after) }
  has_resumed = unfinished is not none
  Writer { path, file, journal_path, stop_after, blocks: finished(blocks, unfinished), has_resumed }
}

fn finish(file: io.File, change: Unfinished, journal_path: Path, stop_after: Size?) {
  // Whoever saved the journal may have been killed before its name was durable.
  io.sync_parent(journal_path)

  // If a sync failed, the space that the file had just gained stays lost until it's cut off.
  // Any tail goes with that space, so the journal has to have it first.
  if change.needs_saving { io.save_private(journal_path, change.record.encode()) }
  if change.record.first_added_page() is some(number) { file.resize(number * page_size) }
  carry_out(file, change.record.patch, journal_path, stop_after)
}

pub fn Writer.commit(take self, after: [Block]) {
  claim if old @blocks == after { io.save_private never called and carry_out never called }

  // No page is written until the file's journal has been saved, and reads back as this very change.
  claim before carry_out(_, change, journal_path, _) {
    journal_path == old @journal_path
      and patch.leads_to(change, old @blocks, after)
      and any io.save_private(path, saved) returned _ {
        path == journal_path and journal.decode(saved) is some(record) and record.patch == change
      }
  }

  // A change starts only if the file is still in its place, and is still what it was made from.
  claim before io.save_private(_, _) {
    was_found_in_place(old @path)
      and last read_blocks(_) returned current
      and current == old @blocks
  }

  claim if succeeds and old @blocks != after { carry_out returned _ }
  claim never uses files except [files.read, io.save_private, carry_out]

  if @blocks == after { return }
  record = Journal(@blocks, patch.between(@blocks, after))
  saved = record.encode()

  // A repair may have waited a long time for its plan to be read.
  check_in_place(@file, @path)
  if read_blocks(@file) != @blocks { fail Refusal.replaced }
  io.save_private(@journal_path, saved)
  carry_out(@file, record.patch, @journal_path, @stop_after)
}

// This writes even the pages that look right already, since after a failed sync a page can read
// back without being on the disk.
fn carry_out(file: io.File, change: Patch, journal_path: Path, stop_after: Size?) {
  // Each write is the change's next page, in its own place.
  claim before io.File.write_at(_, at, block) {
    change.writes.get(io.File.write_at.calls.size) is some(write)
      and at == write.number * page_size
      and block == write.block
  }

  claim before io.File.resize(_, size) { is_final_size(size, change) }

  // The journal stays until every write has been made, and then synced.
  claim before io.File.sync(_) {
    io.File.write_at.calls.size == change.writes.size and io.File.resize returned _
  }

  claim before io.remove(path, _) {
    path == journal_path and io.File.sync returned _ and io.File.write_at never failed
  }

  claim if succeeds { io.remove returned _ }
  claim never uses files except [
    io.File.write_at,
    io.File.size,
    io.File.resize,
    io.File.sync,
    io.remove,
  ]

  for written, write in change.writes {
    if written == stop_after { fail Refusal.stopped(written, change.writes.size) }
    file.write_at(write.number * page_size, write.block)
  }

  // If the file was cut off while its journal waited, it stays short, so that the damage shows.
  file.resize(min(file.size(), change.page_count * page_size))
  file.sync()
  io.remove(journal_path)
}
