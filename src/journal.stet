// The record of a change that's saved beside a file while its pages are rewritten. It has enough
// to finish the change, and to tell whether the file is still the one that it was made for.
part proofs/journal

import bytes { Bytes }
import crc
import ./page { Block, Cell }
import ./patch { Patch }

// What a journal knows a page by. The checksum that the page starts with may outlast damage.
data Mark { checksum: u32, fingerprint: u64 }

pub type Journal {
  pub readonly patch: Patch,
  replaced: List<Block>,  // What each write replaces, which is empty past the old end of the file.
  old_page_count: Size,
  untouched: u64,             // A fingerprint of the pages that the patch leaves alone.
  marks: List<Mark>? = none,  // One for each page of the old file. Earlier releases saved none.
}
  claim @replaced.size == @patch.writes.size
  claim every write in @patch.writes { write.number < @patch.page_count }

Journal is Bytes { is_saved = true }

pub fn Journal.new(before: [Block], take patch: Patch) -> Journal {
  proved require every write in patch.writes { write.number < patch.page_count }

  claim result.patch == old patch
  claim result.marks is some(marks)
    and marks.size == before.size
    and every number in 0..before.size { marks[number] == mark_of(before[number]) }

  replaced = patch.writes.map(write => copy page_at(before, write.number))
  untouched = fingerprint(before, patch) else panic("a patch writes each page that it adds")
  marks = before.map(block => mark_of(block))
  Journal { patch, replaced, old_page_count: before.size, untouched, marks }
}

fn mark_of(block: [u8]) -> Mark {
  whole = page.padded(block)
  Mark { checksum: whole.load_be32(0), fingerprint: crc.crc64(0, whole) }
}

// Returns none if the file lacks a page that the patch leaves alone.
fn fingerprint(file: [Block], patch: Patch) -> u64? {
  claim if result is some(sum) { fingerprint_below(file, patch, patch.page_count) == sum }
  claim (result is none)
    == any number in 0..patch.page_count { number >= file.size and not is_written(patch, number) }

  written = Set.of(patch.writes.map(write => write.number))
  var sum: u64 = 0
  for number in 0..patch.page_count {
    invariant fingerprint_below(file, patch, number) == sum

    if not written.has(number) { sum = crc.crc64(sum, try file.get(number)) }
  }

  sum
}

// Returns the first page that the old file lacked all or part of. The patch writes every page from
// there on.
pub fn Journal.first_added_page(self) -> Size? {
  @patch.writes[try @replaced.find_where(block => block.size < page.page_size)].number
}

// Whether the file has a tail, which is any pages past those that the change could have left.
fn Journal.is_outgrown_by(self, file: [Block]) -> Bool {
  file.size > max(@old_page_count, @patch.page_count)
}

// An interrupted change, as it has to be finished on the file as that is now.
pub data Unfinished {
  record: Journal,
  needs_saving: Bool = false,  // The record has writes that the saved journal lacks.
}

// Extends the change to keep any tail. One that adds pages has to write the tail too, since
// finishing it starts by cutting the file off at `first_added_page`.
pub fn Journal.resume(take self, file: [Block]) -> Unfinished {
  claim if not (old self).is_outgrown_by(file) { result.record == old self }
  claim result.needs_saving or result.record.patch.writes == old @patch.writes
  claim every after: [Block] {
    if patch.leads_to(old @patch, file, after) {
      patch.leads_to(result.record.patch, file, (old self).with_tail(after, file))
    }
  }

  if not @is_outgrown_by(file) { return Unfinished { record: self } }
  tail_start = replace(edit @patch.page_count, file.size)
  if @first_added_page() is none { return Unfinished { record: self } }
  for number in tail_start..file.size {
    @patch.writes.push(patch.Write { number, block: file[number] })
    @replaced.push([])
  }

  Unfinished { record: self, needs_saving: true }
}

// What finishing has to leave: the pages that the change leads to, and any tail.
pub spec fn Journal.with_tail(self, after: [Block], file: [Block]) -> [Block] {
  if @is_outgrown_by(file) and after.size < file.size { after + file[after.size..] } else { after }
}

pub fn Journal.encode(self) -> List<u8> {
  claim decode(result) == self

  var saved = bytes.encode(self)
  saved.put_be64(crc.crc64(0, saved))
  saved
}

pub fn decode(saved: [u8]) -> Journal? {
  body = try saved.slice(0, saved.size - 8)
  if saved.be64(body.size) != crc.crc64(0, body) { return none }
  bytes.try_decode<Journal>(body)
}

// The grounds for refusing to finish a change on a file. NOTES.md lists them in this order.
pub type Objection =
  | longer_non_table    // It has outgrown the change, and doesn't look like a table.
  | foreign_page        // It has an undamaged page that the change couldn't have left.
  | unmarked_page       // It has an undamaged page that a journal without marks can't vouch for.
  | other_version       // It has a later version's header.
  | unrecognized_table  // It has entries to lose, and no page says that it's this table.
  | unknown_entry       // Finishing would write over an entry that the change didn't know of.
  | not_a_table         // It would fit if it were forced.

pub fn Journal.fits(self, file: [Block], is_forced: Bool = false) -> Bool {
  @objection_to(file, is_forced) is none
}

// Returns none if an interruption of this change, and any damage since, could have left this file.
// They couldn't if, say, someone has restored a backup, which finishing would then spoil.
pub fn Journal.objection_to(self, file: [Block], is_forced: Bool = false) -> Objection? {
  if @is_outgrown_by(file) and not page.is_table(file) { return :longer_non_table }
  if @has_foreign_page(file) { return :foreign_page }

  is_changed_elsewhere = fingerprint(file, @patch) != @untouched
  has_garbled_write = any at in 0..@patch.writes.size { @is_write_garbled(file, at) }
  if not is_changed_elsewhere and not has_garbled_write { return none }

  // A power cut can garble the pages that are being written, and a disk any others, so such pages
  // say nothing about whose file it is. What's left of the file has to.
  if is_changed_elsewhere and @has_unmarked_page(file) { return :unmarked_page }
  if page.has_other_version(file) { return :other_version }
  if is_changed_elsewhere and page.is_table(file) and not @recognizes_a_page(file) {
    return if cells_in(file).is_empty() { none } else { :unrecognized_table }
  }

  if has_garbled_write and @has_unknown_entry(file) { return :unknown_entry }
  if is_forced or page.is_table(file) { none } else { :not_a_table }
}

fn Journal.written_pages(self) -> List<Size> { @patch.writes.map(write => write.number) }

// Whether the file has an undamaged page that the change couldn't have left.
fn Journal.has_foreign_page(self, file: [Block]) -> Bool {
  claim result
    == ((any at in 0..@patch.writes.size {
      is_foreign_to_write(@patch.writes[at], @replaced[at], page_at(file, @patch.writes[at].number))
    })
      or any number in 0..file.size {
        not is_written(@patch, number) and @is_foreign_to_old_file(number, file[number])
      })

  for at, write in @patch.writes {
    if is_foreign_to_write(write, @replaced[at], page_at(file, write.number)) { return true }
  }

  written = Set.of(@written_pages())
  any number, block in file {
    not written.has(number) and @is_foreign_to_old_file(number, block)
  }
}

// Whether this is an undamaged page that the old file is known not to have had in this place.
fn Journal.is_foreign_to_old_file(self, number: Int, block: [u8]) -> Bool {
  may_be_old = if @marks is some(marks) {
    marks.get(number) == mark_of(block)
  } else {
    number < @old_page_count
  }

  not may_be_old and page.is_undamaged(number, block)
}

// Whether `held` is an undamaged page that this write couldn't have left.
fn is_foreign_to_write(write: patch.Write, replaced: Block, held: Block) -> Bool {
  claim if result and is_between(held, replaced, write.block) {
    regains_cell(page.padded(held), page.padded(replaced), write.block)
  }

  if held == replaced or held == write.block { return false }
  (block, old_block) = (page.padded(held), page.padded(replaced))
  page.is_undamaged(write.number, block)
    and (not is_between(block, old_block, write.block)
      or regains_cell(block, old_block, write.block))
}

// A backup from before a bit flipped can pass for a torn page, but for the entry that it has whole.
fn regains_cell(block: Block, old_block: Block, new_block: Block) -> Bool {
  not cells_in([old_block, new_block]).has_all(cells_in([block]))
}

// Whether the page that this one of the writes goes to is worse than torn.
fn Journal.is_write_garbled(self, file: [Block], at: Int) -> Bool {
  write = @patch.writes[at]
  not is_between(page_at(file, write.number), @replaced[at], write.block)
}

fn page_at(file: [Block], number: Int) -> [u8] { file.get(number) else [] }

// Whether a page is made of its old bytes, its new bytes and zeros, and is whole if it was before.
fn is_between(block: [u8], old_block: [u8], new_block: [u8]) -> Bool {
  (block.size == page.page_size or old_block.size < page.page_size) and every at in 0..block.size {
    block[at] == 0 or old_block.get(at) == block[at] or new_block.get(at) == block[at]
  }
}

// Whether the journal has no marks, and the file has an undamaged page that isn't to be written.
// Such a journal can only vouch for those pages all together, by their fingerprint.
fn Journal.has_unmarked_page(self, file: [Block]) -> Bool {
  if @marks is not none { return false }
  written = Set.of(@written_pages())
  any number, block in file { not written.has(number) and page.is_undamaged(number, block) }
}

// Whether the pages to be written hold any of a whole entry that's in neither their old bytes nor
// their new ones. A power cut doesn't make one.
fn Journal.has_unknown_entry(self, file: [Block]) -> Bool {
  known = cells_in(@replaced).union(cells_in(@patch.writes.map(write => write.block)))
  not known.has_all(cells_touching(file, @written_pages()))
}

// Whether any page still starts with its old checksum, or with its new one.
fn Journal.recognizes_a_page(self, file: [Block]) -> Bool {
  (@marks is some(marks)
      and any number, mark in marks { starts_with(page_at(file, number), mark.checksum) })
    or @patch.writes.any(write => {
      starts_with(page_at(file, write.number), mark_of(write.block).checksum)
    })
}

// Any file may have a wiped page, so zeros don't count.
fn starts_with(block: [u8], checksum: u32) -> Bool { checksum != 0 and block.be32(0) == checksum }

fn cells_in(blocks: [Block]) -> Set<Cell> {
  cells_touching(blocks, List.filled_by(blocks.size, number => number))
}

// Returns the whole cells, at any offset, that have a byte in one of these pages.
fn cells_touching(file: [Block], numbers: [Size]) -> Set<Cell> {
  joined = file.join([])
  var cells = Set<Cell>()
  for number in numbers {
    start = number * page.page_size
    for at in max(start - page.max_cell_size, 0)..min(start + page.page_size, joined.size) {
      cell = page.read_cell(joined[at..]) else continue
      if at + page.space_for(cell.key, 0) > start { cells.add(cell) }
    }
  }

  cells
}
