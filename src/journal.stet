// The record of a change that's saved beside a file while its pages are rewritten. It has enough
// to finish the change, and to tell whether the file is still the one that it was made for.
import bytes { Bytes }
import crc
import ./page { Block }
import ./patch { Patch }

pub type Journal {
  pub readonly patch: Patch,
  replaced: List<Block>,  // What each write replaces, which is empty past the old end of the file.
  old_page_count: Size,
  untouched: u64,  // A fingerprint of the pages that the patch leaves alone.
}
  claim @replaced.size == @patch.writes.size
  claim every write in @patch.writes { write.number < @patch.page_count }

Journal is Bytes { is_saved = true }

pub fn Journal.new(before: [Block], take patch: Patch) -> Journal {
  proved require every write in patch.writes { write.number < patch.page_count }

  claim result.patch == old patch

  replaced = patch.writes.map(write => copy before.get(write.number) else [])
  untouched = fingerprint(before, patch) else panic("a patch writes each page that it adds")
  Journal { patch, replaced, old_page_count: before.size, untouched }
}

spec fn is_written(patch: Patch, number: Int) -> Bool {
  any write in patch.writes { write.number == number }
}

// The fingerprint of those pages below `end` that the patch leaves alone.
spec fn fingerprint_below(file: [Block], patch: Patch, end: Int) -> u64? {
  if end <= 0 { return 0 }
  sum = try fingerprint_below(file, patch, end - 1)
  if is_written(patch, end - 1) { sum } else { crc.crc64(sum, try file.get(end - 1)) }
}

// Returns none if the file lacks a page that the patch leaves alone.
fn fingerprint(file: [Block], patch: Patch) -> u64? {
  claim if result is some(sum) { fingerprint_below(file, patch, patch.page_count) == sum }
  claim (result is none)
    == any number in 0..patch.page_count { number >= file.size and not is_written(patch, number) }

  written = Set.of(patch.writes.map(write => write.number))
  var sum: u64 = 0
  for number in 0..patch.page_count {
    invariant fingerprint_below(file, patch, number) == sum

    if not written.has(number) { sum = crc.crc64(sum, try file.get(number)) }
  }

  sum
}

// Returns the first page that the old file lacked all or part of. The patch writes every page from
// there on.
pub fn Journal.first_added_page(self) -> Size? {
  @patch.writes[try @replaced.find_where(block => block.size < page.page_size)].number
}

pub fn Journal.encode(self) -> List<u8> {
  claim decode(result) == self

  var saved = bytes.encode(self)
  saved.put_be64(crc.crc64(0, saved))
  saved
}

pub fn decode(saved: [u8]) -> Journal? {
  body = try saved.slice(0, saved.size - 8)
  if saved.be64(body.size) != crc.crc64(0, body) { return none }
  bytes.try_decode<Journal>(body)
}

// Whether an interruption of this change could have left this file. It couldn't if, say, someone
// has since restored a backup, which finishing the change would then spoil.
pub fn Journal.fits(self, file: [Block]) -> Bool {
  if file.size > max(@old_page_count, @patch.page_count) { return false }
  if fingerprint(file, @patch) != @untouched { return false }
  for at, write in @patch.writes {
    block = file.get(write.number) else continue
    is_torn = page.decode(write.number, block) is :unreadable(_)
    if not is_torn and not is_mix_of(block, @replaced[at], write.block) { return false }
  }

  true
}

fn is_mix_of(block: [u8], first: [u8], second: [u8]) -> Bool {
  every at in 0..block.size { first.get(at) == block[at] or second.get(at) == block[at] }
}

proof fn same_fingerprint(first: [Block], second: [Block], patch: Patch, end: Int) {
  require every number in 0..end {
    is_written(patch, number) or first.get(number) == second.get(number)
  }

  claim fingerprint_below(first, patch, end) == fingerprint_below(second, patch, end)

  if end > 0 { same_fingerprint(first, second, patch, end - 1) }
}

// A journal is never refused on the file that its own change left behind, so long as each page that
// was being written is missing, unreadable, or made of its old and new bytes.
pub proof fn fits_after_interruption(before: [Block], after: [Block], interrupted: [Block]) {
  require interrupted.size <= max(before.size, after.size)
  require every number in 0..after.size {
    if before.get(number) == after[number] {
      interrupted.get(number) == after[number]
    } else if interrupted.get(number) is some(block) {
      page.decode(number, block) is :unreadable(_)
        or is_mix_of(block, before.get(number) else [], after[number])
    }
  }

  claim if Journal(before, patch.between(before, after)) returns record {
    if record.fits(interrupted) returns is_accepted { is_accepted }
  }

  same_fingerprint(before, interrupted, patch.between(before, after), after.size)
}

// Whoever finishes a change first cuts the file off at `first_added_page`, which loses nothing.
pub proof fn added_pages_are_written(before: [Block], after: [Block]) {
  require every number in 0..before.size - 1 { before[number].size == page.page_size }

  claim if Journal(before, patch.between(before, after)) returns record {
    if record.first_added_page() is some(first) {
      every number in first..after.size { is_written(record.patch, number) }
    }
  }
}
