// The record of a change that's saved beside a file while its pages are rewritten. It has enough
// to finish the change, and to tell whether the file is still the one that it was made for.
import bytes { Bytes }
import crc
import ./page { Block }
import ./patch { Patch }

pub type Journal {
  pub readonly patch: Patch,
  replaced: List<Block>,  // What each write replaces, which is empty past the old end of the file.
  old_page_count: Size,
  untouched: u64,  // A fingerprint of the pages that the patch leaves alone.
}

Journal is Bytes { is_saved = true }

pub fn Journal.new(before: [Block], take patch: Patch) -> Journal {
  replaced = patch.writes.map(write => copy before.get(write.number) else [])
  untouched = fingerprint(before, patch) else panic("a patch writes each page that it adds")
  Journal { patch, replaced, old_page_count: before.size, untouched }
}

// Returns none if the file lacks a page that the patch leaves alone.
fn fingerprint(file: [Block], patch: Patch) -> u64? {
  written = Set.of(patch.writes.map(write => write.number))
  var sum: u64 = 0
  for number in 0..patch.page_count {
    if not written.has(number) { sum = crc.crc64(sum, try file.get(number)) }
  }

  sum
}

// Returns the first page that the old file lacked all or part of. The patch writes every page from
// there on.
pub fn Journal.first_added_page(self) -> Size? {
  @patch.writes[try @replaced.find_where(block => block.size < page.page_size)].number
}

pub fn Journal.encode(self) -> List<u8> {
  var saved = bytes.encode(self)
  saved.put_be64(crc.crc64(0, saved))
  saved
}

pub fn decode(saved: [u8]) -> Journal? {
  body = try saved.slice(0, saved.size - 8)
  if saved.be64(body.size) != crc.crc64(0, body) { return none }
  journal = try bytes.try_decode<Journal>(body)
  writes = journal.patch.writes
  if journal.replaced.size != writes.size { return none }
  if writes.any(write => write.number >= journal.patch.page_count) { return none }
  journal
}

// Whether an interruption of this change could have left this file. It couldn't if, say, someone
// has since restored a backup, which finishing the change would then spoil.
pub fn Journal.fits(self, file: [Block]) -> Bool {
  if file.size > max(@old_page_count, @patch.page_count) { return false }
  if fingerprint(file, @patch) != @untouched { return false }
  for at, write in @patch.writes {
    block = file.get(write.number) else continue
    is_torn = page.decode(write.number, block) is :unreadable(_)
    if not is_torn and not is_mix_of(block, @replaced[at], write.block) { return false }
  }

  true
}

fn is_mix_of(block: [u8], first: [u8], second: [u8]) -> Bool {
  every at in 0..block.size { first.get(at) == block[at] or second.get(at) == block[at] }
}
