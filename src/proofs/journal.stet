// Which files a journal fits, and which it never does.
part of journal

spec fn is_written(patch: Patch, number: Int) -> Bool {
  any write in patch.writes { write.number == number }
}

// The fingerprint of those pages below `end` that the patch leaves alone.
spec fn fingerprint_below(file: [Block], patch: Patch, end: Int) -> u64? {
  if end <= 0 { return 0 }
  sum = try fingerprint_below(file, patch, end - 1)
  if is_written(patch, end - 1) { sum } else { crc.crc64(sum, try file.get(end - 1)) }
}

proof fn same_fingerprint(first: [Block], second: [Block], patch: Patch, end: Int) {
  require every number in 0..end {
    is_written(patch, number) or first.get(number) == second.get(number)
  }

  claim fingerprint_below(first, patch, end) == fingerprint_below(second, patch, end)

  if end > 0 { same_fingerprint(first, second, patch, end - 1) }
}

spec fn is_page_between(before: [Block], after: [Block], file: [Block], number: Int) -> Bool {
  before.get(number) == after[number]
    or is_between(page_at(file, number), page_at(before, number), after[number])
}

spec fn is_restored(before: [Block], after: [Block], file: [Block], number: Int) -> Bool {
  block = page.padded(page_at(file, number))
  page.is_undamaged(number, block)
    and regains_cell(block, page.padded(page_at(before, number)), after[number])
}

spec fn is_old_or_damaged(before: [Block], file: [Block], number: Int) -> Bool {
  number >= file.size
    or page.padded(file[number]) == page.padded(page_at(before, number))
    or not page.is_undamaged(number, file[number])
}

// A journal is never refused on the file that its own change left behind, so long as each page that
// was being written is between its old and new bytes. Such a page may even be missing or
// unreadable, unless that makes the file look like another. The one mix that's refused is an
// undamaged page with an entry that neither the old page nor the new one has.
pub proof fn fits_after_interruption(
  before: [Block],
  after: [Block],
  interrupted: [Block],
  is_forced: Bool,
) {
  require interrupted.size <= max(before.size, after.size)
  require every number in 0..after.size {
    if before.get(number) == after[number] {
      interrupted.get(number) == after[number]
    } else {
      is_page_between(before, after, interrupted, number)
        or page.padded(page_at(interrupted, number)) == page_at(before, number)
        or page.padded(page_at(interrupted, number)) == after[number]
        or not page.is_undamaged(number, page_at(interrupted, number))
    }
  }

  require every number in after.size..interrupted.size {
    is_old_or_damaged(before, interrupted, number)
  }

  claim if Journal(before, patch.between(before, after)) returns record {
    if record.fits(interrupted, is_forced) returns is_accepted {
      is_accepted
        or ((not (is_forced or page.is_table(interrupted))
            or page.has_other_version(interrupted)
            or record.has_unknown_entry(interrupted))
          and any number in 0..after.size {
            not is_page_between(before, after, interrupted, number)
          })
        or any number in 0..after.size { is_restored(before, after, interrupted, number) }
    }
  }

  same_fingerprint(before, interrupted, patch.between(before, after), after.size)
  spec record = Journal(before, patch.between(before, after))
  prove fingerprint(interrupted, record.patch) == record.untouched
  prove every number in 0..interrupted.size {
    is_written(record.patch, number)
      or not record.is_foreign_to_old_file(number, interrupted[number])
  }

  prove every at, write in record.patch.writes {
    if is_foreign_to_write(write, record.replaced[at], page_at(interrupted, write.number)) {
      is_restored(before, after, interrupted, write.number)
    }
  }
}

// Nor is it refused because pages that it doesn't write are unreadable or cut off, or any number of
// unreadable ones are added, so long as the file still looks like a table of this version, and some
// page has kept its checksum.
pub proof fn fits_after_more_damage(before: [Block], after: [Block], file: [Block], kept: Size) {
  require page.is_table(file), not page.is_other_version(file[0])
  require kept < before.size, starts_with(page_at(file, kept), mark_of(before[kept]).checksum)
  require every number in 0..max(file.size, after.size) {
    if number < after.size and before.get(number) != after[number] {
      page_at(file, number) == page_at(before, number)
        or (page_at(file, number) == after[number] and after[number].size == page.page_size)
    } else {
      is_old_or_damaged(before, file, number)
    }
  }

  require every block in before { block.size <= page.page_size }

  claim if Journal(before, patch.between(before, after)) returns record {
    if record.fits(file) returns is_accepted { is_accepted }
  }

  spec record = Journal(before, patch.between(before, after))
  prove every at in 0..record.patch.writes.size { not record.is_write_garbled(file, at) }
  prove not record.has_foreign_page(file)
}

// An undamaged page has to have its old mark, or be between its old and new bytes, forced or not.
pub proof fn refuses_foreign_page(
  before: [Block],
  after: [Block],
  file: [Block],
  number: Size,
  is_forced: Bool,
) {
  require number < file.size, page.is_undamaged(number, file[number])
  require if number < after.size and before.get(number) != after[number] {
    file[number] != page_at(before, number)
      and file[number] != after[number]
      and not is_between(
        page.padded(file[number]),
        page.padded(page_at(before, number)),
        after[number],
      )
  } else {
    number >= before.size or mark_of(file[number]) != mark_of(before[number])
  }

  claim if Journal(before, patch.between(before, after)) returns record {
    if record.fits(file, is_forced) returns is_accepted { not is_accepted }
  }

  spec record = Journal(before, patch.between(before, after))
  prove if record.has_foreign_page(file) returns is_foreign { is_foreign }
}

// Whoever finishes a change first cuts the file off at `first_added_page`. That costs none of the
// change's own pages, since it writes them again. This doesn't cover a tail, which survives the cut
// only because `resume` adds it to the writes, and `storage.finish` saves those first.
pub proof fn added_pages_are_written(before: [Block], after: [Block]) {
  require every number in 0..before.size - 1 { before[number].size == page.page_size }

  claim if Journal(before, patch.between(before, after)) returns record {
    if record.first_added_page() is some(first) {
      every number in first..after.size { is_written(record.patch, number) }
    }
  }
}
