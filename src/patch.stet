// A change to a file, as the pages to write. It's what a journal records.
import ./page { Block }

pub data Write { number: Size, block: Block }

pub data Patch { page_count: Size, writes: List<Write> }

// Whether the patch has only pages of `after`, and has each one that `file` doesn't hold yet.
pub spec fn leads_to(patch: Patch, file: [Block], after: [Block]) -> Bool {
  patch.page_count == after.size
    and (every write in patch.writes {
      write.number < after.size and write.block == after[write.number]
    })
    and every number in 0..after.size {
      (number < file.size and file[number] == after[number])
        or any write in patch.writes { write.number == number }
    }
}

pub fn between(before: [Block], after: [Block]) -> Patch {
  claim leads_to(result, before, after)

  // A page that's already right is never written.
  claim every write in result.writes { before.get(write.number) != write.block }

  var writes = List<Write>()
  for number, block in after {
    if before.get(number) != block { writes.push(Write { number, block }) }
  }

  Patch { page_count: after.size, writes }
}

pub fn Patch.apply(self, edit file: List<Block>) {
  require every write in @writes { write.number < @page_count }

  claim every after: [Block] {
    if leads_to(self, old file, after) { file == after }
  }

  file.truncate(@page_count)
  file.grow_to(@page_count, [])
  spec resized = file
  for at, write in @writes {
    invariant every number in 0..file.size {
      (any done in @writes[..at] { done.number == number and file[number] == done.block })
        or (file[number] == resized[number]
          and every done in @writes[..at] { done.number != number })
    }

    file[write.number] = write.block
  }
}

// An interruption may leave anything at all in the pages that were being written, and the file at
// any size that keeps the others. Applying the patch again still gives the file that was meant.
pub proof fn finishes_after_interruption(before: [Block], after: [Block], interrupted: [Block]) {
  require every number in 0..min(before.size, after.size) {
    if before[number] == after[number] { interrupted.get(number) == before[number] }
  }

  claim leads_to(between(before, after), interrupted, after)
}
