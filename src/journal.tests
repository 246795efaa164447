fn free_pages(links: [Int]) -> List<Block> {
  List.filled_by(links.size, number => page.encode(number, :free(links[number])))
}

// This change rewrites page 2 and adds page 3.
fn example() -> Journal {
  before = free_pages([0, 0, 0])
  Journal(before, patch.between(before, free_pages([0, 0, 7, 7])))
}

test "a journal reads back, unless it's cut short or a byte has changed" (position: u16) {
  var saved = example().encode()
  at = Int(position) % saved.size
  expect decode(saved) == example()
  expect decode(saved[..at]) is none
  saved[at] ^= 1
  expect decode(saved) is none
}

test "a journal fits its file at any point in the change" {
  expect example().fits(free_pages([0, 0, 0]))
  expect example().fits(free_pages([0, 0, 7]))
  expect example().fits(free_pages([0, 0, 0, 7]))
  expect example().fits(free_pages([0, 0, 7, 7]))

  var torn = free_pages([0, 0, 7, 7])
  torn[2][..100].fill(255)
  torn[3].truncate(9)
  expect example().fits(torn)
}

test "a journal doesn't fit another file" {
  expect not example().fits(free_pages([0, 5, 0]))
  expect not example().fits(free_pages([0, 0, 5]))
  expect not example().fits(free_pages([0]))
  expect not example().fits(free_pages([0, 0, 7, 7, 0]))
}

test "a journal knows where its file started to grow" {
  expect example().first_added_page() == 3

  after = free_pages([0, 0, 0])
  var before = free_pages([0, 5, 0])
  expect Journal(before, patch.between(before, after)).first_added_page() is none
  before[2].truncate(7)
  expect Journal(before, patch.between(before, after)).first_added_page() == 2
}

// It has the same bytes as a Journal, without its claims.
data Forged { patch: Patch, replaced: List<Block>, old_page_count: Size = 0, untouched: u64 = 0 }
Forged is Bytes { is_saved = true }

fn forged(number: Size, replaced: List<Block>) -> Journal? {
  change = Patch { page_count: 1, writes: [patch.Write { number, block: [7] }] }
  var saved = bytes.encode(Forged { patch: change, replaced })
  saved.put_be64(crc.crc64(0, saved))
  decode(saved)
}

test "a journal that makes no sense isn't read, even with the right checksum" {
  expect forged(0, [[]]) is not none
  expect forged(1, [[]]) is none
  expect forged(0, []) is none
}
