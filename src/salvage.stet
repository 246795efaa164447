// Finds the cells that are still whole in a file's ruined pages, and in its suspect branches.
//
// Damage may have moved bytes along the file, so a cell is looked for at every offset, and may run
// on into the next page. It's listed under the page that it starts in.
import ./page { Block, Cell, Page, page_size }

// A leaf that's stamped with the wrong level can read as a branch, whose links are then made of its
// cells' bytes, and lead out of the file.
fn is_suspect(held: Page, page_count: Int) -> Bool {
  claim if held is :unreadable(_) { result }

  match held {
    :unreadable(_) => true
    :node(node) => node.children.any(child => child == page.no_page or child >= page_count)
    :header(_) | :free(_) => false
  }
}

// As when it's decoded, the rest of a page that's cut short reads as zeros.
fn joined(blocks: [Block]) -> List<u8> {
  claim result.size >= blocks.size * page_size and blocks.join([]).is_prefix_of(result)

  var file = blocks.join([])
  file.grow_to(blocks.size * page_size, 0)
  file
}

// Returns where the whole cell that starts at this offset ends, if there is one.
spec fn cell_end(file: [u8], at: Int) -> Int? {
  if at < 0 or at > file.size { return none }
  at + 6 + (try page.read_cell(file[at..])).key.size
}

spec fn is_inside_another(file: [u8], at: Int) -> Bool {
  cell_end(file, at) is some(end)
    and any start in 0..at { cell_end(file, start) is some(outer) and outer >= end }
}

spec fn is_accounted_for(file: [u8], pages: [Page], found: [List<Cell>], at: Int) -> Bool {
  number = at / page_size
  if at < 0 or at > file.size or number >= min(found.size, pages.size) { return true }
  if not is_suspect(pages[number], pages.size) { return true }
  cell = page.read_cell(file[at..]) else return true
  found[number].has(cell) or is_inside_another(file, at)
}

// `pages` is what `blocks` decode to.
pub fn cells_by_page(blocks: [Block], pages: [Page]) -> List<List<Cell>> {
  require blocks.size == pages.size

  claim result.size == pages.size

  // No whole cell that starts in a suspect page is missed, wherever it ends.
  claim if joined(blocks) returns file {
    every at in 0..pages.size * page_size { is_accounted_for(file, pages, result, at) }
  }

  // None is made up.
  claim if joined(blocks) returns file {
    every number, cells in result {
      every cell in cells {
        any at in number * page_size..(number + 1) * page_size {
          page.read_cell(file[at..]) == cell
        }
      }
    }
  }

  var found = List.filled(pages.size, List<Cell>())
  if not pages.any(held => is_suspect(held, pages.size)) { return found }

  file = joined(blocks)
  var reach = 0
  for number, held in pages {
    invariant found.size == pages.size
    invariant reach == 0 or any start in 0..number * page_size { cell_end(file, start) == reach }
    invariant every done in 0..number * page_size { is_accounted_for(file, pages, found, done) }

    if not is_suspect(held, pages.size) { continue }
    for at in number * page_size..(number + 1) * page_size {
      invariant found.size == pages.size
      invariant reach == 0 or any start in 0..at { cell_end(file, start) == reach }
      invariant every done in 0..at { is_accounted_for(file, pages, found, done) }

      cell = page.read_cell(file[at..]) else continue

      // An id can hold any bytes, so a part of a row can look like a cell of its own.
      end = at + page.space_for(cell.key, 0)
      prove cell_end(file, at) == end
      if end <= reach { continue }
      reach = end
      found[number].push(cell)
    }
  }

  found
}
