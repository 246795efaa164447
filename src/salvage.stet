// Finds the cells that are still whole in a file's ruined pages.
//
// Damage may have moved bytes along the file, so a cell is looked for at every offset, and may run
// on into the next page. It's listed under the page that it starts in.
import ./page { Block, Cell, Page, page_size }

// `pages` is what `blocks` decode to. The list for a readable page is empty.
pub fn cells_by_page(blocks: [Block], pages: [Page]) -> List<List<Cell>> {
  var found = List.filled(pages.size, List<Cell>())
  if not pages.any(held => held is :unreadable(_)) { return found }

  // As when it's decoded, the rest of a page that's cut short reads as zeros.
  var file = blocks.join([])
  file.grow_to(pages.size * page_size, 0)
  var reach = 0
  for number, held in pages {
    if held is not :unreadable(_) { continue }
    for at in number * page_size..(number + 1) * page_size {
      cell = page.read_cell(file[at..]) else continue

      // An id can hold any bytes, so a part of a row can look like a cell of its own.
      end = at + page.space_for(cell.key, 0)
      if end <= reach { continue }
      reach = end
      found[number].push(cell)
    }
  }

  found
}
