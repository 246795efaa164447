// Finds the cells that are still whole in a file's ruined pages.
//
// Damage may have moved bytes along the file, so a cell is looked for at every offset, and may run
// on into the next page. It's listed under the page that it starts in.
import ./page { Block, Cell, Page, page_size }

// `pages` is what `blocks` decode to. Returns a list for each page, which is empty if it's
// readable.
pub fn cells_by_page(blocks: [Block], pages: [Page]) -> List<List<Cell>> {
  if not pages.any(held => held is :unreadable(_)) { return List.filled(pages.size, []) }

  // As when it's decoded, the rest of a page that's cut short reads as zeros.
  var file = blocks.join([])
  file.grow_to(pages.size * page_size, 0)
  List.filled_by(pages.size, number => {
    if pages[number] is :unreadable(_) { cells_starting_in(file, number) } else { [] }
  })
}

fn cells_starting_in(file: [u8], number: Int) -> List<Cell> {
  var cells = List<Cell>()
  for at in number * page_size..(number + 1) * page_size {
    if page.read_cell(file[at..]) is some(cell) { cells.push(cell) }
  }

  cells
}
