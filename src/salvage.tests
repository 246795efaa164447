import crc
import ./entry { Key }
import ./fixtures
import ./page { Header, Node }
import ./row { Row }
import ./sample

fn key_for(id: u8) -> Key { entry.row_key(sample.sample_row(id)) }

fn file_with(keys: [Key]) -> List<Block> {
  page.encode_all([:header(Header { page_count: 2 }), :node(Node { tree: :rows, keys })])
}

fn keys_by_page(file: [Block]) -> List<List<Key>> {
  cells_by_page(file, page.decode_all(file)).map(cells => cells.map(cell => copy cell.key))
}

test "any flipped bit costs at most one cell" {
  keys = [key_for(1), key_for(2), key_for(3)]
  for at in 0..page_size {
    var file = file_with(keys)
    file[1][at] ^= u8(1) << (at % 8)
    cells = cells_by_page(file, page.decode_all(file))[1]
    expect cells.size >= 2 and cells.all(cell => cell.tree == :rows and keys.has(cell.key))
  }
}

test "a cell that's cut by the edge of a page is listed under the page that it starts in" {
  file = file_with([key_for(1), key_for(2)])
  expect keys_by_page(file) == [[], []]
  expect keys_by_page(fixtures.shifted(file, 512, 503)) == [[], [key_for(1)], [key_for(2)]]
}

// Returns a row that anyone could put, whose id ends as a cell starts, and whose note ends with
// that cell's checksum.
fn row_with_a_cell_inside() -> Row {
  for order in 100..1000 {
    inner = "12345678Eve\tOslo\torder {order}"
    sum = crc.crc32(0, concat([[1, u8(inner.size)], inner])).be_bytes()
    id = 256 + inner.size
    return row.from_fields(id, concat([inner, sum])) else continue
  }

  panic("about one checksum in fifty is plain text")
}

test "part of a row isn't taken for another row" {
  key = entry.row_key(row_with_a_cell_inside())
  expect page.read_cell(file_with([key])[1][16..]) is not none

  // The second shift puts the edge of a page between the starts of the two cells.
  file = fixtures.shifted(file_with([key]), 512, each(1, 500))
  expect keys_by_page(file) == [[], [key], []]
}
