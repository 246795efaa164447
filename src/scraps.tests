// Scraps of tables, which have whole cells and no whole page. They're written from the description
// of the format, so they'd show if the program's had changed.
import crc

const row_tree: u8 = 1
const name_index: u8 = 2
const review_list: u8 = 4

const outvoted: u8 = 2
const backup: u8 = 4
const untraced: u8 = 5

fn cell(tree: u8, key: [u8]) -> List<u8> {
  var bytes = concat([[tree, u8(key.size)], key])
  bytes.put_be32(crc.crc32(0, bytes))
  bytes
}

// Every row here is Ada's, in Oslo.
fn row_cell(id: u64, note: Str) -> List<u8> {
  cell(row_tree, concat([id.be_bytes(), "Ada\tOslo\t{note}"]))
}

fn review_cell(id: u64, reason: u8, note: Str) -> List<u8> {
  cell(review_list, concat([id.be_bytes(), [reason], "Ada\tOslo\t{note}"]))
}

fn name_cell(id: u64) -> List<u8> { cell(name_index, concat(["Ada", [0], id.be_bytes()])) }

// It has a stray byte and row 15, which no witness vouches for.
pub fn row_alone() -> List<u8> { concat(["x", row_cell(15, "order 6")]) }

// It has row 15's entry in the name index, and no row.
pub fn entry_alone() -> List<u8> { name_cell(15) }

pub fn row_and_entry() -> List<u8> { row_alone() + entry_alone() }

// It has two versions of row 4 that tie, and one of row 15 that the name index vouches for. Each is
// there both as a row and in review.
pub fn late_tie() -> List<u8> {
  concat([
    "x",
    row_cell(4, "cancelled order 109"),
    review_cell(4, backup, "cancelled order 109"),
    row_cell(4, "order 104"),
    review_cell(4, untraced, "order 104"),
    row_cell(15, "late order 1007"),
    review_cell(15, outvoted, "late order 1007"),
    name_cell(15),
  ])
}
