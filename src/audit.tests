// A slow, plain reading of a file's bytes, for tests to judge the program by. It's written from the
// description of the format, and calls none of the program's code.
import crc

pub type Unsound { why: Text }

// Each row is a line of text, as `list` prints it.
pub data Contents { rows: List<Text>, review: List<Text> }

// `number` is the page that it starts in.
pub data Cell { tag: u8, key: List<u8>, number: Int }

fn word(bytes: [u8], at: Int) -> Int { bytes.load_be32(at) }

// The rest of a page that's cut short reads as zeros.
pub fn padded(file: [List<u8>]) -> List<List<u8>> {
  file.map(bytes => concat([bytes, List.filled(512 - bytes.size, u8(0))]))
}

pub fn has_right_checksum(file: [List<u8>], number: Int) -> Bool {
  file[number].size == 512
    and file[number].load_be32(0) == crc.crc32c(u32(number), file[number][4..])
}

fn claim_page(file: [List<u8>], number: Int, edit seen: Set<Int>) {
  if number >= file.size { fail Unsound { why: "page {number} is past the end" } }
  if seen.has(number) { fail Unsound { why: "page {number} has two owners" } }
  seen.add(number)
  if not has_right_checksum(file, number) {
    fail Unsound { why: "page {number} has the wrong checksum" }
  }
}

fn keys_below(file: [List<u8>], number: Int, tag: u8, edit seen: Set<Int>) -> List<List<u8>> {
  claim_page(file, number, edit seen)
  bytes = file[number]
  if bytes[4] != 'N' or bytes[5] != tag { fail Unsound { why: "page {number} is a stranger" } }

  var keys = List<List<u8>>(), at = 8
  if bytes[6] == 0 {
    for _ in 0..bytes[7] {
      keys.push(bytes[at + 2..at + 2 + bytes[at + 1]])
      at += 6 + Int(bytes[at + 1])
    }

    return keys
  }

  keys = keys_below(file, word(bytes, at), tag, edit seen)
  at += 4
  for _ in 0..bytes[7] {
    divider = bytes[at + 1..at + 1 + bytes[at]]
    right = keys_below(file, word(bytes, at + 1 + divider.size), tag, edit seen)
    if keys[keys.size - 1][..] >= divider or right[0][..] < divider {
      fail Unsound { why: "page {number} has a wrong divider" }
    }

    keys.append(right)
    at += 5 + divider.size
  }

  keys
}

fn tree_keys(file: [List<u8>], tag: u8, edit seen: Set<Int>) -> List<List<u8>> {
  root = word(file[0], 14 + 4 * Int(tag))
  keys: List<List<u8>> = if root == 0 { [] } else { keys_below(file, root, tag, edit seen) }
  for at in 1..keys.size {
    if keys[at - 1] >= keys[at] { fail Unsound { why: "tree {tag} is out of order" } }
  }

  keys
}

fn line(key: [u8], tag: u8) -> Text {
  "{key.load_be64(0)}\t{key[if tag == 4 { 9 } else { 8 }..].utf8_lossy()}"
}

pub fn Cell.line(self) -> Text { line(@key, @tag) }

// Field 0 is the name, and 1 is the city.
pub fn index_key(row_key: [u8], field: Int) -> List<u8> {
  concat([row_key[8..].split('\t').list()[field], [0], row_key[..8]])
}

// Fails unless each page has just one owner or is free, and the trees are in order and agree.
pub fn contents(file: [List<u8>]) -> Contents {
  var seen = Set<Int>()
  claim_page(file, 0, edit seen)
  if word(file[0], 14) != file.size { fail Unsound { why: "the page count is wrong" } }

  rows = tree_keys(file, 1, edit seen)
  if Set.of(rows.map(key => key.load_be64(0))).size != rows.size {
    fail Unsound { why: "an id is used twice" }
  }

  for field in 0..2 {
    wanted = rows.map(key => index_key(key, field))
    if tree_keys(file, u8(2 + field), edit seen) != wanted.sorted() {
      fail Unsound { why: "index {field} doesn't match the rows" }
    }
  }

  review = tree_keys(file, 4, edit seen)
  var free = word(file[0], 34)
  while free != 0 {
    claim_page(file, free, edit seen)
    if file[free][4] != 'F' { fail Unsound { why: "page {free} isn't free" } }
    free = word(file[free], 5)
  }

  if seen.size != file.size { fail Unsound { why: "a page has no owner" } }
  Contents { rows: rows.map(key => line(key, 1)), review: review.map(key => line(key, 4)) }
}

pub fn is_sound(file: [List<u8>]) -> Bool {
  _ = contents(file) catch _ { return false }
  true
}

// Whether the file has the header's magic word, or a page with the right checksum for its place.
pub fn is_table(file: [List<u8>]) -> Bool {
  file.join([]).slice(4, 13) == "Htablefix".bytes
    or any number in 0..file.size { has_right_checksum(padded(file), number) }
}

// Returns each whole cell, and takes no notice of where pages start and end. A cell that's only a
// part of another doesn't count.
pub fn cells(file: [List<u8>]) -> List<Cell> {
  bytes = padded(file).join([])
  var found = List<Cell>(), reach = 0
  for at in 0..bytes.size - 1 {
    end = at + 2 + bytes[at + 1]
    if bytes[at] is not 1..=4 or end + 4 > bytes.size or end <= reach { continue }
    if bytes.load_be32(end) != crc.crc32(0, bytes[at..end]) { continue }
    reach = end
    found.push(Cell { tag: bytes[at], key: bytes[at + 2..end], number: at / 512 })
  }

  found
}

// Returns each row that can be read anywhere in the file, whether it's set aside or not.
pub fn readable_rows(file: [List<u8>]) -> Set<Text> {
  Set.of(cells(file).filter(cell => cell.tag is 1 | 4).map(cell => cell.line()))
}
