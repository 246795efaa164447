import ./fixtures
import ./row { Row }

type Offset = Int where 0 <= it < page_size

fn key_for(id: row.Id) -> Key {
  entry.row_key(Row { id, name: "Ada", city: "Oslo", note: "hi" })
}

fn leaf() -> Page {
  :node(Node { tree: :rows, keys: [key_for(1), key_for(2), key_for(3)] })
}

fn examples() -> List<(Int, Page)> {
  [
    (0, :header(Header { page_count: 9, roots: [1, 2, 3, 0], first_free: 8 })),
    (4, leaf()),
    (5, :node(Node { tree: :names, level: 2, keys: ["b", "d"], children: [7, 8, 9] })),
    (6, :free(3)),
  ]
}

test "each kind of page reads back, but only at its own number" {
  for (number, page) in examples() {
    expect decode(number, encode(number, page)) == page
    expect decode(number + 1, encode(number, page)) is :unreadable(_)
  }
}

test "any flipped bit is noticed" {
  for at in 0..page_size {
    var block = encode(4, leaf())
    block[at] ^= u8(1) << (at % 8)
    expect decode(4, block) == :unreadable(block)
  }
}

test "an edit that's hidden by a new checksum reads back exactly" (at: Offset, byte: u8) {
  for (number, page) in examples() {
    var block = encode(number, page)
    block[at] = byte
    fixtures.reseal(edit block, number)
    expect encode(number, decode(number, block)) == block
  }
}

test "a node has room for three of the largest keys" {
  largest = Row { id: 1, name: "n".repeat(40), city: "c".repeat(40), note: "x".repeat(64) }
  key = entry.aside_key(entry.Aside { row: largest, reason: :conflict })
  expect key.size == max_key_size and 3 * space_for(key, 0) <= node_room
}

test "a later version's header isn't taken for damage" {
  var block = encode(0, :header(Header { page_count: 1 }))
  expect not is_other_version(block)
  block[13] = 2
  expect not is_other_version(block)
  fixtures.reseal(edit block, 0)
  expect is_other_version(block)
}
