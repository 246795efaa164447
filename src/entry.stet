// What each tree holds. A tree is a sorted set of keys, and a key is a whole entry:
//
//     rows      id, fields
//     an index  label, zero byte, id
//     review    id, reason, fields
//
// An id is eight bytes, highest first, so that keys sort as their ids do.
import ./row { Id, Label, Row }

pub type Key = List<u8>

// A tag marks a tree's pages and entries. It's a control character, so no text can pass for one.
pub table Tree | tag: u8 | title: Str {
  rows         | 1       | "the row tree"
  names        | 2       | "the name index"
  cities       | 3       | "the city index"
  review       | 4       | "the review list"
}

pub table Index | tree: Tree {
  name          | :names
  city          | :cities
}

// Why a row was set aside for review. An id's versions are numbered in the order of these codes.
pub table Reason | code: u8 {
  conflict       | 1  // Another version of it had as much evidence.
  outvoted       | 2  // Another version of it had more.
  unconfirmed    | 3  // There was too little evidence that it belongs in the table.
  backup         | 4  // It's a backup's row, and the file had a trace of its id.
  untraced       | 5  // It's a backup's row, and the file couldn't say whether it was deleted.
}

pub data Listing { label: Label, id: Id }
pub data Aside { row: Row, reason: Reason }

const id_size = 8

pub fn tree_with_tag(tag: u8) -> Tree? { Tree.all.first_where(tree => tree.tag == tag) }

pub fn Index.label_of(self, row: Row) -> Label {
  match self {
    :name => row.name
    :city => row.city
  }
}

// Returns what the keys for this id start with, in the row tree and the review list.
pub fn id_prefix(id: Id) -> Key { copy u64(id).be_bytes()[..] }

// Returns what an index's keys for this label start with.
pub fn label_prefix(label: Label) -> Key { concat([label, [0]]) }

pub fn row_key(row: Row) -> Key { concat([id_prefix(row.id), row.fields()]) }

pub fn index_key(index: Index, row: Row) -> Key {
  concat([index.label_of(row), [0], u64(row.id).be_bytes()])
}

pub fn aside_key(aside: Aside) -> Key {
  concat([id_prefix(aside.row.id), [aside.reason.code], aside.row.fields()])
}

// Turns a key of the review list into its row's key.
pub fn without_reason(key: [u8]) -> Key { concat([key[..id_size], key[id_size + 1..]]) }

pub fn read_id(bytes: [u8]) -> Id? { Id.of(try Int.of(try bytes.be64(0))) }

pub fn read_row(key: [u8]) -> Row? {
  claim if result is some(found) { read_id(key) == found.id }

  row.from_fields(try read_id(key), key[id_size..])
}

fn read_listing(key: [u8]) -> Listing? {
  (label, some(id)) = key.cut(0) else return none
  if id.size != id_size { return none }
  Listing { label: try Label.of(try label.utf8()), id: try read_id(id) }
}

pub fn read_aside(key: [u8]) -> Aside? {
  code = try key.get(id_size)
  reason = try Reason.all.first_where(reason => reason.code == code)
  Aside { row: try row.from_fields(try read_id(key), key[id_size + 1..]), reason }
}

// A row has just one key, so one that leaves out the tab before an empty note isn't accepted.
pub fn Tree.accepts(self, key: [u8]) -> Bool {
  match self {
    :rows => read_row(key) is some(found) and row_key(found) == key
    :names | :cities => read_listing(key) is not none
    :review => read_aside(key) is some(found) and aside_key(found) == key
  }
}

// These take a key from a page, which holds only keys that its tree accepts.
pub fn id_in(key: [u8]) -> Id { read_id(key) else panic("not a key that starts with an id") }
pub fn to_row(key: [u8]) -> Row { read_row(key) else panic("not a row's key") }
pub fn to_listing(key: [u8]) -> Listing { read_listing(key) else panic("not an index's key") }
pub fn to_aside(key: [u8]) -> Aside { read_aside(key) else panic("not a key of the review list") }
