// The format of one page. Numbers are written highest byte first, and unused bytes are zero.
//
//     any page  checksum:4, and then one of these
//     header    'H', "tablefix", version:1, page count:4, each tree's root:4, first free page:4
//     free      'F', next free page:4
//     leaf      'N', tree:1, 0, count:1, cells
//     branch    'N', tree:1, level:1, count:1, child:4, (size:1, key, child:4) for each key
//     cell      tree:1, size:1, key, checksum:4
//
// A page's checksum covers its number too, so a page that was written in the wrong place doesn't
// pass for the one that belongs there. A cell has its own, so it can be read from a ruined page.
import crc
import cursor { Cursor }
import ./entry { Key, Tree }

pub const page_size = 512

// The header is page 0, so nothing links to that number, and it stands for "no page".
pub const no_page = 0

const magic = "Htablefix"
const version: u8 = 1
const checksum_size = 4
const max_key_size = 155  // That's the largest row, in the review list.
pub const max_cell_size = max_key_size + 6

// The bytes that a node has for its cells, or for its keys and all but its first child.
pub const node_room = page_size - 12

pub type Block = List<u8>

pub data Header { page_count: Int, roots: [Int; 4] = [no_page; 4], first_free: Int = no_page }

// A leaf has level 0 and no children. A branch has one more child than it has keys, and child i
// holds what's at least keys[i - 1] and below keys[i].
pub data Node { tree: Tree, level: u8 = 0, keys: List<Key>, children: List<Int> = [] }

pub data Cell { tree: Tree, key: Key }

pub type Page = header(Header) | node(Node) | free(next: Int) | unreadable(Block)

pub fn Header.root(self, tree: Tree) -> Int { @roots[Int(tree)] }

// Returns how much of a node's room a key takes at this level.
pub fn space_for(key: [u8], level: u8) -> Int {
  key.size + if level == 0 { 6 } else { 5 }
}

pub fn Node.space_used(self) -> Int { @keys.sum(key => space_for(key, @level)) }

fn checksum(number: Int, block: [u8]) -> u32 {
  require block.size >= checksum_size

  crc.crc32c(u32(number), block[checksum_size..])
}

fn has_right_checksum(number: Int, block: [u8]) -> Bool {
  block.size == page_size and block.load_be32(0) == checksum(number, block)
}

fn put_cell(edit out: Block, tree: Tree, key: [u8]) {
  start = out.size
  out.extend([tree.tag, u8(key.size)])
  out.extend(key)
  out.put_be32(crc.crc32(0, out[start..]))
}

fn put_node(edit out: Block, node: Node) {
  out.extend(['N', node.tree.tag, node.level, u8(node.keys.size)])
  if node.level == 0 {
    for key in node.keys { put_cell(edit out, node.tree, key) }
    return
  }

  out.put_be32(u32(node.children[0]))
  for at, key in node.keys {
    out.push(u8(key.size))
    out.extend(key)
    out.put_be32(u32(node.children[at + 1]))
  }
}

pub fn encode(number: Int, page: Page) -> Block {
  var out = List.filled(checksum_size, u8(0))
  match page {
    :unreadable(block) => return block
    :node(node) => put_node(edit out, node)
    :free(next) => {
      out.push('F')
      out.put_be32(u32(next))
    }
    :header(header) => {
      out.extend(magic)
      out.push(version)
      out.put_be32(u32(header.page_count))
      for root in header.roots { out.put_be32(u32(root)) }
      out.put_be32(u32(header.first_free))
    }
  }

  if out.size > page_size { panic("a node was overfilled") }
  out.grow_to(page_size, 0)
  out.store_be32(0, checksum(number, out))
  out
}

type Malformed {}

// Reads the cell that these bytes start with, if there is one.
pub fn read_cell(bytes: [u8]) -> Cell? {
  tree = try entry.tree_with_tag(try bytes.get(0))
  end = 2 + Int(try bytes.get(1))
  if bytes.be32(end) != crc.crc32(0, try bytes.slice(0, end)) { return none }
  if tree.accepts(bytes[2..end]) { Cell { tree, key: bytes[2..end] } } else { none }
}

fn read_node(edit input: Cursor) -> Node {
  tree = entry.tree_with_tag(input.u8()) else fail Malformed {}
  var node = Node { tree, level: input.u8(), keys: [] }
  count = input.u8()
  if node.level > 0 { node.children.push(input.be32()) } else if count == 0 { fail Malformed {} }
  for _ in 0..count {
    if node.level == 0 {
      cell = read_cell(input.rest) else fail Malformed {}
      if cell.tree != tree { fail Malformed {} }
      _ = input.bytes(space_for(cell.key, 0))
      node.keys.push(cell.key)
    } else {
      size = input.u8()
      if size > max_key_size { fail Malformed {} }
      node.keys.push(input.bytes(size))
      node.children.push(input.be32())
    }
  }

  if node.space_used() > node_room { fail Malformed {} }
  node
}

fn read_header(edit input: Cursor) -> Header {
  if input.bytes(magic.size) != magic.bytes or input.u8() != version { fail Malformed {} }
  var header = Header { page_count: input.be32() }
  for edit root in header.roots { root = input.be32() }
  header.first_free = input.be32()
  header
}

fn read_page(number: Int, block: [u8]) -> Page {
  if not has_right_checksum(number, block) { fail Malformed {} }
  var input = cursor.new(block[checksum_size..])
  page: Page = if number == 0 {
    :header(read_header(edit input))
  } else {
    match input.u8() {
      'N' => :node(read_node(edit input))
      'F' => :free(input.be32())
      else => fail Malformed {}
    }
  }

  if input.rest.any(byte => byte != 0) { fail Malformed {} }
  page
}

// Encoding the result gives the same bytes back, whatever they are.
pub fn decode(number: Int, block: [u8]) -> Page {
  read_page(number, block) catch _ { :unreadable(block) }
}

pub fn encode_all(pages: [Page]) -> List<Block> {
  List.filled_by(pages.size, number => encode(number, pages[number]))
}

// If the file ends inside its last page, the rest of that page reads as zeros.
pub fn padded(take block: Block) -> Block {
  block.grow_to(page_size, 0)
  block
}

pub fn is_undamaged(number: Int, block: [u8]) -> Bool {
  claim if result { block.size <= page_size }

  decode(number, padded(block)) is not :unreadable(_)
}

pub fn decode_all(blocks: [Block]) -> List<Page> {
  List.filled_by(blocks.size, number => decode(number, padded(blocks[number])))
}

// Whether a first page starts as a header does, even if the rest of it is damaged.
fn has_magic(block: [u8]) -> Bool {
  block.size >= checksum_size and block[checksum_size..].starts_with(magic)
}

// Whether a file has the header's magic word, or an undamaged page in its right place.
pub fn is_table(blocks: [Block]) -> Bool {
  claim if result { not blocks.is_empty() }

  (blocks.first() is some(first) and has_magic(first))
    or any number in 0..blocks.size { is_undamaged(number, blocks[number]) }
}

// Whether a first page is the undamaged header of a format that this program doesn't know.
pub fn is_other_version(block: [u8]) -> Bool {
  has_magic(block) and has_right_checksum(0, block) and block[checksum_size + magic.size] != version
}

// Whether a file has such a header. If it doesn't look like a table, its bytes may have moved, so
// the header may be anywhere.
pub fn has_other_version(blocks: [Block]) -> Bool {
  if is_table(blocks) { return is_other_version(blocks[0]) }
  file = blocks.join([])
  any at in 0..=file.size - page_size { is_other_version(file[at..at + page_size]) }
}
