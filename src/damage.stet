// Damages a file on purpose. Most kinds leave the checksums right, as a bug in an engine would.
import cli
import random { Rng }
import ./entry { Tree }
import ./page { Block, Node, Page, no_page, page_size }
import ./row { Row }

pub type Kind =
  | shared_page  // point a branch at a page that has an owner
  | freed_page   // put a page that's in use on the free list
  | key_order    // swap two keys
  | tree_loop    // point a branch at itself
  | free_loop    // join the end of the free list to its start
  | orphan       // drop a branch's link to a child
  | lost_row     // drop a row, and leave its index entries
  | lost_entry   // drop an index entry
  | conflict     // add a second version of a row, with as much evidence
  | stale_copy   // add an unlinked copy of a leaf, with an older version of a row
  | bit_flip     // flip a bit
  | wipe         // fill a page with zeros
  | misplace     // write one page over another
  | header       // fill the header with zeros
  | truncate     // cut off the last page

pub Kind is cli.Cli

// The file has no page that this kind of damage applies to.
pub type NoTarget {}

pub data Damaged { blocks: List<Block>, description: Text }

type Vandal { pages: List<Page>, rng: Rng }

// The same seed does the same damage to the same file, which may be damaged already.
pub fn inflict(blocks: [Block], kind: Kind, seed: Int) -> Damaged {
  var vandal = Vandal { pages: page.decode_all(blocks), rng: random.new(seed) }
  description = match kind {
    :shared_page => vandal.share_page()
    :freed_page => vandal.extend_free_list(vandal.pick_node(_ => true))
    :key_order => vandal.swap_keys()
    :tree_loop => vandal.loop_tree()
    :free_loop => vandal.extend_free_list(vandal.first_free())
    :orphan => vandal.drop_child()
    :lost_row => vandal.drop_key([:rows])
    :lost_entry => vandal.drop_key([:names, :cities])
    :conflict => vandal.add_rival()
    :stale_copy => vandal.add_stale_copy()
    :bit_flip => vandal.flip_bit()
    :wipe => vandal.wipe(vandal.pick_node(_ => true))
    :misplace => vandal.misplace()
    :header => vandal.wipe(vandal.pick((_, held) => held is :header(_)))
    :truncate => vandal.truncate()
  }

  Damaged { blocks: page.encode_all(vandal.pages), description }
}

fn Vandal.pick(edit self, suits: fn(Int, Page) -> Bool) -> Int {
  var targets = List<Int>()
  for number, held in @pages {
    if suits(number, held) { targets.push(number) }
  }

  @rng.choice(targets) else fail NoTarget {}
}

fn Vandal.pick_node(edit self, suits: fn(Node) -> Bool) -> Int {
  @pick((_, held) => held is :node(node) and suits(node))
}

fn Vandal.node(self, number: Int) -> edit Node {
  :node(node) = edit @pages[number] else panic("it was picked for being a node")
  node
}

fn Vandal.first_free(self) -> Int {
  :header(header) = @pages[0] else fail NoTarget {}
  if header.first_free == no_page { fail NoTarget {} }
  header.first_free
}

fn Vandal.redirect(edit self, branch: Int, target: Int) -> Text {
  at = @rng.below(@node(branch).children.size)
  lost = replace(edit @node(branch).children[at], target)
  "page {branch} now links to page {target} in place of page {lost}"
}

fn Vandal.share_page(edit self) -> Text {
  branch = @pick_node(node => node.level > 0)
  tree = @node(branch).tree
  if @node(branch).children.size > 1 and @rng.chance(0.5) {
    edit children = @node(branch).children
    lost = replace(edit children[0], children[1])
    return "page {branch} now links to page {children[0]} twice, and not to page {lost}"
  }

  @redirect(branch, @pick_node(node => node.tree != tree))
}

fn Vandal.loop_tree(edit self) -> Text {
  branch = @pick_node(node => node.level > 0)
  @redirect(branch, branch)
}

fn Vandal.extend_free_list(edit self, target: Int) -> Text {
  last = @pick((_, held) => held == :free(no_page))
  @pages[last] = :free(target)
  "the free list now goes on from page {last} to page {target}"
}

fn Vandal.swap_keys(edit self) -> Text {
  number = @pick_node(node => node.keys.size >= 2)
  at = @rng.below(@node(number).keys.size - 1)
  @node(number).keys.swap(at, at + 1)
  "swapped two keys in page {number}"
}

fn Vandal.drop_child(edit self) -> Text {
  number = @pick_node(node => node.children.size >= 2)
  at = @rng.below(@node(number).keys.size)
  _ = @node(number).keys.remove(at)
  "page {number} no longer links to page {@node(number).children.remove(at + 1)}"
}

fn Vandal.drop_key(edit self, trees: [Tree]) -> Text {
  number = @pick_node(node => trees.has(node.tree) and node.level == 0 and node.keys.size >= 2)
  at = @rng.below(@node(number).keys.size)
  _ = @node(number).keys.remove(at)
  "dropped an entry from page {number}, in {@node(number).tree.title}"
}

fn is_row_leaf(node: Node) -> Bool { node.tree == :rows and node.level == 0 }

// Returns a different text, which is at most a byte longer, and only if this one is empty.
fn altered(text: Str) -> Text {
  if text == "?" { "!" } else { "?" }
}

fn rival_of(key: [u8]) -> entry.Key {
  original = entry.to_row(key)
  entry.row_key(Row { ..original, note: altered(original.note) })
}

fn Vandal.add_rival(edit self) -> Text {
  number = @pick_node(node => {
    is_row_leaf(node)
      and node.space_used() + page.space_for(rival_of(node.keys[0]), 0) <= page.node_room
  })

  edit keys = @node(number).keys
  rival = rival_of(keys[0])
  keys.insert(if rival < keys[0] { 0 } else { 1 }, rival)
  "page {number} now has two versions of row {entry.to_row(keys[0]).id}"
}

fn Vandal.add_stale_copy(edit self) -> Text {
  number = @pick_node(node => is_row_leaf(node) and node.space_used() < page.node_room)
  var stale = copy @node(number)
  original = entry.to_row(stale.keys[0])
  stale.keys[0] = entry.row_key(Row { ..original, city: altered(original.city) })
  @pages.push(:node(stale))
  if edit @pages[0] is :header(header) and header.page_count < u32.max_value() {
    header.page_count += 1
  }

  "page {@pages.size - 1} is now a copy of page {number}, with another city for row {original.id}"
}

fn Vandal.flip_bit(edit self) -> Text {
  number = @pick_node(_ => true)
  at = @rng.below(@node(number).space_used() + 8)
  var block = page.encode(number, @pages[number])
  block[at] ^= u8(1) << @rng.below(8)
  @pages[number] = :unreadable(block)
  "flipped a bit in byte {at} of page {number}"
}

fn Vandal.wipe(edit self, number: Int) -> Text {
  @pages[number] = :unreadable(List.filled(page_size, 0))
  "filled page {number} with zeros"
}

fn Vandal.misplace(edit self) -> Text {
  source = @pick_node(_ => true)
  target = @pick((number, _) => number != 0 and number != source)
  @pages[target] = :unreadable(page.encode(source, @pages[source]))
  "wrote page {source} over page {target}"
}

fn Vandal.truncate(edit self) -> Text {
  if @pages.size < 2 { fail NoTarget {} }
  @pages.truncate(@pages.size - 1)
  "cut off page {@pages.size}"
}
