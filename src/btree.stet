// The B+trees and the free list of a file that's known to be healthy.
import ./entry { Key, Tree }
import ./page { Header, Node, Page, no_page }

// `pages[0]` is out of date until `into_pages` puts the header there.
pub type Forest { header: Header, pages: List<Page> }

// A node's new right-hand neighbor, and the key that divides them.
data Split { divider: Key, right: Int }

pub fn Forest.new() -> Forest {
  header = Header { page_count: 1 }
  Forest { header, pages: [:header(header)] }
}

pub fn Forest.of_healthy(take pages: List<Page>) -> Forest {
  :header(header) = pages[0] else panic("a healthy file has a header")
  Forest { header, pages }
}

pub fn Forest.into_pages(take self) -> List<Page> {
  @pages[0] = :header(Header { ..@header, page_count: @pages.size })
  take @pages
}

fn Forest.node(self, number: Int) -> edit Node {
  :node(node) = edit @pages[number] else panic("a healthy tree links only to nodes")
  node
}

fn Forest.allocate(edit self, take node: Node) -> Int {
  number = @header.first_free
  if number == no_page {
    @pages.push(:node(node))
    return @pages.size - 1
  }

  :free(next) = @pages[number] else panic("a healthy free list links only to free pages")
  @header.first_free = next
  @pages[number] = :node(node)
  number
}

// A free page is wiped, so that a later repair doesn't find deleted rows in it.
fn Forest.release(edit self, number: Int) {
  @pages[number] = :free(@header.first_free)
  @header.first_free = number
}

// Returns the shortest key that's above `below` and at most `above`.
pub fn divider_between(below: [u8], above: [u8]) -> Key {
  above[..below.common_prefix(above).size + 1]
}

fn child_position(branch: Node, key: [u8]) -> Int {
  branch.keys.partition_point(divider => divider <= key)
}

// Returns the keys that start with `prefix`, in order.
pub fn Forest.scan(self, tree: Tree, prefix: [u8] = []) -> List<Key> {
  var found = List<Key>()
  root = @header.root(tree)
  if root != no_page { @scan_below(root, prefix, edit found) }
  found
}

fn Forest.scan_below(self, number: Int, prefix: [u8], edit found: List<Key>) {
  node = @node(number)
  if node.level == 0 {
    found.append(node.keys.filter(key => key.starts_with(prefix)))
    return
  }

  for at in child_position(node, prefix)..node.children.size {
    @scan_below(node.children[at], prefix, edit found)
    if node.keys.get(at) is some(divider) and not divider.starts_with(prefix) { break }
  }
}

// Does nothing if the tree has the key already.
pub fn Forest.insert(edit self, tree: Tree, key: [u8]) {
  root = @header.root(tree)
  if root == no_page {
    @header.roots[Int(tree)] = @allocate(Node { tree, keys: [key] })
  } else if @insert_below(root, key) is some(split) {
    level = @node(root).level + 1
    parent = Node { tree, level, keys: [split.divider], children: [root, split.right] }
    @header.roots[Int(tree)] = @allocate(parent)
  }
}

fn Forest.insert_below(edit self, number: Int, key: [u8]) -> Split? {
  if @node(number).level == 0 {
    edit leaf = @node(number)
    at = leaf.keys.partition_point(held => held < key)
    if leaf.keys.get(at) is some(held) and held == key { return none }
    leaf.keys.insert(at, copy key)
  } else {
    at = child_position(@node(number), key)
    split = try @insert_below(@node(number).children[at], key)
    edit branch = @node(number)
    branch.keys.insert(at, split.divider)
    branch.children.insert(at + 1, split.right)
  }

  if @node(number).space_used() > page.node_room { @split(number) } else { none }
}

// No key takes more than a third of a node, so each half has a key, and each half fits.
fn Forest.split(edit self, number: Int) -> Split {
  edit left = @node(number)
  var middle = 0, to_move = left.space_used() / 2
  while to_move > 0 {
    to_move -= page.space_for(left.keys[middle], left.level)
    middle += 1
  }

  var right = Node { tree: left.tree, level: left.level, keys: left.keys.split_off(middle) }
  divider = if left.level == 0 {
    divider_between(left.keys[middle - 1], right.keys[0])
  } else {
    right.children = left.children.split_off(middle)
    left.keys.remove(middle - 1)
  }

  Split { divider, right: @allocate(right) }
}

// Does nothing if the tree lacks the key. Nodes aren't merged: one is freed when it's empty.
pub fn Forest.remove(edit self, tree: Tree, key: [u8]) {
  var root = @header.root(tree)
  if root != no_page and @remove_below(root, key) { root = no_page }
  while root != no_page and @node(root).children.size == 1 {
    only_child = @node(root).children[0]
    @release(root)
    root = only_child
  }

  @header.roots[Int(tree)] = root
}

// Returns true if that emptied the node, which has then been freed.
fn Forest.remove_below(edit self, number: Int, key: [u8]) -> Bool {
  if @node(number).level == 0 {
    @node(number).keys.retain(held => held != key)
  } else {
    at = child_position(@node(number), key)
    if not @remove_below(@node(number).children[at], key) { return false }
    edit branch = @node(number)
    _ = branch.children.remove(at)
    if not branch.keys.is_empty() { _ = branch.keys.remove(max(at - 1, 0)) }
  }

  is_empty = @node(number).keys.is_empty() and @node(number).children.is_empty()
  if is_empty { @release(number) }
  is_empty
}
