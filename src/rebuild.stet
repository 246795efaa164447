// Builds one tree again from the keys that it should hold, around the leaves that are still good.
import ./btree
import ./entry { Key, Tree }
import ./ledger { Ledger }
import ./page { Node, Page, no_page }
import ./survey { Survey }

// One leaf's share of the keys, and the page that holds just those already, if any does.
pub data Run { start: Int, end: Int, kept_page: Int? }

// A file that's being laid out.
pub data Draft { pages: List<Page>, ledger: Ledger }

// `low` divides a node from the one on its left.
data Child { low: Key, number: Int }

// Whether the tree can stay just as it is.
pub fn is_right(layout: Survey, tree: Tree, keys: [Key]) -> Bool {
  if not layout.is_whole(tree) or not layout.is_in_order(tree) { return false }
  linked = layout.entries(tree).filter(found => layout.owns(tree, found.number))
  linked.map(found => found.key).sorted() == keys.map(key => key[..])
}

// Finds the leaves whose keys are all wanted, with none missing between them. They're listed by the
// position of their first key.
fn good_leaves(layout: Survey, tree: Tree, keys: [Key]) -> Map<Int, Run> {
  var runs = Map<Int, Run>()
  for number, held in layout.pages {
    :node(leaf) = held else continue
    if leaf.tree != tree or leaf.level != 0 { continue }
    start = keys.partition_point(key => key < leaf.keys[0])
    if keys[start..].first_items(leaf.keys.size) == leaf.keys {
      runs[start] = Run { start, end: start + leaf.keys.size, kept_page: number }
    }
  }

  runs
}

// Shares out the keys, which are in order, among good leaves and new ones.
pub fn divide(layout: Survey, tree: Tree, keys: [Key]) -> List<Run> {
  good = good_leaves(layout, tree, keys)
  var runs = List<Run>(), start = 0
  while start < keys.size {
    var run = good.get(start) else Run { start, end: start, kept_page: none }
    var room = page.node_room
    while run.kept_page is none and run.end < keys.size and not good.has(run.end) {
      room -= page.space_for(keys[run.end], 0)
      if room < 0 { break }
      run.end += 1
    }

    runs.push(run)
    start = run.end
  }

  runs
}

fn Draft.add(edit self, take node: Node) -> Int {
  number = @ledger.allocate()
  if number == @pages.size { @pages.push(:node(node)) } else { @pages[number] = :node(node) }
  number
}

// Writes the new leaves and all the branches, and returns the root.
pub fn Draft.build(edit self, tree: Tree, keys: [Key], runs: [Run]) -> Int {
  var children = List<Child>(), level: u8 = 0
  for run in runs {
    low: Key = if run.start == 0 {
      []
    } else {
      btree.divider_between(keys[run.start - 1], keys[run.start])
    }

    number = run.kept_page else @add(Node { tree, keys: copy keys[run.start..run.end] })
    children.push(Child { low, number })
  }

  while children.size > 1 {
    level += 1
    children = @add_branches(tree, level, children)
  }

  children.first()?.number else no_page
}

fn Draft.add_branches(edit self, tree: Tree, level: u8, children: [Child]) -> List<Child> {
  var parents = List<Child>(), at = 0
  while at < children.size {
    first = children[at]
    var branch = Node { tree, level, keys: [], children: [first.number] }
    var room = page.node_room
    at += 1
    while children.get(at) is some(child) and page.space_for(child.low, level) <= room {
      room -= page.space_for(child.low, level)
      branch.keys.push(child.low)
      branch.children.push(child.number)
      at += 1
    }

    parents.push(Child { low: first.low, number: @add(branch) })
  }

  parents
}
