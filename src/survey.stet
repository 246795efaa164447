// Follows every link in a file that may be damaged, and decides who owns each page.
//
// A page is stamped with its tree and its level, or as free, and a claim on it is upheld only if
// it agrees with that stamp. If two claims do, the one whose range holds the page's keys wins. No
// page is entered twice, so a loop can't trap the walk.
import ./entry { Key, Tree }
import ./finding { Finding, Link, Owner }
import ./page { Block, Cell, Header, Node, Page, no_page, page_size }
import ./salvage

pub type Survey {
  pub readonly pages: List<Page>,
  pub readonly salvaged: List<List<Cell>>,  // The cells that survive in each page that's suspect.
  pub readonly findings: List<Finding> = [],
  pub readonly free_list: List<Size> = [],  // As far as it could be followed.
  upheld: List<Link?>,
  rejected: List<Link> = [],
  broken: Set<Owner> = Set(),
}

// A key, and the page that it was read from.
pub data Entry { key: [u8], number: Int }

// A link that's still to be followed, and what its parent expects there. A root may have any level.
data Lead { link: Link, level: u8?, low: Key, high: Key? }

// Whether each page is readable and has an owner, and no other link that was followed led to it.
pub spec fn Survey.is_undisputed(self) -> Bool {
  @header() is not none and @rejected.is_empty() and every number in 1..@pages.size {
    not @is_ruined(number) and @upheld.get(number) is some(some(_))
  }
}

pub fn survey(blocks: [Block]) -> Survey {
  require not blocks.is_empty()

  claim result.pages == page.decode_all(blocks)
  claim result.salvaged == salvage.cells_by_page(blocks, result.pages)
  claim if result.findings.is_empty() { result.is_undisputed() }

  pages = page.decode_all(blocks)
  salvaged = salvage.cells_by_page(blocks, pages)
  var found = Survey { pages, salvaged, upheld: List.filled(blocks.size, none) }
  if found.header() is some(header) {
    size = blocks.sum(block => block.size)
    if size != header.page_count * page_size {
      found.findings.push(:wrong_size(header.page_count, size))
    }

    for tree in Tree.all { found.walk_tree(tree, header.root(tree)) }
    found.walk_free_list(header.first_free)
  } else {
    found.findings.push(:lost_header)
  }

  found.report_rejected_links()
  found.report_loose_pages()
  found
}

pub fn Survey.into_pages(take self) -> List<Page> { take @pages }

pub fn Survey.header(self) -> Header? {
  if @pages.first() is some(:header(header)) { header } else { none }
}

pub fn Survey.owner(self, number: Int) -> Owner? {
  if number == 0 { :header } else { @upheld[number]?.owner }
}

pub fn Survey.owns(self, tree: Tree, number: Int) -> Bool {
  @upheld.get(number) is some(some(link)) and number != 0 and link.owner == :tree(tree)
}

pub fn Survey.is_ruined(self, number: Int) -> Bool { @pages.get(number) is some(:unreadable(_)) }

// Whether each of the tree's links led to a readable page of its own. If so, then what wasn't found
// in the tree isn't in it.
pub fn Survey.is_whole(self, tree: Tree) -> Bool {
  @header() is not none and not @broken.has(:tree(tree))
}

pub fn Survey.is_free_list_whole(self) -> Bool {
  @header() is not none and not @broken.has(:free_list)
}

pub fn Survey.is_in_order(self, tree: Tree) -> Bool {
  not @findings.any(found => found is :out_of_order(_, disordered) and disordered == tree)
}

// Whether this entry of the tree can be read in this page, whoever owns it.
pub spec fn Survey.holds(self, tree: Tree, key: [u8], number: Int) -> Bool {
  (@pages.get(number) is some(:node(node))
      and node.tree == tree
      and node.level == 0
      and any held in node.keys { held == key })
    or (@salvaged.get(number) is some(cells)
      and any cell in cells { cell.tree == tree and cell.key == key })
}

fn Survey.entries_in(self, tree: Tree, number: Int) -> List<Entry> {
  claim every found in result { found.number == number and @holds(tree, found.key, number) }
  claim every key: Key {
    if @holds(tree, key, number) {
      any found in result { found.key == key }
    }
  }

  var entries = @salvaged[number].filter_map(cell => if cell.tree == tree {
    Entry { key: cell.key, number }
  } else {
    none
  })

  if @pages[number] is :node(node) and node.tree == tree and node.level == 0 {
    entries.append(node.keys.map(key => Entry { key, number }))
  }

  entries
}

// Returns each of the tree's entries that can be read anywhere in the file.
pub fn Survey.entries(self, tree: Tree) -> List<Entry> {
  require @salvaged.size == @pages.size

  claim every found in result { @holds(tree, found.key, found.number) }
  claim every key: Key {
    every number: Int {
      if @holds(tree, key, number) {
        any found in result { found.key == key and found.number == number }
      }
    }
  }

  var entries = List<Entry>()
  for number in 0..@pages.size {
    invariant every key: Key {
      every done in 0..number {
        if @holds(tree, key, done) {
          any found in entries { found.key == key and found.number == done }
        }
      }
    }

    entries.append(@entries_in(tree, number))
  }

  entries
}

fn Survey.reject(edit self, link: Link) {
  @rejected.push(link)
  @broken.add(link.owner)
}

// Goes a level at a time, so that rival claims within the tree are weighed together.
fn Survey.walk_tree(edit self, tree: Tree, root: Int) {
  if root == no_page { return }
  link = Link { owner: :tree(tree), from: 0, to: root }
  var leads: List<Lead> = [Lead { link, level: none, low: [], high: none }]
  while not leads.is_empty() {
    var next = List<Lead>()
    for _, rivals in leads.group_by(lead => lead.link.to) {
      best = @best_lead(tree, rivals)
      for at, lead in rivals {
        if at == best { @follow(tree, lead, edit next) } else { @reject(lead.link) }
      }
    }

    leads = next
  }
}

// Returns the position of the right claim among several on one page, if any of them is right.
fn Survey.best_lead(self, tree: Tree, rivals: [Lead]) -> Int? {
  number = rivals[0].link.to
  if number == 0 or number >= @pages.size or @upheld[number] is not none { return none }
  level = rivals[0].level
  match @pages[number] {
    :node(node) if node.tree == tree and (level is none or level == node.level) => {
      rivals.find_max_by(lead => node.keys.count(key => lead.covers(key)))
    }
    // With its stamp gone, a page's surviving cells say whose leaf it was.
    :unreadable(_) if (level else 0) == 0 => {
      if @salvaged[number].any(cell => cell.tree == tree) { 0 } else { none }
    }
    else => none
  }
}

fn Lead.covers(self, key: [u8]) -> Bool { key >= @low and (@high is not some(high) or key < high) }

fn Survey.follow(edit self, tree: Tree, lead: Lead, edit next: List<Lead>) {
  number = lead.link.to
  @upheld[number] = lead.link
  :node(node) = @pages[number] else {
    @broken.add(lead.link.owner)
    return
  }

  is_rising = every at in 1..node.keys.size { node.keys[at - 1] < node.keys[at] }
  if not is_rising or not node.keys.all(key => lead.covers(key)) {
    @findings.push(:out_of_order(number, tree))
  }

  for at, child in node.children {
    // Dividers that are out of order say nothing about the children.
    has_low = is_rising and at > 0
    has_high = is_rising and at < node.keys.size
    next.push(Lead {
      link: Link { owner: lead.link.owner, from: number, to: child },
      level: node.level - 1,
      low: if has_low { node.keys[at - 1] } else { lead.low },
      high: if has_high { node.keys[at] } else { lead.high },
    })
  }
}

fn Survey.walk_free_list(edit self, first: Int) {
  var link = Link { owner: :free_list, from: 0, to: first }
  while link.to != no_page {
    some(:free(next)) = @pages.get(link.to) else return @reject(link)
    if @upheld[link.to] is not none { return @reject(link) }
    @upheld[link.to] = link
    @free_list.push(link.to)
    link = Link { owner: :free_list, from: link.to, to: next }
  }
}

// Whether a link leads back to a page on the way to it.
fn Survey.is_loop(self, link: Link) -> Bool {
  var number = link.from
  while @upheld[number] is some(parent) {
    if number == link.to { return true }
    number = parent.from
  }

  false
}

fn Survey.report_rejected_links(edit self) {
  // A lone link to an unreadable page is left out, since that page is reported itself.
  claim if @findings.is_empty() {
    (old @findings).is_empty() and every link in @rejected { link.to != 0 and @is_ruined(link.to) }
  }

  var disputes = Map<Int, List<Link>>()
  for at, link in @rejected {
    invariant if @findings.is_empty() {
      (old @findings).is_empty()
        and every done in @rejected[..at] { done.to != 0 and disputes.has(done.to) }
    }

    if link.to == 0 or link.to >= @pages.size {
      @findings.push(:bad_link(link))
    } else if @is_loop(link) {
      @findings.push(:looped(link))
    } else {
      disputes.get_or_insert(link.to, []).push(link)
    }
  }

  spec had_none = @findings.is_empty()
  for number, links in disputes {
    invariant if @findings.is_empty() {
      had_none and every done, _ in disputes { _rest.has(done) or @is_ruined(done) }
    }

    if links.size > 1 or @upheld[number] is not none {
      @findings.push(:claimed_twice(number, @upheld[number], links))
    } else if @pages[number] is not :unreadable(_) {
      @findings.push(:bad_link(links[0]))
    }
  }
}

fn Survey.report_loose_pages(edit self) {
  claim if @findings.is_empty() {
    (old @findings).is_empty() and every number in 1..@pages.size {
      not @is_ruined(number) and @upheld.get(number) is some(some(_))
    }
  }

  var orphans = Map<Owner, List<Int>>()
  for number in 1..@pages.size {
    stamp: Owner = match @pages[number] {
      :node(node) => :tree(node.tree)
      :free(_) => :free_list
      :header(_) => panic("only page 0 is read as a header")
      :unreadable(_) => {
        @findings.push(:unreadable(number))
        continue
      }
    }

    if @upheld[number] is none { orphans.get_or_insert(stamp, []).push(number) }
  }

  for stamp, numbers in orphans { @findings.push(:orphaned(stamp, numbers)) }
}
