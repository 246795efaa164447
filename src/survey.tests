import ./fixtures
import ./row
import ./sample

fn leaf(ids: [row.Id]) -> Page {
  :node(Node { tree: :rows, keys: ids.map(id => entry.row_key(sample.sample_row(id))) })
}

fn root(children: [Int]) -> Page {
  :node(Node { tree: :rows, level: 1, keys: [entry.id_prefix(5)], children })
}

// Surveys a small sound file, with some of its pages replaced.
fn findings_with(edits: [(Int, Page)]) -> List<Finding> {
  header = Header { page_count: 6, roots: [1, 0, 0, 0], first_free: 4 }
  var pages: List<Page> = [
    :header(header),
    root([2, 3]),
    leaf([1, 2]),
    leaf([5, 6]),
    :free(5),
    :free(0),
  ]
  for (number, edited) in edits { pages[number] = edited }
  survey(page.encode_all(pages)).findings
}

fn tree_link(from: Int, to: Int) -> Link { Link { owner: :tree(:rows), from, to } }
fn free_link(from: Int, to: Int) -> Link { Link { owner: :free_list, from, to } }
fn orphan(number: Int) -> Finding { :orphaned(:tree(:rows), [number]) }

test "a sound file has no findings" {
  expect findings_with([]).is_empty()
  expect survey(fixtures.healthy(each(0, 1, 700))).findings.is_empty()
}

test "a page's stamp settles a dispute between a tree and the free list" {
  expect findings_with([(5, :free(2))]) == [:claimed_twice(2, tree_link(1, 2), [free_link(5, 2)])]
  expect findings_with([(1, root([2, 5]))])
    == [:claimed_twice(5, free_link(4, 5), [tree_link(1, 5)]), orphan(3)]
}

test "a page's keys settle a dispute within a tree" {
  // If the wrong link won, the page would also be reported as out of order.
  (kept, lost) = each((2, 3), (3, 2))
  expect findings_with([(1, root([kept, kept]))])
    == [:claimed_twice(kept, tree_link(1, kept), [tree_link(1, kept)]), orphan(lost)]
}

test "keys have to rise, and stay in their parent's range" {
  expect findings_with([(2, leaf([2, 1]))]) == [:out_of_order(2, :rows)]
  expect findings_with([(2, leaf([1, 1]))]) == [:out_of_order(2, :rows)]
  expect findings_with([(2, leaf([1, 5]))]) == [:out_of_order(2, :rows)]
  expect findings_with([(3, leaf([4, 6]))]) == [:out_of_order(3, :rows)]
}

test "loops are found, and don't trap the walk" {
  expect findings_with([(1, root([2, 1]))]) == [:looped(tree_link(1, 1)), orphan(3)]
  expect findings_with([(5, :free(4))]) == [:looped(free_link(5, 4))]
}

test "a link can't lead to the header, out of the file or to the wrong level" {
  expect findings_with([(1, root([2, 0]))]) == [:bad_link(tree_link(1, 0)), orphan(3)]
  expect findings_with([(1, root([2, 6]))]) == [:bad_link(tree_link(1, 6)), orphan(3)]
  expect findings_with([(3, root([2, 2]))]) == [:bad_link(tree_link(1, 3)), orphan(3)]
  expect findings_with([(5, :free(9))]) == [:bad_link(free_link(5, 9))]
}

test "a ruined page goes to the tree whose cells it has, and only where a leaf belongs" {
  (tree, level, is_upheld) =
    each((Tree.rows, 1, true), (Tree.rows, 2, false), (Tree.names, 1, false))
  var header = Header { page_count: 3 }
  header.roots[Int(tree)] = 1
  var file = page.encode_all([
    :header(header),
    :node(Node { tree, level: u8(level), keys: [], children: [2] }),
    leaf([1, 2]),
  ])
  file[2][0] ^= 1
  expect survey(file).owns(tree, 2) == is_upheld
}

test "unreadable pages and a wrong size are found" {
  zeros: Page = :unreadable(List.filled(page_size, 0))
  expect findings_with([(2, zeros)]) == [:unreadable(2)]
  expect findings_with([(0, zeros)])
    == [:lost_header, :orphaned(:tree(:rows), [1, 2, 3]), :orphaned(:free_list, [4, 5])]

  var file = fixtures.healthy(0)
  file[0].truncate(500)
  expect survey(file).findings == [:wrong_size(1, 500)]
}
