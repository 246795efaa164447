// What can be wrong with a file.
import ./entry { Index, Listing, Tree }
import ./row { Id }

pub type Owner = header | tree(Tree) | free_list

// A claim on page `to`, which page `from` makes for a tree or for the free list.
pub data Link { owner: Owner, from: Int, to: Int }

pub type Finding =
  | lost_header
  | wrong_size(expected_pages: Int, actual_bytes: Int)
  | unreadable(number: Int)
  | claimed_twice(number: Int, upheld: Link?, rejected: List<Link>)
  | looped(Link)
  | bad_link(Link)  // It leads out of the file, or to a page that isn't what it should be.
  | out_of_order(number: Int, Tree)
  | orphaned(stamp: Owner, numbers: List<Int>)
  | entry_without_row(Index, Listing)
  | row_without_entry(Index, Id)
  | conflict(Id, version_count: Int)
