// What the witnesses have to say of each row, and which rows have to stay, given a survey.
// These are for claims alone, so none of them is built.
import ./entry { Index, Key, Tree }
import ./row { Row }
import ./survey { Survey }
import ./verdict { Testimony }

pub spec fn is_readable(layout: Survey, tree: Tree, key: Key) -> Bool {
  any number: Int { layout.holds(tree, key, number) }
}

pub spec fn is_linked(layout: Survey, tree: Tree, key: Key) -> Bool {
  any number: Int {
    layout.holds(tree, key, number) and layout.owns(tree, number)
  }
}

// Whether two keys of the row tree are versions of one row.
pub spec fn are_rivals(first: Key, second: Key) -> Bool {
  entry.read_id(first) == entry.read_id(second)
}

// Whether the tree links to a ruined page with some version of this key's row.
pub spec fn has_linked_ruin(layout: Survey, key: Key) -> Bool {
  any rival: Key {
    are_rivals(key, rival) and any number: Int {
      layout.holds(:rows, rival, number) and layout.is_ruined(number) and layout.owns(:rows, number)
    }
  }
}

// Whether a version was salvaged, and so may have come from such a page.
pub spec fn may_have_slid(layout: Survey, key: Key) -> Bool {
  has_linked_ruin(layout, key) and any number: Int {
    layout.holds(:rows, key, number) and layout.is_ruined(number)
  }
}

pub spec fn tree_says(layout: Survey, key: Key) -> Testimony {
  if is_linked(layout, :rows, key) or may_have_slid(layout, key) { return :yes }
  if layout.is_whole(:rows) { :no } else { :unsure }
}

// `listing` is the key that the index would have.
pub spec fn index_says(layout: Survey, tree: Tree, listing: Key) -> Testimony {
  if is_linked(layout, tree, listing) { return :yes }
  if layout.is_whole(tree) {
    if is_readable(layout, tree, listing) { :unsure } else { :no }
  } else {
    if is_readable(layout, tree, listing) { :yes } else { :unsure }
  }
}

pub spec fn votes(layout: Survey, key: Key, answer: Testimony) -> Int {
  row = entry.read_row(key) else return 0
  Int(tree_says(layout, key) == answer)
    + Int(index_says(layout, :names, entry.index_key(:name, row)) == answer)
    + Int(index_says(layout, :cities, entry.index_key(:city, row)) == answer)
}

// A version stays if it has more yeses than any other, at least one, and no fewer than its noes.
// If it has as many noes, the row tree has to say yes.
pub spec fn deserves_to_stay(layout: Survey, key: Key) -> Bool {
  votes(layout, key, :yes) >= max(1, votes(layout, key, :no))
    and (votes(layout, key, :yes) != votes(layout, key, :no) or tree_says(layout, key) == :yes)
    and every rival: Key {
      if rival != key and are_rivals(key, rival) and is_readable(layout, :rows, rival) {
        votes(layout, rival, :yes) < votes(layout, key, :yes)
      }
    }
}

// Whether a whole witness denies this version, and neither the row tree nor both indexes vouch for
// it.
pub spec fn is_discredited(layout: Survey, key: Key) -> Bool {
  row = entry.read_row(key) else return false
  tree = tree_says(layout, key)
  names = index_says(layout, :names, entry.index_key(:name, row))
  cities = index_says(layout, :cities, entry.index_key(:city, row))
  (tree == :no or names == :no or cities == :no)
    and tree != :yes
    and not (names == :yes and cities == :yes)
}

// Whether another version has just as many yeses as this one, and none has more.
pub spec fn is_tied(layout: Survey, key: Key) -> Bool {
  is_readable(layout, :rows, key)
    and (any rival: Key {
      rival != key
        and are_rivals(key, rival)
        and is_readable(layout, :rows, rival)
        and votes(layout, rival, :yes) == votes(layout, key, :yes)
    })
    and every rival: Key {
      if are_rivals(key, rival) and is_readable(layout, :rows, rival) {
        votes(layout, rival, :yes) <= votes(layout, key, :yes)
      }
    }
}

// What the row tree and the indexes say of a row that can't be read in the file.
pub spec fn said_of_lost(layout: Survey, row: Row) -> [Testimony; 3] {
  [
    if layout.is_whole(:rows) { :no } else { :unsure },
    index_says(layout, :names, entry.index_key(:name, row)),
    index_says(layout, :cities, entry.index_key(:city, row)),
  ]
}
