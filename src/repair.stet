// Plans a repair: works out every page of the repaired file, without writing anything.
import ./backup { Merge }
import ./diagnosis { Diagnosis }
import ./entry { Aside, Index, Key, Reason, Tree }
import ./ledger { Ledger }
import ./loss { Loss }
import ./page { Block, Header, no_page }
import ./rebuild { Draft, Run }
import ./row { Row }
import ./survey { Survey }

// A tree that has to be built again.
pub data Rebuild { tree: Tree, keys: List<Key>, runs: List<Run> }

pub data Plan {
  blocks: List<Block>,  // The whole file, as the repair will leave it.
  rebuilds: List<Rebuild> = [],
  freed: List<Int> = [],  // The pages that join the free list.
  merge: Merge? = none,   // What becomes of the backup's rows, if there's a backup.
  loss: Loss = Loss {},
}

// `found` is the diagnosis of `blocks`. `backup_rows` is none if there's no backup.
pub fn plan(blocks: [Block], found: Diagnosis, backup_rows: [Row]? = none) -> Plan {
  claim if found.is_healthy() { result.blocks == blocks }
  claim found.is_healthy() or is_faithful(found, result.blocks, merge_backup(found, backup_rows))

  // Whatever the backup has, the table gets each row that was to be kept, and others only if they
  // were to be restored.
  claim found.is_healthy()
    or if diagnosis.examine(result.blocks) returns after {
      (every row in found.kept { after.kept.has(row) }) and every row in after.kept {
        found.kept.has(row)
          or (backup_rows is some(rows) and backup.merge(found, rows).restored.has(row))
      }
    }

  if found.is_healthy() { return Plan { blocks } }
  proposed = propose(found, merge_backup(found, backup_rows))
  if not is_faithful(found, proposed.blocks, proposed.merge) {
    panic("the repair failed its own check")
  }

  proposed
}

fn merge_backup(found: Diagnosis, backup_rows: [Row]?) -> Merge? {
  backup.merge(found, try backup_rows)
}

fn restored_rows(merge: Merge?) -> [Row] {
  if merge is some(merged) { merged.restored } else { [] }
}

// Whether the repaired file is healthy, and holds exactly the rows that could be read before,
// and those that the backup adds.
fn is_faithful(before: Diagnosis, repaired: [Block], merge: Merge?) -> Bool {
  claim if result {
    if diagnosis.examine(repaired) returns examined {
      every row: Row {
        examined.kept.has(row) == (before.kept.has(row) or restored_rows(merge).has(row))
      }
    }
  }

  after = diagnosis.examine(repaired) catch _ { return false }
  var wanted = readable_rows(before)
  if merge is some(merged) {
    for row in merged.added() { wanted.add(entry.row_key(row)) }
  }

  after.is_healthy()
    and is_interleaving(after.kept, before.kept, restored_rows(merge))
    and readable_rows(after) == wanted
}

// Whether `rows` are just those of two lists that have none in common, each list's in its order.
fn is_interleaving(rows: [Row], first: [Row], second: [Row]) -> Bool {
  claim if result {
    every row: Row { rows.has(row) == (first.has(row) or second.has(row)) }
  }

  var taken = 0
  for at, row in rows {
    invariant 0 <= taken <= first.size and 0 <= at - taken <= second.size
    invariant every done: Row {
      rows[..at].has(done) == (first[..taken].has(done) or second[..at - taken].has(done))
    }

    if first.get(taken) == row { taken += 1 } else if second.get(at - taken) != row { return false }
  }

  rows.size == first.size + second.size
}

fn readable_rows(found: Diagnosis) -> Set<Key> {
  var keys = Set<Key>()
  for held in found.survey.entries(:rows) { keys.add(held.key) }
  for held in found.survey.entries(:review) { keys.add(entry.without_reason(held.key)) }
  keys
}

// What earlier repairs set aside stays, and no row is listed twice. A row keeps its first reason,
// unless it has tied, now or before.
fn review_list(found: Diagnosis, merge: Merge?) -> List<Aside> {
  var reasons = Map<Row, Reason>()
  for aside in found.in_review() {
    edit reason = reasons.get_or_insert(aside.row, aside.reason)
    if aside.reason == :conflict { reason = :conflict }
  }

  if merge is some(merged) {
    for ruling in merged.set_aside {
      if ruling.reason is some(reason) { _ = reasons.get_or_insert(ruling.version.row, reason) }
    }
  }

  var asides = List<Aside>()
  asides.reserve(reasons.size)
  for (row, reason) in take reasons.into_list() { asides.push(Aside { row, reason }) }
  asides
}

fn table_keys(found: Diagnosis, merge: Merge?, key: fn(Row) -> Key) -> List<Key> {
  found.kept.map(key) + restored_rows(merge).map(key)
}

fn wanted_keys(found: Diagnosis, merge: Merge?, review: [Aside], tree: Tree) -> List<Key> {
  var keys = match tree {
    :rows => table_keys(found, merge, row => entry.row_key(row))
    :names => table_keys(found, merge, row => entry.index_key(Index.name, row))
    :cities => table_keys(found, merge, row => entry.index_key(Index.city, row))
    :review => review.map(aside => entry.aside_key(aside))
  }

  keys.sort()
  keys
}

// Leaves are placed before branches, so this order tends to put a branch back where it was. The
// free list comes last and keeps its order. Both save writes.
fn use_last(layout: Survey) -> List<Size> {
  var branches = List<(u8, u8, Size)>()
  for number, held in layout.pages {
    if held is :node(node) and node.level > 0 { branches.push((node.tree.tag, node.level, number)) }
  }

  branches.sorted().map(branch => branch.2) + layout.free_list
}

fn propose(found: Diagnosis, take merge: Merge?) -> Plan {
  layout = found.survey
  review = review_list(found, merge)
  lost = loss.assess(found, merge, review)

  // Every page that stays has to be known before any is handed out.
  var stays = List.filled_by(layout.pages.size, number => number == 0), rebuilds = List<Rebuild>()
  for tree in Tree.all {
    keys = wanted_keys(found, merge, review, tree)
    if rebuild.is_right(layout, tree, keys) {
      for number in 0..stays.size {
        if layout.owns(tree, number) { stays[number] = true }
      }
    } else {
      runs = rebuild.divide(layout, tree, keys)
      for number in runs.filter_map(run => run.kept_page) { stays[number] = true }
      rebuilds.push(Rebuild { tree, keys, runs })
    }
  }

  var draft = Draft { pages: layout.pages, ledger: Ledger(stays, use_last(layout)) }
  var roots = layout.header()?.roots else [no_page; 4]
  for job in rebuilds {
    roots[Int(job.tree)] = draft.build(job.tree, job.keys, job.runs)
  }

  var first_free = no_page, freed = List<Int>()
  for number in draft.ledger.spare {
    draft.pages[number] = :free(first_free)
    first_free = number
    if layout.owner(number) != :free_list { freed.push(number) }
  }

  draft.pages[0] = :header(Header { page_count: draft.pages.size, roots, first_free })
  Plan { blocks: page.encode_all(draft.pages), rebuilds, freed: freed.sorted(), merge, loss: lost }
}
