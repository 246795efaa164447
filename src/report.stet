// Puts findings and plans into words.
import ./backup { Merge }
import ./diagnosis { Diagnosis }
import ./finding { Finding, Link, Owner }
import ./loss { Loss }
import ./page { Page, page_size }
import ./patch { Patch }
import ./repair { Plan, Rebuild }
import ./survey { Survey }
import ./verdict { Ruling }

table title(owner: Owner) -> Str {
  :header     => "the header"
  :tree(tree) => tree.title
  :free_list  => "the free list"
}

// Lists rising numbers briefly, as in "pages 1-3, 7".
fn numbered(noun: Str, numbers: [Int]) -> Text {
  var runs = List<Text>(), start = 0
  for at, number in numbers {
    if numbers.get(at + 1) is some(next) and next - 1 == number { continue }
    runs.push(if start == at { "{number}" } else { "{numbers[start]}-{number}" })
    start = at + 1
  }

  "{noun}{if numbers.size == 1 { "" } else { "s" }} {runs.join(", ")}"
}

fn claimant(link: Link) -> Text {
  "{title(link.owner)} (from {if link.from == 0 { "the header" } else { "page {link.from}" }})"
}

fn stamp(held: Page) -> Text {
  match held {
    :header(_) => "the header"
    :free(_) => "a free page"
    :unreadable(_) => "unreadable"
    :node(node) if node.level == 0 => "a leaf of {node.tree.title}"
    :node(node) => "a level {node.level} branch of {node.tree.title}"
  }
}

fn dispute(held: Page, upheld: Link?, rejected: [Link]) -> Text {
  losers = rejected.map(link => claimant(link)).join(" and ")
  winner = upheld else return "by {losers}; no claim holds, since it's {stamp(held)}"
  grounds = if held is :unreadable(_) {
    "its surviving entries belong there"
  } else if rejected.any(link => link.owner == winner.owner) {
    "its level and keys fit best there"
  } else {
    "it's {stamp(held)}"
  }

  "by {claimant(winner)} and {losers}; the first is right, since {grounds}"
}

fn finding_line(layout: Survey, found: Finding) -> Text {
  match found {
    :lost_header => "unreadable: the header, so nothing links to the other pages"
    :wrong_size(pages, bytes) =>
      "wrong size: {bytes} bytes, but the header says {pages * page_size}"
    :unreadable(number) => "unreadable: page {number}"
    :claimed_twice(number, upheld, rejected) => {
      "claimed twice: page {number}, {dispute(layout.pages[number], upheld, rejected)}"
    }
    :looped(link) => "loop: {claimant(link)} leads back to page {link.to}"
    :bad_link(link) => {
      what = if layout.pages.get(link.to) is some(held) { stamp(held) } else { "past the end" }
      "bad link: {claimant(link)} leads to page {link.to}, which is {what}"
    }
    :out_of_order(number, tree) => "keys out of order: page {number}, in {tree.title}"
    :orphaned(owner, numbers) => "orphaned: {numbered("page", numbers)}, of {title(owner)}"
    :entry_without_row(index, listing) => {
      "entry with no row: {index.tree.title} has \"{listing.label}\" for row {listing.id}"
    }
    :row_without_entry(index, id) => "row with no entry: {index.tree.title} lacks row {id}"
    :conflict(id, count) => "conflict: row {id} has {count} versions"
  }
}

pub fn diagnosis_lines(found: Diagnosis) -> List<Text> {
  if not found.is_healthy() {
    return found.findings.map(one => finding_line(found.survey, one))
  }

  waiting = found.survey.entries(:review).size
  rows = found.kept.size.with_noun("row", "rows")
  pages = found.survey.pages.size.with_noun("page", "pages")
  ["healthy: {rows}, {waiting} set aside, {pages}, {found.survey.free_list.size} free"]
}

fn ruling_line(ruling: Ruling) -> Text {
  row = ruling.version.row
  action = if ruling.reason is some(reason) { "set aside as {reason.name}" } else { "keep" }
  [tree, names, cities] = ruling.version.witnesses
  "{action}: row {row.id} \"{row.name}\" \"{row.city}\" \"{row.note}\""
    + " (row tree: {tree.name}, name index: {names.name}, city index: {cities.name})"
}

fn rebuild_line(job: Rebuild) -> Text {
  if job.keys.is_empty() { return "leave {job.tree.title} empty" }
  kept = job.runs.count(run => run.kept_page is not none)
  entries = job.keys.size.with_noun("entry", "entries")
  "rebuild {job.tree.title}: {entries}, in {kept} old and {job.runs.size - kept} new leaves"
}

fn loss_lines(loss: Loss) -> List<Text> {
  var lines = List<Text>()
  if not loss.only_in_review.is_empty() {
    lines.push("only the review list still has {numbered("row", loss.only_in_review)}")
  }

  if not loss.gone.is_empty() {
    lines.push("give up on {numbered("row", loss.gone)}: only index entries are left")
  }

  if loss.may_be_larger { lines.push("other rows may have been lost without a trace") }
  lines
}

fn totals_line(merge: Merge) -> Text {
  "backup: {merge.same} same, {merge.changed} changed, {merge.restored.size} restored,"
    + " {merge.deleted} deleted, {merge.set_aside.size} set aside"
}

fn merge_lines(merge: Merge) -> List<Text> {
  var lines = List<Text>()
  ids: List<Int> = merge.restored.map(row => row.id)
  if not ids.is_empty() { lines.push("restore {numbered("row", ids)} from the backup") }
  for ruling in merge.set_aside { lines.push(ruling_line(ruling)) }
  lines
}

pub fn plan_lines(found: Diagnosis, plan: Plan, change: Patch) -> List<Text> {
  var steps = List<Text>()
  if plan.merge is some(merge) { steps.push(totals_line(merge)) }
  if not found.recovered.is_empty() { steps.push("recover {numbered("row", found.recovered)}") }
  for ruling in found.rulings { steps.push(ruling_line(ruling)) }
  if plan.merge is some(merge) { steps.append(merge_lines(merge)) }

  steps.append(loss_lines(plan.loss))
  for job in plan.rebuilds { steps.push(rebuild_line(job)) }
  if not plan.freed.is_empty() { steps.push("free {numbered("page", plan.freed)}") }
  if not found.survey.is_free_list_whole() { steps.push("relink the free list") }
  steps.push("write {numbered("page", change.writes.map(write => write.number))}")

  var lines: List<Text> = ["plan:"]
  for step in steps { lines.push("  {step}") }
  lines
}

// Gives each page's number, its owner, what it is and where it leads, with tabs between them.
pub fn page_line(layout: Survey, number: Int) -> Text {
  held = layout.pages[number]
  details = match held {
    :header(header) => "roots {header.roots}, first free {header.first_free}"
    :free(next) => "next {next}"
    :node(node) if node.level == 0 => node.keys.size.with_noun("entry", "entries")
    :node(node) => "children {node.children}"
    :unreadable(_) => layout.salvaged[number].size.with_noun("entry survives", "entries survive")
  }

  owner = if layout.owner(number) is some(holder) { title(holder) } else { "nobody" }
  "{number}\t{owner}\t{stamp(held)}\t{details}"
}
