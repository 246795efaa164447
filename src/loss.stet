// Works out which rows a repair can't put back in the table.
import ./backup { Merge }
import ./diagnosis { Diagnosis }
import ./entry { Aside }
import ./row { Id }
import ./survey { Survey }

// The lists are in order, and have the ids that an index remembers and that the repair doesn't
// keep, restore or set aside.
pub data Loss {
  only_in_review: List<Id> = [],  // An earlier repair set a version of each aside.
  gone: List<Id> = [],            // No version of these is left.
  may_be_larger: Bool = false,    // Other rows may have been lost without a trace.
}

// `review` is what the repair leaves in the review list.
pub fn assess(found: Diagnosis, merge: Merge?, review: [Aside]) -> Loss {
  missing = unaccounted_ids(found, merge)
  in_review = Set.of(review.map(aside => aside.row.id).filter(id => missing.has(id)))
  Loss {
    only_in_review: in_review.keys().sorted(),
    gone: missing.difference(in_review).keys().sorted(),
    may_be_larger: may_hide_loss(found.survey),
  }
}

// Returns the ids that an index remembers, but that this repair doesn't keep, restore or set aside.
fn unaccounted_ids(found: Diagnosis, merge: Merge?) -> Set<Id> {
  var ids = Set<Id>()
  for one in found.findings {
    if one is :entry_without_row(_, listing) { ids.add(listing.id) }
  }

  for row in found.kept { _ = ids.swap_remove(row.id) }
  for ruling in found.rulings { _ = ids.swap_remove(ruling.version.row.id) }
  if merge is some(merged) {
    for row in merged.added() { _ = ids.swap_remove(row.id) }
  }

  ids
}

// A whole witness remembers every id in the table, but only the review list knows its own.
fn may_hide_loss(layout: Survey) -> Bool {
  has_witness = layout.is_whole(:rows) or layout.is_whole(:names) or layout.is_whole(:cities)
  not has_witness or not layout.is_whole(:review)
}
