import random
import ./audit
import ./fixtures
import ./sample

const labels: List<Label> = ["", "A", "Ab", "é", "Llanfairpwllgwyngyllgogerychwyrndrobwlll"]

test "a table agrees with a plain list of rows" (seed: u32) {
  var rng = random.new(seed), forest = Forest.new(), model = List<Row>()
  for _ in 0..150 {
    id = rng.below(40)
    had_row = model.any(held => held.id == id)
    model.retain(held => held.id != id)
    if rng.chance(0.3) {
      expect delete(edit forest, id) == had_row
    } else {
      note = "n".repeat(rng.below(65))
      added = Row { id, name: labels[rng.below(5)], city: labels[rng.below(5)], note }
      put(edit forest, added)
      model.push(added)
    }

    expect get(forest, id) == model.first_where(held => held.id == id)
  }

  model.sort_by(held => held.id)
  expect rows(forest) == model
  for label in labels {
    expect find(forest, :name, label) == model.filter(held => held.name == label)
    expect find(forest, :city, label) == model.filter(held => held.city == label)
  }
}

test "a sample has the rows that were asked for, and a free list" {
  forest = sample.build(40)
  expect rows(forest) == List.filled_by(40, at => sample.sample_row(at + 1))
  expect forest.into_pages().any(page => page is :free(_))
}

// `reasons` are those of one id's versions. Returns the number of the one that could be accepted.
fn chosen_version(reasons: [Reason], asked_for: Reason?) -> Int? {
  versions = List.filled_by(reasons.size, at => Aside {
    row: Row { id: 1, name: "Ada", city: "Oslo", note: "{at}" },
    reason: reasons[at],
  })

  versions.find(try sole_candidate(versions, asked_for)).map(at => at + 1)
}

test chosen_version {
  [:untraced], none                                  => 1
  [:untraced], :untraced                             => 1
  [:untraced], :backup                               => none
  [:outvoted], none                                  => 1
  [:conflict], none                                  => none
  [:conflict], :conflict                             => 1
  [:conflict, :conflict], none                       => none
  [:conflict, :conflict], :conflict                  => none
  [:conflict, :outvoted], :conflict                  => none
  [:conflict, :outvoted], :outvoted                  => none
  [:conflict, :conflict, :backup], :backup           => none
  [:unconfirmed, :backup], none                      => none
  [:unconfirmed, :backup], :unconfirmed              => 1
  [:unconfirmed, :backup], :backup                   => 2
  [:unconfirmed, :unconfirmed], :unconfirmed         => none
  [:outvoted, :outvoted, :unconfirmed], :unconfirmed => 3
}

test "accepting all agrees with plain lists of rows" (seed: u32, reason: Reason?) {
  var rng = random.new(seed), forest = Forest.new()
  for _ in 0..rng.below(60) { put(edit forest, sample.sample_row(rng.below(300))) }
  for at in 0..rng.below(300) {
    row = Row { id: rng.below(300), name: labels[rng.below(5)], city: "Oslo", note: "{at}" }
    forest.insert(:review, entry.aside_key(Aside { row, reason: Reason.all[rng.below(5)] }))
  }

  (before, waiting) = (rows(forest), review_list(forest))
  asked_for = waiting.filter(aside => {
    aside.reason == reason or (reason is none and aside.reason != :conflict)
  })

  moved = asked_for.filter(aside => {
    rivals = waiting.filter(other => other.row.id == aside.row.id and other != aside)
    before.all(held => held.id != aside.row.id) and rivals.all(rival => {
      not asked_for.has(rival) and rival.reason != :conflict and aside.reason != :conflict
    })
  })

  left = waiting.filter(aside => not moved.has(aside))
  expect accept_all(edit forest, reason)
    == Tally { accepted: moved.size, left_in_review: left.size }
  expect rows(forest) == (before + moved.map(aside => aside.row)).sorted_by(held => held.id)
  expect review_list(forest) == left
  expect accept_all(edit forest, reason) == Tally { accepted: 0, left_in_review: left.size }
  expect audit.is_sound(fixtures.file_of(forest))
}
