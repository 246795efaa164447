import random
import ./sample

const labels: List<Label> = ["", "A", "Ab", "é", "Llanfairpwllgwyngyllgogerychwyrndrobwlll"]

test "a table agrees with a plain list of rows" (seed: u32) {
  var rng = random.new(seed), forest = Forest.new(), model = List<Row>()
  for _ in 0..150 {
    id = rng.below(40)
    had_row = model.any(held => held.id == id)
    model.retain(held => held.id != id)
    if rng.chance(0.3) {
      expect delete(edit forest, id) == had_row
    } else {
      note = "n".repeat(rng.below(65))
      added = Row { id, name: labels[rng.below(5)], city: labels[rng.below(5)], note }
      put(edit forest, added)
      model.push(added)
    }

    expect get(forest, id) == model.first_where(held => held.id == id)
  }

  model.sort_by(held => held.id)
  expect rows(forest) == model
  for label in labels {
    expect find(forest, :name, label) == model.filter(held => held.name == label)
    expect find(forest, :city, label) == model.filter(held => held.city == label)
  }
}

test "a sample has the rows that were asked for, and a free list" {
  forest = sample.build(40)
  expect rows(forest) == List.filled_by(40, at => sample.sample_row(at + 1))
  expect forest.into_pages().any(page => page is :free(_))
}
