import random

// A long shared start makes long dividers, and so a deep tree from few keys.
fn key_for(number: Int) -> Key {
  concat(["x".repeat([0, 60, 140][number % 3]), number.zero_pad(3)])
}

test "a tree agrees with a plain set as it grows and shrinks" (seed: u32) {
  var rng = random.new(seed), forest = Forest.new(), model = Set<Key>()
  for step in 0..500 {
    key = key_for(rng.below(150))
    if rng.chance(if step < 250 { 0.9 } else { 0.1 }) {
      forest.insert(:names, key)
      model.add(key)
    } else {
      forest.remove(:names, key)
      _ = model.swap_remove(key)
    }

    if step % 50 != 49 { continue }
    keys = model.keys().sorted()
    prefix = key[..key.size - 1]
    expect forest.scan(:names) == keys
    expect forest.scan(:names, prefix) == keys.filter(held => held.starts_with(prefix))
    expect forest.pages.all(held => held is not :node(node) or node.space_used() <= page.node_room)
  }
}

test "an emptied tree frees every page, and they're used again" {
  var forest = Forest.new()
  for number in 0..200 { forest.insert(:rows, key_for(number)) }
  expect forest.node(forest.header.root(:rows)).level >= 2
  page_count = forest.pages.size

  for number in 0..200 { forest.remove(:rows, key_for(number)) }
  expect forest.header.root(:rows) == no_page and forest.pages[1..].all(held => held is :free(_))

  for number in 0..200 { forest.insert(:cities, key_for(number)) }
  expect forest.pages.size == page_count and forest.header.first_free == no_page
}
