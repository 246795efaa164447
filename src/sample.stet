// Builds a table to practice on.
import ./btree { Forest }
import ./engine
import ./row { Id, Row }

const names: List<row.Label> = ["Ada", "Bruno", "Chen", "Dara", "Emeka", "Freya", "Goran"]
const cities: List<row.Label> = ["Oslo", "Lima", "Accra", "Kyoto", "Perth"]

pub fn sample_row(id: Id) -> Row {
  Row { id, name: names[id % names.size], city: cities[id % cities.size], note: "order {id}" }
}

// Returns a table with the ids from 1 to `row_count`. A few more rows are added and then deleted,
// so that it has a free list, as one that's been in use does.
pub fn build(row_count: u32) -> Forest {
  var forest = Forest.new()
  last_id = Int(row_count) + min(row_count, 30)
  for id in 1..=last_id { engine.put(edit forest, sample_row(id)) }
  for id in Int(row_count) + 1..=last_id { _ = engine.delete(edit forest, id) }
  forest
}
