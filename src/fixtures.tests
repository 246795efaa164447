// Files that the tests of several modules start from.
import ./damage
import ./page { Block }
import ./sample

pub data Blow { kind: damage.Kind, seed: u16 }
pub type Blows = List<Blow> where it.size <= 8

pub fn healthy(row_count: u32 = 60) -> List<Block> {
  page.encode_all(sample.build(row_count).into_pages())
}

pub fn damaged(kind: damage.Kind, seed: Int = 1) -> List<Block> {
  damage.inflict(healthy(), kind, seed).blocks
}

// A blow that finds nothing to damage does nothing.
pub fn battered(take file: List<Block>, blows: [Blow]) -> List<Block> {
  for blow in blows {
    file = (damage.inflict(file, blow.kind, blow.seed) catch damage.NoTarget(_) { continue }).blocks
  }

  file
}
