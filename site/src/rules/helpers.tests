import ./valley { Spot }
import ./works { Works, kiln_capacity }

// Ochre Combe after these (column, level) blocks are dug. The open kiln is filled first.
pub fn dug(spots: [(Int, Int)]) -> Works {
  var works = Works(:combe)
  for at, (column, level) in spots {
    works.dig(Spot { column, level }, if at < kiln_capacity { :open } else { :sawdust })
  }

  works
}
