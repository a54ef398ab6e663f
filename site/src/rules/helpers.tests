import ./valley { Spot }
import ./works { Works, kiln_capacity }

// Ochre Combe after these (column, level) blocks are dug. The open kiln is filled first.
pub fn dug(spots: [(Int, Int)]) -> Works {
  var works = Works(:combe)
  for at, (column, level) in spots {
    works.dig(Spot { column, level }, if at < kiln_capacity { :open } else { :sawdust })
  }

  works
}

// Stacks blocks of any color to these heights, eastward from a column. They're mined along the
// bottom of Ochre Combe, from a shaft in its last column, so that the rest of the surface is whole.
pub fn stack(edit works: Works, from: Int, heights: [Int]) {
  for offset, height in heights {
    for _ in 0..height {
      if works.fired.is_empty() { mine(edit works) }
      works.lay(from + offset, works.fired[0].color())
    }
  }
}

fn mine(edit works: Works) {
  seam = works.ground.keys().filter(spot => spot.column == 25 or spot.level <= 1)
  works.dig(seam.max_by(spot => (spot.column, spot.level)) else panic("mined out"), :sawdust)
  works.fire()
}
