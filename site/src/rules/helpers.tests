import ./clay { Firing, Layer }
import ./valley { Spot, Valley, column_count }
import ./village { Village }
import ./works { Works, kiln_capacity }

// Ochre Combe after these (column, level) blocks are dug. The open kiln is filled first.
pub fn dug(spots: [(Int, Int)]) -> Works {
  var works = Works(:combe)
  for at, (column, level) in spots {
    works.dig(Spot { column, level }, if at < kiln_capacity { :open } else { :sawdust })
  }

  works
}

// Stacks blocks of any color to these heights, eastward from a column. They're mined along the
// bottom of Ochre Combe, from a shaft in its last column, so that the rest of the surface is whole.
pub fn stack(edit works: Works, from: Int, heights: [Int]) {
  for offset, height in heights {
    for _ in 0..height {
      if works.fired.is_empty() { mine(edit works) }
      works.lay(from + offset, works.fired[0].color())
    }
  }
}

fn mine(edit works: Works) {
  seam = works.ground.keys().filter(spot => spot.column == 25 or spot.level <= 1)
  works.dig(seam.max_by(spot => (spot.column, spot.level)) else panic("mined out"), :sawdust)
  works.fire()
}

// Digs this many blocks of a clay in Ochre Combe, from the top down. Whenever the kiln is full it's
// fired and emptied, so the last blocks are left unfired.
pub fn quarry(edit village: Village, clay: Layer, count: Int, kiln: Firing) {
  var seam = Valley.combe.ground().keys().filter(spot => village.works.ground.get(spot) == clay)

  // Any that's under grass goes first, before a stack can be laid on it.
  seam.sort_by(spot => spot != Valley.combe.turf(spot.column))

  // This leads down to the green clay and the lower iron.
  shaft = [4, 3, 2].map(level => Spot { column: 25, level })
  while seam.count(spot => village.works.is_hole(spot)) < count {
    if village.works.load(kiln) == kiln_capacity { fire_and_stow(edit village) }
    dig_first(edit village, seam + shaft, kiln)
  }
}

pub fn quarried(clay: Layer, count: Int, kiln: Firing) -> Village {
  var village = Village(:combe)
  quarry(edit village, clay, count, kiln)
  village
}

fn dig_first(edit village: Village, spots: [Spot], kiln: Firing) {
  for spot in spots {
    village.play(:dig(spot, kiln)) catch _ { continue }
    return
  }

  panic("nothing is within reach")
}

// Ends the day, and lays every block in a stack that stands alone, where nobody can live.
fn fire_and_stow(edit village: Village) {
  village.end_day()
  for column in 0..column_count by 2 {
    while village.works.fired.first()?.color() is some(color) {
      village.play(:lay(column, color)) catch _ { break }
    }
  }
}
