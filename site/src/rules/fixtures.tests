// Works and villages for tests to start from. Columns count from 0 in all of the tests, so the
// house on columns 20 and 21 is No. 21.
import ./clay { Color, Firing, Layer }
import ./span { Span }
import ./valley { Spot, Valley, column_count }
import ./village { Village }
import ./works { Works, kiln_capacity }

pub fn at(column: Int, level: Int) -> Spot { Spot { column, level } }
pub fn span(from: Int, to: Int) -> Span { Span { from, to } }

// Digs the top block of each of these columns.
pub fn dig_turf(edit village: Village, columns: [Int], kiln: Firing = :open) {
  for column in columns { village.play(:dig(village.works.valley.turf(column), kiln)) }
}

// The columns from `from` up to, but not including, `to`.
pub fn row(from: Int, to: Int) -> List<Int> { List.filled_by(to - from, along => from + along) }

// Lays these colors by turns on a column and the one east of it.
pub fn lay_house(edit village: Village, west: Int, colors: [Color]) {
  for laid, color in colors { village.play(:lay(west + laid % 2, color)) }
}

// Builds a house two wide and two high, of the four blocks that were fired first.
pub fn build_house(edit village: Village, west: Int) {
  colors = village.works.fired[..4].map(block => block.color())
  lay_house(edit village, west, colors)
}

// Day 2, with the top blocks of these columns fired.
pub fn with_fired(columns: [Int], kiln: Firing = :open, valley: Valley = :combe) -> Village {
  var village = Village(valley)
  dig_turf(edit village, columns, kiln: kiln)
  village.end_day()
  village
}

// Day 2, with a small house made of the top blocks of four columns, eastward from `dug_from`. In
// Ochre Combe it's orange, unless other clay or the other kiln is asked for.
pub fn with_house(
  west: Int,
  dug_from: Int = 0,
  kiln: Firing = :open,
  valley: Valley = :combe,
) -> Village {
  var village = with_fired(row(dug_from, dug_from + 4), kiln: kiln, valley: valley)
  build_house(edit village, west)
  village
}

// A village on this day, with one block that's waiting to be fired.
pub fn begun(valley: Valley, day: Int = 1) -> Village {
  var village = Village(valley)
  for _ in 1..day { village.end_day() }
  dig_turf(edit village, [0])
  village
}

// Ochre Combe after these (column, level) blocks are dug. The open kiln is filled first.
pub fn dug(spots: [(Int, Int)]) -> Works {
  var works = Works(:combe)
  for count, (column, level) in spots {
    works.dig(at(column, level), if count < kiln_capacity { :open } else { :sawdust })
  }

  works
}

// Stacks blocks of any color to these heights, eastward from a column. They're mined along the
// bottom of Ochre Combe, from a shaft in its last column, so that the rest of the surface is whole.
pub fn stack(edit works: Works, from: Int, heights: [Int]) {
  for offset, height in heights {
    for _ in 0..height {
      if works.fired.is_empty() { mine(edit works) }
      works.lay(from + offset, works.fired[0].color())
    }
  }
}

fn mine(edit works: Works) {
  seam = works.ground.keys().filter(spot => spot.column == 25 or spot.level <= 1)
  works.dig(seam.max_by(spot => (spot.column, spot.level)) else panic("mined out"), :sawdust)
  works.fire()
}

// Digs this many blocks of a clay in Ochre Combe, from the top down. Whenever the kiln is full it's
// fired and emptied, so the last blocks are left unfired.
pub fn quarry(edit village: Village, clay: Layer, count: Int, kiln: Firing) {
  var seam = Valley.combe.ground().keys().filter(spot => village.works.ground.get(spot) == clay)

  // Any that's under grass goes first, before a stack can be laid on it.
  seam.sort_by(spot => spot != Valley.combe.turf(spot.column))

  // This leads down to the green clay and the lower iron.
  shaft = [4, 3, 2].map(level => Spot { column: 25, level })
  while seam.count(spot => village.works.is_hole(spot)) < count {
    if village.works.load(kiln) == kiln_capacity { fire_and_stow(edit village) }
    dig_first(edit village, seam + shaft, kiln)
  }
}

pub fn quarried(clay: Layer, count: Int, kiln: Firing) -> Village {
  var village = Village(:combe)
  quarry(edit village, clay, count, kiln)
  village
}

fn dig_first(edit village: Village, spots: [Spot], kiln: Firing) {
  for spot in spots {
    village.play(:dig(spot, kiln)) catch _ { continue }
    return
  }

  panic("nothing is within reach")
}

// Ends the day, and lays every block in a stack that stands alone, where nobody can live.
fn fire_and_stow(edit village: Village) {
  village.end_day()
  for column in 0..column_count by 2 {
    while village.works.fired.first()?.color() is some(color) {
      village.play(:lay(column, color)) catch _ { break }
    }
  }
}
