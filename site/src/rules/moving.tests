import json
import random
import ./clay { Color }
import ./fixtures { dug, row, span, stack, with_fired }
import ./valley { Valley }
import ./village { Village }

// Ochre Combe's grass steps down after column 7, and again after 15.

// A house on columns 20 and 21, and other stacks of these heights eastward from a column.
fn with_neighbors(from: Int, heights: [Int]) -> Works {
  var works = dug([])
  stack(edit works, 20, [2, 2])
  stack(edit works, from, heights)
  works
}

test "a house passes over any wall, and any place where it would join a stack" {
  house = span(20, 22)
  expect nearest_shift(with_neighbors(18, [1]), [], house, :west) == -1
  expect nearest_shift(with_neighbors(19, [1]), [], house, :west) == -3
  expect nearest_shift(with_neighbors(18, [2]), [], house, :west) == -6
  expect nearest_shift(with_neighbors(17, [2, 2]), [], house, :west) == -6
}

test "a house can stand right beside a home, or a house on another level" {
  expect nearest_shift(with_neighbors(17, [2, 2]), [span(17, 19)], span(20, 22), :west) == -1
  var works = dug([])
  stack(edit works, 14, [2, 2, 0, 2, 2])
  expect nearest_shift(works, [], span(17, 19), :west) == -1
}

test "a refusal tells the valley's end from a lack of grass, and from walls in the way" {
  var works = dug([(2, 6), (4, 6)])
  stack(edit works, 0, [2, 2, 0, 0, 0, 2, 2])
  expect nearest_shift(works, [], span(0, 2), :west) fails Refusal.valley_ends(:west)
  expect nearest_shift(works, [], span(5, 7), :west) fails Refusal.walls_in_the_way(:west)

  // The shaft that these blocks came from is in the last column.
  stack(edit works, 23, [2, 2])
  expect nearest_shift(works, [], span(23, 25), :east) fails Refusal.no_level_grass(:east)
}

test "only the whole of a house that nobody lives in can be moved" {
  var village = with_fired(row(6, 12))
  for column in [20, 21, 22, 20, 21, 22] { village.play(:lay(column, :red)) }
  for plot in [span(20, 22), span(20, 24), span(0, 2), span(-1, 99)] {
    expect village.move_house(plot, :west) fails Refusal.no_empty_house
  }

  village.end_day()
  expect village.move_house(span(20, 23), :west) fails Refusal.no_empty_house
}

// Three days of pits, houses and stray stacks, with the families that they attract.
fn cluttered(valley: Valley, edit rng: random.Rng) -> Village {
  var village = Village(valley)
  for _ in 0..3 {
    for _ in 0..60 {
      spot = valley.turf(rng.below(column_count)).moved(0, -rng.below(4))
      if spot == valley.turf(spot.column) and rng.chance(0.8) { continue }
      village.play(:dig(spot, if rng.chance(0.5) { :open } else { :sawdust })) catch _ { continue }
    }

    village.end_day()
    for _ in 0..3 {
      (from, width) = (rng.below(column_count - 2), rng.between(1, 3))
      for block in 0..rng.between(1, 8) {
        color = village.works.fired.first()?.color() else break
        village.play(:lay(from + block % width, color)) catch _ { continue }
      }
    }
  }

  village
}

fn colors(village: Village) -> List<List<Color>> {
  village.works.walls.map(blocks => blocks.map(block => block.color()))
}

// A slow model of moving a house, which must end up just as if it had been built there. This takes
// it down and lays it again by ordinary moves. It gives none if a move is refused, or if what's
// built isn't that house.
fn rebuilt(village: Village, plot: Span, shift: Int) -> Village? {
  var after = copy village
  site = span(plot.from + shift, plot.to + shift)
  stacks = colors(village)[plot.from..plot.to]
  for at, each in stacks {
    for _ in each {
      after.play(:take_down(plot.from + at, 0)) catch _ { return none }
    }
  }

  for at, each in stacks {
    for color in each {
      after.play(:lay(site.from + at, color)) catch _ { return none }
    }
  }

  is_whole = after.vacant_houses().any(house => house.plot == site)
  if is_whole and colors(after)[site.from..site.to] == stacks { after } else { none }
}

fn rebuilt_nearest(village: Village, plot: Span, way: Way) -> Village? {
  for distance in 1..column_count {
    shift = if way == :west { -distance } else { distance }
    if plot.from + shift < 0 or plot.to + shift > column_count { break }
    if rebuilt(village, plot, shift) is some(after) { return after }
  }

  none
}

test "a house goes to the nearest place where it could be rebuilt" (valley: Valley, seed: u16) {
  set_time_limit(120s)
  var rng = random.new(seed)
  village = cluttered(valley, edit rng)
  for house in village.vacant_houses() {
    // Rebuilding needs room in the kilns.
    blocks = village.works.walls[house.plot.from..house.plot.to].flat_map(each => each)
    if blocks.any(
      it => village.works.load(it.firing) + blocks.count(b => b.firing == it.firing) > 12
    ) {
      continue
    }

    for way in Way.all {
      var moved = copy village
      if rebuilt_nearest(village, house.plot, way) is some(expected) {
        moved.move_house(house.plot, way)
        expect colors(moved) == colors(expected)
        expect json.try_decode<Village>(json.encode(moved)) == moved
      } else {
        expect moved.move_house(house.plot, way) fails _
        expect moved == village
      }
    }
  }
}
