// Where an empty house goes when it's moved along the valley.
must only panic explicitly

import ./houses { lowest_house }
import ./span { Span }
import ./valley { column_count }
import ./works { Refusal, Works }

pub table Way | step: Int {
  west        | -1
  east        | 1
}

// How many columns east the house on this plot goes, to the nearest place where it can stand.
// That's negative for the west. `taken` has the plots of the families' homes.
pub fn nearest_shift(works: Works, taken: [Span], plot: Span, way: Way) -> Int {
  require 0 <= plot.from < plot.to <= column_count

  farthest = if way == :west { plot.from } else { column_count - plot.to }
  if farthest == 0 { fail Refusal.valley_ends(way) }
  var has_seen_grass = false
  for distance in 1..farthest + 1 {
    shift = distance * way.step
    site = Span { from: plot.from + shift, to: plot.to + shift }
    if not is_level_grass(works, site) { continue }
    if is_clear(works, taken, plot, site) { return shift }
    has_seen_grass = true
  }

  fail if has_seen_grass { Refusal.walls_in_the_way(way) } else { Refusal.no_level_grass(way) }
}

fn is_level_grass(works: Works, site: Span) -> Bool {
  for column in site.from..site.to {
    is_level = works.valley.surface(column) == works.valley.surface(site.from)
    if not is_level or not works.has_turf(column) { return false }
  }

  true
}

// Whether the house on `plot` would neither land on another wall, nor become one house with it.
fn is_clear(works: Works, taken: [Span], plot: Span, site: Span) -> Bool {
  require 0 <= site.from < site.to <= column_count

  for column in site.from..site.to {
    if not plot.has(column) and not works.walls[column].is_empty() { return false }
  }

  level = works.valley.surface(site.from)
  [site.from - 1, site.to].all(side => plot.has(side) or not would_join(works, taken, side, level))
}

fn would_join(works: Works, taken: [Span], column: Int, level: Int) -> Bool {
  stack = works.walls.get(column) else return false
  stack.size >= lowest_house
    and works.valley.surface(column) == level
    and not taken.any(home => home.has(column))
}
