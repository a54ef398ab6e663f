// Where an empty house goes when it's moved along the valley.
must only panic explicitly

import ./houses { vacant_footing }
import ./rulebook { can_stand, has_footing, leads }
import ./span { Span }
import ./valley { column_count }
import ./works { Refusal, Works }

pub type Way = west | east

// How many columns east the house on this plot goes, to the nearest place where it can stand.
// That's negative for the west. `taken` has the plots of the families' homes.
pub fn nearest_shift(works: Works, taken: [Span], plot: Span, way: Way) -> Int {
  require plot.is_in_valley()
  claim succeeds == any shift: Int { leads(way, shift) and can_stand(works, taken, plot, shift) }
  claim if succeeds { rulebook.is_nearest(works, taken, plot, way, result) }

  // The reason that's given is true.
  spec has_grass = any shift: Int { leads(way, shift) and has_footing(works, plot, shift) }
  claim if fails :valley_ends(_) {
    if way == :west { plot.from == 0 } else { plot.to == column_count }
  }

  claim if fails :no_level_grass(_) { not has_grass }
  claim if fails :walls_in_the_way(_) { has_grass }

  farthest = if way == :west { plot.from } else { column_count - plot.to }
  if farthest == 0 { fail Refusal.valley_ends(way) }
  var has_seen_grass = false
  for distance in 1..farthest + 1 {
    invariant every nearer: Int {
      if leads(way, nearer) and nearer.abs() < distance {
        not can_stand(works, taken, plot, nearer)
      }
    }

    invariant has_seen_grass == any nearer: Int {
      leads(way, nearer) and nearer.abs() < distance and has_footing(works, plot, nearer)
    }

    shift = if way == :west { -distance } else { distance }
    site = Span { from: plot.from + shift, to: plot.to + shift }
    if not works.is_level_grass(site) { continue }
    if is_clear(works, taken, plot, site) { return shift }
    has_seen_grass = true
  }

  fail if has_seen_grass { Refusal.walls_in_the_way(way) } else { Refusal.no_level_grass(way) }
}

// Whether on this site the house would neither land on another wall, nor become one house with it.
fn is_clear(works: Works, taken: [Span], plot: Span, site: Span) -> Bool {
  require plot.is_in_valley(), site.is_in_valley(), site.width() == plot.width()
  spec shift = site.from - plot.from
  claim if has_footing(works, plot, shift) { result == can_stand(works, taken, plot, shift) }

  for column in site.from..site.to {
    if not plot.has(column) and not works.walls[column].is_empty() { return false }
  }

  level = works.valley.surface(site.from)
  [site.from - 1, site.to].all(
    side => plot.has(side) or vacant_footing(works, taken, side) != level
  )
}
