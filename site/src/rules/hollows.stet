// What the holes have become. This follows from their shapes, so nothing about it is stored.
must only panic explicitly

import ./rulebook
import ./span { Span, runs }
import ./valley { Spot, column_count, ground_levels, water_level }
import ./works { Works }

pub const narrowest_pond = 2
pub const shortest_lane = 3
pub const narrowest_cellar = 2

pub data Cellar { span: Span, level: Int }

// The level at which someone would stand in this column, under the open sky.
pub fn floor(works: Works, column: Int) -> Int {
  claim 0 <= result <= ground_levels
  claim every level in 0..=ground_levels {
    rulebook.is_open_to_sky(works, column, level) == (result <= level)
  }

  for level in reverse 0..ground_levels {
    if works.ground.has(Spot { column, level }) { return level + 1 }
  }

  0
}

fn spans_where(holds: fn(Int) -> Bool) -> List<Span> {
  runs(List.filled_by(column_count, column => if holds(column) { some(0) } else { none }))
}

fn flooded_pits(works: Works) -> List<Span> {
  claim every span: Span { result.has(span) == rulebook.is_pool(works, span) }

  spans_where(column => floor(works, column) < water_level)
}

pub fn ponds(works: Works) -> List<Span> {
  claim every span: Span { result.has(span) == rulebook.is_pond(works, span) }

  flooded_pits(works).filter(span => span.width() >= narrowest_pond)
}

// A flooded pit that's too narrow to be a pond.
pub fn wells(works: Works) -> List<Span> {
  claim every span: Span { result.has(span) == rulebook.is_well(works, span) }

  flooded_pits(works).filter(span => span.width() < narrowest_pond)
}

// A lane is a long, dry cutting that's open to the sky.
pub fn lanes(works: Works) -> List<Span> {
  claim every span: Span { result.has(span) == rulebook.is_lane(works, span) }

  spans_where(column => water_level <= floor(works, column) < works.valley.surface(column))
    .filter(span => span.width() >= shortest_lane)
}

// A cellar is a dry room with clay underfoot and clay somewhere overhead.
pub fn cellars(works: Works) -> List<Cellar> {
  claim every cellar: Cellar {
    result.has(cellar) == rulebook.is_cellar(works, cellar.span, cellar.level)
  }

  var found = List<Cellar>()
  for level in water_level..ground_levels {
    invariant every cellar: Cellar {
      found.has(cellar)
        == (cellar.level < level and rulebook.is_cellar(works, cellar.span, cellar.level))
    }

    found += cellars_on(works, level).map(span => Cellar { span, level })
  }

  found
}

fn cellars_on(works: Works, level: Int) -> List<Span> {
  require water_level <= level < ground_levels
  claim every span: Span { result.has(span) == rulebook.is_cellar(works, span, level) }

  spans_where(column => is_cellar_floor(works, Spot { column, level }))
    .filter(span => span.width() >= narrowest_cellar)
}

fn is_cellar_floor(works: Works, spot: Spot) -> Bool {
  works.is_hole(spot)
    and works.ground.has(spot.moved(0, -1))
    and spot.level < floor(works, spot.column)
}
