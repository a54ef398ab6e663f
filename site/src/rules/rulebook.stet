// What the game's words mean, for claims to be stated in. None of this is ever run.
//
// It's written from "How to play", and it has its own copy of each number. Don't have it call the
// code that it judges, or one slip would change both.
import ./span { Span }
import ./valley { Spot, column_count, ground_levels }
import ./works { Works }

// The highest level at which a hole fills with water.
const wet_level = 3

pub spec fn is_in_valley(span: Span) -> Bool { 0 <= span.from < span.to <= column_count }

// Whether there's no clay at this level, nor anywhere above it.
pub spec fn is_open_to_sky(works: Works, column: Int, level: Int) -> Bool {
  every above in 0..ground_levels {
    above < level or not works.ground.has(Spot { column, level: above })
  }
}

pub spec fn is_flooded(works: Works, column: Int) -> Bool {
  0 <= column < column_count and is_open_to_sky(works, column, wet_level)
}

// Whether the grass has been dug away, but not down to the water.
pub spec fn is_sunken(works: Works, column: Int) -> Bool {
  0 <= column < column_count
    and is_open_to_sky(works, column, works.valley.surface(column) - 1)
    and not is_flooded(works, column)
}

// Whether this is a dry hole with clay right below it, and clay somewhere above.
pub spec fn is_vaulted(works: Works, column: Int, level: Int) -> Bool {
  0 <= column < column_count
    and wet_level < level < ground_levels
    and works.valley.ground().has(Spot { column, level })
    and not works.ground.has(Spot { column, level })
    and works.ground.has(Spot { column, level: level - 1 })
    and not is_open_to_sky(works, column, level)
}

// Whether this is a stretch of open water, from one bank to the other.
pub spec fn is_pool(works: Works, span: Span) -> Bool {
  is_in_valley(span)
    and (every column in span.from..span.to { is_flooded(works, column) })
    and not is_flooded(works, span.from - 1)
    and not is_flooded(works, span.to)
}

pub spec fn is_well(works: Works, span: Span) -> Bool {
  is_pool(works, span) and span.to - span.from == 1
}

pub spec fn is_pond(works: Works, span: Span) -> Bool {
  is_pool(works, span) and span.to - span.from >= 2
}

pub spec fn is_lane(works: Works, span: Span) -> Bool {
  is_in_valley(span)
    and span.to - span.from >= 3
    and (every column in span.from..span.to { is_sunken(works, column) })
    and not is_sunken(works, span.from - 1)
    and not is_sunken(works, span.to)
}

pub spec fn is_cellar(works: Works, span: Span, level: Int) -> Bool {
  is_in_valley(span)
    and span.to - span.from >= 2
    and (every column in span.from..span.to { is_vaulted(works, column, level) })
    and not is_vaulted(works, span.from - 1, level)
    and not is_vaulted(works, span.to, level)
}
