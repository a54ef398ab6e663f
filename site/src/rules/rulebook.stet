// What the game's words mean, for claims to be stated in. None of this is ever run.
//
// It's written from "How to play", and it has its own copy of each rule's numbers. Don't have it
// call the code that it judges, or one slip would change both.
import ./clay { Color, Firing, Layer, fired_color }
import ./families { bound_for }
import ./houses { Sight }
import ./moving { Way }
import ./span { Span, is_west_to_east }
import ./valley { Spot, column_count, ground_levels }
import ./village { Home, Move, Viewing, Village }
import ./wishes { Wish }
import ./works { Block, Works }

// The highest level at which a hole fills with water.
const wet_level = 3

pub spec fn is_in_valley(span: Span) -> Bool { 0 <= span.from < span.to <= column_count }

// Whether there's no clay at this level, nor anywhere above it.
pub spec fn is_open_to_sky(works: Works, column: Int, level: Int) -> Bool {
  every above in 0..ground_levels {
    above < level or not works.ground.has(Spot { column, level: above })
  }
}

pub spec fn is_flooded(works: Works, column: Int) -> Bool {
  0 <= column < column_count and is_open_to_sky(works, column, wet_level)
}

// Whether the grass has been dug away, but not down to the water.
pub spec fn is_sunken(works: Works, column: Int) -> Bool {
  0 <= column < column_count
    and is_open_to_sky(works, column, works.valley.surface(column) - 1)
    and not is_flooded(works, column)
}

// Whether this is a dry hole with clay right below it, and clay somewhere above.
pub spec fn is_vaulted(works: Works, column: Int, level: Int) -> Bool {
  0 <= column < column_count
    and wet_level < level < ground_levels
    and works.valley.ground().has(Spot { column, level })
    and not works.ground.has(Spot { column, level })
    and works.ground.has(Spot { column, level: level - 1 })
    and not is_open_to_sky(works, column, level)
}

// Whether this is a stretch of open water, from one bank to the other.
pub spec fn is_pool(works: Works, span: Span) -> Bool {
  is_in_valley(span)
    and (every column in span.from..span.to { is_flooded(works, column) })
    and not is_flooded(works, span.from - 1)
    and not is_flooded(works, span.to)
}

pub spec fn is_well(works: Works, span: Span) -> Bool {
  is_pool(works, span) and span.to - span.from == 1
}

pub spec fn is_pond(works: Works, span: Span) -> Bool {
  is_pool(works, span) and span.to - span.from >= 2
}

pub spec fn is_lane(works: Works, span: Span) -> Bool {
  is_in_valley(span)
    and span.to - span.from >= 3
    and (every column in span.from..span.to { is_sunken(works, column) })
    and not is_sunken(works, span.from - 1)
    and not is_sunken(works, span.to)
}

pub spec fn is_cellar(works: Works, span: Span, level: Int) -> Bool {
  is_in_valley(span)
    and span.to - span.from >= 2
    and (every column in span.from..span.to { is_vaulted(works, column, level) })
    and not is_vaulted(works, span.from - 1, level)
    and not is_vaulted(works, span.to, level)
}

// Two or more stacks side by side on one level, each at least two high.
pub spec fn is_built(works: Works, plot: Span) -> Bool {
  is_in_valley(plot) and plot.to - plot.from >= 2 and every column in plot.from..plot.to {
    works.walls[column].size >= 2
      and works.valley.surface(column) == works.valley.surface(plot.from)
  }
}

// Whether this stack could be part of a new house whose walls start at this level.
pub spec fn could_join(works: Works, taken: [Span], column: Int, level: Int) -> Bool {
  0 <= column < column_count
    and works.walls[column].size >= 2
    and works.valley.surface(column) == level
    and every home in taken { column < home.from or home.to <= column }
}

// Whether this is the whole of a house that nobody lives in.
pub spec fn is_vacant(works: Works, taken: [Span], plot: Span) -> Bool {
  if not is_in_valley(plot) { return false }
  level = works.valley.surface(plot.from)
  plot.to - plot.from >= 2
    and (every column in plot.from..plot.to { could_join(works, taken, column, level) })
    and not could_join(works, taken, plot.from - 1, level)
    and not could_join(works, taken, plot.to, level)
}

// Two or more columns of level grass where nobody lives. Any walls there could be taken down.
pub spec fn is_site(works: Works, taken: [Span], plot: Span) -> Bool {
  if not is_in_valley(plot) { return false }
  level = works.valley.surface(plot.from)
  plot.to - plot.from >= 2 and every column in plot.from..plot.to {
    works.valley.surface(column) == level
      and works.ground.has(Spot { column, level: level - 1 })
      and every home in taken { column < home.from or home.to <= column }
  }
}

// Whether a new house could stand on each of these plots, all at once.
pub spec fn is_layout(works: Works, taken: [Span], plots: [Span]) -> Bool {
  is_west_to_east(plots) and every plot in plots { is_site(works, taken, plot) }
}

// The level just above a column's wall, or above its grass. A pit doesn't lower it, since the hill
// still stands behind the pit.
pub spec fn skyline(works: Works, column: Int) -> Int {
  require 0 <= column < column_count

  works.valley.surface(column) + works.walls[column].size
}

// Whether a house's top block is above every wall and hill in these columns.
pub spec fn sees_over(works: Works, plot: Span, from: Int, to: Int) -> Bool {
  require is_in_valley(plot), 0 <= from, to <= column_count

  every column in from..to {
    any own in plot.from..plot.to { skyline(works, column) < skyline(works, own) }
  }
}

// Whether a house sees a hollow across at most three columns, to its west or to its east.
pub spec fn looks_onto(works: Works, plot: Span, hollow: Span) -> Bool {
  require is_in_valley(plot), is_in_valley(hollow)

  if hollow.to <= plot.from {
    plot.from - hollow.to <= 3 and sees_over(works, plot, hollow.to, plot.from)
  } else {
    hollow.from - plot.to <= 3 and sees_over(works, plot, plot.to, hollow.from)
  }
}

pub spec fn has_view(works: Works, plot: Span, sight: Sight) -> Bool {
  opaque

  require is_in_valley(plot)

  match sight {
    :mountains => sees_over(works, plot, 0, plot.from)
    :sea => sees_over(works, plot, plot.to, column_count)
    :pond => any pond: Span { is_pond(works, pond) and looks_onto(works, plot, pond) }
    :lane => any lane: Span { is_lane(works, lane) and looks_onto(works, plot, lane) }
  }
}

// Whether a column lies between a house and the mountains or the sea, and is as high as the house.
pub spec fn blocks_view(works: Works, plot: Span, sight: Sight, column: Int) -> Bool {
  require is_in_valley(plot)

  is_between = (sight == :mountains and 0 <= column < plot.from)
    or (sight == :sea and plot.to <= column < column_count)
  is_between and every own in plot.from..plot.to { skyline(works, own) <= skyline(works, column) }
}

pub spec fn has_cellar(works: Works, plot: Span) -> Bool {
  opaque

  any level in 0..ground_levels {
    any room: Span {
      is_cellar(works, room, level) and room.from < plot.to and plot.from < room.to
    }
  }
}

// Whether the block below this column's grass is under the waterline.
pub spec fn is_low_ground(works: Works, column: Int) -> Bool {
  grass = works.valley.surface(column) - 1
  grass - 1 <= wet_level
}

pub spec fn blocks_of(stacks: [List<Block>], color: Color) -> Int {
  stacks.sum(stack => stack.count(block => fired_color(block.layer, block.firing) == color))
}

// Whether the house on this plot meets a wish, going by the blocks themselves.
pub spec fn meets(works: Works, plot: Span, wish: Wish) -> Bool {
  opaque

  if not is_in_valley(plot) { return false }
  stacks = works.walls[plot.from..plot.to]
  match wish {
    :walls(color) => 2 * blocks_of(stacks, color) >= stacks.sum(stack => stack.size)
    :trim(color) => blocks_of(stacks, color) >= 2
    :view_of(sight) => has_view(works, plot, sight)
    :storeys(count) => any column in plot.from..plot.to { works.walls[column].size >= count }
    :cellar => has_cellar(works, plot)
  }
}

pub spec fn score(works: Works, plot: Span, wishes: [Wish]) -> Int {
  opaque

  wishes.count(wish => meets(works, plot, wish))
}

pub spec fn is_hole(works: Works, column: Int, level: Int) -> Bool {
  any spot, _ in works.valley.ground() {
    spot.column == column and spot.level == level and not works.ground.has(spot)
  }
}

pub spec fn holds_a_wall(works: Works, column: Int, level: Int) -> Bool {
  0 <= column < column_count
    and works.walls[column].size > 0
    and level == works.valley.surface(column) - 1
}

// Whether a block is open to the air or to a hole, or is under a wall's hatch.
pub spec fn is_in_reach(works: Works, column: Int, level: Int) -> Bool {
  (every spot, _ in works.ground { spot.column != column or spot.level != level + 1 })
    or holds_a_wall(works, column, level + 1)
    or is_hole(works, column - 1, level)
    or is_hole(works, column + 1, level)
    or is_hole(works, column, level - 1)
}

pub spec fn has_space(works: Works, kiln: Firing) -> Bool {
  (works.raw + works.fired).count(block => block.firing == kiln) < 12
}

// Whether a move can be made, if nobody lives there.
pub spec fn allows(works: Works, move: Move) -> Bool {
  opaque

  match move {
    :dig(spot, kiln) => works.ground.has(spot)
      and not holds_a_wall(works, spot.column, spot.level)
      and is_in_reach(works, spot.column, spot.level)
      and has_space(works, kiln)
    :put_back(spot) => is_hole(works, spot.column, spot.level)
      and any block in works.raw { block.origin == spot }
    :lay(column, color) => works.walls[column].size < 5
      and works.ground.has(Spot { column, level: works.valley.surface(column) - 1 })
      and any block in works.fired { fired_color(block.layer, block.firing) == color }
    :take_down(column, height) =>
      works.walls[column].get(height) is some(block) and has_space(works, block.firing)
  }
}

// Whether a move took the block that was asked for to where it was asked for, and left the rest of
// the kilns and the walls alone. The ground follows, since every block is in just one place.
pub spec fn carries_out(before: Works, move: Move, after: Works) -> Bool {
  opaque

  match move {
    :dig(spot, kiln) => after.fired == before.fired
      and after.walls == before.walls
      and before.ground.get(spot) is some(layer)
      and after.raw == before.raw + [Block { origin: spot, layer, firing: kiln }]
    :put_back(spot) => after.fired == before.fired
      and after.walls == before.walls
      and any at, block in before.raw {
        block.origin == spot and after.raw == before.raw.without(at)
      }
    :lay(column, color) => after.raw == before.raw
      and keeps_other_stacks(before, column, after)
      and any at, block in before.fired {
        fired_color(block.layer, block.firing) == color
          and after.fired == before.fired.without(at)
          and after.walls[column] == before.walls[column] + [block]
      }
    :take_down(column, height) => after.raw == before.raw
      and keeps_other_stacks(before, column, after)
      and before.walls[column].get(height) is some(block)
      and after.walls[column] == before.walls[column].without(height)
      and after.fired == before.fired + [block]
  }
}

spec fn keeps_other_stacks(before: Works, column: Int, after: Works) -> Bool {
  every other in 0..column_count { other == column or after.walls[other] == before.walls[other] }
}

// Whether a house would be on level grass, if it were `shift` columns to the east.
pub spec fn has_footing(works: Works, plot: Span, shift: Int) -> Bool {
  0 <= plot.from + shift
    and plot.to + shift <= column_count
    and every column in plot.from + shift..plot.to + shift {
      works.valley.surface(column) == works.valley.surface(plot.from + shift)
        and works.ground.has(Spot { column, level: works.valley.surface(column) - 1 })
    }
}

// Whether it could stand there: no other block is in its way, and no other stack would join it.
pub spec fn can_stand(works: Works, taken: [Span], plot: Span, shift: Int) -> Bool {
  if not (is_in_valley(plot) and has_footing(works, plot, shift)) { return false }
  (west, east) = (plot.from + shift - 1, plot.to + shift)
  level = works.valley.surface(plot.from + shift)
  (every column in west + 1..east {
    plot.from <= column < plot.to or works.walls[column].size == 0
  })
    and (plot.from <= west < plot.to or not could_join(works, taken, west, level))
    and (plot.from <= east < plot.to or not could_join(works, taken, east, level))
}

pub spec fn leads(way: Way, shift: Int) -> Bool {
  (way == :west and shift < 0) or (way == :east and shift > 0)
}

// Whether this is the nearest place that way where a house can stand.
pub spec fn is_nearest(works: Works, taken: [Span], plot: Span, way: Way, shift: Int) -> Bool {
  leads(way, shift) and can_stand(works, taken, plot, shift) and every other: Int {
    if 0 < other < shift or shift < other < 0 { not can_stand(works, taken, plot, other) }
  }
}

// Whether a plot's stacks are now `shift` columns to the east, block for block, with none left
// behind and every other stack as it was.
pub spec fn is_carried(before: Works, plot: Span, shift: Int, after: Works) -> Bool {
  is_in_valley(plot) and every column in 0..column_count {
    if plot.from <= column - shift < plot.to {
      after.walls[column] == before.walls[column - shift]
    } else if plot.from <= column < plot.to {
      after.walls[column].size == 0
    } else {
      after.walls[column] == before.walls[column]
    }
  }
}

pub spec fn is_fired(works: Works, block: Block) -> Bool {
  works.fired.has(block) or any stack in works.walls { stack.has(block) }
}

// Whether each block that had been fired is still in a kiln or a wall, with its layer and its
// firing.
pub spec fn keeps_fired_blocks(before: Works, after: Works) -> Bool {
  every block: Block {
    if is_fired(before, block) { is_fired(after, block) }
  }
}

spec fn makes(layer: Layer, color: Color) -> Bool {
  fired_color(layer, :open) == color or fired_color(layer, :sawdust) == color
}

// The blocks in the ground whose clay makes a color, and the fired ones that have it.
spec fn supply_but_for_raw(works: Works, color: Color) -> Int {
  works.ground.values().count(layer => makes(layer, color))
    + works.fired.count(block => fired_color(block.layer, block.firing) == color)
    + blocks_of(works.walls, color)
}

pub spec fn supply(works: Works, color: Color) -> Int {
  supply_but_for_raw(works, color)
    + works.raw.count(block => fired_color(block.layer, block.firing) == color)
}

// What the supply would be with all of the unfired clay back in the ground.
pub spec fn supply_if_put_back(works: Works, color: Color) -> Int {
  supply_but_for_raw(works, color) + works.raw.count(block => makes(block.layer, color))
}

// Whether this is a wish for a color that's short.
pub spec fn is_short(works: Works, wish: Wish) -> Bool {
  wish is :walls(color) | :trim(color) and supply(works, color) < 2
}

// Whether the first of these wishes that's for a short color is for this one.
pub spec fn is_first_short(works: Works, wishes: [Wish], color: Color) -> Bool {
  any at, wish in wishes {
    (wish == :walls(color) or wish == :trim(color))
      and is_short(works, wish)
      and every earlier in 0..at { not is_short(works, wishes[earlier]) }
  }
}

// Whether a family has no home, and wishes for a color that's short.
pub spec fn goes_without(village: Village, family: Int) -> Bool {
  wishes = bound_for(village.works.valley).get(family)?.wishes else return false
  (every home in village.homes { home.family != family })
    and any wish in wishes { is_short(village.works, wish) }
}

// Whether the unfired clay is enough for a small house whose walls the first family would like.
pub spec fn has_first_house_in_kilns(works: Works) -> Bool {
  wishes = bound_for(works.valley).first()?.wishes else return false
  works.raw.size >= 4
    and any wish in wishes { wish is :walls(color) and blocks_of([works.raw], color) >= 2 }
}

// Whether a family that wishes for a cellar would move tonight into a house on low ground.
pub spec fn forgoes_cellar(village: Village, viewing: Viewing) -> Bool {
  wishes = bound_for(village.works.valley).get(viewing.family)?.wishes else return false
  plot = viewing.house?.plot else return false
  viewing.moves_in and wishes.has(:cellar) and is_low_ground(village.works, plot.from)
}

// The blocks that are out of the ground, fired or not.
pub spec fn out_of_ground(works: Works) -> Int {
  works.raw.size + works.fired.size + works.walls.sum(stack => stack.size)
}

// Whether a home meets every wish of its family's.
pub spec fn wants_nothing(works: Works, home: Home) -> Bool {
  wishes = bound_for(works.valley).get(home.family)?.wishes else return false
  every wish in wishes { meets(works, home.plot, wish) }
}

pub spec fn stars(village: Village) -> Int {
  opaque

  count = bound_for(village.works.valley).size
  is_settled = every family in 0..count {
    any home in village.homes { home.family == family }
  }

  is_content = every home in village.homes { wants_nothing(village.works, home) }
  is_thrifty = out_of_ground(village.works) <= 5 * count
  Int(is_settled) + Int(is_settled and is_content) + Int(is_settled and is_content and is_thrifty)
}
