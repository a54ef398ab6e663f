// Where every block is: in the ground, in a kiln or in a wall. Only this file can move one.
must only panic explicitly

import json { Json }
import ./clay { Color, Firing, Layer, fired_color }
import ./moving { Way }
import ./rulebook
import ./span { Span }
import ./valley { Column, Spot, Valley, column_count }

pub const kiln_capacity = 12
pub const tallest_wall = 5

// A block that has been dug. It has no color of its own to store, so none can go wrong.
pub data Block { origin: Spot, layer: Layer, firing: Firing }

pub fn Block.color(self) -> Color { fired_color(@layer, @firing) }

pub proof fn color_depends_only_on_layer_and_firing(a: Block, b: Block) {
  claim if a.layer == b.layer and a.firing == b.firing { a.color() == b.color() }
}

pub type Refusal =
  | no_clay
  | buried
  | holds_a_wall
  | holds_a_wall_on_low_ground
  | kiln_full(Firing)
  | already_fired
  | nothing_fired
  | out_of(Color)
  | no_footing
  | too_tall
  | no_wall
  | someones_home
  | no_empty_house
  | valley_ends(Way)
  | no_level_grass(Way)
  | walls_in_the_way(Way)

// A block that's `raw` or `fired` is in the kiln that its firing names. `walls` has a stack for
// each column, from the grass up.
pub type Works {
  pub readonly valley: Valley,
  pub readonly ground: Map<Spot, Layer>,
  pub readonly raw: List<Block>,
  pub readonly fired: List<Block>,
  pub readonly walls: List<List<Block>>,
}
  // The blocks in the ground, in the kilns and in walls add up to the starting number.
  claim @ground.size + @raw.size + @fired.size + @walls.sum(stack => stack.size)
    == @valley.ground().size
  // No block is lost, copied or turned into another clay.
  claim every spot, layer in @valley.ground() {
    Int(@ground.get(spot) == layer)
        + copies(@raw, spot, layer)
        + copies(@fired, spot, layer)
        + @walls.sum(stack => copies(stack, spot, layer))
      == 1
  }
  claim every kiln in Firing.all {
    count_in(@raw, kiln) + count_in(@fired, kiln) <= kiln_capacity
  }
  claim @walls.size == column_count
  claim every stack in @walls { stack.size <= tallest_wall }
  // Every wall stands on the top block of its column.
  claim every column, stack in @walls { stack.is_empty() or @ground.has(@valley.turf(column)) }
  // Nothing changes the starting number, or the color of a block that has been fired.
  claim every method {
    @valley == old @valley and rulebook.keeps_fired_blocks(old self, self)
  }
  // A color that's gone is gone for good.
  claim every method {
    every color: Color {
      rulebook.supply_if_put_back(self, color) <= rulebook.supply_if_put_back(old self, color)
    }
  }

pub Works is Json

fn copies(blocks: [Block], origin: Spot, layer: Layer) -> Int {
  blocks.count(block => block.origin == origin and block.layer == layer)
}

fn count_in(blocks: [Block], kiln: Firing) -> Int { blocks.count(block => block.firing == kiln) }

pub fn Works.new(valley: Valley) -> Works {
  claim result.valley == valley and result.ground == valley.ground()

  walls = List.filled(column_count, List<Block>())
  Works { valley, ground: valley.ground(), raw: [], fired: [], walls }
}

pub data Tally { ground: Int, kilns: Int, walls: Int }

pub fn Works.tally(self) -> Tally {
  claim result.ground + result.kilns + result.walls == @valley.ground().size
  claim result.ground == @ground.size and result.kilns == @raw.size + @fired.size

  Tally {
    ground: @ground.size,
    kilns: @raw.size + @fired.size,
    walls: @walls.sum(stack => stack.size),
  }
}

pub fn Works.load(self, kiln: Firing) -> Int { count_in(@raw, kiln) + count_in(@fired, kiln) }

pub fn Works.has_turf(self, column: Int) -> Bool { @ground.has(@valley.turf(column)) }

// Whether these columns all have their grass, and all on one level.
pub fn Works.is_level_grass(self, plot: Span) -> Bool {
  claim if rulebook.is_in_valley(plot) { result == rulebook.has_footing(self, plot, 0) }

  // The guide asks this of the whole valley at every move, so it finds each turf just once.
  first = @valley.turf(plot.from)
  for column in plot.from..plot.to {
    turf = if column == plot.from { first } else { @valley.turf(column) }
    if turf.level != first.level or not @ground.has(turf) { return false }
  }

  true
}

// The level just above a column's wall, or above where its grass grew if it has none.
pub fn Works.top_of(self, column: Column) -> Int { @valley.surface(column) + @walls[column].size }

pub fn Works.wall_spot(self, column: Int, height: Int) -> Spot {
  require 0 <= height <= tallest_wall

  Spot { column, level: @valley.surface(column) + height }
}

// A spade reaches a block from the air, from a hole beside it, or by a hatch under a wall.
fn Works.can_reach(self, spot: Spot) -> Bool {
  sides = [spot.moved(-1, 0), spot.moved(1, 0), spot.moved(0, -1)]
  above = spot.moved(0, 1)
  not @ground.has(above) or @holds_a_wall(above) or sides.any(side => @is_hole(side))
}

pub fn Works.is_hole(self, spot: Spot) -> Bool {
  @valley.ground().has(spot) and not @ground.has(spot)
}

fn Works.holds_a_wall(self, spot: Spot) -> Bool {
  stack = @walls.get(spot.column) else return false
  not stack.is_empty() and spot == @valley.turf(spot.column)
}

// Moves a block from the ground to a kiln.
pub fn Works.dig(edit self, spot: Spot, kiln: Firing) {
  claim succeeds == rulebook.allows(old self, :dig(spot, kiln))
  claim if fails { identical(self, old self) }
  claim identical(self, Works { ..old self, ground: @ground, raw: @raw })
  claim if succeeds {
    (old @ground).get(spot) is some(layer)
      and not @ground.has(spot)
      and @raw == old @raw + [Block { origin: spot, layer, firing: kiln }]
  }

  // One of these sends the player to dig a cellar, and the other says not to try.
  claim if fails :holds_a_wall { not rulebook.is_low_ground(self, spot.column) }
  claim if fails :holds_a_wall_on_low_ground { rulebook.is_low_ground(self, spot.column) }

  layer = @ground.get(spot) else fail Refusal.no_clay
  if @holds_a_wall(spot) {
    if @valley.is_too_low_for_a_cellar(spot.column) { fail Refusal.holds_a_wall_on_low_ground }
    fail Refusal.holds_a_wall
  }

  if @load(kiln) >= kiln_capacity { fail Refusal.kiln_full(kiln) }
  if not @can_reach(spot) { fail Refusal.buried }
  @raw.push(Block { origin: spot, layer, firing: kiln })
  @ground.swap_remove(spot)
}

// Returns a block to the hole that it left, as long as it hasn't been fired.
pub fn Works.put_back(edit self, spot: Spot) {
  claim succeeds == rulebook.allows(old self, :put_back(spot))
  claim if fails { identical(self, old self) }
  claim identical(self, Works { ..old self, ground: @ground, raw: @raw })
  claim if succeeds {
    @ground.has(spot)
      and any at, block in old @raw { block.origin == spot and @raw == (old @raw).without(at) }
  }

  if not @is_hole(spot) { fail Refusal.no_clay }
  at = @raw.find_where(block => block.origin == spot) else fail Refusal.already_fired
  @ground[spot] = @raw.remove(at).layer
}

pub fn Works.fire(edit self) {
  claim identical(self, Works { ..old self, raw: @raw, fired: @fired })
  claim @raw.is_empty() and @fired == old @fired + old @raw

  @fired.extend(@raw)
  @raw.clear()
}

// Moves a fired block of this color from its kiln to the top of a stack.
pub fn Works.lay(edit self, column: Column, color: Color) {
  claim succeeds == rulebook.allows(old self, :lay(column, color))
  claim if fails { identical(self, old self) }
  claim identical(self, Works { ..old self, fired: @fired, walls: @walls })
  claim every other in 0..column_count { other == column or @walls[other] == (old @walls)[other] }
  claim if succeeds {
    any at, block in old @fired {
      block.color() == color
        and @fired == (old @fired).without(at)
        and @walls[column] == (old @walls)[column] + [block]
    }
  }

  if @fired.is_empty() { fail Refusal.nothing_fired }
  at = @fired.find_where(block => block.color() == color) else fail Refusal.out_of(color)
  if not @has_turf(column) { fail Refusal.no_footing }
  if @walls[column].size >= tallest_wall { fail Refusal.too_tall }
  @walls[column].push(@fired.remove(at))
}

// Moves a block from a stack back to the kiln that fired it. Any blocks above it drop down.
pub fn Works.take_down(edit self, column: Column, height: Int) {
  claim succeeds == rulebook.allows(old self, :take_down(column, height))
  claim if fails { identical(self, old self) }
  claim identical(self, Works { ..old self, fired: @fired, walls: @walls })
  claim every other in 0..column_count { other == column or @walls[other] == (old @walls)[other] }
  claim if succeeds {
    @walls[column] == (old @walls)[column].without(height)
      and @fired == old @fired + [(old @walls)[column][height]]
  }

  block = @walls[column].get(height) else fail Refusal.no_wall
  if @load(block.firing) >= kiln_capacity { fail Refusal.kiln_full(block.firing) }
  @fired.push(@walls[column].remove(height))
}

// Moves the stacks on a plot `shift` columns east, onto grass that has no other blocks on it.
pub fn Works.carry(edit self, plot: Span, shift: Int) {
  require plot.is_in_valley()
  require -plot.from <= shift <= column_count - plot.to, shift != 0
  proved require every column in plot.from + shift..plot.to + shift {
    @has_turf(column) and (plot.has(column) or @walls[column].is_empty())
  }

  claim identical(self, Works { ..old self, walls: @walls })
  claim rulebook.is_carried(old self, plot, shift, self)

  // The leading stack goes first, so that each one's place has been cleared for it.
  for done in 0..plot.width() {
    // The stacks from `west` to `east` have been carried, and the rest are as they were.
    invariant {
      (west, east) = if shift < 0 {
        (plot.from, plot.from + done)
      } else {
        (plot.to - done, plot.to)
      }

      every at in 0..column_count {
        if west <= at - shift < east {
          @walls[at] == (old @walls)[at - shift]
        } else if west <= at < east {
          @walls[at].size == 0
        } else {
          @walls[at] == (old @walls)[at]
        }
      }
    }

    column = if shift < 0 { plot.from + done } else { plot.to - 1 - done }
    @walls.swap(column, column + shift)
  }
}
