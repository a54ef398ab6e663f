// Draws the hills and the bands of clay for a numbered valley. It's all in whole numbers, so that
// no two browsers can round it differently.
import random { Rng }
import ./clay { Layer }
import ./valley { Spot, column_count, ground_levels, water_level }

const lowest_surface = water_level + 1
const smallest_band = 16

// Bands are measured in twelfths of a block.
const block_height = 12
const steepest_dip = 5

// `surfaces` has the level just above each column's grass.
pub data Land { surfaces: List<Int>, ground: Map<Spot, Layer> }

// Whether two outlines of hills are the same, but for a column or two.
pub fn Land.resembles(self, other: Land) -> Bool {
  var differences = 0
  for column, surface in @surfaces { differences += Int(surface != other.surfaces[column]) }

  differences <= 2
}

pub fn draw_land(edit rng: Rng) -> Land {
  loop {
    surfaces = draw_terraces(edit rng)
    ground = draw_bands(edit rng, surfaces)
    if Layer.all.all(layer => has_a_band(ground, layer)) { return Land { surfaces, ground } }
  }
}

// A clay has to be more than a sliver, and reach the first column, beside which the picture names
// it.
fn has_a_band(ground: Map<Spot, Layer>, layer: Layer) -> Bool {
  ground.count((_, clay) => clay == layer) >= smallest_band
    and ground.any((spot, clay) => clay == layer and spot.column == 0)
}

// Each terrace is from three to eight columns wide, and one step above or below the last.
fn draw_terraces(edit rng: Rng) -> List<Int> {
  var surfaces = List<Int>(), surface = ground_levels - rng.below(2)
  while surfaces.size < column_count {
    left = column_count - surfaces.size
    width = 3 + rng.below(6)
    if width != left and width > left - 3 { continue }
    surfaces.grow_by(width, surface)
    goes_up = surface == lowest_surface or (surface < ground_levels and rng.below(3) == 0)
    surface += if goes_up { 1 } else { -1 }
  }

  surfaces
}

fn draw_bands(edit rng: Rng, surfaces: [Int]) -> Map<Spot, Layer> {
  strata = draw_strata(edit rng)
  fold = draw_fold(edit rng)
  var ground = Map<Spot, Layer>()
  for column, surface in surfaces {
    for level in 0..surface {
      ground[Spot { column, level }] =
        strata[(level * block_height + fold[column]).floor_mod(strata.size)]
    }
  }

  ground
}

// The five clays from the bottom up, which then repeat. Each is over a block thick, so that no band
// breaks off.
fn draw_strata(edit rng: Rng) -> List<Layer> {
  var strata = List<Layer>()
  for layer in rng.sample(Layer.all, Layer.all.size) {
    strata.grow_by(block_height + 3 + rng.below(7), layer)
  }

  strata
}

// How far the bands have sunk in each column. Their dip swings slowly from one way to the other.
fn draw_fold(edit rng: Rng) -> List<Int> {
  var fold = List<Int>(), sunk = rng.below(block_height)
  var dip = rng.below(2 * steepest_dip + 1) - steepest_dip, bend = 2 * rng.below(2) - 1
  for _ in 0..column_count {
    fold.push(sunk)
    sunk += dip
    if dip * bend == steepest_dip { bend = -bend }
    if rng.below(4) > 0 { dip += bend }
  }

  fold
}
