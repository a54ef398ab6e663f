test "any land is solid from the bedrock to dry grass, in terraces with room for a house" (
  seed: u16,
) {
  var rng = random.new(seed)
  land = draw_land(edit rng)
  expect land.surfaces.size == 26 and land.ground.size == land.surfaces.sum()
  for column, surface in land.surfaces {
    expect 5 <= surface <= 7
    expect land.surfaces.get(column - 1) == surface or land.surfaces.get(column + 1) == surface
    for level in 0..surface { expect land.ground.has(Spot { column, level }) }
  }
}

test "in any land, all five clays lie in bands that run on unbroken" (seed: u16) {
  var rng = random.new(seed)
  land = draw_land(edit rng)
  for layer in Layer.all { expect land.ground.values().count(it => it == layer) >= 8 }

  // A band can end only at the grass, the bedrock or the side of the valley.
  for spot, layer in land.ground {
    for east in [-1, 1] {
      beside = [-1, 0, 1].map(up => land.ground.get(spot.moved(east, up)))
      expect beside.has(layer) or beside.has(none)
    }
  }
}
