test "a map is read with the bedrock at level 0" {
  ground = Valley.combe.ground()
  expect ground.get(Spot { column: 0, level: 6 }) == Layer.ochre
  expect ground.get(Spot { column: 25, level: 0 }) == Layer.iron
  expect ground.get(Spot { column: 8, level: 6 }) is none
  expect [7, 8, 15, 16].map(column => Valley.combe.surface(column)) == [7, 6, 6, 5]
}

expect Valley.all.map(valley => valley.ground().size) == [154, 157, 157]

test "every valley is solid from the bedrock to its grass, which is dry" {
  for valley in Valley.all {
    for column in 0..column_count {
      expect valley.turf(column).level >= water_level
      for level in 0..valley.surface(column) { expect valley.ground().has(Spot { column, level }) }
    }
  }
}
