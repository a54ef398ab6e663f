test "a map is read with the bedrock at level 0" {
  ground = Valley.combe.ground()
  expect ground.get(Spot { column: 0, level: 6 }) == Layer.ochre
  expect ground.get(Spot { column: 25, level: 0 }) == Layer.iron
  expect ground.get(Spot { column: 8, level: 6 }) is none
  expect [7, 8, 15, 16].map(column => Valley.combe.surface(column)) == [7, 6, 6, 5]
}

expect named_valleys.map(valley => valley.ground().size) == [154, 157, 157]

test "every valley is solid from the bedrock to its grass, which is dry" {
  for valley in valleys {
    for column in 0..column_count {
      expect valley.turf(column).level >= water_level
      for level in 0..valley.surface(column) { expect valley.ground().has(Spot { column, level }) }
    }
  }
}

test "no two valleys have the same outline of hills" {
  outlines = valleys.map(valley => List.filled_by(column_count, column => valley.surface(column)))
  expect Set.of(outlines).size == 103
}

test "every valley has all five clays, and no block outside its 26 columns and seven levels" {
  for valley in valleys {
    expect Set.of(valley.ground().values()).size == 5
    expect valley.ground().all((spot, _) => 0 <= spot.column < 26 and 0 <= spot.level < 7)
  }
}

test "each valley leads on to the next, but for the last" {
  var titles = List<Text>(), ahead = some(Valley.combe)
  while ahead is some(valley) {
    titles.push(valley.title())
    ahead = valley.next()
  }

  expect titles
    == ["Ochre Combe", "The Saddle", "Broken Head"] + List.filled_by(100, at => "Valley {at + 1}")
}
