fn houses(columns: [Int]) -> List<Spot> { columns.map(column => Spot { column, level: 0 }) }

test "with no places held, the houses keep their order" {
  expect line_up([], houses([3, 1, 2])) == houses([3, 1, 2])
}

test "a house that has gone leaves a gap, which the first new house fills" {
  held = houses([1, 2, 3])
  expect line_up(held, houses([3, 1])) == held
  expect line_up(held, houses([4, 3, 5, 1])) == houses([1, 4, 3, 5])
}
