import ./span { Span }

fn house(from: Int, colors: List<Color>, sights: List<Sight> = []) -> House {
  House { plot: Span { from, to: from + 2 }, colors, storeys: 3, sights, has_cellar: false }
}

test "walls have a color if at least half of their blocks do" {
  expect Wish.walls(:red).is_met_by(house(0, [:red, :red, :black, :black]))
  expect not Wish.walls(:red).is_met_by(house(0, [:red, :red, :black, :gray, :white]))
}

test "a trim takes two blocks" {
  expect Wish.trim(:red).is_met_by(house(0, [:red, :red, :black, :black, :black]))
  expect not Wish.trim(:red).is_met_by(house(0, [:red, :black, :black, :black]))
}

expect [2, 3, 4].map(count => Wish.storeys(count).is_met_by(house(0, []))) == [true, true, false]

test "the favorite meets the most wishes, and a tie goes to the first" {
  wishes = [Wish.walls(:red), Wish.view_of(:sea), Wish.cellar]
  houses = [house(0, [:red]), house(3, [:red], [:sea]), house(6, [:red], [:sea]), house(9, [:gray])]
  expect favorite(wishes, houses)?.plot.from == 3
  expect favorite(wishes, []) is none
}

test "exactly half of the wishes isn't enough" {
  wishes = [Wish.walls(:red), Wish.view_of(:sea), Wish.cellar, Wish.view_of(:pond)]
  expect is_good_enough(wishes[..3], house(0, [:red], [:sea]))
  expect not is_good_enough(wishes, house(0, [:red], [:sea]))
}
