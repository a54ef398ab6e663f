import ./fixtures { at, row, with_fired }

// In Ochre Combe the grass grows on ochre in columns 0 to 3, and on iron in 4 to 12.

fn colors(blocks: [Block]) -> List<Color> { blocks.map(block => block.color()) }

test "the same clays come out of the two kilns in different colors" {
  expect colors(with_fired([0, 4, 13, 25]).works.fired) == [:orange, :red, :white, :rose]
  expect colors(with_fired([0, 4, 13, 25], kiln: :sawdust).works.fired)
    == [:brown, :black, :gray, :slate]
}

test "a block goes from the ground to a kiln, and to a wall only once it's fired" {
  var works = Works(:combe)
  works.dig(at(4, 6), :open)
  expect works.tally() == Tally { ground: 153, kilns: 1, walls: 0 }
  expect works.lay(0, :red) fails Refusal.nothing_fired
  works.fire()
  expect works.lay(0, :black) fails Refusal.out_of(:black)
  works.lay(0, :red)
  expect works.tally() == Tally { ground: 153, kilns: 0, walls: 1 }
}

test "buried clay is reached from a hole above, beside or below it" {
  var works = Works(:combe)
  for spot in [at(4, 5), at(0, 3), at(25, 3), at(9, 0)] {
    expect works.dig(spot, :open) fails Refusal.buried
  }

  for spot in [at(4, 6), at(4, 5), at(4, 4), at(5, 4), at(3, 4), at(2, 4), at(2, 5)] {
    works.dig(spot, :open)
  }

  expect works.dig(at(4, 6), :open) fails Refusal.no_clay
}

test "a wall keeps its footing, but has a hatch to the block under that" {
  var works = with_fired([4]).works
  expect works.lay(4, :red) fails Refusal.no_footing
  works.lay(1, :red)
  expect works.dig(at(1, 6), :open) fails Refusal.holds_a_wall
  expect works.dig(at(1, 4), :open) fails Refusal.buried
  works.dig(at(1, 5), :open)
}

test "clay can be put back until it's fired" {
  var works = Works(:combe)
  works.dig(at(4, 6), :open)
  works.put_back(at(4, 6))
  expect works == Works(:combe)
  works = with_fired([4]).works
  expect works.put_back(at(4, 6)) fails Refusal.already_fired
}

test "a block that's taken down keeps its color, and those above it drop" {
  var works = with_fired([0, 4, 13]).works
  for color in [Color.orange, Color.red, Color.white] { works.lay(20, color) }
  works.take_down(20, 1)
  works.fire()
  expect colors(works.walls[20]) == [:orange, :white] and colors(works.fired) == [:red]
  expect works.take_down(20, 2) fails Refusal.no_wall
}

test "a kiln holds twelve blocks, fired or not, and a stack holds five" {
  var works = with_fired(row(1, 13)).works
  expect works.dig(at(13, 5), :open) fails Refusal.kiln_full(:open)
  works.dig(at(13, 5), :sawdust)
  works.lay(20, :red)
  works.dig(at(14, 5), :open)
  expect works.take_down(20, 0) fails Refusal.kiln_full(:open)
  for _ in 0..4 { works.lay(20, :red) }
  expect works.lay(20, :red) fails Refusal.too_tall
}
