import ./fixtures { dug, span, stack }

// Ochre Combe's walls start on level 7 up to column 7, on level 6 up to 15, and then on level 5.

fn built(from: Int, heights: [Int]) -> Works {
  var works = dug([])
  stack(edit works, from, heights)
  works
}

test "a house is at least two wide and two high" {
  expect vacant_plots(built(0, [5, 1, 1, 2]), []).is_empty()
  expect vacant_plots(built(0, [2, 2, 1, 3, 2, 2]), []) == [span(0, 2), span(3, 6)]
}

test "a step in the ground divides houses, and so does the edge of a home" {
  expect vacant_plots(built(6, [2, 2, 2, 2]), []) == [span(6, 8), span(8, 10)]
  expect vacant_plots(built(7, [2, 2]), []).is_empty()
  expect vacant_plots(built(0, [2, 2, 2, 2, 2]), [span(1, 3)]) == [span(3, 5)]
}

test "a survey has each block's color and the tallest stack" {
  house = survey(built(2, [2, 3]), span(2, 4))
  expect house.colors == [:slate, :black, :brown, :black, :black]
  expect house.storeys == 3 and house.sights == [:mountains, :sea] and not house.has_cellar
}

test "a wall as high as the roof blocks a view, and a lower one doesn't" {
  var works = built(2, [2, 2])
  stack(edit works, 24, [3])
  expect survey(works, span(2, 4)).sights == [:mountains, :sea]
  stack(edit works, 24, [1])
  expect survey(works, span(2, 4)).sights == [:mountains]
  stack(edit works, 0, [2])
  expect survey(works, span(2, 4)).sights.is_empty()
}

test "the stack right next to a house blocks the view on that side alone" {
  expect survey(built(1, [1, 2, 2, 1]), span(2, 4)).sights == [:mountains, :sea]
  expect survey(built(1, [2, 2, 2, 1]), span(2, 4)).sights == [:sea]
  expect survey(built(1, [1, 2, 2, 2]), span(2, 4)).sights == [:mountains]
}

test "a hill hides the mountains from a low house" {
  expect survey(built(18, [2, 2]), span(18, 20)).sights == [:sea]
  expect survey(built(18, [2, 3]), span(18, 20)).sights == [:mountains, :sea]
}

test "a pond is seen across three columns, from either side, but not across four" {
  for (from, is_seen) in [(9, false), (10, true), (20, true), (21, false)] {
    var works = dug([(16, 4), (16, 3), (15, 5), (15, 4), (15, 3)])
    stack(edit works, from, [2, 2])
    expect survey(works, span(from, from + 2)).sights.has(:pond) == is_seen
  }
}

test "a well is no pond view, until it's widened" {
  var works = dug([(19, 4), (19, 3)])
  stack(edit works, 16, [2, 2])
  expect survey(works, span(16, 18)).sights == [:sea]
  for depth in 0..2 { works.dig(works.valley.turf(20).moved(0, -depth), :open) }
  expect survey(works, span(16, 18)).sights == [:sea, :pond]
}

test "a neighbor hides a lane, until the house is raised above it" {
  var works = dug([(5, 6), (6, 6), (7, 6)])
  stack(edit works, 0, [2, 2, 0, 2])
  expect not survey(works, span(0, 2)).sights.has(:lane)
  stack(edit works, 0, [1])
  expect survey(works, span(0, 2)).sights.has(:lane)
}

test "a cellar belongs to a house that stands over some of it" {
  var works = built(0, [2, 2, 2, 2, 2, 2])
  works.dig(works.valley.turf(3).moved(0, -1), :open)
  works.dig(works.valley.turf(4).moved(0, -1), :open)
  expect [0, 2, 4].map(from => survey(works, span(from, from + 2)).has_cellar)
    == [false, true, true]
}
