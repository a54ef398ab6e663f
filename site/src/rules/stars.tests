import ./fixtures { at, dig_turf, row }
import ./solutions { solved }
import ./valley { valleys }

expect [Valley.combe, Valley.saddle, Valley.headland].map(par_of) == [30, 35, 40]

test "clay counts as dug until it's put back, whether or not it's fired" {
  var village = Village(:combe)
  dig_turf(edit village, row(0, 3))
  village.play(:put_back(Valley.combe.turf(1)))
  expect blocks_dug(village.works) == 2
  village.end_day()
  village.play(:lay(20, :orange))
  expect blocks_dug(village.works) == 2 and stars_of(village) == 0
}

test "the third star goes with the first block over par, and comes back with it" {
  var village = solved(:combe)
  for (column, dug, stars) in [(12, 30, 3), (13, 31, 2)] {
    dig_turf(edit village, [column])
    expect (blocks_dug(village.works), stars_of(village)) == (dug, stars)
  }

  village.play(:put_back(Valley.combe.turf(13)))
  expect stars_of(village) == 3
}

test "a village with an unmet wish has one star, even within par" {
  var village = solved(:combe)

  // This leaves the Okafors' cellar without a level floor.
  village.play(:dig(at(0, 4), :open))
  expect (blocks_dug(village.works), stars_of(village)) == (30, 1)
}

test "three stars can be won in every valley" {
  village = solved(valleys[each(0..valleys.size)])
  expect village.is_complete() and village.waiting().is_empty()
  expect village.wishes_met() == village.wish_count() and stars_of(village) == 3
}
