import ./fixtures { quarried, quarry }
import ./valley { valleys }

const ashbys = 0
const linds = 2
const morels = 3
const tanakas = 4

fn short_of(color: Color, family: Int, ends_if_put_back: Bool = false) -> Shortage {
  Shortage { family, color, ends_if_put_back }
}

fn put_back_last(edit village: Village) {
  village.play(:put_back(village.works.raw.last()?.origin else panic("it's all been fired")))
}

test "a new village is short of nothing" {
  for valley in valleys { expect first_shortage(Village(valley)) is none }
}

test "red is short while a 31st iron block is in the sawdust pit, but not in the open kiln" {
  var village = quarried(:iron, 30, :sawdust)
  expect first_shortage(village) is none
  quarry(edit village, :iron, 1, :sawdust)
  expect first_shortage(village) == short_of(:red, ashbys, ends_if_put_back: true)
  put_back_last(edit village)
  expect first_shortage(village) is none

  // A red block counts before it's fired, in its kiln and in a wall.
  quarry(edit village, :iron, 1, :open)
  expect first_shortage(village) is none
  village.end_day()
  expect first_shortage(village) is none
  village.play(:lay(23, :red))
  expect first_shortage(village) is none
}

test "putting clay back is the remedy exactly when doing so ends the shortage" {
  (fired, dug) = (each(29..=31), each(31, 32))
  var village = quarried(:iron, fired, :sawdust)
  village.end_day()
  quarry(edit village, :iron, dug - fired, :sawdust)
  quarry(edit village, :ochre, 2, :open)
  expect first_shortage(village) == short_of(:red, ashbys, ends_if_put_back: fired <= 30)
  while not village.works.raw.is_empty() { put_back_last(edit village) }
  expect (first_shortage(village) is none) == (fired <= 30)
}

test "putting back a block that would have been red adds no red" {
  var village = quarried(:iron, 31, :sawdust)
  village.end_day()
  quarry(edit village, :iron, 1, :open)
  expect first_shortage(village) == short_of(:red, ashbys)
}

test "black isn't short while there's green clay" {
  var village = quarried(:iron, 32, :open)
  village.end_day()
  expect first_shortage(village) is none
}

test "a family that's still on the road can be short of its two blocks" {
  var village = quarried(:green, 31, :sawdust)
  expect first_shortage(village) is none
  quarry(edit village, :green, 1, :sawdust)
  expect not village.waiting().has(tanakas)
  expect first_shortage(village) == short_of(:yellow, tanakas, ends_if_put_back: true)
}

test "the first family to arrive is named, until it has a home" {
  var village = quarried(:chalk, 26, :sawdust)
  village.end_day()
  expect first_shortage(village) == short_of(:white, linds)

  // The Linds will do without white, for three storeys beside the lane where the chalk was.
  quarry(edit village, :ochre, 3, :open)
  village.end_day()
  for column in [20, 20, 20, 21, 21] { village.play(:lay(column, village.works.fired[0].color())) }
  village.end_day()
  expect village.is_housed(linds) and first_shortage(village) == short_of(:white, morels)
}

test "of two short colors, the one that's wished for first is named" {
  var village = quarried(:blue, 29, :open)
  quarry(edit village, :green, 32, :sawdust)
  expect first_shortage(village) == short_of(:yellow, tanakas, ends_if_put_back: true)
  village.end_day()
  quarry(edit village, :blue, 1, :open)
  expect first_shortage(village) == short_of(:slate, tanakas, ends_if_put_back: true)
}
