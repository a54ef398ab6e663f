import random
import ./fixtures { dig_turf, lay_house }
import ./valley { column_count }

// The Ashbys wish for red walls and a sea view, and the Okafors for black walls, a mountain view
// and a cellar. All of these (column, level) blocks are iron clay.
const iron = [
  (8, 5), (9, 5), (10, 5), (11, 5), (12, 5), (7, 5), (6, 5), (5, 5), (4, 5), (3, 5), (2, 5), (2, 4),
]

fn with_blocks(red: Int, black: Int) -> Village {
  var village = Village(:combe)
  for at, (column, level) in iron[..red + black] {
    village.play(:dig(Spot { column, level }, if at < red { :open } else { :sawdust }))
  }

  village.end_day()
  village
}

fn addresses(village: Village) -> List<(Int, Int)> {
  village.homes.map(home => (home.family, home.plot.from))
}

test "families come one a day, until three are waiting" {
  var village = Village(:combe)
  for count in [1, 2, 3, 3] {
    expect village.waiting() == [0, 1, 2][..count]
    village.end_day()
  }
}

test "the road has everyone who's neither housed nor waiting, in order" {
  expect Village(:combe).on_the_road() == [1, 2, 3, 4, 5]
  var village = with_blocks(0, 4)
  lay_house(edit village, 0, [:black; 4])
  expect village.on_the_road() == [2, 3, 4, 5]
  village.end_day()
  expect village.waiting() == [0, 2, 3] and village.on_the_road() == [4, 5]
}

test "a family passes over the first house for a better one" {
  var village = with_blocks(4, 4)
  lay_house(edit village, 14, [:black, :black, :black, :red])
  lay_house(edit village, 20, [:red, :red, :red, :black])
  expect village.homes.is_empty()
  village.end_day()
  expect addresses(village) == [(0, 20), (1, 14)] and village.waiting() == [2, 3, 4]
  expect (village.wishes_met(), village.wish_count()) == (4, 19)
}

test "of two houses that are as good, a family takes the westmost" {
  var village = with_blocks(8, 0)
  for from in [20, 14] { lay_house(edit village, from, [:red; 4]) }
  village.end_day()
  expect addresses(village) == [(0, 14)]
}

test "when two families want one house, the one that came first gets it" {
  var village = with_blocks(2, 2)
  lay_house(edit village, 0, [:red, :red, :black, :black])
  expect village.viewings().map(it => (it.house?.plot.from, it.moves_in))
    == [(some(0), true), (none, false)]
  village.end_day()
  expect addresses(village) == [(0, 0)]
}

test "a family waits rather than take a house that meets only half of its wishes" {
  var village = with_blocks(0, 4)
  lay_house(edit village, 20, [:black; 4])
  village.end_day()
  expect village.homes.is_empty()
}

test "a home can be altered but not pulled down, and its wishes are counted afresh" {
  var village = with_blocks(2, 3)
  lay_house(edit village, 20, [:red, :red, :black, :black])
  village.end_day()
  expect village.play(:take_down(20, 0)) fails Refusal.someones_home
  expect village.wishes_met() == 2
  village.play(:lay(20, :black))
  village.play(:take_down(20, 0))
  expect village.wishes_met() == 1 and addresses(village) == [(0, 20)]
}

test "a saved home that straddles a step in the ground is refused" {
  var village = with_blocks(8, 0)
  for from in [14, 16] { lay_house(edit village, from, [:red; 4]) }
  village.end_day()
  saved = json.encode(village)
  expect addresses(village) == [(0, 14)]
  for (from, is_read) in [(14, true), (15, false), (16, true), (17, false)] {
    moved = saved.replace(`"from":14,"to":16`, "\"from\":{from},\"to\":{from + 2}")
    expect (json.try_decode<Village>(moved) is not none) == is_read
  }
}

test "the room for six houses runs out as the grass is dug" {
  var village = Village(:combe)
  dig_turf(edit village, [1, 3, 5, 7, 9, 11, 13])
  expect village.has_room()
  dig_turf(edit village, [14])
  expect not village.has_room()
}

test "the grass under a home is no room for anyone else, but that under an empty house is" {
  var village = with_blocks(4, 0)
  lay_house(edit village, 24, [:red; 4])
  dig_turf(edit village, [1, 3, 5, 7, 13])
  expect village.has_room()
  village.end_day()
  expect addresses(village) == [(0, 24)] and village.has_room()
  dig_turf(edit village, [14])
  expect not village.has_room()
}

test "a home in the middle of a field wastes the odd column on each side of it" {
  for (from, has_room) in [(18, true), (19, false)] {
    var village = with_blocks(4, 0)
    lay_house(edit village, from, [:red; 4])
    dig_turf(edit village, [1, 3, 5, 7, 13])
    village.end_day()
    expect addresses(village) == [(0, from)] and village.has_room() == has_room
  }
}

// A day of haphazard work. It builds in pairs of columns, or houses would seldom come of it.
fn potter_about(edit village: Village, edit rng: random.Rng) {
  for _ in 0..120 {
    spot = Spot { column: rng.below(column_count), level: rng.below(7) }
    if spot == village.works.valley.turf(spot.column) and rng.chance(0.85) { continue }
    village.play(:dig(spot, Firing.all[rng.below(2)])) catch _ { continue }
  }

  for _ in 0..3 {
    from = rng.below(column_count - 1)
    for block in 0..rng.between(4, 6) {
      color = village.works.fired.first()?.color() else return
      village.play(:lay(from + block % 2, color)) catch _ { break }
    }
  }
}

// The houses that nobody lives in, found by trying each column as the west end of one.
fn plainly_vacant(village: Village) -> List<Span> {
  var plots = List<Span>()
  for from in 0..column_count {
    level = village.works.valley.surface(from)
    var to = from
    while could_join(village, to, level) { to += 1 }
    if to - from >= 2 and not could_join(village, from - 1, level) { plots.push(Span { from, to }) }
  }

  plots
}

fn could_join(village: Village, column: Int, level: Int) -> Bool {
  stack = village.works.walls.get(column) else return false
  stack.size >= 2
    and village.works.valley.surface(column) == level
    and village.homes.all(home => column < home.plot.from or column >= home.plot.to)
}

test "every empty house is on offer, and each night goes as foretold" (valley: Valley, seed: u16) {
  set_time_limit(120s)
  var village = Village(valley), rng = random.new(seed)
  for _ in 0..6 {
    potter_about(edit village, edit rng)
    expect village.vacant_houses().map(house => house.plot) == plainly_vacant(village)
    var foretold = copy village.homes
    for viewing in village.viewings() {
      if viewing.moves_in and viewing.house is some(house) {
        foretold.push(Home { family: viewing.family, plot: house.plot })
      }
    }

    village.end_day()
    expect village.homes == foretold
  }

  expect json.try_decode<Village>(json.encode(village)) == village
}
