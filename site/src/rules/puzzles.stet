// The numbered valleys. Each is drawn backward from its answer: first a village that's within par,
// then the clay that its digging turns up, and last the families who'd wish for just that.
//
// Saved villages stand on this land, so what a number draws must never change.
import random { Rng }
import ./clay { Color, Layer, recipe }
import ./families { Family }
import ./land { Land, draw_land }
import ./layout { Layout, Lot, draw_layout }
import ./names { names, trades }
import ./stars { par_for_a_family }
import ./valley { Spot, water_level }
import ./wishes { Wish, blocks_in_trim }

pub const puzzle_count = 100

pub type PuzzleNumber = Int where 1 <= it <= puzzle_count

const seed = 14
const most_wishes = 4
const layouts_to_try = 200

// The answer leaves the player at least this many blocks to waste.
const slack = 2

// `lots` and `digs` are the answer: a house for each family in turn, and the blocks to dig, in
// order.
pub data Puzzle { land: Land, families: List<Family>, lots: List<Lot>, digs: List<Spot> }

// They're drawn as the page is built, so a browser only reads them.
pub const all_puzzles = draw_puzzles()

fn draw_puzzles() -> List<Puzzle> {
  var puzzles = List<Puzzle>()
  for number in 1..=puzzle_count { puzzles.push(draw_puzzle(number, puzzles)) }

  puzzles
}

fn draw_puzzle(number: PuzzleNumber, earlier: [Puzzle]) -> Puzzle {
  var rng = random.stream(seed, number)
  family_count = 5 + (number - 1) / 25
  loop {
    land = draw_land(edit rng)
    if earlier.any(other => other.land.resembles(land)) { continue }
    for _ in 0..layouts_to_try {
      layout = draw_layout(edit rng, land.surfaces, family_count) else continue
      if settle(edit rng, land, layout) is some(puzzle) { return puzzle }
    }
  }
}

fn settle(edit rng: Rng, land: Land, layout: Layout) -> Puzzle? {
  count = layout.lots.size
  blocks = layout.lots.sum(lot => lot.blocks())
  if blocks > par_for_a_family * count - slack { return none }
  digs = try mine(land, layout.hollows(), blocks)
  var stock = digs.map(spot => land.ground[spot]), lots = rng.sample(layout.lots, count)
  var colors = List<Color>()
  for lot in lots {
    colors.push(try draw_color(edit rng, edit stock, lot.blocks().ceil_div(2), colors))
  }

  // The guide sends the player for the first family's clay, so some of that lies under the grass.
  first = try colors.find_where(color => blocks_in_turf(land, recipe(color).0) >= 4)
  lots.swap(0, first)
  colors.swap(0, first)

  var families = List<Family>()
  (surnames, callings) = (rng.sample(names, count), rng.sample(trades, count))
  for at, lot in lots {
    wishes = draw_wishes(edit rng, edit stock, layout, lot, colors[at])
    families.push(Family { name: surnames[at], trade: callings[at], wishes })
  }

  asked = families.flat_map(family => family.wishes)
  if not [Wish.view_of(:pond), :view_of(:lane), :cellar].all(wish => asked.has(wish)) {
    return none
  }

  Puzzle { land, families, lots, digs }
}

// Digs on from the pond until this many blocks are out, always toward the clay that's scarcest so
// far. It keeps below the floor of any lane or cellar.
fn mine(land: Land, take digs: List<Spot>, blocks: Int) -> List<Spot>? {
  var counts = Layer.all.map(layer => digs.count(spot => land.ground[spot] == layer))
  var faces = digs.filter(spot => spot.level == water_level - 1).map(spot => spot.moved(0, -1))
  while digs.size < blocks {
    spot = try faces.min_by(face => counts[Int(land.ground[face])])
    digs.push(spot)
    counts[Int(land.ground[spot])] += 1
    faces.retain(face => face != spot)
    faces += [spot.moved(0, -1), spot.moved(-1, 0), spot.moved(1, 0)].filter(
      face => land.ground.has(face) and not digs.has(face)
    )
  }

  digs
}

// Picks a color that isn't `taken`, and takes the clay for this many blocks of it out of the stock.
fn draw_color(edit rng: Rng, edit stock: List<Layer>, blocks: Int, taken: [Color]) -> Color? {
  color = try rng.sample(Color.all, Color.all.size).first_where(
    each => not taken.has(each) and stock.count(layer => layer == recipe(each).0) >= blocks
  )
  for _ in 0..blocks {
    _ = stock.remove(stock.find(recipe(color).0) else panic("it was counted"))
  }

  color
}

fn blocks_in_turf(land: Land, layer: Layer) -> Int {
  land.ground.count((spot, clay) => clay == layer and spot.level == land.surfaces[spot.column] - 1)
}

fn draw_wishes(
  edit rng: Rng,
  edit stock: List<Layer>,
  layout: Layout,
  lot: Lot,
  color: Color,
) -> List<Wish> {
  view_count = 1 + rng.below(2)
  var wishes = [Wish.walls(color)]
    + rng.sample(layout.sights_from(lot), view_count).map(sight => Wish.view_of(sight))
  if lot.has_cellar { wishes.push(:cellar) }
  if wishes.size < most_wishes and lot.storeys > 2 and rng.below(3) > 0 {
    wishes.push(:storeys(lot.storeys))
  }

  if wishes.size < most_wishes and rng.below(2) == 0 {
    if draw_color(edit rng, edit stock, blocks_in_trim, [color]) is some(trim) {
      wishes.insert(1, :trim(trim))
    }
  }

  wishes
}
