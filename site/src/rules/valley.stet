// The valleys as they are before anyone digs. Each is a slice through the land, with the
// mountains to the west, on the left, and the sea to the east.
import json { Json }
import ./clay { Layer }
import ./puzzles { PuzzleNumber, all_puzzles, puzzle_count }

pub const column_count = 26
pub const ground_levels = 7

// A hole at any level below this one fills with water.
pub const water_level = 4

pub type Column = Int where 0 <= it < column_count

// A place for one block. Columns count from the west, and levels count up from the bedrock.
pub data Spot { column: Int, level: Int }

pub fn Spot.moved(self, east: Int, up: Int) -> Spot {
  Spot { column: @column + east, level: @level + up }
}

pub type Valley = combe | saddle | headland | numbered(PuzzleNumber)
pub Valley is Json

pub const named_valleys: List<Valley> = [:combe, :saddle, :headland]

// Every valley, in the picker's order.
pub const valleys: List<Valley> =
  named_valleys + List.filled_by(puzzle_count, at => Valley.numbered(PuzzleNumber(at + 1)))

pub fn Valley.title(self) -> Text {
  match self {
    :combe => "Ochre Combe"
    :saddle => "The Saddle"
    :headland => "Broken Head"
    :numbered(number) => "Valley {number}"
  }
}

// The valley that this one's ending offers.
pub fn Valley.next(self) -> Valley? { valleys.get((try valleys.find(self)) + 1) }

// Each letter is the first of a layer's name.
const combe_map: List<Text> = [
  "ooooiiii..................",
  "ooiiiiiiiiiiiccc..........",
  "iiiiccccccccccccccccbbbbbb",
  "cccccccbbbbbbbbbbbbbbbgggg",
  "bbbbbbbbbbgggggggggggggooo",
  "gggggggggggggoooooooooooii",
  "gggooooooooooooiiiiiiiiiii",
]

const saddle_map: List<Text> = [
  "...............iccccci....",
  "ooooo......ooiiccbbbcciioo",
  "iiiooooooooiiccbbgggbbccii",
  "cciiiioooiiiccbbggoggbbbcc",
  "bbccciiiiiccbbggoooooggbbb",
  "ggbbccccccbbggooiiiiiooggg",
  "ggggbbbbbbggooiiiccciiiooo",
]

const headland_map: List<Text> = [
  "ccccccc...................",
  "bbbbcccoooooo......ggggbbb",
  "ggbbbbbiiioooccccccooggggg",
  "ooggggbcciiiibbbccciiooooo",
  "iiooogggccccigbbbbbciiiioo",
  "iiiiooobbbcccggggbbccciiii",
  "cciiiiiggbbbbooggggbbccccc",
]

const combe_ground = read_map(combe_map)
const saddle_ground = read_map(saddle_map)
const headland_ground = read_map(headland_map)

const numbered_grounds = all_puzzles.map(puzzle => puzzle.land.ground)

fn read_map(rows: [Text]) -> Map<Spot, Layer> {
  var ground = Map<Spot, Layer>()
  for depth, row in rows {
    for column, letter in row.bytes {
      layer = Layer.all.first_where(layer => layer.name[0] == letter) else continue
      ground[Spot { column, level: rows.size - 1 - depth }] = layer
    }
  }

  ground
}

// The clay that the valley starts with.
pub fn Valley.ground(self) -> read Map<Spot, Layer> {
  match self {
    :combe => combe_ground
    :saddle => saddle_ground
    :headland => headland_ground
    :numbered(number) => numbered_grounds[number - 1]
  }
}

// The level just above the grass, where the first block of a wall goes.
pub fn Valley.surface(self, column: Int) -> Int {
  claim 0 <= result <= ground_levels
  claim result == 0 or @ground().has(Spot { column, level: result - 1 })
  claim every level in result..ground_levels { not @ground().has(Spot { column, level }) }

  for level in reverse 0..ground_levels {
    if @ground().has(Spot { column, level }) { return level + 1 }
  }

  0
}

// The top block of a column, on which the grass grows.
pub fn Valley.turf(self, column: Int) -> Spot { Spot { column, level: @surface(column) - 1 } }

pub fn Valley.is_too_low_for_a_cellar(self, column: Int) -> Bool {
  @turf(column).level - 1 < water_level
}
