// Which walls make a house, and what a family would find in it.
must only panic explicitly

import ./clay { Color }
import ./hollows
import ./rulebook
import ./span { Span, is_west_to_east, runs }
import ./valley { column_count }
import ./wishes { Wish }
import ./works { Block, Works }

pub const narrowest_house = 2
pub const lowest_house = 2

// The most columns that can lie between a house and a pond or a lane that it looks onto.
pub const farthest_view = 3

pub table Sight | label: Str {
  mountains     | "mountain view"
  sea           | "sea view"
  pond          | "pond view"
  lane          | "lane view"
}

// `colors` has one for each block, and `storeys` is the height of the tallest stack.
pub data House {
  plot: Span,
  colors: List<Color>,
  storeys: Int,
  sights: List<Sight>,
  has_cellar: Bool,
}

// Whether there's a house's worth of wall on this plot, all on one level.
pub fn is_standing(works: Works, plot: Span) -> Bool {
  claim result == rulebook.is_built(works, plot)

  if not plot.is_in_valley() { return false }
  for column in plot.from..plot.to {
    is_level = works.valley.surface(column) == works.valley.surface(plot.from)
    if not is_level or works.walls[column].size < lowest_house { return false }
  }

  plot.width() >= narrowest_house
}

// The level that a column's stack stands on, if it could be part of an empty house.
pub fn vacant_footing(works: Works, taken: [Span], column: Int) -> Int? {
  stack = try works.walls.get(column)
  if stack.size < lowest_house or taken.any(home => home.has(column)) { return none }
  works.valley.surface(column)
}

// The plots of the houses outside those that are `taken`, from west to east. Stacks that touch make
// one house if they stand on the same level.
pub fn vacant_plots(works: Works, taken: [Span]) -> List<Span> {
  claim every plot: Span { result.has(plot) == rulebook.is_vacant(works, taken, plot) }
  claim is_west_to_east(result)
  claim every plot in result { is_standing(works, plot) }
  claim every plot in result {
    every other in taken { not other.overlaps(plot) }
  }

  footings = List.filled_by(column_count, column => vacant_footing(works, taken, column))

  // A taken column has no footing, so no run of footings can reach into a taken plot.
  prove every other in taken {
    every column in 0..column_count { not other.has(column) or footings[column] is none }
  }

  spans = runs(footings)
  prove every span in spans {
    every other in taken { not other.overlaps(span) }
  }

  spans.filter(plot => plot.width() >= narrowest_house)
}

pub fn survey(works: Works, plot: Span) -> House {
  require plot.is_in_valley()
  claim result.plot == plot
  claim if rulebook.is_built(works, plot) {
    every wish: Wish { wish.is_met_by(result) == rulebook.meets(works, plot, wish) }
  }

  stacks = works.walls[plot.from..plot.to]
  storeys = storeys_of(works, plot)
  House {
    plot,
    colors: colors_of(stacks),
    storeys,
    sights: sights_from(works, plot, works.valley.surface(plot.from) + storeys),
    has_cellar: has_cellar(works, plot),
  }
}

fn colors_of(stacks: [List<Block>]) -> List<Color> {
  claim result.size == stacks.sum(stack => stack.size)
  claim every color: Color {
    result.count(each => each == color) == rulebook.blocks_of(stacks, color)
  }

  var colors = List<Color>()
  for stack in stacks { colors += stack.map(block => block.color()) }

  colors
}

fn storeys_of(works: Works, plot: Span) -> Int {
  require plot.is_in_valley()
  claim every column in plot.from..plot.to { works.walls[column].size <= result }
  claim any column in plot.from..plot.to { works.walls[column].size == result }

  works.walls[plot.from..plot.to].map(stack => stack.size).max() else 0
}

fn has_cellar(works: Works, plot: Span) -> Bool {
  claim if rulebook.is_in_valley(plot) { result == rulebook.has_cellar(works, plot) }

  hollows.cellars(works).any(cellar => cellar.span.overlaps(plot))
}

// Nobody is told to give up on a cellar that they could have: whatever has been dug, a house on low
// ground has none.
pub proof fn low_ground_has_no_cellar(works: Works, plot: Span) {
  require rulebook.is_built(works, plot), rulebook.is_low_ground(works, plot.from)
  claim not rulebook.meets(works, plot, :cellar)

  // The only dry block in each column is the one that holds up its wall.
  prove every column in plot.from..plot.to {
    every level: Int { not rulebook.is_vaulted(works, column, level) }
  }
}

fn sights_from(works: Works, plot: Span, roof: Int) -> List<Sight> {
  require plot.is_in_valley()
  claim if is_roof(works, plot, roof) {
    every sight: Sight { result.has(sight) == rulebook.has_view(works, plot, sight) }
  }

  Sight.all.filter(sight => can_see(works, plot, roof, sight))
}

// People look out from the top storey, so a view is blocked by anything as high as the `roof`.
fn can_see(works: Works, plot: Span, roof: Int, sight: Sight) -> Bool {
  require plot.is_in_valley()
  claim if is_roof(works, plot, roof) { result == rulebook.has_view(works, plot, sight) }

  match sight {
    :mountains => is_lower(works, Span { from: 0, to: plot.from }, roof)
    :sea => is_lower(works, Span { from: plot.to, to: column_count }, roof)
    :pond => hollows.ponds(works).any(pond => overlooks(works, plot, roof, pond))
    :lane => hollows.lanes(works).any(lane => overlooks(works, plot, roof, lane))
  }
}

// The columns that block a house's view of the mountains or the sea. Other sights have none.
pub fn in_the_way(works: Works, plot: Span, sight: Sight) -> List<Int> {
  require plot.is_in_valley()
  claim if rulebook.is_built(works, plot) {
    every column: Int {
      result.has(column) == rulebook.blocks_view(works, plot, sight, column)
    }
  }

  // A view that's met has nothing marked, and one that isn't always has something.
  claim if rulebook.is_built(works, plot) and sight is :mountains | :sea {
    result.is_empty() == rulebook.has_view(works, plot, sight)
  }

  side = match sight {
    :mountains => Span { from: 0, to: plot.from }
    :sea => Span { from: plot.to, to: column_count }
    :pond | :lane => return []
  }

  roof = works.valley.surface(plot.from) + storeys_of(works, plot)
  var columns = List<Int>()
  for column in side.from..side.to {
    if not is_lower(works, Span { from: column, to: column + 1 }, roof) { columns.push(column) }
  }

  columns
}

fn overlooks(works: Works, plot: Span, roof: Int, hollow: Span) -> Bool {
  require plot.is_in_valley(), hollow.is_in_valley()
  claim if is_roof(works, plot, roof) and rulebook.is_in_valley(hollow) {
    result == rulebook.looks_onto(works, plot, hollow)
  }

  between = Span { from: min(plot.to, hollow.to), to: max(plot.from, hollow.from) }
  between.width() <= farthest_view and is_lower(works, between, roof)
}

fn is_lower(works: Works, span: Span, roof: Int) -> Bool {
  require 0 <= span.from, span.to <= column_count
  claim result == every column in span.from..span.to { rulebook.skyline(works, column) < roof }

  for column in span.from..span.to {
    if works.top_of(column) >= roof { return false }
  }

  true
}

spec fn is_roof(works: Works, plot: Span, roof: Int) -> Bool {
  rulebook.is_in_valley(plot)
    and (every column in plot.from..plot.to { rulebook.skyline(works, column) <= roof })
    and any column in plot.from..plot.to { rulebook.skyline(works, column) == roof }
}
