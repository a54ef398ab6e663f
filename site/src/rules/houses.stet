// Which walls make a house, and what a family would find in it.
import ./clay { Color }
import ./hollows
import ./span { Span, runs }
import ./valley { column_count }
import ./works { Works }

pub const narrowest_house = 2
pub const lowest_house = 2

// The most columns that can lie between a house and a pond or a lane that it looks onto.
pub const farthest_view = 3

pub table Sight | label: Str {
  mountains     | "mountain view"
  sea           | "sea view"
  pond          | "pond view"
  lane          | "lane view"
}

// `colors` has one for each block, and `storeys` is the height of the tallest stack.
pub data House {
  plot: Span,
  colors: List<Color>,
  storeys: Int,
  sights: List<Sight>,
  has_cellar: Bool,
}

// Whether there's a house's worth of wall on this plot.
pub fn is_standing(works: Works, plot: Span) -> Bool {
  claim result
    == (0 <= plot.from
      and plot.from + 2 <= plot.to <= works.walls.size
      and every column in plot.from..plot.to { works.walls[column].size >= 2 })

  0 <= plot.from
    and plot.to <= column_count
    and plot.from < plot.to
    and plot.width() >= narrowest_house
    and works.walls[plot.from..plot.to].all(stack => stack.size >= lowest_house)
}

// The plots of the houses outside those that are `taken`, from west to east. Stacks that touch make
// one house if they stand on the same level.
pub fn vacant_plots(works: Works, taken: [Span]) -> List<Span> {
  claim every plot in result { is_standing(works, plot) }
  claim every plot in result {
    every other in taken { not other.overlaps(plot) }
  }

  footings = List.filled_by(column_count, column => {
    is_vacant = works.walls[column].size >= lowest_house and not taken.any(plot => plot.has(column))
    if is_vacant { some(works.valley.surface(column)) } else { none }
  })

  // A taken column has no footing, so no run of footings can reach into a taken plot.
  prove every other in taken {
    every column in 0..column_count { not other.has(column) or footings[column] is none }
  }

  spans = runs(footings)
  prove every span in spans {
    every other in taken { not other.overlaps(span) }
  }

  spans.filter(plot => plot.width() >= narrowest_house)
}

pub fn survey(works: Works, plot: Span) -> House {
  claim result.plot == plot

  stacks = works.walls[plot.from..plot.to]
  storeys = stacks.map(stack => stack.size).max() else 0
  roof = works.valley.surface(plot.from) + storeys
  House {
    plot,
    colors: stacks.flat_map(stack => stack.map(block => block.color())),
    storeys,
    sights: Sight.all.filter(sight => can_see(works, plot, roof, sight)),
    has_cellar: hollows.cellars(works).any(cellar => cellar.span.overlaps(plot)),
  }
}

// People look out from the top storey, so a view is blocked by anything as high as the `roof`.
fn can_see(works: Works, plot: Span, roof: Int, sight: Sight) -> Bool {
  match sight {
    :mountains => is_lower(works, Span { from: 0, to: plot.from }, roof)
    :sea => is_lower(works, Span { from: plot.to, to: column_count }, roof)
    :pond => hollows.ponds(works).any(pond => overlooks(works, plot, roof, pond))
    :lane => hollows.lanes(works).any(lane => overlooks(works, plot, roof, lane))
  }
}

fn overlooks(works: Works, plot: Span, roof: Int, hollow: Span) -> Bool {
  between = Span { from: min(plot.to, hollow.to), to: max(plot.from, hollow.from) }
  between.width() <= farthest_view and is_lower(works, between, roof)
}

fn is_lower(works: Works, span: Span, roof: Int) -> Bool {
  for column in span.from..span.to {
    if works.valley.surface(column) + works.walls[column].size >= roof { return false }
  }

  true
}
