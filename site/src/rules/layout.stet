// Lays out a village on new land, so that its families' wishes can be drawn from one that works.
import random { Rng }
import ./hollows { narrowest_cellar, narrowest_pond, shortest_lane }
import ./houses { Sight, farthest_view, lowest_house, narrowest_house }
import ./span { Span }
import ./valley { Spot, column_count, water_level }
import ./works { tallest_wall }

// A house of two stacks. The west one is `storeys` high, and the east one is as low as it can be.
pub data Lot { plot: Span, storeys: Int, has_cellar: Bool = false }

pub fn Lot.blocks(self) -> Int { @storeys + lowest_house }

pub data Layout { surfaces: List<Int>, lots: List<Lot>, pond: Span, lane: Span }

table Piece | width: Int {
  house     | narrowest_house
  pond      | narrowest_pond
  lane      | shortest_lane
  meadow    | 1
}

// A pond, a lane, and this many houses, which all have a view. Many draws come to nothing.
pub fn draw_layout(edit rng: Rng, surfaces: [Int], house_count: Int) -> Layout? {
  var pieces = List.filled(house_count, Piece.house) + [Piece.pond, Piece.lane]
  pieces.grow_by(column_count - pieces.sum(piece => piece.width), :meadow)
  rng.shuffle(edit pieces)

  nowhere = Span { from: 0, to: 0 }
  var layout = Layout { surfaces, lots: [], pond: nowhere, lane: nowhere }, from = 0
  for piece in pieces {
    plot = Span { from, to: from + piece.width }
    if surfaces[plot.from] != surfaces[plot.to - 1] { return none }
    match piece {
      :house => layout.lots.push(Lot { plot, storeys: lowest_house + Int(rng.below(6) == 0) })
      :pond => layout.pond = plot
      :lane => layout.lane = plot
      :meadow => {}
    }

    from = plot.to
  }

  while layout.lots.find_where(lot => layout.sights_from(lot).is_empty()) is some(at) {
    if layout.lots[at].storeys == tallest_wall { return none }
    layout.lots[at].storeys += 1
  }

  // A cellar needs a dry level below the grass.
  for edit lot in layout.lots {
    lot.has_cellar = surfaces[lot.plot.from] - 2 >= water_level and rng.below(4) == 0
  }

  layout
}

// The game's own survey can't be used, since it needs the valley that's still being drawn.
pub fn Layout.sights_from(self, lot: Lot) -> List<Sight> {
  Sight.all.filter(sight => match sight {
    :mountains => @sees_over(lot, Span { from: 0, to: lot.plot.from })
    :sea => @sees_over(lot, Span { from: lot.plot.to, to: column_count })
    :pond => @overlooks(lot, @pond)
    :lane => @overlooks(lot, @lane)
  })
}

fn Layout.overlooks(self, lot: Lot, hollow: Span) -> Bool {
  between = Span { from: min(lot.plot.to, hollow.to), to: max(lot.plot.from, hollow.from) }
  between.width() <= farthest_view and @sees_over(lot, between)
}

fn Layout.sees_over(self, lot: Lot, span: Span) -> Bool {
  @surfaces[span.from..span.to].all(surface => surface < @roof_of(lot))
    and @lots.all(other => not other.plot.overlaps(span) or @roof_of(other) < @roof_of(lot))
}

fn Layout.roof_of(self, lot: Lot) -> Int { @surfaces[lot.plot.from] + lot.storeys }

// The blocks that come out of the pond, the lane and the cellars, in an order that a spade can
// take.
pub fn Layout.hollows(self) -> List<Spot> {
  var spots = List<Spot>()
  for column in @pond.from..@pond.to {
    for level in reverse water_level - 1..@surfaces[column] { spots.push(Spot { column, level }) }
  }

  for column in @lane.from..@lane.to { spots.push(Spot { column, level: @surfaces[column] - 1 }) }
  for lot in @lots.filter(it => it.has_cellar) {
    for column in lot.plot.from..lot.plot.from + narrowest_cellar {
      spots.push(Spot { column, level: @surfaces[column] - 2 })
    }
  }

  spots
}
