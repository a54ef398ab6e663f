// Ochre Combe's hills, with a pond at columns 10 and 11 and a lane from 20 to 22.
fn laid_out(lots: [(Int, Int)]) -> Layout {
  Layout {
    surfaces: List.filled(8, 7) + List.filled(8, 6) + List.filled(10, 5),
    lots: lots.map(((from, storeys)) => Lot { plot: Span { from, to: from + 2 }, storeys }),
    pond: Span { from: 10, to: 12 },
    lane: Span { from: 20, to: 23 },
  }
}

test "a house sees past lower roofs and hills, and onto a hollow within three columns" {
  layout = laid_out([(5, 2), (8, 3), (12, 2), (16, 2), (18, 2), (24, 2)])
  expect layout.lots.map(lot => layout.sights_from(lot).map(sight => sight.name).join(" "))
    == ["mountains", "sea pond", "sea pond", "", "lane", "sea lane"]
}

test "the pond goes below the waterline, the lane takes the grass, and a cellar leaves it" {
  var layout = laid_out([(0, 2), (12, 2)])
  layout.lots[1].has_cellar = true
  expect layout.hollows().map(spot => (spot.column, spot.level)) == [
    (10, 5), (10, 4), (10, 3), (11, 5), (11, 4), (11, 3), (20, 4), (21, 4), (22, 4), (12, 4),
    (13, 4),
  ]
}

test "every house in a layout stands apart, on level ground, with a view" (seed: u16) {
  var rng = random.new(seed)
  surfaces = laid_out([]).surfaces
  house_count = 5 + rng.below(4)
  for _ in 0..20 {
    layout = draw_layout(edit rng, surfaces, house_count) else continue
    plots = layout.lots.map(lot => lot.plot) + [layout.pond, layout.lane]
    expect plots.map(plot => plot.width()) == List.filled(house_count + 1, 2) + [3]
    for column in 0..26 { expect plots.count(plot => plot.has(column)) <= 1 }
    for lot in layout.lots {
      expect surfaces[lot.plot.from] == surfaces[lot.plot.from + 1] and 2 <= lot.storeys <= 5
      expect not layout.sights_from(lot).is_empty()
    }
  }
}
