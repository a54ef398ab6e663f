import test_tabs { css }
import ./helpers { click, drag, end_day, open_game, point, remark, tally }
import ./rules/fixtures { span, with_house }
import ./rules/houses { survey }
import ./rules/valley { column_count, valleys }

test "on every plot of every valley, the page says to dig for a cellar just where that makes one" {
  set_time_limit(120s)
  for valley in valleys {
    for west in 0..column_count - 1 {
      if valley.surface(west) != valley.surface(west + 1) { continue }

      // The house is made of grass from well away from it.
      var village = with_house(west, dug_from: if west < 10 { 20 } else { 0 }, valley: valley)
      footings = [west, west + 1].map(column => valley.turf(column))
      remarks = footings.map(spot => preview(village, :dig(spot, :open)).text)
      for spot in footings { village.play(:dig(spot.moved(0, -1), :open)) }
      has_cellar = survey(village.works, span(west, west + 2)).has_cellar
      for said in remarks {
        expect said.contains("dig the one below it") == has_cellar
        expect said.contains("too low for a cellar") == not has_cellar
      }
    }
  }
}

test "a refused dig says why" with test_tabs {
  tab = open_game()
  click(tab, 5, 2)
  expect remark(tab).starts_with("That clay is buried.")
  drag(tab, [(25, 4), (10, 4)])
  expect remark(tab).starts_with("The open kiln is full.") and tally(tab) == [142, 12, 0, 154]
  expect tab.count(css(".fired")) == 0 and remark(tab).contains("Once its blocks are fired")
}

test "a block that can't be laid or put back says why" with test_tabs {
  set_time_limit(120s)
  tab = open_game()
  click(tab, 20, 5)
  expect remark(tab) == "There's nothing to build with. Dig some clay, and end the day to fire it."
  drag(tab, [(0, 6), (5, 6)])
  end_day(tab)
  click(tab, 0, 6)
  expect remark(tab) == "The clay from this hole has been fired, so the hole is here to stay."
  click(tab, 0, 7)
  expect remark(tab) == "A wall can't stand over a pit. Build on the grass."
  for _ in 0..6 { click(tab, 20, 10) }
  expect remark(tab) == "A wall can't be more than 5 blocks high."
    and tally(tab) == [148, 1, 5, 154]
}

test "pointing at clay below the waterline says that its hole will flood" with test_tabs {
  tab = open_game()
  point(tab, 20, 4)
  expect remark(tab) == "Dig blue clay. The open kiln turns it rose."
  click(tab, 20, 4)
  point(tab, 20, 3)
  expect remark(tab) == "Dig blue clay. The open kiln turns it rose. The hole will flood."
}
