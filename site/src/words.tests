import test_tabs { css }
import ./helpers { click, drag, open_game, remark, tally }
import ./rules/fixtures { span, with_house }
import ./rules/houses { survey }
import ./rules/valley { column_count, valleys }

test "on every plot of every valley, the page says to dig for a cellar just where that makes one" {
  set_time_limit(120s)
  for valley in valleys {
    for west in 0..column_count - 1 {
      if valley.surface(west) != valley.surface(west + 1) { continue }

      // The house is made of grass from well away from it.
      var village = with_house(west, dug_from: if west < 10 { 20 } else { 0 }, valley: valley)
      footings = [west, west + 1].map(column => valley.turf(column))
      remarks = footings.map(spot => preview(village, :dig(spot, :open)).text)
      for spot in footings { village.play(:dig(spot.moved(0, -1), :open)) }
      has_cellar = survey(village.works, span(west, west + 2)).has_cellar
      for said in remarks {
        expect said.contains("dig the one below it") == has_cellar
        expect said.contains("too low for a cellar") == not has_cellar
      }
    }
  }
}

test "a refused dig says why" with test_tabs {
  tab = open_game()
  click(tab, 5, 2)
  expect remark(tab).starts_with("That clay is buried.")
  drag(tab, [(25, 4), (10, 4)])
  expect remark(tab).starts_with("The open kiln is full.") and tally(tab) == [142, 12, 0, 154]
  expect tab.count(css(".fired")) == 0 and remark(tab).contains("Once its blocks are fired")
}
