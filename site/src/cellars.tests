import test_tabs { BrowserTab, css, wait }
import ./helpers {
  click, drag, end_day, guide, open_game, par, remark, show_cards, verdicts, wish_line,
}
import ./rules/fixtures { dig_turf, lay_house, row, span, with_house }
import ./rules/houses { survey }
import ./rules/valley { Valley, column_count, valleys }
import ./rules/village { Village }
import ./words { guidance, preview }

const on_card = "They'll move into No. 17 tonight, but can never have a cellar there."

const in_guide = "Low ground! The Okafors will move into No. 17 tonight, "
  + "but can never have a cellar there. Move the house uphill first."

fn build_no_17(tab: BrowserTab) {
  for column in [16, 16, 16, 17, 17] { click(tab, column, 9) }
}

// Day 2, with a black No. 17 that the Okafors would take for its color and its mountain view.
fn open_no_17() -> BrowserTab {
  tab = open_game()
  tab.click("Dig for the sawdust pit")
  drag(tab, [(4, 6), (7, 6)])
  click(tab, 8, 5)
  end_day(tab)
  build_no_17(tab)
  tab
}

test "a family is warned off ground that's too low for its cellar, and moves in all the same"
    with test_tabs {
  set_time_limit(120s)
  tab = open_no_17()
  expect verdicts(tab)[1] == on_card and guide(tab) == in_guide
  end_day(tab)
  expect tab.is_visible("The Okafors moved into No. 17.") and guide(tab) == ""
  click(tab, 16, 4)
  expect remark(tab) == "That block holds up a wall, and the ground here is too low for a cellar."
  expect par(tab) == "5 dug, par 30"
}

test "moving the house uphill ends the warnings, and there the cellar can be dug" with test_tabs {
  set_time_limit(120s)
  tab = open_no_17()
  show_cards(tab, "Empty houses (1)")
  tab.click("Move west")
  show_cards(tab, "Waiting (2)")
  expect verdicts(tab)[1] == "They'll move into No. 15 tonight."
  expect guide(tab).starts_with("They like it!")
  tab.click("Undo")
  expect verdicts(tab)[1] == on_card and guide(tab) == in_guide
  tab.click("Redo")
  end_day(tab)
  click(tab, 14, 5)
  expect remark(tab) == "That block holds up a wall. For a cellar, dig the one below it."
  drag(tab, [(14, 4), (15, 4)])
  show_cards(tab, "Settled (1 of 6)")
  expect tab.texts(css(".met")) == ["Walls at least half black", "A mountain view", "A cellar"]
}

test "a family that wants no cellar isn't warned, and one that comes after it still is"
    with test_tabs {
  set_time_limit(120s)
  tab = open_game()
  drag(tab, [(4, 6), (7, 6)])
  tab.click("Dig for the sawdust pit")
  drag(tab, [(8, 5), (12, 5)])
  end_day(tab)
  for column in [24, 24, 25, 25] { click(tab, column, 9) }
  expect verdicts(tab)[0] == "They'll move into No. 25 tonight."
  expect guide(tab).starts_with("They like it!")
  end_day(tab)
  expect tab.is_visible("The Ashbys moved into No. 25.") and guide(tab) == ""
  build_no_17(tab)
  expect verdicts(tab)[0] == on_card and guide(tab) == in_guide
}

test "the cellar's tip and the help say what ground is too low" with test_tabs {
  low = "Ground is too low for a cellar where the block below its grass is under the waterline."
  tab = open_game()
  end_day(tab)
  tab.hover(wish_line("A cellar"))
  wait(1s)
  expect tab.has_text(css(".tip"), low)
  tab.click("How to play")
  expect tab.has_text(css("dialog"), low)
}

test "of two families on low ground the first is named, and a warning about grass comes before it" {
  valley = Valley.numbered(21)
  var village = Village(valley)
  dig_turf(edit village, row(0, 5), kiln: :sawdust)
  dig_turf(edit village, row(8, 12))
  for _ in 0..2 { village.end_day() }
  lay_house(edit village, 13, [:gray; 5])
  lay_house(edit village, 23, [:orange; 4])
  expect guidance(village, :open) is some(advice)
    and advice.contains("The Nagys will move into No. 24")
  village.move_house(span(23, 25), :west)
  expect guidance(village, :open) is some(advice)
    and advice.contains("The Keanes will move into No. 14")
  dig_turf(edit village, [6, 16, 18])
  expect guidance(village, :open) is some(advice) and advice.starts_with("Too little level grass")
}

test "on every plot of every valley, the page says to dig for a cellar just where that makes one" {
  set_time_limit(120s)
  for valley in valleys {
    for west in 0..column_count - 1 {
      if valley.surface(west) != valley.surface(west + 1) { continue }

      // The house is made of grass from well away from it.
      var village = with_house(west, dug_from: if west < 10 { 20 } else { 0 }, valley: valley)
      footings = [west, west + 1].map(column => valley.turf(column))
      remarks = footings.map(spot => preview(village, :dig(spot, :open)).text)
      for spot in footings { village.play(:dig(spot.moved(0, -1), :open)) }
      has_cellar = survey(village.works, span(west, west + 2)).has_cellar
      for said in remarks {
        expect said.contains("dig the one below it") == has_cellar
        expect said.contains("too low for a cellar") == not has_cellar
      }
    }
  }
}
