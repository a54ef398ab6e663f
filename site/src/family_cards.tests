import test_tabs { BrowserTab, css }
import ./helpers {
  build, click, drag, end_day, open_game, open_with_blocks, remark, save_elsewhere, show_cards,
  shows, verdicts, visit,
}
import ./rules/solutions { solved }
import ./rules/village { Village }

with test_tabs

test "each card foretells its family's choice" {
  set_time_limit(120s)
  tab = open_with_blocks()
  build(tab, 2, ["black", "black", "black", "red"])
  expect verdicts(tab) == ["No. 3 meets 1, but they need 2.", "They'll move into No. 3 tonight."]
  expect tab.texts(css(".met")) == ["A sea view", "Walls at least half black", "A mountain view"]
  build(tab, 20, ["red", "red", "black", "black"])
  expect verdicts(tab)[0] == "They'll move into No. 21 tonight."
  show_cards(tab, "Empty houses (2)")
  expect tab.texts(css(".cards h2 small")) == ["2 storeys", "2 storeys"]
  expect tab.texts(css(".cards li")) == [
    "1 red", "3 black", "A mountain view", "A sea view", "A lane view", "2 red", "2 black",
    "A sea view",
  ]
  end_day(tab)
  show_cards(tab, "Settled (2 of 6)")
  expect verdicts(tab) == ["At home in No. 21.", "At home in No. 3."]
}

test "a home can't be pulled down, and a cellar that's dug later still counts" {
  set_time_limit(120s)
  tab = open_with_blocks()
  build(tab, 2, ["black"; 4])
  end_day(tab)
  click(tab, 2, 8)
  expect remark(tab).starts_with("A family lives here.")
  heart = (200, 55, 45)
  expect tab.texts(css(".score")) == ["2 of 19 wishes"] and not shows(tab, 3.27, 6.3, heart)
  drag(tab, [(2, 5), (3, 5)])
  expect tab.texts(css(".score")) == ["3 of 19 wishes"] and shows(tab, 3.27, 6.3, heart)
}

test "there's a wagon on the road for each waiting family" {
  tab = open_game()
  canopy = (251, 243, 223)
  expect [-1.1, -2.65, -4.2].map(x => shows(tab, x, 9.55, canopy)) == [true, false, false]
  end_day(tab)
  expect [-1.1, -2.65, -4.2].map(x => shows(tab, x, 9.55, canopy)) == [true, true, false]
  expect tab.texts(css(".to-come p")) == ["4 more families are on the road."]
}

fn names(tab: BrowserTab) -> List<Text> {
  tab.texts(css(".cards h2")).map(it => it.words().list()[1])
}

test "the road's families and their wishes can be read from day 1, in order" {
  set_time_limit(120s)
  tab = open_game()
  expect names(tab) == ["Ashbys"]
  tab.click("See their wishes")
  expect names(tab) == ["Okafors", "Linds", "Morels", "Tanakas", "Quills"]
  expect tab.texts(css("article:last-child .wish"))
    == ["Walls at least half orange", "2 gray blocks", "A mountain view", "A lane view"]
  expect verdicts(tab)[..2] == ["Next to arrive.", "After the Okafors."]
  end_day(tab)
  expect names(tab) == ["Linds", "Morels", "Tanakas", "Quills"]
  show_cards(tab, "Waiting (2)")
  expect names(tab) == ["Ashbys", "Okafors"]
}

test "a family on the road passes no judgment on a house, and the road ends up empty" {
  set_time_limit(120s)
  tab = open_with_blocks()
  build(tab, 2, ["black"; 4])
  show_cards(tab, "Road (4)")
  expect tab.count(css(".wish")) == 14 and tab.count(css(".met")) == 0
  save_elsewhere(tab, solved(:combe))
  show_cards(tab, "Road (0)")
  expect tab.is_visible("The road is empty. Every family has arrived.")
}

test "the cards follow a change to a valley with fewer families" {
  set_time_limit(120s)
  tab = open_game()
  visit(tab, "Valley 100")
  show_cards(tab, "Road (7)")
  tab.hover(css("article:last-child .wish:last-child"))
  visit(tab, "Valley 1")
  expect names(tab) == Village(:numbered(1)).families()[1..].map(family => "{family.name}s")
  save_elsewhere(tab, solved(:numbered(100)))
  show_cards(tab, "Settled (8 of 8)")
  save_elsewhere(tab, Village(:numbered(1)))
  expect names(tab).is_empty() and tab.is_visible("Settled (0 of 5)")
}
