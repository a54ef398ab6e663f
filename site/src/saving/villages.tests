import test_tabs { css, wait }
import ../helpers {
  build, click, drag, end_day, open_game, open_village, open_with_blocks, red, save_elsewhere,
  shows, tally, visit,
}
import ../rules/fixtures { begun }

with test_tabs

test "each valley keeps its own village through a reload" {
  set_time_limit(120s)
  tab = open_with_blocks()
  build(tab, 20, ["black", "black", "red", "red"])
  end_day(tab)
  visit(tab, "The Saddle")
  expect tab.is_disabled("Undo")
  click(tab, 0, 5)
  tab.reload()
  expect tally(tab) == [156, 1, 0, 157]
  visit(tab, "Ochre Combe")
  expect tally(tab) == [146, 4, 4, 154] and shows(tab, 20.2, 6.12, red)
  expect tab.texts(css(".score")) == ["2 of 19 wishes"]
}

test "clearing the browser's data begins a new game" {
  tab = open_game()
  click(tab, 5, 6)
  tab.reload()
  tab.store(:local, "potters-town", none)
  expect tally(tab) == [154, 0, 0, 154]
}

test "a tab that slept through another's work catches up, and doesn't save over it" {
  set_time_limit(120s)
  tab = open_game()
  tab.focus(css("canvas"))
  for key in ["left", "enter", "right", "enter", "ctrl+z"] { tab.press(key) }
  save_elsewhere(tab, begun(:combe, day: 9), is_heard: false)
  tab.press(each("enter", "f", "ctrl+z", "ctrl+shift+z"))
  wait(3s)
  expect tab.texts(css(".day")) == ["Day 9"] and tab.is_disabled("Undo") and tab.is_disabled("Redo")
  click(tab, 5, 6)
  tab.reload()
  expect tab.texts(css(".day")) == ["Day 9"] and tally(tab) == [152, 2, 0, 154]
}

test "the game goes on when the browser won't save it" {
  tab = open_game()
  tab.set_storage_full(true)
  drag(tab, [(0, 6), (2, 6)])
  expect tally(tab) == [151, 3, 0, 154]
}

test "a yes to starting one valley over doesn't level the one that another tab has opened" {
  set_time_limit(120s)
  (first, second) = (open_game(), open_game())
  first.click("Start over")
  visit(second, "The Saddle")
  click(second, 0, 5)
  expect first.has_text(css("dialog"), "Start Ochre Combe over?")
  first.click("Level the village")
  expect tally(second) == [156, 1, 0, 157]
}

// The orders that are carried out some time after they're given.
type Order = night | fresh_start

test "an order that waits is carried out only on the village that it was given for" {
  set_time_limit(120s)
  order = each(Order.night, Order.fresh_start)
  (place, day) = each((Valley.combe, 1), (Valley.combe, 2), (Valley.combe, 3), (Valley.saddle, 2))
  tab = open_village(begun(:combe, day: 2))
  tab.click(if order == :night { "Fire, and end the day" } else { "Start over" })
  save_elsewhere(tab, begun(place, day: day))
  if order == :night { wait(3s) } else { tab.click("Level the village") }

  (new_day, unfired) = match (order, place, day) {
    (:night, :combe, 2) => (3, 0)
    (:fresh_start, :combe, _) => (1, 0)
    else => (day, 1)
  }

  expect tab.texts(css(".day")) == ["Day {new_day}"] and tab.count(css(".unfired")) == unfired
}
