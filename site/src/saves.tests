import json
import test_tabs { BrowserTab, css, wait }
import ./helpers {
  build, click, drag, end_day, main_save, open_game, open_village, open_with_blocks, red,
  save_elsewhere, shows, start_over, tally, visit,
}
import ./rules/fixtures { begun }
import ./rules/valley { named_valleys }

with test_tabs

test "Undo takes back a whole drag or a night, and skips moves that were refused" {
  set_time_limit(120s)
  tab = open_game()
  click(tab, 5, 2)
  expect tab.is_disabled("Undo")
  click(tab, 0, 6)
  drag(tab, [(4, 6), (6, 6)])
  end_day(tab)
  tab.click("Undo")
  expect tab.texts(css(".day")) == ["Day 1"] and tab.count(css(".fired")) == 0
  tab.click("Undo")
  expect tally(tab) == [153, 1, 0, 154]
  tab.click("Redo")
  expect tally(tab) == [150, 4, 0, 154]
}

test "a night is called off by Undo, or by leaving the valley" {
  tab = open_game()
  click(tab, 0, 6)
  tab.click(css(".end-day"))
  tab.click("Undo")
  wait(5s)
  expect tab.texts(css(".unfired")) == ["1 orange tomorrow"]
  tab.click(css(".end-day"))
  visit(tab, "The Saddle")
  wait(5s)
  expect tab.texts(css(".day")) == ["Day 1"]
}

test "no shortcut but Undo calls off a night, if there's nothing to redo" {
  set_time_limit(120s)
  tab = open_game()
  for nights, key in ["1", "2", "c", "f", "ctrl+shift+z"] {
    tab.press("f")
    tab.press(key)
    wait(3s)
    expect tab.texts(css(".day")) == ["Day {nights + 2}"]
  }
}

test "each valley keeps its own village through a reload" {
  set_time_limit(120s)
  tab = open_with_blocks()
  build(tab, 20, ["black", "black", "red", "red"])
  end_day(tab)
  visit(tab, "The Saddle")
  expect tab.is_disabled("Undo")
  click(tab, 0, 5)
  tab.reload()
  expect tally(tab) == [156, 1, 0, 157]
  visit(tab, "Ochre Combe")
  expect tally(tab) == [146, 4, 4, 154] and shows(tab, 20.2, 6.12, red)
  expect tab.texts(css(".score")) == ["2 of 19 wishes"]
}

test "starting over asks first, and can be undone" {
  tab = open_game()
  click(tab, 0, 6)
  tab.click("Start over")
  tab.click("Cancel")
  expect tally(tab) == [153, 1, 0, 154]
  start_over(tab)
  expect tally(tab) == [154, 0, 0, 154]
  tab.click("Undo")
  expect tally(tab) == [153, 1, 0, 154]
}

test "a save with a forged block is set aside" {
  tab = open_game()
  click(tab, 0, 6)
  honest = main_save(tab)
  extra = `"fired":[{"origin":{"column":5,"level":6},"layer":"iron","firing":"open"}]`
  for forged in [
    honest.replace(`"fired":[]`, extra),
    honest.replace(`"layer":"ochre"`, `"layer":"blue"`),
  ] {
    tab.store(:local, "potters-town", forged)
    tab.reload()
    expect tally(tab) == [154, 0, 0, 154]
  }
}

const damage_notice = "The save was damaged. Any villages that couldn't be read begin again."

test "a damaged village is reported and set aside, and doesn't take the others with it" {
  set_time_limit(120s)
  tab = open_game()
  click(tab, 5, 6)
  visit(tab, "The Saddle")
  click(tab, 0, 5)
  expect not tab.is_visible(damage_notice)
  damaged = main_save(tab).replace(`"ochre","firing"`, `"blue","firing"`)
  tab.store(:local, "potters-town", damaged)
  tab.reload()
  expect tally(tab) == [157, 0, 0, 157]
  visit(tab, "Ochre Combe")
  expect tally(tab) == [153, 1, 0, 154] and tab.is_visible(damage_notice)
  tab.reload()
  expect tally(tab) == [153, 1, 0, 154] and not tab.is_visible(damage_notice)
  expect tab.stored(:local, "potters-town.unread") == damaged
}

// The main save, without its last few characters.
fn cut_short(tab: BrowserTab, by: Int) -> Text {
  whole = main_save(tab)
  whole[..whole.size - by]
}

// A game with one block dug in each named valley, and Broken Head open.
fn open_three_villages() -> BrowserTab {
  tab = open_game()
  for place in named_valleys {
    visit(tab, place.title())
    click(tab, 0, place.turf(0).level)
  }

  tab
}

fn dug_in_each(tab: BrowserTab) -> List<Int> {
  named_valleys.map(place => {
    visit(tab, place.title())
    tally(tab)[1]
  })
}

test "a save that's cut short keeps the villages before the cut" {
  set_time_limit(120s)
  tab = open_three_villages()
  damaged = cut_short(tab, 20)
  tab.store(:local, "potters-town", damaged)
  tab.reload()
  expect dug_in_each(tab) == [1, 1, 0] and tab.is_visible(damage_notice)
  click(tab, 1, 6)
  tab.reload()
  expect dug_in_each(tab) == [1, 1, 1] and tab.count(css(".toast")) == 0
  expect tab.stored(:local, "potters-town.unread") == damaged
}

test "a save that's cut while the page is open loses nothing, since the page has a whole copy" {
  set_time_limit(120s)
  is_heard = each(true, false)
  tab = open_three_villages()

  // The page has read the save as it is now, before a second block is dug in two valleys.
  tab.reload()
  for (title, level) in [("Ochre Combe", 6), ("The Saddle", 5)] {
    visit(tab, title)
    click(tab, 1, level)
  }

  tab.store(:local, "potters-town", cut_short(tab, 20), is_heard: is_heard)
  expect dug_in_each(tab) == [2, 2, 1]
}

test "clearing the browser's data begins a new game" {
  tab = open_game()
  click(tab, 5, 6)
  tab.reload()
  tab.store(:local, "potters-town", none)
  expect tally(tab) == [154, 0, 0, 154]
}

test "two tabs dig in one village, and neither can undo the other's work" {
  set_time_limit(120s)
  (first, second) = (open_game(), open_game())
  click(first, 0, 6)
  first.click(css(".end-day"))
  click(second, 5, 6)
  expect first.is_disabled("Undo")
  wait(3s)
  for tab in [first, second] { expect tab.texts(css(".fired")) == ["1 red", "1 orange"] }
}

test "a night is called off if another tab leaves the valley" {
  set_time_limit(120s)
  (first, second) = (open_game(), open_game())
  visit(second, "The Saddle")
  click(second, 0, 5)
  visit(second, "Ochre Combe")
  first.click(css(".end-day"))
  visit(second, "The Saddle")
  wait(3s)
  for tab in [first, second] {
    expect tab.texts(css(".day")) == ["Day 1"]
    expect tab.texts(css(".unfired")) == ["1 orange tomorrow"]
  }
}

test "a yes to starting one valley over doesn't level the one that another tab has opened" {
  set_time_limit(120s)
  (first, second) = (open_game(), open_game())
  first.click("Start over")
  visit(second, "The Saddle")
  click(second, 0, 5)
  expect first.has_text(css("dialog"), "Start Ochre Combe over?")
  first.click("Level the village")
  expect tally(second) == [156, 1, 0, 157]
}

test "a day that two tabs end has only one night" {
  set_time_limit(120s)
  (first, second) = (open_game(), open_game())
  first.click(css(".end-day"))
  wait(1s)
  second.click(css(".end-day"))
  wait(3s)
  for tab in [first, second] { expect tab.texts(css(".day")) == ["Day 2"] }
}

// The orders that are carried out some time after they're given.
type Order = night | fresh_start

test "an order that waits is carried out only on the village that it was given for" {
  set_time_limit(120s)
  order = each(Order.night, Order.fresh_start)
  (place, day) = each((Valley.combe, 1), (Valley.combe, 2), (Valley.combe, 3), (Valley.saddle, 2))
  tab = open_village(begun(:combe, day: 2))
  tab.click(if order == :night { "Fire, and end the day" } else { "Start over" })
  save_elsewhere(tab, begun(place, day: day))
  if order == :night { wait(3s) } else { tab.click("Level the village") }

  (new_day, unfired) = match (order, place, day) {
    (:night, :combe, 2) => (3, 0)
    (:fresh_start, :combe, _) => (1, 0)
    else => (day, 1)
  }

  expect tab.texts(css(".day")) == ["Day {new_day}"] and tab.count(css(".unfired")) == unfired
}

test "a tab that slept through another's work catches up, and doesn't save over it" {
  set_time_limit(120s)
  tab = open_game()
  tab.focus(css("canvas"))
  for key in ["left", "enter", "right", "enter", "ctrl+z"] { tab.press(key) }
  save_elsewhere(tab, begun(:combe, day: 9), is_heard: false)
  tab.press(each("enter", "f", "ctrl+z", "ctrl+shift+z"))
  wait(3s)
  expect tab.texts(css(".day")) == ["Day 9"] and tab.is_disabled("Undo") and tab.is_disabled("Redo")
  click(tab, 5, 6)
  tab.reload()
  expect tab.texts(css(".day")) == ["Day 9"] and tally(tab) == [152, 2, 0, 154]
}

test "the game goes on when the browser won't save it" {
  tab = open_game()
  tab.set_storage_full(true)
  drag(tab, [(0, 6), (2, 6)])
  expect tally(tab) == [151, 3, 0, 154]
}

// A save that's open at Ochre Combe, on this day, and has The Saddle on day 2.
fn save_on_day(day: Int) -> Text {
  honest = json.encode(Saved { villages: [begun(:combe), begun(:saddle, day: 2)] })
  honest.replace(`"day":1`, "\"day\":{day}")
}

test "a village on the largest possible day is set aside, and the day can be ended" {
  set_time_limit(120s)
  tab = open_game()
  tab.store(:local, "potters-town", save_on_day(9223372036854775807))
  tab.reload()
  expect tab.texts(css(".day")) == ["Day 1"] and tab.has_text(css(".toast"), "couldn't be read")
  end_day(tab)
  expect tab.texts(css(".day")) == ["Day 2"] and tally(tab) == [154, 0, 0, 154]
  visit(tab, "The Saddle")
  expect tally(tab) == [156, 1, 0, 157]
}

test "day 1,000,000,000 ends like any other, and then only its village is lost to a reload" {
  set_time_limit(120s)
  tab = open_game()
  tab.store(:local, "potters-town", save_on_day(1_000_000_000))
  tab.reload()
  end_day(tab)
  expect tab.texts(css(".day")) == ["Day 1000000001"] and tab.count(css(".toast")) == 0
  visit(tab, "The Saddle")
  click(tab, 1, 5)
  tab.reload()
  expect tally(tab) == [155, 2, 0, 157] and tab.has_text(css(".toast"), "couldn't be read")
  visit(tab, "Ochre Combe")
  expect tab.texts(css(".day")) == ["Day 1"]
}
