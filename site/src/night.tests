import test_tabs { css, wait }
import ./helpers { click, open_game, tally, visit }

with test_tabs

test "nothing can be dug at night, and the day can't be ended twice" {
  tab = open_game()
  tab.double_click(css(".end-day"))
  click(tab, 5, 6)
  wait(10s)
  expect tab.texts(css(".day")) == ["Day 2"] and tally(tab) == [154, 0, 0, 154]
}

test "a click at night gets no refusal, and is no step for Undo" {
  tab = open_game()
  tab.click(css(".end-day"))
  click(tab, 0, 6)
  expect tab.is_visible("The night passes…") and tally(tab) == [154, 0, 0, 154]
  expect tab.count(css(".refused")) == 0
  wait(3s)
  expect tab.texts(css(".day")) == ["Day 2"]
  tab.click("Undo")
  expect tab.texts(css(".day")) == ["Day 1"] and tab.is_disabled("Undo")
}

test "a night is called off by Undo, or by leaving the valley" {
  tab = open_game()
  click(tab, 0, 6)
  tab.click(css(".end-day"))
  tab.click("Undo")
  wait(5s)
  expect tab.texts(css(".unfired")) == ["1 orange tomorrow"]
  tab.click(css(".end-day"))
  visit(tab, "The Saddle")
  wait(5s)
  expect tab.texts(css(".day")) == ["Day 1"]
}

test "no shortcut but Undo calls off a night, if there's nothing to redo" {
  set_time_limit(120s)
  tab = open_game()
  for nights, key in ["1", "2", "c", "f", "ctrl+shift+z"] {
    tab.press("f")
    tab.press(key)
    wait(3s)
    expect tab.texts(css(".day")) == ["Day {nights + 2}"]
  }
}

test "a night is called off if another tab leaves the valley" {
  set_time_limit(120s)
  (first, second) = (open_game(), open_game())
  visit(second, "The Saddle")
  click(second, 0, 5)
  visit(second, "Ochre Combe")
  first.click(css(".end-day"))
  visit(second, "The Saddle")
  wait(3s)
  for tab in [first, second] {
    expect tab.texts(css(".day")) == ["Day 1"]
    expect tab.texts(css(".unfired")) == ["1 orange tomorrow"]
  }
}

test "a day that two tabs end has only one night" {
  set_time_limit(120s)
  (first, second) = (open_game(), open_game())
  first.click(css(".end-day"))
  wait(1s)
  second.click(css(".end-day"))
  wait(3s)
  for tab in [first, second] { expect tab.texts(css(".day")) == ["Day 2"] }
}
