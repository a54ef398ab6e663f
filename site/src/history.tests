import test_tabs { css, wait }
import ./helpers { click, drag, end_day, open_game, par, point, start_over, tally }

test "Undo takes back a whole drag or a night, and skips moves that were refused" with test_tabs {
  set_time_limit(120s)
  tab = open_game()
  click(tab, 5, 2)
  expect tab.is_disabled("Undo")
  click(tab, 0, 6)
  drag(tab, [(4, 6), (6, 6)])
  end_day(tab)
  tab.click("Undo")
  expect tab.texts(css(".day")) == ["Day 1"] and tab.count(css(".fired")) == 0
  tab.click("Undo")
  expect tally(tab) == [153, 1, 0, 154]
  tab.click("Redo")
  expect tally(tab) == [150, 4, 0, 154]
}

test "starting over asks first, and can be undone" with test_tabs {
  tab = open_game()
  click(tab, 0, 6)
  tab.click("Start over")
  tab.click("Cancel")
  expect tally(tab) == [153, 1, 0, 154]
  start_over(tab)
  expect tally(tab) == [154, 0, 0, 154]
  tab.click("Undo")
  expect tally(tab) == [153, 1, 0, 154]
}

test "two tabs dig in one village, and neither can undo the other's work" with test_tabs {
  set_time_limit(120s)
  (first, second) = (open_game(), open_game())
  click(first, 0, 6)
  first.click(css(".end-day"))
  click(second, 5, 6)
  expect first.is_disabled("Undo")
  wait(3s)
  for tab in [first, second] { expect tab.texts(css(".fired")) == ["1 red", "1 orange"] }
}

test "a drag that's held through a night is one step before it, and another after" with test_tabs {
  set_time_limit(120s)
  tab = open_game()
  point(tab, 0, 6)
  tab.pointer_down()
  point(tab, 1, 6)
  tab.press("f")
  wait(3s)
  for column in [2, 3] { point(tab, column, 6) }
  tab.pointer_up()
  for (day, dug) in [(2, 2), (1, 2), (1, 0)] {
    tab.click("Undo")
    expect tab.texts(css(".day")) == ["Day {day}"] and par(tab) == "{dug} dug, par 30"
  }
}

test "Undo keeps 1,000 steps, and forgets any before them" {
  var kept = no_steps(), village = Village(:combe)
  for _ in 0..1003 { kept.change(edit village, it => it.end_day()) }
  while kept.can_undo() { kept.undo(edit village) }
  expect village.day == 4
}
