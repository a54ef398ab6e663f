import test_tabs { css, wait }
import ./helpers { click, drag, guide, is_in_sight, open_game, pixel_of, point, remark, tally }

with test_tabs

test "README.md's example houses the first family, click by click" {
  set_time_limit(120s)
  tab = open_game()
  for column in 4..8 { click(tab, column, 6) }
  expect guide(tab) == "That's enough for a small house. Fire it, and end the day."
  tab.click("Fire, and end the day")
  wait(3s)
  expect tab.texts(css(".kiln-open .fired")) == ["4 red"]
  for (column, level) in [(25, 5), (25, 6), (24, 5), (24, 6)] { click(tab, column, level) }
  expect guide(tab) == "They like it! End the day, and they'll move in."
  tab.click("End the day")
  wait(3s)
  expect tab.is_visible("The Ashbys moved into No. 25.")
  expect tab.texts(css(".score")) == ["2 of 19 wishes"]
}

test "the game can be played by keys alone" {
  tab = open_game()
  tab.focus(css("canvas"))
  for key in ["left", "left", "enter", "2", "down", "space", "f"] { tab.press(key) }
  wait(3s)
  expect tab.texts(css(".fired")) == ["1 orange", "1 brown"]
  for key in ["right", "up", "up", "c"] { tab.press(key) }
  expect remark(tab) == "Lay one brown block."
  tab.press("enter")
  expect tally(tab) == [152, 1, 1, 154]
  tab.press("ctrl+z")
  expect tally(tab) == [152, 2, 0, 154]
}

test "in a narrow window, the valley scrolls to keep the keys' cursor in sight" {
  set_time_limit(120s)
  tab = open_game()
  tab.resize(each(320, 640), 740)

  // The mouse is left on the picture, and mustn't take the cursor as that slides under it.
  point(tab, 0, 6)
  tab.focus(css("canvas"))
  for column in 1..26 {
    tab.press("right")
    expect is_in_sight(tab, column)
  }

  for column in reverse 0..25 {
    tab.press("left")
    wait(1s)
    expect is_in_sight(tab, column)
  }

  expect remark(tab) == "Dig ochre clay. The open kiln turns it orange."
}

test "the help explains the wishes, and keeps its keys from the game" {
  tab = open_game()
  tab.click("How to play")
  expect tab.has_text(css("dialog"), "A lane view. Dig a dry, open trench 3 long")
  expect tab.has_text(css("dialog"), "Par. It's 5 blocks for each family.")
  expect tab.has_text(css("dialog"), "three if the blocks dug are also at most par")
  expect tab.has_text(css("dialog"), "“Move west” and “Move east” take a whole house")
  tab.press("f")
  wait(3s)
  tab.click("Back to the clay")
  expect tab.count(css("dialog")) == 0 and tab.texts(css(".day")) == ["Day 1"]
}

test "the page fits a phone, where a tap digs the right block after a scroll" {
  tab = open_game()
  tab.resize(360, 740)
  expect not tab.overflows_horizontally(css("html"))
  expect not tab.overflows_horizontally(css(".kiln"))
  tab.scroll_by(css(".stage"), 600.0, 0.0)
  (x, y) = pixel_of(tab, 22.5, 4.5)
  tab.finger_down(css("canvas"), x, y)
  tab.finger_up()
  expect tab.texts(css(".unfired")) == ["1 rose tomorrow"]
}

test "clicking about at random breaks nothing" {
  set_time_limit(120s)
  tab = open_game()
  drag(tab, [(2, 6), (6, 6)])
  tab.run_random_steps(30)
  tab.reload()
  expect tally(tab)[..3].sum() == tally(tab)[3]
}
