import test_tabs { BrowserTab, css }
import ./helpers { open_game, open_with_blocks, remark, tally }

with test_tabs

fn press_on_picture(tab: BrowserTab, keys: [Str]) {
  tab.focus(css("canvas"))
  for key in keys { tab.press(key) }
}

fn hold(tab: BrowserTab, key: Str, repeats: Int) {
  tab.key_down(key)
  for _ in 0..repeats { tab.key_repeat(key) }
  tab.key_up(key)
}

test "holding Enter digs a block, and doesn't put it back" {
  tab = open_game()
  press_on_picture(tab, ["right"; 5])
  hold(tab, "enter", 3)
  expect tally(tab) == [153, 1, 0, 154]
}

// Holds a key, and expects its first stroke to leave this tally, and no repeat to change it.
fn expect_held(tab: BrowserTab, key: Str, counts: [Int]) {
  tab.key_down(key)
  expect tally(tab)[..3] == counts
  for _ in 0..2 {
    tab.key_repeat(key)
    expect tally(tab)[..3] == counts
  }

  tab.key_up(key)
}

test "a held Enter or Space makes one move at most, of any kind, but a held arrow repeats" {
  set_time_limit(120s)
  key = each("enter", "space")
  tab = open_with_blocks()

  // The first key only brings the cursor out.
  tab.focus(css("canvas"))
  expect_held(tab, key, [146, 8, 0])

  // These dig, put back, lay twice and take down.
  expect_held(tab, key, [145, 9, 0])
  expect_held(tab, key, [146, 8, 0])
  hold(tab, "up", 3)
  expect_held(tab, key, [146, 7, 1])
  expect_held(tab, key, [146, 6, 2])
  hold(tab, "down", 2)
  expect_held(tab, key, [146, 7, 1])
}

test "after tabbing away and back, the first key finds the cursor on the same hole" {
  tab = open_game()
  press_on_picture(tab, ["right"; 5])
  hold(tab, "enter", 3)
  for key in ["tab", "shift+tab", "right"] { tab.press(key) }
  expect remark(tab) == "Put this hole's clay back." and tally(tab) == [153, 1, 0, 154]
  tab.press("enter")
  expect tally(tab) == [154, 0, 0, 154]
}
