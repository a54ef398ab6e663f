import test_tabs { BrowserTab, css }
import ./helpers { open_game, tally }

with test_tabs

fn press_on_picture(tab: BrowserTab, keys: [Str]) {
  tab.focus(css("canvas"))
  for key in keys { tab.press(key) }
}

fn hold(tab: BrowserTab, key: Str, repeats: Int) {
  tab.key_down(key)
  for _ in 0..repeats { tab.key_repeat(key) }
  tab.key_up(key)
}

test "holding Enter digs a block, and doesn't put it back" {
  tab = open_game()
  press_on_picture(tab, ["right"; 5])
  hold(tab, "enter", 3)
  expect tally(tab) == [153, 1, 0, 154]
}
