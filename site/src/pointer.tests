import test_tabs { BrowserTab, css, wait }
import ./helpers {
  hold, is_in_sight, open_game, open_with_blocks, point, remark, save_elsewhere, tally, visit,
  wish_line,
}
import ./rules/fixtures { with_fired }
import ./rules/village { Village }

with test_tabs

fn press_on_picture(tab: BrowserTab, keys: [Str]) {
  tab.focus(css("canvas"))
  for key in keys { tab.press(key) }
}

test "holding Enter digs a block, and doesn't put it back" {
  tab = open_game()
  press_on_picture(tab, ["right"; 5])
  hold(tab, "enter", 3)
  expect tally(tab) == [153, 1, 0, 154]
}

// Holds a key, and expects its first stroke to leave this tally, and no repeat to change it.
fn expect_held(tab: BrowserTab, key: Str, counts: [Int]) {
  tab.key_down(key)
  expect tally(tab)[..3] == counts
  for _ in 0..2 {
    tab.key_repeat(key)
    expect tally(tab)[..3] == counts
  }

  tab.key_up(key)
}

test "a held Enter or Space makes one move at most, of any kind, but a held arrow repeats" {
  set_time_limit(120s)
  key = each("enter", "space")
  tab = open_with_blocks()

  // The first key only brings the cursor out.
  tab.focus(css("canvas"))
  expect_held(tab, key, [146, 8, 0])

  // These dig, put back, lay twice and take down.
  expect_held(tab, key, [145, 9, 0])
  expect_held(tab, key, [146, 8, 0])
  hold(tab, "up", 3)
  expect_held(tab, key, [146, 7, 1])
  expect_held(tab, key, [146, 6, 2])
  hold(tab, "down", 2)
  expect_held(tab, key, [146, 7, 1])
}

test "after tabbing away and back, the first key finds the cursor on the same hole" {
  tab = open_game()
  press_on_picture(tab, ["right"; 5])
  hold(tab, "enter", 3)
  for key in ["tab", "shift+tab", "right"] { tab.press(key) }
  expect remark(tab) == "Put this hole's clay back." and tally(tab) == [153, 1, 0, 154]
  tab.press("enter")
  expect tally(tab) == [154, 0, 0, 154]
}

// The ways to leave the picture.
type Errand = pick_a_kiln | end_the_day | cross_with_mouse | scroll_away

fn run_errand(tab: BrowserTab, errand: Errand) {
  match errand {
    :pick_a_kiln => tab.press_in("Dig for the sawdust pit", "enter")
    :end_the_day => {
      tab.press_in(css(".end-day"), "enter")
      wait(3s)
    }
    :cross_with_mouse => {
      tab.click("Dig for the open kiln")
      point(tab, 19, 4)
    }
    :scroll_away => {
      tab.scroll_by(css(".stage"), -1000.0, 0.0)
      tab.focus(wish_line("A sea view"))
    }
  }
}

test "however the picture was left, any first key only brings the cursor back, in sight" {
  set_time_limit(120s)
  errand = Errand.all[each(0..Errand.all.size)]
  var village = with_fired([22])
  village.play(:lay(21, :rose))
  tab = open_game()
  tab.resize(390, 600)
  save_elsewhere(tab, village)
  press_on_picture(tab, ["down", "down"])
  hold(tab, "right", 20)
  for key in ["left", "right", "up", "down", "enter", "space"] {
    run_errand(tab, errand)
    expect not remark(tab).starts_with("Take down")
    press_on_picture(tab, [key])
    expect remark(tab).starts_with("Take down this rose block") and tally(tab) == [153, 0, 1, 154]
    expect is_in_sight(tab, 21) and tab.bounding_box(css("canvas")).y.round() >= 0.0
  }
}

test "the cursor starts afresh after a reload, or a change of valley in any tab" {
  set_time_limit(120s)
  tab = open_game()
  press_on_picture(tab, ["right"; 5])
  match each("reload", "there and back", "another tab") {
    "reload" => tab.reload()
    "there and back" => for title in ["The Saddle", "Ochre Combe"] { visit(tab, title) }
    else => save_elsewhere(tab, Village(:saddle))
  }

  press_on_picture(tab, ["enter", "enter"])
  expect tally(tab)[1] == 1

  // Only in the westmost column does this leave the cursor on the hole.
  tab.press("left")
  expect remark(tab) == "Put this hole's clay back."
}

test "a click on the picture takes the cursor, and the keys go on from there" {
  tab = open_game()
  press_on_picture(tab, ["right", "right", "tab"])
  point(tab, 14, 5)
  tab.pointer_down()
  tab.pointer_up()
  expect remark(tab) == "Put this hole's clay back."
  for key in ["tab", "shift+tab", "right"] { tab.press(key) }
  expect remark(tab) == "Put this hole's clay back."
  tab.press("right")
  expect remark(tab) == "Dig chalk clay. The open kiln turns it white."
}
