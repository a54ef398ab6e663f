import json
import test_tabs { BrowserTab, css, open_blank_tab }
import ../helpers {
  click, drag, end_day, open_game, open_village, par, save_elsewhere, stars, start_over, tally,
  visit,
}
import ../rules/fixtures { dig_turf, row }
import ../rules/saved { Saved }
import ../rules/solutions { solved }

with test_tabs

// The page wrote this before there were stars. The Saddle is open, with one block dug, and Broken
// Head is finished.
const old_save: Str = embed "save_before_stars.json"

// The picker's lines that have stars.
fn bests(tab: BrowserTab) -> List<Text> { tab.texts(css("option")).filter(it => it.contains("★")) }

// A finished Ochre Combe that's two blocks over par. The grass of columns 12 to 14 isn't yet fired.
fn over_par() -> Village {
  var village = solved(:combe)
  dig_turf(edit village, row(12, 15))
  village
}

test "a best doesn't fall when the village loses its stars, or is started over" {
  set_time_limit(120s)
  tab = open_game()
  expect bests(tab).is_empty()
  save_elsewhere(tab, solved(:combe))
  drag(tab, [(12, 5), (13, 5)])
  expect stars(tab) == "★★☆" and bests(tab) == ["Ochre Combe ★★★"]
  click(tab, 20, 9)
  expect stars(tab) == "★☆☆"
  start_over(tab)
  tab.reload()
  visit(tab, "The Saddle")
  expect bests(tab) == ["Ochre Combe ★★★"]
}

test "stars that last for one move are kept through Undo, and shown in every tab" {
  set_time_limit(120s)
  (first, second) = (open_game(), open_game())
  save_elsewhere(first, over_par())
  click(first, 12, 5)
  expect bests(first) == ["Ochre Combe ★★☆"]
  click(first, 13, 5)
  first.click("Undo")
  expect par(first) == "31 dug, par 30"
  start_over(second)
  first.reload()
  for tab in [first, second] { expect bests(tab) == ["Ochre Combe ★★★"] }
}

test "the night that houses the last family sets a best, but one that's called off doesn't" {
  set_time_limit(120s)
  tab = open_game()
  text = json.encode(Saved { villages: [solved(:combe)] })
  tab.store(:local, "potters-town", text.replace(`,{"family":5,"plot":{"from":2,"to":4}}`, ""))
  tab.click(css(".end-day"))
  tab.press("ctrl+z")
  expect bests(tab).is_empty()
  end_day(tab)
  tab.click("Undo")
  expect tab.count(css(".stars")) == 0 and bests(tab) == ["Ochre Combe ★★★"]
}

test "a move that a sleeping tab drops earns nothing" {
  set_time_limit(120s)
  tab = open_village(over_par())
  click(tab, 12, 5)
  save_elsewhere(tab, Village(:combe), is_heard: false)
  click(tab, 13, 5)
  expect par(tab) == "0 dug, par 30" and bests(tab) == ["Ochre Combe ★★☆"]
}

test "a sleeping tab's new best doesn't erase a better one, or another valley's" {
  set_time_limit(120s)
  tab = open_game()
  elsewhere = `{"stars":[["combe",3],[{"numbered":9},1]]}`
  tab.store(:local, "potters-town-bests", elsewhere, is_heard: false)
  save_elsewhere(tab, over_par())
  tab.reload()
  expect bests(tab) == ["Ochre Combe ★★★", "Valley 9 ★☆☆"]
}

test "a save from before there were stars opens as it was left, and its stars count at once" {
  set_time_limit(120s)
  tab = open_blank_tab()
  tab.store(:local, "potters-town", old_save)
  tab.visit("/")
  tab.set_frame_rate(2)
  expect bests(tab) == ["Broken Head ★★★"] and tally(tab) == [156, 1, 0, 157]
  expect tab.count(css(".toast")) == 0
  visit(tab, "Broken Head")
  expect tab.texts(css(".score")) == ["27 of 27 wishes"] and par(tab) == "37 dug, par 40"
  expect tab.is_visible("On to Valley 1")
  start_over(tab)
  tab.reload()
  expect par(tab) == "0 dug, par 40" and bests(tab) == ["Broken Head ★★★"]
}

test "the bests outlast a damaged save, and damaged bests are counted afresh" {
  set_time_limit(120s)
  tab = open_village(solved(:saddle))
  tab.store(:local, "potters-town", "[")
  tab.reload()
  expect bests(tab) == ["The Saddle ★★★"]
  save_elsewhere(tab, over_par())
  tab.store(:local, "potters-town-bests", `{"stars":[["combe",4]]}`)
  tab.reload()
  expect bests(tab) == ["Ochre Combe ★★☆"] and tab.has_text(css(".toast"), "stars couldn't be read")
}
