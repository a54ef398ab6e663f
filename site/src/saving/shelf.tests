import test_tabs { css, open_tab }
import ../helpers { click_turf, dug_in, main_save, open_game, par, stars, start_over, tally, visit }
import ../rules/saved { read_whole }
import ../rules/solutions { solved }
import ../rules/valley { valleys }

with test_tabs

test "a numbered valley keeps its own village, and another browser finds it undug" {
  set_time_limit(120s)
  tab = open_game()
  visit(tab, "Valley 26")
  (counts, wishes) = (tally(tab), tab.texts(css(".wish")))
  click_turf(tab, :numbered(26), 3)
  visit(tab, "Valley 27")
  tab.reload()
  expect par(tab) == "0 dug, par 30" and dug_in(tab, "Valley 26") == 1

  // A second click on that spot puts the clay back, so that's where the hole is.
  click_turf(tab, :numbered(26), 3)
  expect tally(tab) == counts
  tab.click("Undo")
  expect dug_in(tab, "Valley 27") == 0 and dug_in(tab, "Valley 26") == 1

  fresh = open_tab("/", browser: "another")
  visit(fresh, "Valley 26")
  expect tally(fresh) == counts and fresh.texts(css(".wish")) == wishes
}

test "a shelved village that's started over stays that way" {
  set_time_limit(120s)
  tab = open_game()
  visit(tab, "Valley 1")
  click_turf(tab, :numbered(1), 3)
  expect dug_in(tab, "Valley 2") == 0 and dug_in(tab, "Valley 1") == 1
  start_over(tab)
  tab.reload()
  expect dug_in(tab, "Valley 2") == 0 and dug_in(tab, "Valley 1") == 0
}

test "two tabs share the numbered valleys, whichever of them does the shelving" {
  set_time_limit(120s)
  (first, second) = (open_game(), open_game())
  visit(first, "Valley 1")
  click_turf(first, :numbered(1), 3)
  click_turf(second, :numbered(1), 4)
  visit(second, "Valley 2")
  click_turf(first, :numbered(2), 3)
  expect dug_in(first, "Valley 1") == 2 and par(second) == "2 dug, par 25"
  expect dug_in(second, "Valley 2") == 1
}

test "a tab that slept while its valley was dug and shelved doesn't save over it" {
  set_time_limit(120s)
  tab = open_game()

  // It's showing a new village, which is just what the main save has for a valley that's shelved.
  visit(tab, "Valley 1")
  elsewhere = json.encode(Saved { villages: [solved(:numbered(1))] })
  tab.store(:local, "potters-town/Valley 1", elsewhere, is_heard: false)
  tab.store(:local, "potters-town", json.encode(Saved { valley: :saddle }), is_heard: false)
  click_turf(tab, :numbered(1), 3)
  expect par(tab) == "0 dug, par 35"
  visit(tab, "Valley 1")
  expect stars(tab) == "★★★"
}

test "the open village outlasts a tab that knows only the named valleys" {
  set_time_limit(120s)
  tab = open_game()
  visit(tab, "Valley 1")
  click_turf(tab, :numbered(1), 3)
  tab.store(:local, "potters-town", `{"valley":"saddle","villages":[]}`)
  expect par(tab) == "0 dug, par 35" and dug_in(tab, "Valley 1") == 1
}

test "a village that can't be shelved is kept until it can" {
  set_time_limit(120s)
  tab = open_game()
  visit(tab, "Valley 1")
  tab.set_storage_full(true)
  click_turf(tab, :numbered(1), 3)
  expect dug_in(tab, "Valley 2") == 0 and dug_in(tab, "Valley 1") == 1
  visit(tab, "Valley 2")
  tab.set_storage_full(false)
  visit(tab, "Valley 3")
  tab.reload()
  expect dug_in(tab, "Valley 1") == 1
}

test "with a village in every valley, the main save has no more than four" {
  set_time_limit(120s)
  tab = open_game()
  tab.store(:local, "potters-town", json.encode(Saved { villages: valleys.map(solved) }))
  visit(tab, "Valley 100")
  expect read_whole(main_save(tab))?.villages.size == 4 and main_save(tab).size < 40_000
  tab.reload()
  for title in ["Valley 1", "Valley 50", "Valley 100", "The Saddle"] {
    visit(tab, title)
    expect tab.texts(css(".finale h2")) == ["{title} is a village ★★★"]
  }
}
