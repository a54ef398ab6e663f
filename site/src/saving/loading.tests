import json
import test_tabs { BrowserTab, css }
import ../helpers {
  click, click_turf, dug_in, end_day, main_save, open_game, open_village, par, tally, visit,
}
import ../rules/fixtures { begun }
import ../rules/solutions { solved }
import ../rules/valley { named_valleys, valleys }

with test_tabs

const damage_notice = "The save was damaged. Any villages that couldn't be read begin again."

test "a save with a forged block is set aside" {
  tab = open_game()
  click(tab, 0, 6)
  honest = main_save(tab)
  extra = `"fired":[{"origin":{"column":5,"level":6},"layer":"iron","firing":"open"}]`
  for forged in [
    honest.replace(`"fired":[]`, extra),
    honest.replace(`"layer":"ochre"`, `"layer":"blue"`),
  ] {
    tab.store(:local, "potters-town", forged)
    tab.reload()
    expect tally(tab) == [154, 0, 0, 154]
  }
}

test "a damaged village is reported and set aside, and doesn't take the others with it" {
  set_time_limit(120s)
  tab = open_game()
  click(tab, 5, 6)
  visit(tab, "The Saddle")
  click(tab, 0, 5)
  expect not tab.is_visible(damage_notice)
  damaged = main_save(tab).replace(`"ochre","firing"`, `"blue","firing"`)
  tab.store(:local, "potters-town", damaged)
  tab.reload()
  expect tally(tab) == [157, 0, 0, 157]
  visit(tab, "Ochre Combe")
  expect tally(tab) == [153, 1, 0, 154] and tab.is_visible(damage_notice)
  tab.reload()
  expect tally(tab) == [153, 1, 0, 154] and not tab.is_visible(damage_notice)
  expect tab.stored(:local, "potters-town.unread") == damaged
}

test "a damaged village on the shelf is reported once, and set aside" {
  set_time_limit(120s)
  tab = open_game()
  sound = json.encode(Saved { villages: [Village(:numbered(7))] })
  damaged = each("[", sound.replace(`"day":1`, `"day":1000000001`))
  tab.store(:local, "potters-town/Valley 7", damaged)
  expect dug_in(tab, "Valley 7") == 0 and tab.has_text(css(".toast"), "couldn't be read")
  expect tab.stored(:local, "potters-town/Valley 7.unread") == damaged
  tab.reload()
  expect dug_in(tab, "Valley 8") == 0 and dug_in(tab, "Valley 7") == 0
  expect tab.count(css(".toast")) == 0
}

test "a numbered village that's damaged in the main save alone opens from the shelf" {
  set_time_limit(120s)
  tab = open_game()
  visit(tab, "Valley 1")
  click_turf(tab, :numbered(1), 10)
  tab.store(:local, "potters-town", main_save(tab).replace(`"day":1`, `"day":0`))
  tab.reload()
  expect tab.texts(css("option:checked")) == ["Valley 1"] and par(tab) == "1 dug, par 25"
  expect tab.is_visible(damage_notice)
}

test "the main save's copy of a village wins, and a damaged one on the shelf goes quietly" {
  set_time_limit(120s)
  shelved = each(json.encode(Saved { villages: [solved(:numbered(1))] }), "[")
  tab = open_village(begun(:numbered(1)))
  tab.store(:local, "potters-town/Valley 1", shelved)
  tab.reload()
  expect par(tab) == "1 dug, par 25" and tab.count(css(".toast")) == 0
  expect (tab.stored(:local, "potters-town/Valley 1.unread") == shelved) == (shelved == "[")
}

// The main save, without its last few characters.
fn cut_short(tab: BrowserTab, by: Int) -> Text {
  whole = main_save(tab)
  whole[..whole.size - by]
}

// A game with one block dug in each named valley, and Broken Head open.
fn open_three_villages() -> BrowserTab {
  tab = open_game()
  for place in named_valleys {
    visit(tab, place.title())
    click_turf(tab, place, 0)
  }

  tab
}

fn dug_in_each(tab: BrowserTab) -> List<Int> {
  named_valleys.map(place => {
    visit(tab, place.title())
    tally(tab)[1]
  })
}

test "a save that's cut short keeps the villages before the cut" {
  set_time_limit(120s)
  tab = open_three_villages()
  damaged = cut_short(tab, 20)
  tab.store(:local, "potters-town", damaged)
  tab.reload()
  expect dug_in_each(tab) == [1, 1, 0] and tab.is_visible(damage_notice)
  click(tab, 1, 6)
  tab.reload()
  expect dug_in_each(tab) == [1, 1, 1] and tab.count(css(".toast")) == 0
  expect tab.stored(:local, "potters-town.unread") == damaged
}

test "a save that's cut while the page is open loses nothing, since the page has a whole copy" {
  set_time_limit(120s)
  is_heard = each(true, false)
  tab = open_three_villages()

  // The page has read the save as it is now, before a second block is dug in two valleys.
  tab.reload()
  for (title, level) in [("Ochre Combe", 6), ("The Saddle", 5)] {
    visit(tab, title)
    click(tab, 1, level)
  }

  tab.store(:local, "potters-town", cut_short(tab, 20), is_heard: is_heard)
  expect dug_in_each(tab) == [2, 2, 1]
}

test "a numbered village outlasts a cut in the main save, or one after it on the shelf" {
  set_time_limit(120s)
  (key, lost) = each(("potters-town", 20), ("potters-town/Valley 7", 2))
  tab = open_game()
  click(tab, 0, 6)
  visit(tab, "Valley 7")
  click_turf(tab, :numbered(7), 3)
  if key != "potters-town" { visit(tab, "Ochre Combe") }
  whole = tab.stored(:local, key) else panic("it's saved")
  tab.store(:local, key, whole[..whole.size - lost])
  tab.reload()
  if key != "potters-town" { visit(tab, "Valley 7") }
  click_turf(tab, :numbered(7), 4)
  tab.reload()
  expect dug_in(tab, "Ochre Combe") == 1 and dug_in(tab, "Valley 7") == 2
}

test "the largest save that's cut short loses only its last village" {
  set_time_limit(120s)
  tab = open_game()
  whole = json.encode(Saved { villages: valleys.map(solved) })
  tab.store(:local, "potters-town", whole[..whole.size - 20])
  tab.reload()
  visit(tab, "Valley 99")
  expect tab.texts(css(".finale h2")) == ["Valley 99 is a village ★★★"]
  expect dug_in(tab, "Valley 100") == 0
}

// A save that's open at Ochre Combe, on this day, and has The Saddle on day 2.
fn save_on_day(day: Int) -> Text {
  honest = json.encode(Saved { villages: [begun(:combe), begun(:saddle, day: 2)] })
  honest.replace(`"day":1`, "\"day\":{day}")
}

test "a village on the largest possible day is set aside, and the day can be ended" {
  set_time_limit(120s)
  tab = open_game()
  tab.store(:local, "potters-town", save_on_day(9223372036854775807))
  tab.reload()
  expect tab.texts(css(".day")) == ["Day 1"] and tab.has_text(css(".toast"), "couldn't be read")
  end_day(tab)
  expect tab.texts(css(".day")) == ["Day 2"] and tally(tab) == [154, 0, 0, 154]
  visit(tab, "The Saddle")
  expect tally(tab) == [156, 1, 0, 157]
}

test "day 1,000,000,000 ends like any other, and then only its village is lost to a reload" {
  set_time_limit(120s)
  tab = open_game()
  tab.store(:local, "potters-town", save_on_day(1_000_000_000))
  tab.reload()
  end_day(tab)
  expect tab.texts(css(".day")) == ["Day 1000000001"] and tab.count(css(".toast")) == 0
  visit(tab, "The Saddle")
  click(tab, 1, 5)
  tab.reload()
  expect tally(tab) == [155, 2, 0, 157] and tab.has_text(css(".toast"), "couldn't be read")
  visit(tab, "Ochre Combe")
  expect tab.texts(css(".day")) == ["Day 1"]
}
