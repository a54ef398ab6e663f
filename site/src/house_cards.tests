import test_tabs { BrowserTab, css, wait }
import ./helpers {
  black, build, click, drag, hold, main_save, open_game, open_phone, open_village, open_with_blocks,
  par, point, red, remark, save_elsewhere, show_cards, shows, tally, verdicts,
}
import ./rules/clay { Firing }
import ./rules/fixtures { build_house, dig_turf, lay_house, row, with_fired, with_house }
import ./rules/saved { read_whole }
import ./rules/valley { Valley }
import ./rules/village { Village }

with test_tabs

fn open_houses(village: Village) -> BrowserTab {
  tab = open_village(village)
  show_cards(tab, "Empty houses")
  tab
}

fn open_no_21() -> BrowserTab { open_houses(with_house(20)) }

fn numbers(tab: BrowserTab) -> List<Int> {
  tab.texts(css(".cards h2")).filter_map(it => it.words().list()[1].to_int())
}

// The first line is the house's one color.
fn features(tab: BrowserTab) -> List<Text> { tab.texts(css(".cards li"))[1..] }

fn button(number: Int, way: Str) -> Text {
  css("[aria-label='No. {number}'] button", text: "Move {way}")
}

fn saved_village(tab: BrowserTab) -> Village {
  saved = read_whole(main_save(tab)) else panic("the save is sound")
  saved.village_in(:combe)
}

test "a house's card gains a pond view only when the well beside it is widened" {
  set_time_limit(120s)
  tab = open_with_blocks()
  build(tab, 16, ["black"; 4])
  show_cards(tab, "Empty houses (1)")
  drag(tab, [(19, 4), (19, 3)])
  expect tab.texts(css(".cards li")) == ["4 black", "A sea view", "A lane view"]
  drag(tab, [(20, 4), (20, 3)])
  expect tab.texts(css(".cards li")) == ["4 black", "A sea view", "A pond view", "A lane view"]
}

test "Enter moves a house again and again, and each move is saved and can be undone" {
  set_time_limit(120s)
  tab = open_no_21()
  tab.press_in("Move west", "tab")
  for number in 22..=25 {
    tab.press("enter")
    expect numbers(tab) == [number] and tab.is_focused("Move east")
  }

  before = saved_village(tab)
  tab.press("enter")
  expect remark(tab) == "This house is already at the valley's east end."
  expect saved_village(tab) == before and tab.is_focused("Move east")
  expect tab.texts(css(".day")) == ["Day 2"] and par(tab) == "4 dug, par 30"
  tab.click("Undo")
  expect numbers(tab) == [24]
  tab.click("Redo")
  expect numbers(tab) == [25]
  tab.reload()
  show_cards(tab, "Empty houses")
  expect numbers(tab) == [25]
}

test "a house climbs the steps in the hill, and takes the views of each place" {
  set_time_limit(120s)
  tab = open_no_21()
  for _ in 0..4 { tab.click("Move west") }
  expect numbers(tab) == [17] and features(tab) == ["A sea view"]
  for number in reverse 9..=15 {
    tab.click("Move west")
    expect numbers(tab) == [number] and features(tab) == ["A mountain view", "A sea view"]
  }

  for number in [7, 6, 5] {
    tab.click("Move west")
    expect numbers(tab) == [number]
    expect features(tab) == ["A mountain view", "A sea view", "A lane view"]
  }

  tab.click("Move west")
  expect numbers(tab) == [5]
  expect remark(tab) == "There's no level grass to the west that's wide enough for this house."
  tab.click("Move east")
  expect numbers(tab) == [6] and tab.count(css(".refused")) == 0
}

test "a house passes over a pit, and back" {
  set_time_limit(120s)
  tab = open_no_21()
  click(tab, 22, 4)
  tab.click("Move east")
  expect numbers(tab) == [24]
  tab.click("Move west")
  expect numbers(tab) == [21]

  // Each is a step of its own, and so is the dig before them.
  for number in [24, 21] {
    tab.click("Undo")
    expect numbers(tab) == [number] and tally(tab) == [149, 1, 4, 154]
  }
}

test "a cellar stays behind" {
  set_time_limit(120s)
  tab = open_no_21()
  for _ in 0..12 { tab.click("Move west") }
  drag(tab, [(6, 5), (7, 5)])
  expect numbers(tab) == [7] and features(tab).has("A cellar")
  tab.click("Move west")
  expect numbers(tab) == [6] and features(tab).has("A cellar")
  tab.click("Move west")
  expect numbers(tab) == [5] and not features(tab).has("A cellar")
  works = saved_village(tab).works
  expect [6, 7].all(column => works.is_hole(Valley.combe.turf(column).moved(0, -1)))
}

test "a house moves block for block, however full the kilns are" {
  set_time_limit(120s)
  var village = Village(:combe)
  dig_turf(edit village, row(4, 8))
  dig_turf(edit village, row(8, 11), kiln: :sawdust)
  village.end_day()
  stacks: List<List<Color>> = [[:red, :red, :black], [:black, :red], [:red, :black]]
  for at, stack in stacks {
    for color in stack { village.play(:lay(16 + at, color)) }
  }

  clay = Valley.combe.ground().keys().filter(it => it.column < 11 and village.works.ground.has(it))
  for at, spot in clay[..24] { village.play(:dig(spot, Firing.all[at % 2])) }
  tab = open_houses(village)
  tab.click("Move west")
  expect numbers(tab) == [14] and tab.texts(css(".load")) == ["12 / 12", "12 / 12"]
  works = saved_village(tab).works
  expect works.walls[13..16] == village.works.walls[16..19]
  expect works.raw == village.works.raw and works.fired.is_empty()
  expect shows(tab, 13.2, 6.12, red) and shows(tab, 14.2, 6.12, black)
}

test "a family judges a moved house at once, and it can't be moved at night or once it's theirs" {
  set_time_limit(120s)
  tab = open_houses(with_house(16, dug_from: 4, kiln: :sawdust))
  show_cards(tab, "Waiting")
  expect verdicts(tab)[1] == "No. 17 meets 1, but they need 2."
  show_cards(tab, "Empty houses")
  tab.click("Move west")
  show_cards(tab, "Waiting")
  expect verdicts(tab)[1] == "They'll move into No. 15 tonight."
  show_cards(tab, "Empty houses")
  tab.click(css(".end-day"))
  tab.click("Move west")
  expect numbers(tab) == [15] and remark(tab) == "No house can be moved until morning."
  wait(3s)
  expect tab.count(css(".refused")) == 0
  show_cards(tab, "Settled")
  expect tab.texts(css(".cards h2")) == ["The Okafors cheese makers"]
  expect verdicts(tab) == ["At home in No. 15."]
  expect tab.count(css(".cards button")) == 0
}

// Day 2, with Nos. 9, 12, 17 and 20 standing empty.
fn with_four_houses() -> Village {
  var village = Village(:combe)
  dig_turf(edit village, row(0, 8))
  for column in 0..8 {
    village.play(:dig(Valley.combe.turf(column).moved(0, -1), :sawdust))
  }

  village.end_day()
  for west in [8, 11, 16, 19] { build_house(edit village, west) }

  village
}

test "the focus stays with a house that passes others, and its card stays in sight" {
  set_time_limit(120s)
  tab = open_houses(with_four_houses())
  tab.resize(each(1366, 390), 768)
  presses = [
    ("east", 17, 23, [9, 12, 23, 20]), ("west", 23, 17, [9, 12, 17, 20]),
    ("east", 9, 15, [15, 12, 17, 20]), ("east", 15, 23, [23, 12, 17, 20]),
    ("west", 23, 15, [15, 12, 17, 20]), ("west", 15, 9, [9, 12, 17, 20]),
  ]

  for (way, from, to, all) in presses {
    tab.press_in(button(from, way), "enter")
    expect numbers(tab) == all and tab.is_focused(button(to, way))
    (box, cards) = (tab.bounding_box(button(to, way)), tab.bounding_box(css(".cards")))
    expect cards.x <= box.x and box.x + box.width <= cards.x + cards.width
  }
}

// Clicks or taps a point of the window, whatever is there by now.
fn press_at(tab: BrowserTab, x: F64, y: F64, is_touch: Bool) {
  whole = tab.bounding_box(css("main"))
  if is_touch {
    tab.finger_down(css("main"), x - whole.x, y - whole.y)
    tab.finger_up()
  } else {
    tab.point_at(css("main"), x - whole.x, y - whole.y)
    tab.pointer_down()
    tab.pointer_up()
  }

  wait(1s)
}

test "three presses in one place move one house, and the cards are in order when they're next opened" {
  set_time_limit(120s)
  (width, is_touch) = each((1366, false), (390, true))
  var village = with_fired(row(0, 8))
  for west in [19, 16] { build_house(edit village, west) }
  tab = open_houses(village)
  tab.resize(width, 800)
  tab.hover(button(20, "west"))
  box = tab.bounding_box(button(20, "west"))
  for number in [15, 14, 13] {
    press_at(tab, box.x + 20.0, box.y + 10.0, is_touch)
    expect numbers(tab) == [17, number]
    expect saved_village(tab).works.walls[16..18] == village.works.walls[16..18]
  }

  show_cards(tab, "Waiting")
  show_cards(tab, "Empty houses")
  expect numbers(tab) == [13, 17]
}

test "a pressed button stays put, even if it's half hidden, and no other house moves" {
  set_time_limit(120s)
  (width, height, is_touch) = each((1366, 768, false), (580, 500, false), (320, 640, true))
  (number, way) = each((20, "west"), (12, "east"))
  village = with_four_houses()
  tab = open_houses(village)
  tab.resize(width, height)
  pressed = css("#{tab.attribute(button(number, way), "id") else panic("it has an id")}")
  tab.hover(pressed)
  (shown, cards) = (tab.bounding_box(pressed), tab.bounding_box(css(".cards")))
  tab.scroll_by(css(".cards"), shown.x + 40.0 - cards.x - cards.width, 0.0)
  wait(1s)
  box = tab.bounding_box(pressed)

  // These take the house past others, and on until it's refused.
  for press in 0..9 {
    if press == 4 { tab.press("ctrl+z") }
    press_at(tab, box.x + 20.0, box.y + 3.0, is_touch)
    expect tab.bounding_box(pressed) == box
    walls = saved_village(tab).works.walls
    for other in [9, 12, 17, 20] {
      expect (walls[other - 1] == village.works.walls[other - 1]) == (other != number)
    }
  }

  expect tab.count(css(".refused")) == 1
}

test "a refusal's words don't shift the buttons on a touch screen, where the text is larger" {
  set_time_limit(120s)
  tab = open_phone(390, 800)
  save_elsewhere(tab, with_four_houses())
  show_cards(tab, "Empty houses")
  widths = [320, 330, 360, 390, 575, 576, 600, 680, 844]
  var tops = List<List<F64>>()

  // There's no refusal at first, then the longest, and then a shorter one.
  for number in [12, 9, 9] {
    tops.push(widths.map(width => {
      tab.resize(width, 500)
      (tab.bounding_box(css(".cards")).y - tab.bounding_box(css("main")).y).round()
    }))

    tab.tap(button(number, "west"))
    expect tab.count(css(".refused")) == 1
  }

  expect tops[1] == tops[0] and tops[2] == tops[0]
}

test "no other house's button comes under the mouse when a family takes a house overnight" {
  set_time_limit(120s)

  // The Ashbys will take the red No. 9, and nobody wants No. 17 or No. 20.
  var village = Village(:combe)
  dig_turf(edit village, row(4, 8))
  dig_turf(edit village, row(0, 4))
  for column in 0..4 {
    village.play(:dig(Valley.combe.turf(column).moved(0, -1), :sawdust))
  }

  village.end_day()
  for west in [8, 16, 19] { build_house(edit village, west) }
  tab = open_houses(village)
  number = each(9, 17)
  box = tab.bounding_box(button(number, "east"))
  press_at(tab, box.x + 20.0, box.y + 10.0, false)
  tab.press("f")
  wait(3s)
  expect saved_village(tab).homes.map(home => home.family) == [0]
  press_at(tab, box.x + 20.0, box.y + 10.0, false)
  expect numbers(tab) == if number == 9 { [17, 20] } else { [24, 20] }
}

// The heading of each card, and the words of each gap, from left to right.
fn headings(tab: BrowserTab) -> List<Text> { tab.texts(css(".cards h2, .cards .gap")) }

test "a house that's taken down leaves a gap, until it's rebuilt or the tab is opened again" {
  set_time_limit(120s)
  (no_17, no_21) = ("No. 17 2 storeys", "No. 21 2 storeys")
  var village = with_fired(row(0, 8))
  lay_house(edit village, 16, [:red; 4])
  lay_house(edit village, 19, [:orange; 4])
  tab = open_houses(village)
  tab.click(button(20, "east"))
  click(tab, 16, 6)
  expect headings(tab) == ["No longer an empty house.", no_21]
  click(tab, 16, 6)
  expect headings(tab) == [no_17, no_21]
  click(tab, 16, 6)
  for group in ["Waiting", "Empty houses"] { show_cards(tab, group) }
  expect headings(tab) == [no_21]
}

test "a house that's kept off the grass by another wall says so, and stays where it is" {
  set_time_limit(120s)
  var village = with_fired(row(0, 5))
  village.play(:lay(25, :red))
  build_house(edit village, 23)
  tab = open_houses(village)
  tab.click("Move east")
  expect remark(tab)
    == "On the level grass to the east, this house would land on other walls or join them."
  expect numbers(tab) == [24]
}

test "a held Enter or Space moves a house once" {
  set_time_limit(120s)
  key = each("enter", "space")
  tab = open_no_21()
  tab.focus("Move east")
  hold(tab, key, 2)
  expect numbers(tab) == [22]
}

test "a refusal shows with the mouse on the picture, and leaves Undo and Redo as they were" {
  set_time_limit(120s)
  tab = open_houses(with_house(24))
  tab.click("Move west")
  tab.click("Undo")
  tab.focus("Move east")
  point(tab, 10, 5)
  tab.press("enter")
  expect remark(tab) == "This house is already at the valley's east end."
  expect tab.is_disabled("Undo") and not tab.is_disabled("Redo")
}

test "two tabs move one house by turns, and one that has slept only catches up" {
  set_time_limit(120s)
  (first, second) = (open_no_21(), open_game())
  show_cards(second, "Empty houses")
  for tab in [first, second] { tab.click("Move east") }
  expect numbers(first) == [23] and numbers(second) == [23]
  save_elsewhere(first, with_house(10), is_heard: false)
  first.click("Move east")
  expect numbers(first) == [11] and first.is_disabled("Undo")
}

test "a house of 45 blocks in every color moves, and its card keeps the buttons in sight" {
  set_time_limit(120s)
  var village = Village(:combe)
  clay = Valley.combe.ground().keys().filter(it => it.column < 7)
  for at, spot in clay[..45] {
    village.play(:dig(spot, Firing.all[at % 2]))
    village.end_day()
    village.play(:lay(16 + at % 9, village.works.fired[0].color()))
  }

  tab = open_houses(village)
  tab.resize(each(1366, 1000, 320), 768)
  tab.click("Move east")
  expect saved_village(tab).works.walls[17..] == village.works.walls[16..25]
  expect numbers(tab) == [18] and tab.count(css(".cards li")) == 11
  (box, card) = (tab.bounding_box(css(".moves")), tab.bounding_box(css(".cards article")))
  expect card.height < 180.0
  expect box.y + box.height <= card.y + card.height and box.x + box.width <= card.x + card.width
}
