import test_tabs { css }
import ./helpers {
  black, click, drag, open_game, open_village, open_with_blocks, pixel_of, point, red, remark,
  shows, tally,
}
import ./rules/clay { Firing }
import ./rules/fixtures { at }

with test_tabs

test "the ground is drawn in its bands" {
  tab = open_game()
  expect shows(tab, 1.5, 6.5, (210, 162, 86))
  expect shows(tab, 5.5, 6.5, (178, 100, 77))
  expect shows(tab, 10.5, 4.5, (227, 213, 186))
  expect shows(tab, 24.5, 4.5, (133, 147, 168))
  expect shows(tab, 1.5, 0.5, (151, 164, 121))
}

test "dug clay leaves a hole, and goes to the chosen kiln" {
  tab = open_game()
  point(tab, 5, 6)
  expect remark(tab) == "Dig iron clay. The open kiln turns it red."
  click(tab, 5, 6)
  tab.click("Dig for the sawdust pit")
  drag(tab, [(11, 5), (13, 5)])
  expect tab.texts(css(".tally")) == ["150 in the ground + 4 in kilns + 0 in walls = 154"]
  expect tab.texts(css(".load")) == ["1 / 12", "3 / 12"]
  expect tab.texts(css(".kiln-open .unfired")) == ["1 red tomorrow"]
  expect tab.texts(css(".kiln-sawdust .unfired")) == ["1 gray tomorrow", "2 black tomorrow"]
  expect shows(tab, 5.5, 6.4, (100, 58, 45))
}

test "a second click puts the clay back, but a drag that doubles back doesn't" {
  tab = open_game()
  drag(tab, [(1, 6), (3, 6), (1, 6)])
  expect tally(tab) == [151, 3, 0, 154]
  click(tab, 2, 6)
  expect tally(tab) == [152, 2, 0, 154] and shows(tab, 2.5, 6.4, (210, 162, 86))
}

test "a drag that begins on a hole puts clay back, and digs none" {
  tab = open_game()
  drag(tab, [(1, 6), (3, 6)])
  drag(tab, [(2, 6), (5, 6)])
  expect tally(tab) == [153, 1, 0, 154]
}

test "water fills a hole up to the waterline" {
  tab = open_game()
  drag(tab, [(17, 4), (17, 3), (18, 3), (18, 4)])
  expect shows(tab, 17.5, 3.5, (54, 130, 153)) and shows(tab, 17.8, 4.45, (120, 103, 89))
}

test "a lane is open to the sky, with nothing across its top" {
  set_time_limit(120s)
  tab = open_game()
  drag(tab, [(9, 5), (11, 5)])
  downs = (173, 194, 140)
  for y in [5.7, 5.85, 6.0] { expect shows(tab, 10.5, y, downs) }

  // Two blocks make only a pit, which shows its far wall.
  click(tab, 9, 5)
  expect shows(tab, 10.5, 5.4, (100, 58, 45))
}

test "a finger digs by tapping, and not if it slides or is interrupted" {
  tab = open_game()
  (x, y) = pixel_of(tab, 5.5, 6.5)
  tab.finger_down(css("canvas"), x, y)
  tab.cancel_touch()
  tab.finger_down(css("canvas"), x, y)
  tab.finger_move(css("canvas"), x - 80.0, y)
  tab.finger_up()
  expect tally(tab) == [154, 0, 0, 154]
  tab.finger_down(css("canvas"), x, y)
  tab.finger_up()
  expect tally(tab) == [153, 1, 0, 154]
}

test "blocks are laid in the picked color, and drop when one below is taken down" {
  set_time_limit(120s)
  tab = open_with_blocks()
  tab.click("Build with black from the sawdust pit")
  click(tab, 20, 9)
  tab.click("Build with red from the open kiln")
  click(tab, 20, 9)
  expect tally(tab) == [146, 6, 2, 154]
  expect shows(tab, 20.2, 5.12, black) and shows(tab, 20.2, 6.12, red)
  point(tab, 20, 5)
  expect remark(tab) == "Take down this black block: iron clay, from the sawdust pit."
  click(tab, 20, 5)
  expect shows(tab, 20.2, 5.12, red) and tab.texts(css(".fired")) == ["2 red", "5 black"]
}

const orange = (232, 122, 48)
const yellow = (238, 203, 79)
const rose = (227, 145, 156)
const white = (247, 240, 227)
const gray = (158, 153, 148)
const slate = (74, 96, 130)
const brown = (119, 78, 49)

// Columns 2 and 3 each go down through ochre, iron, more iron, chalk, blue and green. One is dug
// for each kiln, and its blocks are laid in a row from column 16, with the sawdust pit's on top.
fn with_every_color() -> Village {
  var village = Village(:combe)
  for (column, kiln) in [(2, Firing.open), (3, Firing.sawdust)] {
    for level in reverse 1..7 { village.play(:dig(at(column, level), kiln)) }
    village.end_day()
    for along in 16..22 { village.play(:lay(along, village.works.fired[0].color())) }
  }

  village
}

test "a wall is painted in the color that each clay takes in each kiln" {
  set_time_limit(120s)
  tab = open_village(with_every_color())
  for along, color in [orange, red, red, white, rose, yellow] {
    expect shows(tab, 16.2 + F64(along), 5.12, color)
  }

  for along, color in [brown, black, black, gray, slate, black] {
    expect shows(tab, 16.2 + F64(along), 6.12, color)
  }
}

test "a drag that runs out of its color doesn't go on in another" {
  tab = open_with_blocks()
  drag(tab, [(20, 6), (20, 5), (21, 5), (21, 6)])
  expect tab.texts(css(".fired")) == ["5 black"] and tally(tab) == [146, 5, 3, 154]
  expect remark(tab) == "There are no fired red blocks left."
}

test "pointing at a block in a wall marks the hole that it came from" {
  tab = open_with_blocks()
  click(tab, 20, 5)
  chalk = (255, 253, 245)
  expect not shows(tab, 4.5, 6.5, chalk)
  point(tab, 20, 5)
  expect shows(tab, 4.5, 6.5, chalk)
}
