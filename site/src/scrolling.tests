import test_tabs { BrowserTab, css }
import ./helpers { end_day, is_in_sight, open_game, open_village, visit }
import ./rules/fixtures { row }
import ./rules/solutions { solved }

with test_tabs

fn columns_in_sight(tab: BrowserTab) -> List<Int> {
  row(0, 26).filter(column => is_in_sight(tab, column))
}

fn is_in_window(tab: BrowserTab, part: Str, width: F64, height: F64) -> Bool {
  box = tab.bounding_box(css(part))
  0.0 <= box.x <= width - box.width and 0.0 <= box.y <= height - box.height
}

test "on a phone, a valley opens with its first twelve columns and its figures in sight" {
  set_time_limit(120s)
  tab = open_game()
  tab.resize(390, 800)
  tab.reload()
  for title in ["Ochre Combe", "Valley 1"] {
    if title == "Valley 1" { visit(tab, title) }
    expect columns_in_sight(tab)[..12] == row(0, 12)
    for part in [".day", ".score", ".par", ".end-day", ".stage"] {
      expect is_in_window(tab, part, 390.0, 800.0)
    }

    // The blocks are the size that they were, and the yard is a scroll away.
    canvas = tab.bounding_box(css("canvas"))
    expect canvas.width == 928.0 and canvas.height >= 352.0
    tab.scroll_by(css(".stage"), -1000.0, 0.0)
    expect is_in_sight(tab, -5)
  }

  tab.tap("Road (4)")
  tab.focus(css("article:last-child .wish:last-child"))
  expect is_in_window(tab, "article:last-child .wish:last-child", 390.0, 800.0)
}

test "the road opens at its first family, however far the other cards were scrolled" {
  set_time_limit(120s)
  tab = open_game()
  tab.resize(390, 800)
  end_day(tab)
  tab.click("See their wishes")
  expect tab.bounding_box(css("article:first-child")).x >= 0.0
}

test "turning a phone upright skips the yard, but a change of height leaves the scroll alone" {
  set_time_limit(120s)
  tab = open_game()
  tab.resize(800, 390)
  tab.reload()
  expect is_in_sight(tab, -4)
  tab.resize(390, 800)
  expect columns_in_sight(tab).size >= 12
  tab.scroll_by(css(".stage"), 1000.0, 0.0)
  tab.resize(390, 740)
  expect is_in_sight(tab, 25)
}

test "at any width, the figures and the ending fit" {
  set_time_limit(120s)
  var village = solved(:headland)
  village.play(:dig(village.works.valley.turf(0).moved(0, -2), :open))
  tab = open_village(village)
  for width in [320, 360, 390, 480, 540, 576, 700, 992, 1280] {
    tab.resize(width, 800)
    expect not tab.overflows_horizontally(css("html"))
    for part in [".score", ".par"] { expect tab.bounding_box(css(part)).height < 25.0 }

    (card, buttons) = (tab.bounding_box(css(".finale")), tab.bounding_box(css(".finale .row")))
    expect buttons.y + buttons.height <= card.y + card.height
  }
}
