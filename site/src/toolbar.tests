import test_tabs { css, wait }
import ./helpers { build, click, drag, end_day, open_game, open_with_blocks, par, visit }

with test_tabs

test "the blocks dug and the par are shown from the start" {
  set_time_limit(120s)
  tab = open_game()
  expect par(tab) == "0 dug, par 30"
  drag(tab, [(0, 6), (2, 6)])
  click(tab, 1, 6)
  expect par(tab) == "2 dug, par 30"
  end_day(tab)
  expect par(tab) == "2 dug, par 30" and tab.count(css(".stars")) == 0
  for (title, figures) in [("The Saddle", "0 dug, par 35"), ("Broken Head", "0 dug, par 40")] {
    visit(tab, title)
    expect par(tab) == figures
  }
}

test "the picker lists a hundred numbered valleys, whose families and par grow" {
  set_time_limit(120s)
  tab = open_game()
  titles = tab.texts(css("option"))
  expect titles.size == 103 and titles[2..5] == ["Broken Head", "Valley 1", "Valley 2"]
  for (number, families, blocks) in [
    (1, 5, 25), (25, 5, 25), (26, 6, 30), (75, 7, 35), (76, 8, 40), (100, 8, 40),
  ] {
    visit(tab, "Valley {number}")
    expect par(tab) == "0 dug, par {blocks}" and tab.is_visible("Settled (0 of {families})")
  }
}

test "on a phone, the next day can be ended while a notice shows" {
  set_time_limit(120s)
  tab = open_with_blocks()
  build(tab, 20, ["red", "red", "black", "black"])
  tab.resize(390, 800)
  end_day(tab)
  expect tab.is_visible("The Ashbys moved into No. 21.")
  for part in [".day", ".score", ".end-day"] {
    box = tab.bounding_box(css(part))
    expect box.y >= 0.0 and not box.overlaps(tab.bounding_box(css(".toast")))
  }

  tab.tap("End the day")
  wait(3s)
  expect tab.texts(css(".day")) == ["Day 4"]
}

test "at any width, a notice is in sight and covers neither the toolbar nor the guide" {
  set_time_limit(120s)
  tab = open_game()

  // The notice of a damaged save stays until it's dismissed.
  tab.store(:local, "potters-town", "[")
  tab.reload()
  for width in 320..=1400 by 40 {
    tab.resize(width, 480)
    for down in [-1000.0, 30.0, 1000.0] {
      tab.scroll_by(css(".stage"), 0.0, down)
      notice = tab.bounding_box(css(".toast"))
      expect 0.0 <= notice.x <= F64(width) - notice.width
      expect 0.0 <= notice.y <= 480.0 - notice.height
      expect not tab.bounding_boxes(css("header, .guide")).any(box => box.overlaps(notice))
    }
  }
}
