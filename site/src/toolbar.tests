import test_tabs { css, wait }
import ./helpers { build, end_day, open_with_blocks }

with test_tabs

test "on a phone, the next day can be ended while a notice shows" {
  set_time_limit(120s)
  tab = open_with_blocks()
  build(tab, 20, ["red", "red", "black", "black"])
  tab.resize(390, 800)
  end_day(tab)
  expect tab.is_visible("The Ashbys moved into No. 21.")
  for part in [".day", ".score", ".end-day"] {
    box = tab.bounding_box(css(part))
    expect box.y >= 0.0 and not box.overlaps(tab.bounding_box(css(".toast")))
  }

  tab.tap("End the day")
  wait(3s)
  expect tab.texts(css(".day")) == ["Day 4"]
}
