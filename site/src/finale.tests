import test_tabs { BrowserTab, becomes_true, css }
import ./helpers { click, open_game, save_elsewhere, tally }
import ./rules/solutions { solved }

with test_tabs

fn open_finished() -> BrowserTab {
  tab = open_game()
  save_elsewhere(tab, solved(:combe))
  tab
}

test "a finished village is summed up, and can still lose a wish" {
  set_time_limit(120s)
  tab = open_finished()
  expect tab.texts(css(".finale p")) == [
    "27 blocks of the ground now stand as walls, and the holes have become 1 pond, 1 sunken lane and 1 cellar.",
    "Every wish is met.",
  ]

  // This leaves the Okafors' cellar without a level floor.
  click(tab, 0, 4)
  expect tab.texts(css(".finale p"))[1] == "1 wish is still unmet, and you can go on building."
  tab.click("On to The Saddle")
  expect tally(tab) == [157, 0, 0, 157] and tab.count(css(".finale")) == 0
}

test "the postcard is a PNG that's named for the valley" {
  tab = open_finished()
  tab.click("Keep a postcard")
  expect becomes_true(10s, () => tab.downloads().size == 1)
  card = tab.downloads()[0]
  expect card.name == "Ochre Combe.png" and card.body[1..].starts_with("PNG")
}
