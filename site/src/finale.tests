import test_tabs { becomes_true, css }
import ./helpers { click, open_village, par, save_elsewhere, stars, start_over, tally }
import ./rules/solutions { solved }

with test_tabs

test "a finished village is summed up, and can still lose a wish" {
  set_time_limit(120s)
  tab = open_village(solved(:combe))
  expect tab.texts(css(".finale p")) == [
    "27 blocks of the ground now stand as walls, and the holes have become 1 pond, 1 sunken lane and 1 cellar.",
    "Every wish is met. You kept to the par of 30, and have all three stars.",
  ]

  // This leaves the Okafors' cellar without a level floor.
  click(tab, 0, 4)
  expect tab.texts(css(".finale p"))[1]
    == "1 wish is still unmet, and you can go on building. The second star takes meeting every wish."
  tab.click("On to The Saddle")
  expect tally(tab) == [157, 0, 0, 157] and tab.count(css(".finale")) == 0
}

test "the ending's stars follow the village as it stands" {
  set_time_limit(120s)
  tab = open_village(solved(:combe))
  expect (par(tab), stars(tab)) == ("29 dug, par 30", "★★★")
  click(tab, 12, 5)
  expect (par(tab), stars(tab)) == ("30 dug, par 30", "★★★")
  click(tab, 13, 5)
  expect (par(tab), stars(tab)) == ("31 dug, par 30", "★★☆")
  expect tab.texts(css(".next-star"))
    == ["The third star takes at most 30 blocks dug, and you've dug 31."]
  click(tab, 13, 5)
  expect stars(tab) == "★★★"

  // A third storey here takes the Morels' walls under half rose.
  click(tab, 20, 9)
  expect stars(tab) == "★☆☆" and tab.attribute(css(".stars"), "aria-label") == "1 of 3 stars"
  start_over(tab)
  expect (par(tab), stars(tab)) == ("0 dug, par 30", "")
}

test "Broken Head's ending offers Valley 1, and Valley 100's offers nothing" {
  set_time_limit(120s)
  tab = open_village(solved(:headland))
  tab.click("On to Valley 1")
  expect par(tab) == "0 dug, par 25"
  save_elsewhere(tab, solved(:numbered(100)))
  expect tab.texts(css(".finale h2")) == ["Valley 100 is a village ★★★"]
  expect tab.texts(css(".finale button")) == ["Keep a postcard"]
  tab.click("Keep a postcard")
  expect becomes_true(10s, () => tab.downloads().map(card => card.name) == ["Valley 100.png"])
}

test "the postcard is a PNG that's named for the valley" {
  tab = open_village(solved(:combe))
  tab.click("Keep a postcard")
  expect becomes_true(10s, () => tab.downloads().size == 1)
  card = tab.downloads()[0]
  expect card.name == "Ochre Combe.png" and card.body[1..].starts_with("PNG")
}
