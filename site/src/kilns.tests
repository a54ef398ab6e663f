import test_tabs { css }
import ./helpers { black, click, drag, end_day, open_game, open_village, point, red, remark, shows }
import ./rules/fixtures { with_fired }

with test_tabs

test "a night fires the clay, and each kiln gives it its own color" {
  tab = open_game()
  click(tab, 5, 6)
  tab.click("Dig for the sawdust pit")
  drag(tab, [(6, 6), (7, 6)])
  end_day(tab)
  expect tab.texts(css(".day")) == ["Day 2"] and tab.count(css(".unfired")) == 0
  expect tab.texts(css(".kiln-open .fired")) == ["1 red"]
  expect tab.texts(css(".kiln-sawdust .fired")) == ["2 black"]
  expect shows(tab, -4.25, 7.56, red) and shows(tab, -1.8, 7.05, black)
}

test "the kilns say how each color is made" {
  tab = open_game()
  expect tab.texts(css(".recipes")) == [
    "ochre › orange iron › red chalk › white blue › rose green › yellow",
    "ochre › brown iron › black chalk › gray blue › slate green › black",
  ]
}

test "a kiln can be picked in the picture" {
  tab = open_game()
  click(tab, -2, 7)
  point(tab, 5, 6)
  expect remark(tab) == "Dig iron clay. The sawdust pit turns it black."
}

test "the color in hand doesn't change until it runs out, in whatever order the clay was dug" {
  set_time_limit(120s)

  // The grass grows on ochre in columns 0 and 1, on iron in 4, and on chalk in 13 and 14.
  var columns: List<Int> = [0, 13, 14]
  var hands: List<Text> = ["2 orange", "1 orange", "2 white", "1 white"]
  columns.insert(each(1..4), 1)
  if each(false, true) {
    columns.push(4)
    hands.insert(0, "1 red")
  }

  tab = open_village(with_fired(columns))
  for in_hand in hands {
    expect tab.texts(css(".fired[aria-pressed=true]")) == [in_hand]
    click(tab, 20, 10)
  }
}
