import test_tabs { css }
import ./helpers { click, drag, end_day, guide, open_game, save_elsewhere }
import ./rules/helpers as digging { quarried }

const put_red_back =
  "There's too little red left for the Ashbys. Put back the unfired clay that could make it."

const red_is_gone =
  "There's too little red left for the Ashbys, so their wish can't be met. Undo, or start over."

test "the page warns as a color runs short, and stops when the clay's put back" with test_tabs {
  set_time_limit(120s)
  tab = open_game()
  save_elsewhere(tab, quarried(:iron, 30, :sawdust))
  expect guide(tab).contains("Fire it")
  tab.click("Dig for the sawdust pit")
  click(tab, 15, 0)
  expect guide(tab) == put_red_back
  click(tab, 15, 0)
  expect guide(tab).contains("Fire it")
  tab.click("Dig for the open kiln")
  click(tab, 15, 0)
  expect tab.is_visible("1 red tomorrow") and guide(tab).contains("Fire it")
}

test "once the clay is fired, the page says that the wish can't be met" with test_tabs {
  set_time_limit(120s)
  tab = open_game()
  save_elsewhere(tab, quarried(:iron, 31, :sawdust))
  end_day(tab)
  expect guide(tab) == red_is_gone
  tab.click("Undo")
  expect guide(tab) == put_red_back
  tab.click("Redo")
  tab.reload()
  expect guide(tab) == red_is_gone
}

test "a warning keeps nobody from moving in, and still shows afterward" with test_tabs {
  set_time_limit(120s)
  var village = quarried(:iron, 31, :sawdust)
  village.end_day()

  // This joins the two black stacks on the hilltop into a house.
  for _ in 0..2 { village.play(:lay(1, :black)) }
  tab = open_game()
  save_elsewhere(tab, village)
  end_day(tab)
  expect tab.is_visible("The Okafors moved into No. 1.") and guide(tab) == red_is_gone
}

test "the warning names a family that's still on the road, and its color" {
  expect guidance(quarried(:green, 32, :sawdust))
    == "There's too little yellow left for the Tanakas. Put back the unfired clay that could make it."
}

test "the warning about grass comes before the one about a color" {
  var village = quarried(:iron, 31, :sawdust)
  expect guidance(village) == put_red_back
  for column in [1, 3, 19] { village.play(:dig(village.works.valley.turf(column), :open)) }
  expect guidance(village) == too_little_grass
}

test "the first errand says which kiln to pick, and when the clay won't do" with test_tabs {
  set_time_limit(120s)
  tab = open_game()
  tab.click("Dig for the sawdust pit")
  expect guide(tab)
    == "The Ashbys want red walls. First pick the open kiln, then click four blocks of iron clay."
  tab.click("Dig for the open kiln")
  expect guide(tab)
    == "The Ashbys want red walls. Click four blocks of iron clay, for the open kiln."

  tab.type("Valley", "The Saddle")
  expect guide(tab)
    == "The Vargas want brown walls. First pick the sawdust pit, then click four blocks of ochre clay."
  drag(tab, [(0, 5), (3, 5)])
  expect tab.texts(css(".unfired")) == ["4 orange tomorrow"]
  expect guide(tab)
    == "These blocks will give too little brown. Click a hole to put its clay back. "
      + "Then pick the sawdust pit, and dig ochre clay."
  drag(tab, [(0, 5), (1, 5)])
  tab.click("Dig for the sawdust pit")
  drag(tab, [(0, 5), (1, 5)])
  expect guide(tab) == "That's enough for a small house. Fire it, and end the day."
}
