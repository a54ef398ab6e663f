import test_tabs { BrowserTab, css }
import ./helpers {
  click, drag, end_day, guide, open_game, open_village, par, remark, show_cards, verdicts, visit,
}
import ./rules/clay { Layer }
import ./rules/fixtures { dig_turf, lay_house, quarried, row, span, with_house }
import ./rules/valley { Valley, column_count, valleys }

// The way to the first family

const fire_it = "That's enough for a small house. Fire it, and end the day."

test "the guide leads from the first dig to the first family" with test_tabs {
  set_time_limit(120s)
  tab = open_game()
  expect tab.texts(css(".wish")) == ["Walls at least half red", "A sea view"]
  expect guide(tab)
    == "The Ashbys want red walls. Click four blocks of iron clay, for the open kiln."
  drag(tab, [(8, 5), (11, 5)])
  expect guide(tab) == fire_it
  end_day(tab)
  expect guide(tab).contains("stack a house")
  drag(tab, [(24, 5), (25, 5), (25, 6), (24, 6)])
  expect guide(tab) == "They like it! End the day, and they'll move in."
  end_day(tab)
  expect guide(tab) == "" and tab.is_visible("The Ashbys moved into No. 25.")
  expect tab.texts(css(".score")) == ["2 of 19 wishes"]
  expect tab.texts(css("[role=tab]"))
    == ["Waiting (3)", "Road (2)", "Empty houses (0)", "Settled (1 of 6)"]
}

test "the first errand says which kiln to pick, and when the clay won't do" with test_tabs {
  set_time_limit(120s)
  tab = open_game()
  tab.click("Dig for the sawdust pit")
  expect guide(tab)
    == "The Ashbys want red walls. First pick the open kiln, then click four blocks of iron clay."
  tab.click("Dig for the open kiln")
  expect guide(tab)
    == "The Ashbys want red walls. Click four blocks of iron clay, for the open kiln."

  visit(tab, "The Saddle")
  expect guide(tab)
    == "The Vargas want brown walls. First pick the sawdust pit, then click four blocks of ochre clay."
  drag(tab, [(0, 5), (3, 5)])
  expect tab.texts(css(".unfired")) == ["4 orange tomorrow"]
  expect guide(tab)
    == "These blocks will give too little brown. Click a hole to put its clay back. "
      + "Then pick the sawdust pit, and dig ochre clay."
  drag(tab, [(0, 5), (1, 5)])
  tab.click("Dig for the sawdust pit")
  drag(tab, [(0, 5), (1, 5)])
  expect guide(tab) == "That's enough for a small house. Fire it, and end the day."
}

test "a house that nobody would take sends the player to the wishes" with test_tabs {
  tab = open_village(with_house(16, dug_from: 4, kiln: :sawdust))
  expect guide(tab)
    == "That's a house, but it meets too few wishes. Point at a wish to see how to meet it."
}

test "the guide has fired blocks laid before it calls the next clay enough" with test_tabs {
  set_time_limit(120s)
  tab = open_game()
  click(tab, 0, 6)
  end_day(tab)
  drag(tab, [(4, 6), (7, 6)])
  expect guide(tab) == "Click above level grass to stack a house, two blocks wide and two high."
  click(tab, 20, 5)
  expect guide(tab) == fire_it
}

// Does what the guide says, by its words alone, with the grass that's in sight.
fn obey(edit village: Village, edit picked: Firing, advice: Str) {
  if Firing.all.first_where(kiln => advice.contains("pick the {kiln.label}")) is some(kiln) {
    picked = kiln
  } else if advice.contains("put its clay back") {
    village.play(:put_back(village.works.raw[0].origin))
  } else {
    layer = Layer.all.first_where(it => advice.contains(it.label)) else panic("no clay is named")
    grass = List.filled_by(column_count, column => village.works.valley.turf(column))
    spot = grass.first_where(it => village.works.ground.get(it) == layer) else panic("none shows")
    village.play(:dig(spot, picked))
  }
}

test "in every valley, obeying the guide fires the first family's color, after any false start" {
  set_time_limit(120s)
  (first_pick, dug_blindly) = (each(Firing.open, Firing.sawdust), each(0, 3, 5))
  for valley in valleys {
    var village = Village(valley), picked = copy first_pick
    dig_turf(edit village, row(0, dug_blindly), kiln: picked)
    for _ in 0..20 {
      advice = guidance(village, picked) else panic("the guide fell silent")
      if advice == fire_it { break }
      obey(edit village, edit picked, advice)
    }

    expect guidance(village, picked) == fire_it
    village.end_day()
    wishes = village.families()[0].wishes
    expect village.works.fired.size >= 4
    expect village.works.fired.count(block => wishes.has(:walls(block.color()))) >= 2
  }
}

test "two blocks of the color are enough, whichever kiln is picked, but one isn't" {
  // The Patels want black, and these columns' grass is on iron clay.
  valley = Valley.numbered(17)
  var village = Village(valley)
  dig_turf(edit village, row(0, 3))
  dig_turf(edit village, [3], kiln: :sawdust)
  expect guidance(village, :sawdust)
    == "These blocks will give too little black. Click a hole to put its clay back. Then dig iron clay."
  dig_turf(edit village, [6], kiln: :sawdust)
  expect guidance(village, :open) == fire_it
}

// The warning about grass

const too_little_grass = "Too little level grass is left to house everyone. "
  + "Put back any that isn't fired, undo, or start over."

test "the page warns that too much grass has gone while it can still be put back" with test_tabs {
  tab = open_game()
  drag(tab, [(16, 4), (25, 4)])
  tab.click("Dig for the sawdust pit")
  drag(tab, [(8, 5), (12, 5)])
  expect guide(tab).starts_with("Too little level grass")
  tab.reload()
  expect tab.is_disabled("Undo") and guide(tab).contains("Put back any that isn't fired")
  click(tab, 12, 5)
  expect guide(tab).starts_with("These blocks will give too little red.")
}

// The warning about a color

const put_red_back =
  "There's too little red left for the Ashbys. Put back the unfired clay that could make it."

// This is the guide's errand, and no warning.
const not_red_yet = "These blocks will give too little red."

const red_is_gone =
  "There's too little red left for the Ashbys, so their wish can't be met. Undo, or start over."

test "the page warns as a color runs short, and stops when the clay's put back" with test_tabs {
  set_time_limit(120s)
  tab = open_village(quarried(:iron, 30, :sawdust))
  expect guide(tab).starts_with(not_red_yet)
  tab.click("Dig for the sawdust pit")
  click(tab, 15, 0)
  expect guide(tab) == put_red_back
  click(tab, 15, 0)
  expect guide(tab).starts_with(not_red_yet)
  tab.click("Dig for the open kiln")
  click(tab, 15, 0)
  expect tab.is_visible("1 red tomorrow") and guide(tab).starts_with(not_red_yet)
}

test "once the clay is fired, the page says that the wish can't be met" with test_tabs {
  set_time_limit(120s)
  tab = open_village(quarried(:iron, 31, :sawdust))
  end_day(tab)
  expect guide(tab) == red_is_gone
  tab.click("Undo")
  expect guide(tab) == put_red_back
  tab.click("Redo")
  tab.reload()
  expect guide(tab) == red_is_gone
}

test "a warning keeps nobody from moving in, and still shows afterward" with test_tabs {
  set_time_limit(120s)
  var village = quarried(:iron, 31, :sawdust)
  village.end_day()

  // This joins the two black stacks on the hilltop into a house.
  for _ in 0..2 { village.play(:lay(1, :black)) }
  tab = open_village(village)
  end_day(tab)
  expect tab.is_visible("The Okafors moved into No. 1.") and guide(tab) == red_is_gone
}

test "the warning names a family that's still on the road, and its color" {
  expect guidance(quarried(:green, 32, :sawdust), :open)
    == "There's too little yellow left for the Tanakas. Put back the unfired clay that could make it."
}

test "the warning about grass comes before the one about a color" {
  var village = quarried(:iron, 31, :sawdust)
  expect guidance(village, :open) == put_red_back
  dig_turf(edit village, [1, 3, 19])
  expect guidance(village, :open) == too_little_grass
}

// The warning of low ground

const on_card = "They'll move into No. 17 tonight, but can never have a cellar there."

const in_guide = "Low ground! The Okafors will move into No. 17 tonight, "
  + "but can never have a cellar there. Move the house uphill first."

fn build_no_17(tab: BrowserTab) {
  for column in [16, 16, 16, 17, 17] { click(tab, column, 9) }
}

// Day 2, with a black No. 17 that the Okafors would take for its color and its mountain view.
fn open_no_17() -> BrowserTab {
  tab = open_game()
  tab.click("Dig for the sawdust pit")
  drag(tab, [(4, 6), (7, 6)])
  click(tab, 8, 5)
  end_day(tab)
  build_no_17(tab)
  tab
}

test "a family is warned off ground that's too low for its cellar, and moves in all the same"
    with test_tabs {
  set_time_limit(120s)
  tab = open_no_17()
  expect verdicts(tab)[1] == on_card and guide(tab) == in_guide
  end_day(tab)
  expect tab.is_visible("The Okafors moved into No. 17.") and guide(tab) == ""
  click(tab, 16, 4)
  expect remark(tab) == "That block holds up a wall, and the ground here is too low for a cellar."
  expect par(tab) == "5 dug, par 30"
}

test "moving the house uphill ends the warnings, and there the cellar can be dug" with test_tabs {
  set_time_limit(120s)
  tab = open_no_17()
  show_cards(tab, "Empty houses (1)")
  tab.click("Move west")
  show_cards(tab, "Waiting (2)")
  expect verdicts(tab)[1] == "They'll move into No. 15 tonight."
  expect guide(tab).starts_with("They like it!")
  tab.click("Undo")
  expect verdicts(tab)[1] == on_card and guide(tab) == in_guide
  tab.click("Redo")
  end_day(tab)
  click(tab, 14, 5)
  expect remark(tab) == "That block holds up a wall. For a cellar, dig the one below it."
  drag(tab, [(14, 4), (15, 4)])
  show_cards(tab, "Settled (1 of 6)")
  expect tab.texts(css(".met")) == ["Walls at least half black", "A mountain view", "A cellar"]
}

test "a family that wants no cellar isn't warned, and one that comes after it still is"
    with test_tabs {
  set_time_limit(120s)
  tab = open_game()
  drag(tab, [(4, 6), (7, 6)])
  tab.click("Dig for the sawdust pit")
  drag(tab, [(8, 5), (12, 5)])
  end_day(tab)
  for column in [24, 24, 25, 25] { click(tab, column, 9) }
  expect verdicts(tab)[0] == "They'll move into No. 25 tonight."
  expect guide(tab).starts_with("They like it!")
  end_day(tab)
  expect tab.is_visible("The Ashbys moved into No. 25.") and guide(tab) == ""
  build_no_17(tab)
  expect verdicts(tab)[0] == on_card and guide(tab) == in_guide
}

test "of two families on low ground the first is named, and a warning about grass comes before it" {
  valley = Valley.numbered(21)
  var village = Village(valley)
  dig_turf(edit village, row(0, 5), kiln: :sawdust)
  dig_turf(edit village, row(8, 12))
  for _ in 0..2 { village.end_day() }
  lay_house(edit village, 13, [:gray; 5])
  lay_house(edit village, 23, [:orange; 4])
  expect guidance(village, :open) is some(advice)
    and advice.contains("The Nagys will move into No. 24")
  village.move_house(span(23, 25), :west)
  expect guidance(village, :open) is some(advice)
    and advice.contains("The Keanes will move into No. 14")
  dig_turf(edit village, [6, 16, 18])
  expect guidance(village, :open) is some(advice) and advice.starts_with("Too little level grass")
}
