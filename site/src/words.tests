import test_tabs { css }
import ./helpers { click, drag, end_day, guide, open_game, open_village, visit }
import ./rules/clay { Layer }
import ./rules/fixtures { dig_turf, quarried, row }
import ./rules/valley { Valley, column_count, valleys }

const put_red_back =
  "There's too little red left for the Ashbys. Put back the unfired clay that could make it."

// This is the guide's errand, and no warning.
const not_red_yet = "These blocks will give too little red."

const red_is_gone =
  "There's too little red left for the Ashbys, so their wish can't be met. Undo, or start over."

test "the page warns as a color runs short, and stops when the clay's put back" with test_tabs {
  set_time_limit(120s)
  tab = open_village(quarried(:iron, 30, :sawdust))
  expect guide(tab).starts_with(not_red_yet)
  tab.click("Dig for the sawdust pit")
  click(tab, 15, 0)
  expect guide(tab) == put_red_back
  click(tab, 15, 0)
  expect guide(tab).starts_with(not_red_yet)
  tab.click("Dig for the open kiln")
  click(tab, 15, 0)
  expect tab.is_visible("1 red tomorrow") and guide(tab).starts_with(not_red_yet)
}

test "once the clay is fired, the page says that the wish can't be met" with test_tabs {
  set_time_limit(120s)
  tab = open_village(quarried(:iron, 31, :sawdust))
  end_day(tab)
  expect guide(tab) == red_is_gone
  tab.click("Undo")
  expect guide(tab) == put_red_back
  tab.click("Redo")
  tab.reload()
  expect guide(tab) == red_is_gone
}

test "a warning keeps nobody from moving in, and still shows afterward" with test_tabs {
  set_time_limit(120s)
  var village = quarried(:iron, 31, :sawdust)
  village.end_day()

  // This joins the two black stacks on the hilltop into a house.
  for _ in 0..2 { village.play(:lay(1, :black)) }
  tab = open_village(village)
  end_day(tab)
  expect tab.is_visible("The Okafors moved into No. 1.") and guide(tab) == red_is_gone
}

test "the warning names a family that's still on the road, and its color" {
  expect guidance(quarried(:green, 32, :sawdust), :open)
    == "There's too little yellow left for the Tanakas. Put back the unfired clay that could make it."
}

test "the warning about grass comes before the one about a color" {
  var village = quarried(:iron, 31, :sawdust)
  expect guidance(village, :open) == put_red_back
  dig_turf(edit village, [1, 3, 19])
  expect guidance(village, :open) == too_little_grass
}

test "the first errand says which kiln to pick, and when the clay won't do" with test_tabs {
  set_time_limit(120s)
  tab = open_game()
  tab.click("Dig for the sawdust pit")
  expect guide(tab)
    == "The Ashbys want red walls. First pick the open kiln, then click four blocks of iron clay."
  tab.click("Dig for the open kiln")
  expect guide(tab)
    == "The Ashbys want red walls. Click four blocks of iron clay, for the open kiln."

  visit(tab, "The Saddle")
  expect guide(tab)
    == "The Vargas want brown walls. First pick the sawdust pit, then click four blocks of ochre clay."
  drag(tab, [(0, 5), (3, 5)])
  expect tab.texts(css(".unfired")) == ["4 orange tomorrow"]
  expect guide(tab)
    == "These blocks will give too little brown. Click a hole to put its clay back. "
      + "Then pick the sawdust pit, and dig ochre clay."
  drag(tab, [(0, 5), (1, 5)])
  tab.click("Dig for the sawdust pit")
  drag(tab, [(0, 5), (1, 5)])
  expect guide(tab) == "That's enough for a small house. Fire it, and end the day."
}

// Does what the guide says, by its words alone, with the grass that's in sight.
fn obey(edit village: Village, edit picked: Firing, advice: Str) {
  if Firing.all.first_where(kiln => advice.contains("pick the {kiln.label}")) is some(kiln) {
    picked = kiln
  } else if advice.contains("put its clay back") {
    village.play(:put_back(village.works.raw[0].origin))
  } else {
    layer = Layer.all.first_where(it => advice.contains(it.label)) else panic("no clay is named")
    grass = List.filled_by(column_count, column => village.works.valley.turf(column))
    spot = grass.first_where(it => village.works.ground.get(it) == layer) else panic("none shows")
    village.play(:dig(spot, picked))
  }
}

test "in every valley, obeying the guide fires the first family's color, after any false start" {
  set_time_limit(120s)
  (first_pick, dug_blindly) = (each(Firing.open, Firing.sawdust), each(0, 3, 5))
  for valley in valleys {
    var village = Village(valley), picked = copy first_pick
    dig_turf(edit village, row(0, dug_blindly), kiln: picked)
    for _ in 0..20 {
      advice = guidance(village, picked) else panic("the guide fell silent")
      if advice == fire_it { break }
      obey(edit village, edit picked, advice)
    }

    expect guidance(village, picked) == fire_it
    village.end_day()
    wishes = village.families()[0].wishes
    expect village.works.fired.size >= 4
    expect village.works.fired.count(block => wishes.has(:walls(block.color()))) >= 2
  }
}

test "two blocks of the color are enough, whichever kiln is picked, but one isn't" {
  // The Patels want black, and these columns' grass is on iron clay.
  valley = Valley.numbered(17)
  var village = Village(valley)
  dig_turf(edit village, row(0, 3))
  dig_turf(edit village, [3], kiln: :sawdust)
  expect guidance(village, :sawdust)
    == "These blocks will give too little black. Click a hole to put its clay back. Then dig iron clay."
  dig_turf(edit village, [6], kiln: :sawdust)
  expect guidance(village, :open) == fire_it
}
