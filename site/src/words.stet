// What the page says about moves, and about what to do next.
import ./rules/clay { Color, Firing, fired_color, recipe }
import ./rules/families { Family }
import ./rules/rulebook
import ./rules/shortage { Shortage, first_shortage }
import ./rules/valley { water_level }
import ./rules/village { Move, Viewing, Village }
import ./rules/works { Refusal, Works, tallest_wall }
import ./wish_words { address }

pub data Remark { text: Text, is_refusal: Bool = false }

pub fn capitalized(words: Str) -> Text { words[..1].upper_ascii() + words[1..] }

// What a move would do, or why it can't be made.
pub fn preview(village: Village, move: Move) -> Remark {
  var rehearsal = copy village
  rehearsal.play(move) catch why { return refusal(why) }
  Remark { text: describe(village.works, move) }
}

fn describe(works: Works, move: Move) -> Text {
  match move {
    :dig(spot, kiln) => {
      layer = works.ground.get(spot) else panic("a legal dig has clay")
      flood = if spot.level < water_level { " The hole will flood." } else { "" }
      "Dig {layer.label}. The {kiln.label} turns it {fired_color(layer, kiln).name}.{flood}"
    }
    :put_back(_) => "Put this hole's clay back."
    :lay(_, color) => "Lay one {color.name} block."
    :take_down(column, height) => {
      block = works.walls[column][height]
      "Take down this {block.color().name} block: {block.layer.label}, from the {block.firing.label}."
    }
  }
}

pub fn refusal(why: Refusal) -> Remark {
  text = match why {
    :no_clay => "There's no clay here."
    :buried => "That clay is buried. Dig down to it, or tunnel in from a hole."
    :holds_a_wall => "That block holds up a wall. For a cellar, dig the one below it."
    :holds_a_wall_on_low_ground =>
      "That block holds up a wall, and the ground here is too low for a cellar."
    :kiln_full(kiln) => "The {kiln.label} is full. Once its blocks are fired, build with them."
    :already_fired => "The clay from this hole has been fired, so the hole is here to stay."
    :nothing_fired => "There's nothing to build with. Dig some clay, and end the day to fire it."
    :out_of(color) => "There are no fired {color.name} blocks left."
    :no_footing => "A wall can't stand over a pit. Build on the grass."
    :too_tall => "A wall can't be more than {tallest_wall} blocks high."
    :no_wall => "There's no wall here."
    :someones_home => "A family lives here. To swap a block, lay the new one on top first."
    :no_empty_house => "Only an empty house can be moved."
    :valley_ends(way) => "This house is already at the valley's {way.name} end."
    :no_level_grass(way) =>
      "There's no level grass to the {way.name} that's wide enough for this house."
    :walls_in_the_way(way) =>
      "On the level grass to the {way.name}, this house would land on other walls or join them."
  }

  Remark { text, is_refusal: true }
}

pub const not_at_night = Remark { text: "No house can be moved until morning.", is_refusal: true }

const too_little_grass = "Too little level grass is left to house everyone. Put back any that isn't fired, undo, or start over."

const running_out = "There's too little "

fn color_warning(village: Village, short: Shortage) -> Text {
  claim result != too_little_grass and result.starts_with(running_out)

  lack = "{running_out}{short.color.name} left for the {village.families()[short.family].name}s"
  if short.ends_if_put_back {
    "{lack}. Put back the unfired clay that could make it."
  } else {
    "{lack}, so their wish can't be met. Undo, or start over."
  }
}

const too_low = "Low ground! "

fn cellar_warning(village: Village, viewing: Viewing) -> Text {
  claim result.starts_with(too_low)

  house = viewing.house else panic("a family that moves in has a house")
  "{too_low}The {village.families()[viewing.family].name}s will move into {address(house.plot)} tonight, but can never have a cellar there. Move the house uphill first."
}

const fire_it = "That's enough for a small house. Fire it, and end the day."

// The next thing to do, until the first family is housed, and a warning if the grass or a color
// runs out, or a family is about to lose its cellar.
pub fn guidance(village: Village, picked: Firing) -> Text? {
  claim (result == too_little_grass) == not village.has_room()
  claim (result is some(advice) and advice.starts_with(running_out))
    == (village.has_room()
      and any family in 0..village.families().size { rulebook.goes_without(village, family) })

  // No other advice is given on a day whose end would cost a family its cellar.
  claim (result is some(advice) and advice.starts_with(too_low))
    == (village.has_room()
      and (every family in 0..village.families().size {
        not rulebook.goes_without(village, family)
      })
      and any viewing in village.viewings() { rulebook.forgoes_cellar(village, viewing) })

  // Nobody is told to fire clay that won't make the first family's walls.
  claim if result == fire_it { rulebook.has_first_house_in_kilns(village.works) }

  works = village.works
  if not village.has_room() { return too_little_grass }
  if first_shortage(village) is some(short) { return color_warning(village, short) }
  viewings = village.viewings()
  if viewings.first_where(it => village.forgoes_cellar(it)) is some(viewing) {
    return cellar_warning(village, viewing)
  }

  if not village.homes.is_empty() { return none }
  if viewings.any(viewing => viewing.moves_in) {
    return "They like it! End the day, and they'll move in."
  }

  if not village.vacant_houses().is_empty() {
    return "That's a house, but it meets too few wishes. Point at a wish to see how to meet it."
  }

  if not works.fired.is_empty() {
    return "Click above level grass to stack a house, two blocks wide and two high."
  }

  family = village.families()[0]
  :walls(color) = family.wishes[0] else return none
  if works.raw.size < 4 { return first_errand(family, color, picked) }
  if works.raw.count(block => block.color() == color) >= 2 { return fire_it }
  wrong_clay(color, picked)
}

// Whether this can't be taken for any advice that the guide's claims are about.
spec fn is_errand(advice: Str) -> Bool {
  advice != too_little_grass
    and advice != fire_it
    and not advice.starts_with(running_out)
    and not advice.starts_with(too_low)
}

fn first_errand(family: Family, color: Color, picked: Firing) -> Text {
  claim is_errand(result)

  (layer, kiln) = recipe(color)
  steps = if picked == kiln {
    "Click four blocks of {layer.label}, for the {kiln.label}."
  } else {
    "First pick the {kiln.label}, then click four blocks of {layer.label}."
  }

  advice = "The {family.name}s want {color.name} walls. {steps}"

  // Whatever the family is called, this parts from "There's" at the fourth letter.
  proof starts_otherwise(advice, running_out, 3)
  advice
}

fn wrong_clay(color: Color, picked: Firing) -> Text {
  claim is_errand(result)

  (layer, kiln) = recipe(color)
  steps = if picked == kiln {
    "Then dig {layer.label}."
  } else {
    "Then pick the {kiln.label}, and dig {layer.label}."
  }

  advice =
    "These blocks will give too little {color.name}. Click a hole to put its clay back. {steps}"
  proof starts_otherwise(advice, running_out, 3)
  advice
}

proof fn starts_otherwise(text: [u8], start: [u8], at: Int) {
  require 0 <= at < text.size, at < start.size, text[at] != start[at]
  claim not text.starts_with(start)
}
