// What the line under the picture says about a move.
import ./rules/clay { fired_color }
import ./rules/valley { water_level }
import ./rules/village { Move, Village }
import ./rules/works { Refusal, Works, tallest_wall }

pub data Remark { text: Text, is_refusal: Bool = false }

// What a move would do, or why it can't be made.
pub fn preview(village: Village, move: Move) -> Remark {
  var rehearsal = copy village
  rehearsal.play(move) catch why { return refusal(why) }
  Remark { text: describe(village.works, move) }
}

fn describe(works: Works, move: Move) -> Text {
  match move {
    :dig(spot, kiln) => {
      layer = works.ground.get(spot) else panic("a legal dig has clay")
      flood = if spot.level < water_level { " The hole will flood." } else { "" }
      "Dig {layer.label}. The {kiln.label} turns it {fired_color(layer, kiln).name}.{flood}"
    }
    :put_back(_) => "Put this hole's clay back."
    :lay(_, color) => "Lay one {color.name} block."
    :take_down(column, height) => {
      block = works.walls[column][height]
      "Take down this {block.color().name} block: {block.layer.label}, from the {block.firing.label}."
    }
  }
}

pub fn refusal(why: Refusal) -> Remark {
  text = match why {
    :no_clay => "There's no clay here."
    :buried => "That clay is buried. Dig down to it, or tunnel in from a hole."
    :holds_a_wall => "That block holds up a wall. For a cellar, dig the one below it."
    :holds_a_wall_on_low_ground =>
      "That block holds up a wall, and the ground here is too low for a cellar."
    :kiln_full(kiln) => "The {kiln.label} is full. Once its blocks are fired, build with them."
    :already_fired => "The clay from this hole has been fired, so the hole is here to stay."
    :nothing_fired => "There's nothing to build with. Dig some clay, and end the day to fire it."
    :out_of(color) => "There are no fired {color.name} blocks left."
    :no_footing => "A wall can't stand over a pit. Build on the grass."
    :too_tall => "A wall can't be more than {tallest_wall} blocks high."
    :no_wall => "There's no wall here."
    :someones_home => "A family lives here. To swap a block, lay the new one on top first."
    :no_empty_house => "Only an empty house can be moved."
    :valley_ends(way) => "This house is already at the valley's {way.name} end."
    :no_level_grass(way) =>
      "There's no level grass to the {way.name} that's wide enough for this house."
    :walls_in_the_way(way) =>
      "On the level grass to the {way.name}, this house would land on other walls or join them."
  }

  Remark { text, is_refusal: true }
}

pub const not_at_night = Remark { text: "No house can be moved until morning.", is_refusal: true }
