// What the page says about families and their wishes.
import ./rules/clay { Color, recipe }
import ./rules/hollows { narrowest_cellar, narrowest_pond, shortest_lane }
import ./rules/houses { farthest_view }
import ./rules/span { Span }
import ./rules/village { Viewing, Village }
import ./rules/wishes { Wish, blocks_in_trim, count_met, fewest_accepted }

pub fn address(plot: Span) -> Text { "No. {plot.from + 1}" }

pub fn label_of(wish: Wish) -> Text {
  match wish {
    :walls(color) => "Walls at least half {color.name}"
    :trim(color) => "{blocks_in_trim} {color.name} blocks"
    :view_of(sight) => "A {sight.label}"
    :storeys(count) => "{count} storeys"
    :cellar => "A cellar"
  }
}

// How to meet a wish.
pub fn how_to_meet(wish: Wish) -> Text {
  nearby =
    "at most {farthest_view} blocks from the house, with nothing as high as the house between."
  hills_stay = "Digging a hill away opens no view, since it still stands behind the pit."
  match wish {
    :walls(color) | :trim(color) => how_to_make(color)
    :view_of(:mountains) =>
      "The house's top block must be above every wall and hill to its left. {hills_stay}"
    :view_of(:sea) =>
      "The house's top block must be above every wall and hill to its right. {hills_stay}"
    :view_of(:pond) =>
      "Dig an open pit {narrowest_pond} wide that goes below the blue waterline, {nearby}"
    :view_of(:lane) => "Dig a dry, open trench {shortest_lane} long, {nearby}"
    :storeys(count) => "Make at least one of the house's stacks {count} blocks high."
    :cellar => "Under the house, dig {narrowest_cellar} blocks side by side, above the waterline, and leave them a level floor. "
      + "Ground is too low for a cellar where the block below its grass is under the waterline."
  }
}

fn how_to_make(color: Color) -> Text {
  (layer, kiln) = recipe(color)
  "For {color.name}, fire {layer.label} in the {kiln.label}."
}

pub fn verdict(village: Village, viewing: Viewing) -> Text {
  family = village.families()[viewing.family]
  needed = fewest_accepted(family.wishes)
  house = viewing.house else return "They need an empty house that meets {needed} of these."
  if village.forgoes_cellar(viewing) {
    return "They'll move into {address(house.plot)} tonight, but can never have a cellar there."
  }

  if viewing.moves_in { return "They'll move into {address(house.plot)} tonight." }
  "{address(house.plot)} meets {count_met(family.wishes, house)}, but they need {needed}."
}
