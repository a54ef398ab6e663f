// The words of the guide, which hangs over the picture. rules/advice.stet chooses what it says.
import ./rules/advice { Errand, advice_for }
import ./rules/clay { Firing }
import ./rules/shortage { Shortage }
import ./rules/village { Viewing, Village }
import ./wish_words { address }

pub fn guidance(village: Village, picked: Firing) -> Text? {
  match try advice_for(village, picked) {
    :too_little_grass => "Too little level grass is left to house everyone. "
      + "Put back any that isn't fired, undo, or start over."
    :too_little_color(short) => color_warning(village, short)
    :low_ground(viewing) => cellar_warning(village, viewing)
    :dig(errand) =>
      "The {village.families()[0].name}s want {errand.color.name} walls. " + how_to_begin(errand)
    :dig_other_clay(errand) => "These blocks will give too little {errand.color.name}. "
      + "Click a hole to put its clay back. {how_to_go_on(errand)}"
    :fire => "That's enough for a small house. Fire it, and end the day."
    :stack => "Click above level grass to stack a house, two blocks wide and two high."
    :meet_more_wishes =>
      "That's a house, but it meets too few wishes. Point at a wish to see how to meet it."
    :let_them_move_in => "They like it! End the day, and they'll move in."
  }
}

fn color_warning(village: Village, short: Shortage) -> Text {
  family = village.families()[short.family]
  lack = "There's too little {short.color.name} left for the {family.name}s"
  if short.ends_if_put_back {
    "{lack}. Put back the unfired clay that could make it."
  } else {
    "{lack}, so their wish can't be met. Undo, or start over."
  }
}

fn cellar_warning(village: Village, viewing: Viewing) -> Text {
  family = village.families()[viewing.family]
  house = viewing.house else panic("a family that moves in has a house")
  "Low ground! The {family.name}s will move into {address(house.plot)} tonight, "
    + "but can never have a cellar there. Move the house uphill first."
}

fn how_to_begin(errand: Errand) -> Text {
  (clay, kiln) = (errand.layer.label, errand.kiln.label)
  if errand.is_kiln_picked { return "Click four blocks of {clay}, for the {kiln}." }
  "First pick the {kiln}, then click four blocks of {clay}."
}

fn how_to_go_on(errand: Errand) -> Text {
  (clay, kiln) = (errand.layer.label, errand.kiln.label)
  if errand.is_kiln_picked { "Then dig {clay}." } else { "Then pick the {kiln}, and dig {clay}." }
}
