// Which advice the guide gives. guide.stet puts it into words.
import ./clay { Color, Firing, Layer, recipe }
import ./houses { lowest_house, narrowest_house }
import ./rulebook
import ./shortage { Shortage, first_shortage }
import ./village { Viewing, Village }

const blocks_in_a_small_house = narrowest_house * lowest_house

// How to make the first family's wall color.
pub data Errand { color: Color, layer: Layer, kiln: Firing, is_kiln_picked: Bool }

pub type Advice =
  // These are warnings, which can come at any time.
  | too_little_grass
  | too_little_color(Shortage)
  | low_ground(Viewing)
  // These lead, step by step, to the first family's home.
  | dig(Errand)
  | dig_other_clay(Errand)
  | fire
  | stack
  | meet_more_wishes
  | let_them_move_in

// The most pressing warning, or else the next thing to do until the first family is housed.
pub fn advice_for(village: Village, picked: Firing) -> Advice? {
  spec is_short = any family in 0..village.families().size {
    rulebook.goes_without(village, family)
  }

  claim (result is some(:too_little_grass)) == not village.has_room()
  claim (result is some(:too_little_color(_))) == (village.has_room() and is_short)

  // No other advice is given on a day whose end would cost a family its cellar.
  claim (result is some(:low_ground(_)))
    == (village.has_room()
      and not is_short
      and any viewing in village.viewings() { rulebook.forgoes_cellar(village, viewing) })

  // Nobody is told to fire clay that won't make the first family's walls.
  claim if result is some(:fire) { rulebook.has_first_house_in_kilns(village.works) }

  if not village.has_room() { return Advice.too_little_grass }
  if first_shortage(village) is some(short) { return Advice.too_little_color(short) }
  viewings = village.viewings()
  if viewings.first_where(it => village.forgoes_cellar(it)) is some(viewing) {
    return Advice.low_ground(viewing)
  }

  if not village.homes.is_empty() { return none }
  if viewings.any(viewing => viewing.moves_in) { return Advice.let_them_move_in }
  if not village.vacant_houses().is_empty() { return Advice.meet_more_wishes }
  if not village.works.fired.is_empty() { return Advice.stack }

  color = try village.families()[0].wall_color()
  (layer, kiln) = recipe(color)
  errand = Errand { color, layer, kiln, is_kiln_picked: picked == kiln }
  raw = village.works.raw
  if raw.size < blocks_in_a_small_house { return Advice.dig(errand) }

  // Walls have a color if half of their blocks do.
  is_enough = 2 * raw.count(block => block.color() == color) >= blocks_in_a_small_house
  if is_enough { Advice.fire } else { Advice.dig_other_clay(errand) }
}
