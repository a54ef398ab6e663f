// Whether a color has run out that some family is still counting on.
must only panic explicitly

import ./clay { Color, Firing, Layer, fired_color }
import ./rulebook { goes_without }
import ./span { Span }
import ./village { Village }
import ./wishes { Wish }
import ./works { Works }

// No wish for a color can be met with fewer blocks of it.
const fewest_needed = 2

// `family` is a position in the valley's list of families.
pub data Shortage { family: Int, color: Color, ends_if_put_back: Bool }

// The first wish for a short color, of the first family with no home that has one.
pub fn first_shortage(village: Village) -> Shortage? {
  spec families = village.families()
  claim (result is not none) == any family in 0..families.size { goes_without(village, family) }
  claim if result is some(short) {
    goes_without(village, short.family)
      and (every earlier in 0..short.family { not goes_without(village, earlier) })
      and rulebook.is_first_short(village.works, families[short.family].wishes, short.color)
      and short.ends_if_put_back == (rulebook.supply_if_put_back(village.works, short.color) >= 2)
  }

  works = village.works
  for at, family in village.families() {
    if village.is_housed(at) { continue }
    color = first_short_color(works, family.wishes) else continue
    ends_if_put_back = supply_if_put_back(works, color) >= fewest_needed
    return Shortage { family: at, color, ends_if_put_back }
  }

  none
}

fn first_short_color(works: Works, wishes: [Wish]) -> Color? {
  claim if result is some(color) {
    rulebook.is_first_short(works, wishes, color)
  } else {
    every wish in wishes { not rulebook.is_short(works, wish) }
  }

  for wish in wishes {
    if wish is :walls(color) | :trim(color) and supply(works, color) < fewest_needed {
      return color
    }
  }

  none
}

fn supply(works: Works, color: Color) -> Int {
  claim result == rulebook.supply(works, color)

  dug = works.raw + works.fired + works.walls.flat_map(stack => stack)
  works.ground.values().count(layer => can_make(layer, color))
    + dug.count(block => block.color() == color)
}

fn supply_if_put_back(works: Works, color: Color) -> Int {
  claim result == rulebook.supply_if_put_back(works, color)

  supply(works, color)
    - works.raw.count(block => block.color() == color)
    + works.raw.count(block => can_make(block.layer, color))
}

fn can_make(layer: Layer, color: Color) -> Bool {
  Firing.all.any(kiln => fired_color(layer, kiln) == color)
}

// Nobody is told to give up on a wish that they could still meet: no house meets it now, and Works
// claims that no move or night raises this supply.
pub proof fn no_house_meets_a_lost_wish(works: Works, plot: Span, color: Color) {
  require rulebook.supply_if_put_back(works, color) < 2, rulebook.is_built(works, plot)
  claim not rulebook.meets(works, plot, :walls(color))
  claim not rulebook.meets(works, plot, :trim(color))

  // A house has at least four blocks, so half of it is at least two.
  stacks = works.walls[plot.from..plot.to]
  prove stacks[..2].sum(stack => stack.size) >= 4
  prove stacks.sum(stack => stack.size) >= 4
}
