// A valley's par, and the stars that a village earns.
must only panic explicitly

import ./families { bound_for }
import ./houses { survey }
import ./rulebook
import ./valley { Valley }
import ./village { Village }
import ./works { Works }

pub const par_for_a_family = 5
pub const most_stars = 3

pub type Stars = Int where 0 <= it <= most_stars

pub fn par_of(valley: Valley) -> Int {
  claim result == 5 * bound_for(valley).size

  par_for_a_family * bound_for(valley).size
}

pub fn blocks_dug(works: Works) -> Int {
  claim result == rulebook.out_of_ground(works)

  works.valley.ground().size - works.ground.size
}

pub fn stars_of(village: Village) -> Stars {
  claim result == rulebook.stars(village)

  // No star is given while anyone is at the gate or on the road, nor a third beside figures that
  // are over par.
  claim result == 0 or (village.waiting().is_empty() and village.on_the_road().is_empty())
  claim result < 3 or blocks_dug(village.works) <= par_of(village.works.valley)

  if not village.is_complete() { return 0 }
  if not meets_every_wish(village) { return 1 }
  if blocks_dug(village.works) > par_of(village.works.valley) { 2 } else { 3 }
}

fn meets_every_wish(village: Village) -> Bool {
  claim result == every home in village.homes { rulebook.wants_nothing(village.works, home) }

  village.homes.all(home => {
    house = survey(village.works, home.plot)
    village.families()[home.family].wishes.all(wish => wish.is_met_by(house))
  })
}
