// What families wish for, and how they choose among houses.
must only panic explicitly

import ./clay { Color }
import ./houses { House, Sight }

pub const blocks_in_trim = 2

pub type Wish = walls(Color) | trim(Color) | view_of(Sight) | storeys(Int) | cellar

pub fn Wish.is_met_by(self, house: House) -> Bool {
  match self {
    :walls(color) => 2 * house.colors.count(each => each == color) >= house.colors.size
    :trim(color) => house.colors.count(each => each == color) >= blocks_in_trim
    :view_of(sight) => house.sights.has(sight)
    :storeys(count) => house.storeys >= count
    :cellar => house.has_cellar
  }
}

pub fn count_met(wishes: [Wish], house: House) -> Int {
  wishes.count(wish => wish.is_met_by(house))
}

// Nobody moves in unless a house meets more than half of their wishes.
pub fn is_good_enough(wishes: [Wish], house: House) -> Bool {
  claim result == (2 * count_met(wishes, house) > wishes.size)

  count_met(wishes, house) >= fewest_accepted(wishes)
}

pub fn fewest_accepted(wishes: [Wish]) -> Int { wishes.size / 2 + 1 }

// The house that meets the most wishes, or the first of those that tie.
pub fn favorite(wishes: [Wish], houses: [House]) -> House? {
  claim (result is none) == houses.is_empty()
  claim if result is some(chosen) {
    any at, house in houses {
      house == chosen and every earlier in 0..at {
        count_met(wishes, houses[earlier]) < count_met(wishes, chosen)
      }
    }
  }

  claim if result is some(chosen) {
    houses.has(chosen)
      and every other in houses { count_met(wishes, other) <= count_met(wishes, chosen) }
  }

  houses.min_by(house => -count_met(wishes, house))
}
