// The most stars that any village has had in each valley.
must only panic explicitly

import json { Json }
import ./rulebook
import ./stars { Stars, stars_of }
import ./valley { Valley }
import ./village { Village }

pub type Bests { stars: Map<Valley, Stars> = Map() }
  // No best ever falls.
  claim every method {
    every valley: Valley { @best_in(valley) >= (old self).best_in(valley) }
  }

pub Bests is Json

pub fn Bests.new() -> Bests {
  claim every valley: Valley { result.best_in(valley) == 0 }

  Bests {}
}

pub fn Bests.best_in(self, valley: Valley) -> Stars { @stars.get(valley) else 0 }

pub fn Bests.is_beaten_by(self, village: Village) -> Bool {
  claim result == (rulebook.stars(village) > @best_in(village.works.valley))

  stars_of(village) > @best_in(village.works.valley)
}

// This is the only way that a best rises, and it takes a village that has the stars.
pub fn Bests.credit(edit self, village: Village) {
  spec place = village.works.valley
  claim @best_in(place) == max((old self).best_in(place), rulebook.stars(village))
  claim every other: Valley {
    other == place or @best_in(other) == (old self).best_in(other)
  }

  if @is_beaten_by(village) { @stars[village.works.valley] = stars_of(village) }
}
