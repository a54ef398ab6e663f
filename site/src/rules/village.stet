// A whole game: the works, the day, and who lives where.
must only panic explicitly

import json { Json }
import ./clay { Color, Firing }
import ./families { Family, bound_for }
import ./houses { House, is_standing, lowest_house, survey, vacant_plots }
import ./moving { Way, nearest_shift }
import ./room { spare_plots }
import ./rulebook
import ./span { Span }
import ./turns {
  has_no_regret, has_nowhere, is_best, is_on_offer, moving_in_frees_no_house, took_turn, took_turns,
  would_do,
}
import ./valley { Column, Spot, Valley }
import ./wishes { Wish, count_met, favorite, is_good_enough }
import ./works { Block, Refusal, Works }

pub const most_waiting = 3

// `family` is a position in the valley's list of families.
pub data Home { family: Int, plot: Span }

pub type Village {
  pub readonly works: Works,
  pub readonly homes: List<Home>,
  pub readonly day: Int,
}
  claim @day >= 1
  // No family has two homes, and no two families share a stack.
  // allow(slow-guard): A valley has at most eight homes.
  claim every later, home in @homes {
    every earlier in 0..later {
      @homes[earlier].family != home.family and not @homes[earlier].plot.overlaps(home.plot)
    }
  }
  // Nobody's home is pulled down round them.
  claim every home in @homes { is_standing(@works, home.plot) }
  claim every home in @homes { 0 <= home.family < bound_for(@works.valley).size }
  // Families stay for good.
  claim every method {
    every home in old @homes { @homes.has(home) }
  }
  // Only a night brings a family in.
  claim every method except [end_day, let_choose] { @homes == old @homes }
  claim every method {
    @works.valley == old @works.valley and rulebook.keeps_fired_blocks(old @works, @works)
  }

// A saved village that breaks a claim is refused as it's read.
pub Village is Json

pub fn Village.new(valley: Valley) -> Village {
  claim result.works.valley == valley and result.works.ground == valley.ground()
  claim result.homes.is_empty() and result.day == 1

  Village { works: Works(valley), homes: [], day: 1 }
}

pub type Move =
  | dig(Spot, Firing)
  | put_back(Spot)
  | lay(Column, Color)
  | take_down(column: Column, height: Int)

pub fn Village.play(edit self, move: Move) {
  spec pulls_down_a_home = move is :take_down(column, _)
    and (old @works).walls[column].size <= 2
    and any home in old @homes { home.plot.from <= column < home.plot.to }
  claim succeeds == (rulebook.allows(old @works, move) and not pulls_down_a_home)
  claim if succeeds { rulebook.carries_out(old @works, move, @works) }
  claim if fails { identical(self, old self) }
  claim @homes == old @homes and @day == old @day and @works.valley == old @works.valley

  match move {
    :dig(spot, kiln) => @works.dig(spot, kiln)
    :put_back(spot) => @works.put_back(spot)
    :lay(column, color) => @works.lay(column, color)
    :take_down(column, height) => {
      is_lived_in = @homes.any(home => home.plot.has(column))
      if is_lived_in and @works.walls[column].size <= lowest_house { fail Refusal.someones_home }
      @works.take_down(column, height)
    }
  }
}

// Takes the empty house on this plot to the nearest place that way where it can stand.
pub fn Village.move_house(edit self, plot: Span, way: Way) {
  spec homes = (old @homes).map(home => home.plot)
  claim succeeds
    == (rulebook.is_vacant(old @works, homes, plot) and any shift: Int {
      rulebook.leads(way, shift) and rulebook.can_stand(old @works, homes, plot, shift)
    })

  claim if succeeds {
    any shift: Int {
      rulebook.is_nearest(old @works, homes, plot, way, shift)
        and rulebook.is_carried(old @works, plot, shift, @works)
    }
  }

  claim if fails { identical(self, old self) }
  claim @day == old @day and @works.ground == old @works.ground
  claim @works.raw == old @works.raw and @works.fired == old @works.fired

  // The house is still a whole house, with the same blocks, and it's no part of any other.
  claim if succeeds {
    any site: Span {
      rulebook.is_vacant(@works, homes, site)
        and @works.walls[site.from..site.to] == (old @works).walls[plot.from..plot.to]
    }
  }

  // No other house is harmed, whether it's empty or lived in.
  claim every other: Span {
    if other != plot and rulebook.is_vacant(old @works, homes, other) {
      rulebook.is_vacant(@works, homes, other)
    }
  }

  claim every column, stack in (old @works).walls {
    plot.has(column) or stack.is_empty() or @works.walls[column] == stack
  }

  claim every home in @homes {
    every column in home.plot.from..home.plot.to {
      @works.walls[column] == (old @works).walls[column]
    }
  }

  taken = @homes.map(home => home.plot)
  if not vacant_plots(@works, taken).has(plot) { fail Refusal.no_empty_house }
  shift = nearest_shift(@works, taken, plot, way)
  @works.carry(plot, shift)

  // This is the site that the claim about the whole house asks for.
  spec site = Span { from: plot.from + shift, to: plot.to + shift }
  prove rulebook.is_vacant(@works, taken, site)
}

pub fn Village.families(self) -> [Family] { bound_for(@works.valley) }

pub fn Village.is_housed(self, family: Int) -> Bool { @homes.any(home => home.family == family) }

// The families at the gate, longest wait first. One comes each day until there are three, and
// after that others take the places of those who have moved in.
pub fn Village.waiting(self) -> List<Int> {
  spec homeless =
    range_list(0, @families().size).filter(family => every home in @homes { home.family != family })
  claim result == homeless[..min(homeless.size, min(@day, 3))]
  claim every family in result { 0 <= family < @families().size and not @is_housed(family) }
  claim every later, family in result {
    every earlier in 0..later { result[earlier] < family }
  }

  var waiting = List<Int>()
  for family in 0..@families().size {
    if not @is_housed(family) and waiting.size < min(@day, most_waiting) { waiting.push(family) }
  }

  waiting
}

// The families that have yet to reach the gate, in order of arrival.
pub fn Village.on_the_road(self) -> List<Int> {
  spec homeless =
    range_list(0, @families().size).filter(family => every home in @homes { home.family != family })
  claim @waiting() + result == homeless

  var road = List<Int>()
  for family in 0..@families().size {
    if not @is_housed(family) { road.push(family) }
  }

  road[@waiting().size..]
}

pub fn Village.vacant_houses(self) -> List<House> {
  claim every house in result { is_on_offer(@works, @homes, house.plot) }
  claim every plot: Span {
    if is_on_offer(@works, @homes, plot) {
      any house in result { house.plot == plot }
    }
  }

  claim every later, house in result {
    every earlier in 0..later { result[earlier].plot.from < house.plot.from }
  }

  claim every house in result {
    every wish: Wish {
      wish.is_met_by(house) == rulebook.meets(@works, house.plot, wish)
    }
  }

  claim every house in result { is_standing(@works, house.plot) }
  claim every house in result {
    every home in @homes { not home.plot.overlaps(house.plot) }
  }

  taken = @homes.map(home => home.plot)
  vacant_plots(@works, taken).map(plot => survey(@works, plot))
}

// This is the only way that a family comes by a home.
fn Village.let_choose(edit self, family: Int) -> Viewing {
  require 0 <= family < @families().size
  proved require not @is_housed(family)
  claim identical(self, Village { ..old self, homes: @homes })
  claim took_turn(@works, family, old @homes, @homes)
  claim result.family == family and @homes == old @homes + [result].filter_map(home_foretold)
  claim every plot: Span {
    if is_on_offer(@works, @homes, plot) { is_on_offer(@works, old @homes, plot) }
  }

  viewing = @viewing_for(family)
  if viewing.house is some(house) and viewing.moves_in {
    proof moving_in_frees_no_house(@works, @homes, Home { family, plot: house.plot })
    @homes.push(Home { family, plot: house.plot })
  }

  viewing
}

// The vacant house that a family likes best, and whether they like it well enough.
pub data Viewing { key family: Int, house: House?, moves_in: Bool }

fn Village.viewing_for(self, family: Int) -> Viewing {
  require 0 <= family < @families().size
  spec wishes = @families()[family].wishes
  claim if result.house is some(best) {
    is_on_offer(@works, @homes, best.plot)
      and is_best(@works, @homes, wishes, best.plot)
      and result.moves_in == would_do(@works, @homes, wishes, best.plot)
  } else {
    not result.moves_in and every plot: Span { not is_on_offer(@works, @homes, plot) }
  }

  wished = @families()[family].wishes
  vacant = @vacant_houses()
  prove every each in vacant {
    count_met(wished, each) == rulebook.score(@works, each.plot, wished)
  }

  house = favorite(wished, vacant)
  prove if house is some(best) {
    every other in vacant {
      count_met(wished, other) < count_met(wished, best) or best.plot.from <= other.plot.from
    }
  }

  Viewing { family, house, moves_in: house is some(best) and is_good_enough(wished, best) }
}

// What each waiting family would do if the day ended now.
pub fn Village.viewings(self) -> List<Viewing> {
  claim result.map(viewing => viewing.family) == @waiting()
  claim took_turns(@works, @waiting(), @homes, @homes + result.filter_map(home_foretold))

  queue = @waiting()
  var rehearsal = copy self, viewings = List<Viewing>()
  for turn, family in queue {
    invariant took_turns(@works, queue[..turn], @homes, rehearsal.homes)
    invariant rehearsal.homes == @homes + viewings.filter_map(home_foretold)

    spec before = rehearsal.homes
    viewings.push(rehearsal.let_choose(family))
    prove rehearsal.homes[..before.size] == before
  }

  viewings
}

spec fn home_foretold(viewing: Viewing) -> Home? {
  if not viewing.moves_in { return none }
  Home { family: viewing.family, plot: (try viewing.house).plot }
}

// Whether this family is about to settle where it can never have the cellar that it wishes for.
pub fn Village.forgoes_cellar(self, viewing: Viewing) -> Bool {
  require 0 <= viewing.family < @families().size
  claim result == rulebook.forgoes_cellar(self, viewing)

  viewing.moves_in
    and @families()[viewing.family].wishes.has(:cellar)
    and viewing.house is some(house)
    and @works.valley.is_too_low_for_a_cellar(house.plot.from)
}

// The waiting families choose in turn, and the kilns burn through the night.
pub fn Village.end_day(edit self) {
  claim took_turns(old @works, (old self).waiting(), old @homes, @homes)

  // Nobody is left at the gate while a house that would suit them stands empty.
  claim every family in (old self).waiting() {
    @is_housed(family) or has_nowhere(old @works, @homes, family)
  }

  // No newcomer wakes to see a house standing empty that would have suited them better.
  claim every home in @homes {
    (old @homes).has(home) or has_no_regret(old @works, @homes, home)
  }

  claim every home in old @homes { @homes.has(home) }
  claim @works.walls == old @works.walls and @works.fired == old @works.fired + old @works.raw
  claim @works.ground == old @works.ground and @day == old @day + 1

  queue = @waiting()
  for turn, family in queue {
    // A turn houses nobody else, so those still to choose have no home yet.
    invariant every later in turn..queue.size { not @is_housed(queue[later]) }

    // What's claimed of the whole queue is true of those who have had their turn.
    invariant took_turns(@works, queue[..turn], old @homes, @homes)

    // A later turn can't give them cause for regret, since it only takes a house off offer.
    invariant every home in @homes {
      (old @homes).has(home) or has_no_regret(@works, @homes, home)
    }

    invariant every done in 0..turn {
      @is_housed(queue[done]) or has_nowhere(@works, @homes, queue[done])
    }

    spec before = @homes
    _ = @let_choose(family)
    prove @homes[..before.size] == before
  }

  @works.fire()
  @day += 1
}

pub fn Village.is_complete(self) -> Bool {
  claim result == every family in 0..@families().size { @is_housed(family) }

  // No family has two homes, so it's enough to count them.
  proof {
    pigeonhole_in_range(@homes, home => home.family, 0, @families().size)
    if every family in 0..@families().size { @is_housed(family) } {
      pigeonhole(range_list(0, @families().size), family => family, @homes.map(home => home.family))
    }
  }

  @homes.size == @families().size
}

pub fn Village.wish_count(self) -> Int { @families().sum(family => family.wishes.size) }

// This counts the homes as they are now, so a new neighbor who blocks a view takes a wish away.
pub fn Village.wishes_met(self) -> Int {
  claim result
    == @homes.sum(home => rulebook.score(@works, home.plot, @families()[home.family].wishes))

  // There are too few homes for the sum to overflow.
  proof pigeonhole_in_range(@homes, home => home.family, 0, @families().size)
  @homes.sum(home => @wishes_met_in(home))
}

fn Village.wishes_met_in(self, home: Home) -> Int {
  proved require @homes.has(home)
  claim 0 <= result <= @families()[home.family].wishes.size
  claim result == rulebook.score(@works, home.plot, @families()[home.family].wishes)

  count_met(@families()[home.family].wishes, survey(@works, home.plot))
}

// Whether enough level grass is left to house everyone who's still to come.
pub fn Village.has_room(self) -> Bool {
  claim result == any plots: List<Span> {
    rulebook.is_layout(@works, @homes.map(home => home.plot), plots)
      and @homes.size + plots.size >= @families().size
  }

  @homes.size + spare_plots(@works, @homes.map(home => home.plot)).size >= @families().size
}
