// What's in the way of the view that the player is pointing at, has tapped or has tabbed to.
import ./game
import ./rules/houses { in_the_way }
import ./rules/span { Span }
import ./rules/village { Village }
import ./rules/wishes { Wish }
import ./saves
import ./scrolling

// A wish on a family's card. `family` is a position in the valley's list of families.
pub data Subject { family: Int, wish: Wish }

var pointed: Subject? = none
var focused: Subject? = none

live latest = if @pointed is none { @focused } else { @pointed }

pub live columns: List<Int> = if @latest is some(subject) {
  blocking(game.village, subject)
} else {
  []
}

fn blocking(village: Village, subject: Subject) -> List<Int> {
  :view_of(sight) = subject.wish else return []
  in_the_way(village.works, plot_judged(village, subject.family) else return [], sight)
}

// The house that a family's card is judged by.
fn plot_judged(village: Village, family: Int) -> Span? {
  if village.homes.first_where(it => it.family == family) is some(home) { return home.plot }
  viewing = try village.viewings().first_where(it => it.family == family)
  viewing.house?.plot
}

pub fn point_at(subject: Subject?) { @pointed = subject }

// The focus takes over from a mouse that's resting on another wish.
pub fn focus_on(subject: Subject) {
  @pointed = none
  @focused = subject
  scrolling.reveal_any(@columns)
}

pub fn lose_focus() { @focused = none }

// A card that's taken away doesn't report that it has lost the pointer or the focus.
pub fn forget_all_but(families: [Int]) {
  if @pointed is some(subject) and not families.has(subject.family) { @pointed = none }
  if @focused is some(subject) and not families.has(subject.family) { @focused = none }
}

task start_afresh {
  restart on saves.valley

  forget_all_but([])
}
