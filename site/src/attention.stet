// The wish that the player is attending to. The page answers with marks on the picture, which
// obstacles.stet finds, and with a tip, which tips.stet draws.
//
// A tip covers part of the page, so it takes more asking than the marks do:
//
//   The player                          The marks                  The tip
//   has a wish come under the pointer   follow it at once          stays where it is
//   moves a mouse or a pen over it      stay where they are        follows after a moment
//   tabs to it, or taps it              stay until it loses focus  stays too, or until put away
//   clicks it                           stay until it loses focus  goes when the mouse leaves
//
// So when Tab slides another wish under a resting mouse, the marks follow that wish, and the tip
// follows the focus.
import page
import ./cards
import ./game
import ./obstacles
import ./rules/wishes { Wish }
import ./saving/villages
import ./scrolling

// A wish on a family's card. `family` is a position in the valley's list of families.
pub data Subject { family: Int, wish: Wish }

const tip_delay = 300ms

// The wish that's under the pointer, however it came there, and the one that has the focus.
var pointed: Subject? = none
var focused: Subject? = none

// The wish that a mouse or a pen has itself moved onto, and the one whose tip is showing.
var sought: Subject? = none
pub var tipped: Subject? = none

live latest = if @pointed is none { @focused } else { @pointed }

pub live marked_columns: List<Int> = if @latest is some(subject) {
  obstacles.blocking(game.village, subject.family, subject.wish)
} else {
  []
}

pub fn enter(subject: Subject) { @pointed = subject }

pub fn move_over(subject: Subject, event: PointerEvent) {
  if event.touch or @sought == subject { return }
  @sought = subject
  show_tip_soon(subject)
}

pub fn leave() {
  @pointed = none
  stop_seeking()
}

pub fn focus(subject: Subject) {
  hold_marks(subject)

  // A click gives the focus too, but the browser doesn't count that as visible.
  if page.exists(".wish:focus-visible") { hold_tip(subject) }
}

// The focus isn't enough to go by for a tap, since it isn't visible, and the wish may have it
// already.
pub fn lift(subject: Subject, event: PointerEvent) {
  if event.touch { hold_marks(subject) }
  if event.touch or event.pen { hold_tip(subject) }
}

pub fn blur(subject: Subject) {
  @focused = none
  put_tip_away(subject)
}

pub fn put_tip_away(subject: Subject) {
  if @tipped == subject { @tipped = none }
}

// These two take over from a mouse that's resting on another wish, and outlast its leaving.
fn hold_marks(subject: Subject) {
  @pointed = none
  @focused = subject
  scrolling.reveal_any(@marked_columns)
}

fn hold_tip(subject: Subject) {
  stop_seeking()
  @tipped = subject
}

action show_tip_soon(subject: Subject) {
  restart if running

  await sleep(tip_delay)
  @tipped = subject
}

fn stop_seeking() {
  show_tip_soon.stop()
  if @sought is some(subject) { put_tip_away(subject) }
  @sought = none
}

// A card that's taken away doesn't report that it has lost the pointer or the focus. It may even go
// before its tip has come. `sought` isn't forgotten here, so if the card comes back, that wish has
// no tip for the mouse until the pointer has left a wish again.
task forget_lost_cards {
  restart on cards.families_shown, villages.valley, @tipped

  @pointed = if_on_a_card(@pointed)
  @focused = if_on_a_card(@focused)
  @tipped = if_on_a_card(@tipped)
}

fn if_on_a_card(attended: Subject?) -> Subject? {
  subject = try attended
  if not cards.families_shown.has(subject.family) { return none }
  if game.village.families()[subject.family].wishes.has(subject.wish) { subject } else { none }
}

// The marks are about a house, so they don't carry over to the same wish in another valley.
task start_afresh {
  restart on villages.valley

  @pointed = none
  @focused = none
}
