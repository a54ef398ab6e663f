// The tip on how to meet a wish. widgets/tooltips won't do for it, since a tap or a scroll hides
// those.
import page
import widgets/floating
import ./obstacles { Subject }
import ./wish_words { how_to_meet }

pub const id: HtmlName = "wish-tip"

// The wish whose tip is showing says so in this attribute.
const owner = "[aria-describedby='wish-tip']"

pub var shown: Subject? = none

var under_mouse: Subject? = none

// This is for a mouse that has moved, so one that's resting can't take the tip as the cards scroll.
pub fn point_at(subject: Subject) {
  if @under_mouse == subject { return }
  @under_mouse = subject
  show_soon(subject)
}

action show_soon(subject: Subject) {
  restart if running

  await sleep(300ms)
  @shown = subject
}

pub fn point_away() {
  show_soon.stop()
  if @shown == @under_mouse { @shown = none }
  @under_mouse = none
}

// A tap or a tab takes over from the mouse, and its tip stays when the pointer leaves.
pub fn show(subject: Subject) {
  point_away()
  @shown = subject
}

// A click gives a wish the focus too, but that's no reason for its tip to stay.
pub fn focus_on(subject: Subject) {
  if page.exists(".wish:focus-visible") { show(subject) }
}

pub fn hide(subject: Subject) {
  if @shown == subject { @shown = none }
}

pub view WishTip() {
  if @shown is some(subject) { <Tip key={subject} subject={subject}/> }
}

view Tip(subject: Subject) {
  task hide_at_a_press {
    await Window.wait_for_press_outside(owner)
    hide(subject)
  }

  task hide_at_a_key {
    while not await Window.wait_for_input(true) {}
    hide(subject)
  }

  // A card that's taken away doesn't report that it has lost the pointer or the focus.
  task hide_with_its_card {
    await page.watch_rect(owner, box => if box is none { hide(subject) })
  }

  <floating.Panel
    id={id}
    anchor={:element(owner)}
    placement={floating.Placement { side: :top, align: :center }}
    popup_class="tip"
  >
    <div role="tooltip">{how_to_meet(subject.wish)}</div>
  </floating.Panel>
}
