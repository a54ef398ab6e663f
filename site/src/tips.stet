// The tip on how to meet a wish. widgets/tooltips won't do for it, since a tap or a scroll hides
// those.
import widgets/floating
import ./attention { Subject }
import ./wish_words { how_to_meet }

pub const id: HtmlName = "wish-tip"

// The wish whose tip is showing says so in this attribute.
const owner = "[aria-describedby='wish-tip']"

pub view WishTip() {
  if attention.tipped is some(subject) { <Tip key={subject} subject={subject}/> }
}

view Tip(subject: Subject) {
  task hide_at_a_press {
    await Window.wait_for_press_outside(owner)
    attention.put_tip_away(subject)
  }

  task hide_at_a_key {
    while not await Window.wait_for_input(true) {}
    attention.put_tip_away(subject)
  }

  <floating.Panel
    id={id}
    anchor={:element(owner)}
    placement={floating.Placement { side: :top, align: :center }}
    popup_class="tip"
  >
    <div role="tooltip">{how_to_meet(subject.wish)}</div>
  </floating.Panel>
}
