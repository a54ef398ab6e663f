// Turns the mouse, fingers and keys into moves. A mouse acts as it's pressed and dragged, but a
// finger only by a tap, since its drags scroll the valley.
import extra/gestures
import ./game
import ./history
import ./picture/camera { Camera }
import ./picture/marks { Mark }
import ./picture/yard
import ./rules/aim { Stroke, move_at }
import ./rules/valley { Spot, column_count }
import ./rules/village { Move }
import ./rules/works { tallest_wall }
import ./saving/villages
import ./scrolling
import ./words { Remark }

var spot: Spot? = none
var stroke: Stroke? = none
var fingers = gestures.Pointers.new()

// Where the next key will bring the cursor out, if it has been put away.
var left_at: Spot? = none

task start_afresh {
  restart on villages.valley

  leave()
  @left_at = none
}

// What a press would do now, and what there is to say about that.
live move: Move? = if @spot is some(here) and not game.is_night {
  move_at(game.village.works, here, game.choices)
} else {
  none
}

pub live remark: Remark? = if @move is some(next) {
  words.preview(game.village, next)
} else {
  game.complaint
}

pub fn mark() -> Mark? {
  Mark { spot: try @spot, move: try @move, is_refused: (try @remark).is_refusal }
}

fn spot_under(event: PointerEvent) -> Spot {
  Camera { width: event.width, height: event.height }.spot_at(event.x, event.y)
}

fn act_at(here: Spot) {
  if yard.kiln_at(game.village.works.valley, here) is some(kiln) { game.choose_kiln(kiln) }
  history.begin_gesture()
  game.play(move_at(game.village.works, here, game.choices) else return)
}

pub fn press(event: PointerEvent) {
  if event.touch { return @fingers.press(event) }
  if event.button != 0 { return }
  @spot = spot_under(event)
  @stroke = Stroke.begin(game.village.works, spot_under(event), game.choices)
  act_at(spot_under(event))
}

pub fn slide(event: PointerEvent) {
  if event.touch {
    _ = @fingers.move(event)
    return
  }

  @spot = spot_under(event)
  moves = if edit @stroke is some(drag) { drag.extend_to(spot_under(event)) } else { return }
  for next in moves { game.play(next) }
}

pub fn lift(event: PointerEvent) {
  @stroke = none
  if event.touch and @fingers.lift(event) {
    @spot = none
    act_at(spot_under(event))
  }
}

pub fn cancel(event: PointerEvent) {
  @fingers.cancel(event)
  leave()
}

pub fn leave() {
  @spot = none
  @stroke = none
}

pub fn lose_focus() {
  if @spot is some(here) { @left_at = here }
  leave()
}

// A mouse that has only strayed onto the picture meanwhile doesn't get to move the keys' cursor.
pub fn gain_focus() {
  if @left_at is not none and @stroke is none { @spot = none }
}

pub fn press_key(event: KeyEvent) {
  if event.alt or event.ctrl or event.meta { return }
  match event.key {
    "ArrowLeft" => step(-1, 0)
    "ArrowRight" => step(1, 0)
    "ArrowUp" => step(0, 1)
    "ArrowDown" => step(0, -1)
    "Enter" | " " if event.repeat => {}
    "Enter" | " " => if @spot is some(here) { act_at(here) } else { step(0, 0) }
    else => return
  }

  event.prevent_default()
}

// The first key only brings the cursor out. After that it keeps to spots that have a move.
fn step(east: Int, up: Int) {
  valley = game.village.works.valley
  goal = @spot?.moved(east, up) else @left_at else valley.turf(0)
  column = goal.column.clamp(0, column_count - 1)
  @spot = Spot { column, level: goal.level.clamp(0, valley.surface(column) + tallest_wall) }
  @left_at = @spot
  scrolling.center_on(column)
}
