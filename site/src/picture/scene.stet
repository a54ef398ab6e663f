// Puts the picture together.
import browser
import ./backdrop
import ./buildings
import ./camera { Camera }
import ./ground
import ./holes
import ./life
import ./marks { Mark }
import ./pen { Pen }
import ./signs
import ./sky
import ./tosses { Toss }
import ./yard
import ../rules/clay { Firing }
import ../rules/village { Village }

// Wipes a canvas, gives it the camera's size, and returns a pen that measures in blocks.
fn fresh_pen(canvas: HTMLCanvasElement, camera: Camera) -> Pen? {
  if F64(canvas.width) != camera.width { canvas.width = camera.width }
  if F64(canvas.height) != camera.height { canvas.height = camera.height }
  context = try canvas.get_context("2d")
  context.reset_transform()
  context.clear_rect(0, 0, camera.width, camera.height)
  context.scale(camera.scale(), -camera.scale())
  context.translate(-camera.left(), -camera.top())
  Pen { context }
}

// Paints all that stays still between moves. It's kept on a sheet, which each frame copies.
pub fn paint_still(sheet: HTMLCanvasElement, camera: Camera, village: Village) {
  pen = fresh_pen(sheet, camera) else return
  backdrop.draw(pen, camera)
  pen.inside(holes.land_outline(camera, village.works), () => {
    ground.draw(pen, camera, village.works.valley)
    holes.draw(pen, village.works)
  })

  holes.furnish(pen, village.works)
  yard.draw(pen, village.works)
  buildings.draw(pen, village)
  signs.draw(pen, village)
}

// All that changes from one frame to the next.
pub data Frame {
  seconds: F64 = 0.0,
  darkness: F64 = 0.0,
  lit_kilns: List<Firing> = [],
  mark: Mark? = none,
  obstacles: List<Int> = [],
  in_flight: List<Toss> = [],
}

pub fn paint_frame(
  canvas: HTMLCanvasElement,
  sheet: HTMLCanvasElement,
  camera: Camera,
  village: Village,
  frame: Frame,
) {
  pen = fresh_pen(canvas, camera) else return
  draw_world(pen, sheet, camera, village, frame)
}

fn draw_world(pen: Pen, sheet: HTMLCanvasElement, camera: Camera, village: Village, frame: Frame) {
  pixel = 1.0 / camera.scale()
  pen.placed(camera.left(), camera.top(), pixel, -pixel, () => pen.context.draw_image(sheet, 0, 0))
  life.draw(pen, village, frame.seconds)
  for toss in frame.in_flight { tosses.draw(pen, village.works, toss) }
  sky.draw_behind(pen, camera, frame.darkness, frame.seconds)
  if frame.darkness > 0.0 { draw_lights(pen, village, frame) }
  for column in frame.obstacles { marks.draw_obstacle(pen, village.works, column) }
  if frame.mark is some(mark) { marks.draw(pen, village.works, mark) }
}

fn draw_lights(pen: Pen, village: Village, frame: Frame) {
  pen.faintly(frame.darkness, () => {
    for home in village.homes { buildings.light_windows(pen, village.works, home.plot) }
  })

  for kiln in frame.lit_kilns {
    yard.draw_fire(pen, village.works.valley, kiln, frame.darkness, frame.seconds)
  }
}

pub fn paint_postcard(card: HTMLCanvasElement, sheet: HTMLCanvasElement, village: Village) {
  camera = Camera { width: 1950.0, height: 1000.0 }
  paint_still(sheet, camera, village)
  pen = fresh_pen(card, camera) else return
  draw_world(pen, sheet, camera, village, Frame {})
  middle = camera.left() + camera.across() / 2.0
  blocks = village.works.tally().walls.with_noun("block", "blocks")
  pen.write("#6e2c17", village.works.valley.title(), middle, camera.top() - 1.4, 1.3)
  pen.write(
    "#3b2a20",
    "built from {blocks} of the ground beneath it",
    middle,
    camera.top() - 2.5,
    0.5,
  )
}
