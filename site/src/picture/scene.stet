// Puts the picture together.
import browser
import ./backdrop
import ./camera { Camera }
import ./ground
import ./holes
import ./pen { Pen }
import ./sky
import ../rules/village { Village }

// Wipes a canvas, gives it the camera's size, and returns a pen that measures in blocks.
fn fresh_pen(canvas: HTMLCanvasElement, camera: Camera) -> Pen? {
  if F64(canvas.width) != camera.width { canvas.width = camera.width }
  if F64(canvas.height) != camera.height { canvas.height = camera.height }
  context = try canvas.get_context("2d")
  context.reset_transform()
  context.clear_rect(0, 0, camera.width, camera.height)
  context.scale(camera.scale(), -camera.scale())
  context.translate(-camera.left(), -camera.top())
  Pen { context }
}

// Paints all that stays still between moves. It's kept on a sheet, which each frame copies.
pub fn paint_still(sheet: HTMLCanvasElement, camera: Camera, village: Village) {
  pen = fresh_pen(sheet, camera) else return
  backdrop.draw(pen, camera)
  ground.draw(pen, camera, village.works.valley)
  holes.draw(pen, village.works)
}

pub fn paint_frame(
  canvas: HTMLCanvasElement,
  sheet: HTMLCanvasElement,
  camera: Camera,
  seconds: F64,
) {
  pen = fresh_pen(canvas, camera) else return
  sky.draw(pen, camera, seconds)
  pixel = 1.0 / camera.scale()
  pen.placed(camera.left(), camera.top(), pixel, -pixel, () => pen.context.draw_image(sheet, 0, 0))
}
