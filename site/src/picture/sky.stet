// The sky by day and by night. `darkness` runs from 0 at noon to 1 at midnight.
import browser
import ./backdrop { horizon }
import ./camera { Camera }
import ./pen { Pen, scatter }

// Dims all that's been drawn so far, and then slips the sky in behind it, nearest things first.
// That way the night darkens the land and not the stars.
pub fn draw_behind(pen: Pen, camera: Camera, darkness: F64, seconds: F64) {
  pen.context.global_composite_operation = :destination_over
  for cloud in 0..6 { draw_cloud(pen, camera, cloud, seconds) }

  pen.context.global_composite_operation = :source_atop
  pen.box("rgb(22 22 56 / {0.62 * darkness})", camera.left(), 0.0, camera.across(), camera.top())

  pen.context.global_composite_operation = :destination_over
  draw_sun(pen, darkness)
  if darkness > 0.0 { pen.faintly(darkness, () => draw_night(pen, camera)) }
  fill(pen, camera, "#93c4df", "#fdeed0")
  pen.context.global_composite_operation = :source_over
}

fn fill(pen: Pen, camera: Camera, top: Str, bottom: Str) {
  pen.fade(top, bottom, camera.left(), horizon - 1.0, camera.across(), camera.top() - horizon + 1.0)
}

fn draw_sun(pen: Pen, darkness: F64) {
  y = 11.2 - 5.4 * darkness
  pen.dot("hsl({48.0 - 40.0 * darkness} 100% {92.0 - 30.0 * darkness}%)", 25.4, y, 0.65)
  pen.glow("255 240 200", 0.7, 25.4, y, 1.5)
}

fn draw_night(pen: Pen, camera: Camera) {
  pen.dot("#f6efd8", 17.0, 11.6, 0.45)
  pen.glow("246 239 216", 0.3, 17.0, 11.6, 1.4)
  for star in 0..90 {
    x = camera.left() + camera.across() * scatter(star, 3)
    y = horizon + 1.0 + (camera.top() - horizon) * scatter(star, 4)
    pen.dot("#f6efd8", x, y, 0.012 + 0.025 * scatter(star, 5))
  }

  fill(pen, camera, "#12163a", "#54406b")
}

fn draw_cloud(pen: Pen, camera: Camera, number: Int, seconds: F64) {
  size = 0.6 + 0.6 * scatter(number, 1)
  drift = (F64(number) * 7.3 + seconds * 0.1 * size).floor_mod(camera.across() + 6.0)
  y = 9.6 + (camera.top() - 10.6) * scatter(number, 2)
  pen.placed(camera.left() - 3.0 + drift, y, size, size, () => {
    pen.box("#fdfaf2", -1.5, 0.0, 3.0, 0.44, radius: 0.22)
    pen.oval("#fdfaf2", -0.4, 0.46, 0.62, 0.44)
    pen.oval("#fdfaf2", 0.45, 0.38, 0.5, 0.32)
  })
}
