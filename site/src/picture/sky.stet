import ./backdrop { horizon }
import ./camera { Camera }
import ./pen { Pen, scatter }

pub fn draw(pen: Pen, camera: Camera, seconds: F64) {
  pen.fade(
    "#9cc7dd",
    "#fbeed3",
    camera.left(),
    horizon - 1.0,
    camera.across(),
    camera.top() - horizon + 1.0,
  )
  pen.dot("rgb(255 248 220 / 0.35)", 24.6, 11.0, 1.05)
  pen.dot("#fff7d9", 24.6, 11.0, 0.65)
  for cloud in 0..6 { draw_cloud(pen, camera, cloud, seconds) }
}

fn draw_cloud(pen: Pen, camera: Camera, number: Int, seconds: F64) {
  size = 0.6 + 0.6 * scatter(number, 1)
  drift = (F64(number) * 7.3 + seconds * 0.1 * size).floor_mod(camera.across() + 6.0)
  y = 9.6 + (camera.top() - 10.6) * scatter(number, 2)
  pen.placed(camera.left() - 3.0 + drift, y, size, size, () => {
    pen.box("#fdfaf2", -1.5, 0.0, 3.0, 0.44, radius: 0.22)
    pen.oval("#fdfaf2", -0.4, 0.46, 0.62, 0.44)
    pen.oval("#fdfaf2", 0.45, 0.38, 0.5, 0.32)
  })
}
