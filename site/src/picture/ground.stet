// The banded clay and its grass, as they were before any digging. Holes are painted over them.
import ./camera { Camera }
import ./paints { raw_paint }
import ./pen { Pen, scatter }
import ../rules/clay { Layer }
import ../rules/valley { Spot, Valley, column_count }

pub fn draw(pen: Pen, camera: Camera, valley: Valley) {
  west = camera.left().floor().to_int_clamped()
  for column in west..column_count {
    for level in 0..valley.surface(max(column, 0)) {
      draw_clay(pen, valley, Spot { column, level })
    }
  }

  for spot, _ in valley.ground() {
    pen.frame("rgb(60 35 20 / 0.07)", 0.025, F64(spot.column), F64(spot.level), 1.0, 1.0)
  }

  for column in west..column_count {
    pen.at(F64(column), F64(valley.surface(max(column, 0))), () => draw_grass(pen, column))
  }

  draw_legend(pen, camera, valley)
  pen.box("#33271f", camera.left(), -1.0, camera.across(), 1.0)
}

// The bands run on level under the potters' yard, which is west of column 0.
fn layer_at(valley: Valley, spot: Spot) -> Layer? {
  valley.ground().get(Spot { ..spot, column: max(spot.column, 0) })
}

fn draw_clay(pen: Pen, valley: Valley, spot: Spot) {
  paint = raw_paint(layer_at(valley, spot) else return)
  pen.at(F64(spot.column), F64(spot.level), () => {
    pen.box(paint.css(), -0.02, -0.02, 1.02, 1.02)
    for grain in 0..7 {
      x = 0.08 + 0.6 * scatter(spot.column, spot.level, grain)
      y = (F64(grain) + scatter(spot.level, spot.column, grain)) / 7.6 + 0.04
      tone = paint.css(lighter: if grain % 2 == 0 { 4.0 } else { -5.0 })
      if grain % 3 == 0 {
        pen.line(tone, 0.04, [(x, y), (x + 0.28, y + 0.015)])
      } else {
        pen.oval(tone, x * 1.3, y, 0.04, 0.028)
      }
    }

    for (east, up) in [(-1, -1), (-1, 1), (1, -1), (1, 1)] {
      round_corner(pen, valley, spot, east, up)
    }
  })
}

// Where a band steps up or down, its corners are rounded off so that it seems to flow.
fn round_corner(pen: Pen, valley: Valley, spot: Spot, east: Int, up: Int) {
  other = layer_at(valley, spot.moved(east, 0)) else return
  if other == layer_at(valley, spot) or other != layer_at(valley, spot.moved(0, up)) { return }
  (x, y) = (0.5 + 0.53 * F64(east), 0.5 + 0.53 * F64(up))
  pen.wedge(raw_paint(other).css(), (x, 0.5), (x, y), (0.5 - 0.2 * F64(east), y))
}

fn draw_grass(pen: Pen, column: Int) {
  for tuft in 0..4 {
    x = (F64(tuft) + 0.5) / 4.0
    pen.oval("#5b8040", x, -0.08, 0.14, 0.06 + 0.06 * scatter(column, tuft))
    pen.line("#6f9a48", 0.035, [
      (x, 0.0),
      (x + 0.1 * scatter(column, tuft, 1) - 0.05, 0.16 * scatter(column, tuft, 2)),
    ])
  }

  pen.box("#6f9a48", -0.01, -0.07, 1.02, 0.11)
}

// The ground under the yard can't be dug, so it's shaded, and carries the names of the bands.
fn draw_legend(pen: Pen, camera: Camera, valley: Valley) {
  pen.box("rgb(51 39 31 / 0.42)", camera.left(), 0.0, -camera.left(), F64(valley.surface(0)) - 0.07)
  for level in 0..valley.surface(0) {
    spot = Spot { column: 0, level }
    layer = layer_at(valley, spot) else continue
    if layer != layer_at(valley, spot.moved(0, -1)) {
      pen.write("#fff8ea", layer.label, -2.4, F64(level) + 0.42, 0.42)
    }
  }
}
