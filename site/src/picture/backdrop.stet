// The country behind the village: mountains to the west, the sea to the east, and downs between.
import ./camera { Camera }
import ./pen { Pen, Point, scatter }
import ../rules/valley { column_count, water_level }

pub const horizon = 7.2
pub const road_level = 9.0

pub fn draw(pen: Pen, camera: Camera) {
  draw_sea(pen, camera)
  for (x, peak) in [(-14.0, 12.4), (3.4, 11.0), (-8.0, 11.8), (0.2, 11.9), (-3.2, 12.7)] {
    pen.at(x, peak, () => draw_mountain(pen))
  }

  draw_road(pen, camera)
  draw_downs(pen, camera, Downs {
    color: "#b4c7b0",
    trees: "#9fb8a2",
    height: 8.4,
    coast: 22.0,
    seed: 1,
  })

  draw_downs(pen, camera, Downs {
    color: "#adc28c",
    trees: "#8baa78",
    height: 7.6,
    coast: 25.2,
    seed: 3,
  })
}

fn draw_sea(pen: Pen, camera: Camera) {
  (shore, water) = (F64(column_count), F64(water_level))
  pen.fade("#a9d0d4", "#5fa9bb", camera.left(), water, camera.across(), horizon - water)
  pen.fade("#3f8fa8", "#1d4a63", shore - 1.0, -1.0, camera.across(), water + 1.0)
  pen.box("#d9f0ee", shore, water - 0.04, camera.across(), 0.06)
}

// The summit is at the origin.
fn draw_mountain(pen: Pen) {
  pen.shape("#a9b4cb", [
    (-7.0, -7.0), (-2.0, -1.7), (-1.3, -1.3), (0.0, 0.0), (1.6, -1.5), (8.0, -7.0),
  ])
  pen.shape("#f7f5f0", [
    (0.0, 0.0), (-1.0, -1.0), (-0.4, -0.8), (-0.1, -1.25), (0.4, -0.85), (1.17, -1.1),
  ])
  pen.shape("rgb(70 80 130 / 0.14)", [
    (0.0, 0.0), (-0.3, -1.2), (0.3, -2.3), (-0.6, -7.0), (-7.0, -7.0), (-2.0, -1.7), (-1.3, -1.3),
  ])
}

// The road by which the families come runs along a ridge, and drops out of sight behind the downs.
fn draw_road(pen: Pen, camera: Camera) {
  var road: List<Point> = [(camera.left(), road_level - 0.05)]
  for step in 0..14 {
    road.push((F64(step) / 2.0, road_level - 0.05 - 0.016 * F64(step * step)))
  }

  pen.shape("#a9bfb2", road + [(camera.left(), 6.0)])
  pen.line("#e2d8bd", 0.12, road)
}

// A line of low hills that sinks into the sea at `coast`.
data Downs { color: Text, trees: Text, height: F64, coast: F64, seed: Int }

fn Downs.skyline(self, x: F64) -> F64 {
  roll = 0.35 * (x * 0.42 + F64(@seed) * 2.0).sin() + 0.12 * (x * 0.97 + F64(@seed)).sin()
  inland = ((@coast - x) / 11.0).clamp(0.0, 1.0)
  4.0 + (@height + roll - 4.0) * (1.0 - (1.0 - inland).powi(3))
}

fn draw_downs(pen: Pen, camera: Camera, downs: Downs) {
  var outline: List<Point> = [(downs.coast, 0.0), (camera.left(), 0.0)]
  for step in 0..=((downs.coast - camera.left()) * 4.0).to_int_clamped() {
    x = camera.left() + F64(step) / 4.0
    outline.push((x, downs.skyline(x)))
  }

  pen.shape(downs.color, outline)
  for tree in 0..30 {
    x = downs.coast - 4.0 - 40.0 * scatter(tree, downs.seed)
    size = 0.4 + 0.45 * scatter(tree, downs.seed, 1)
    y = downs.skyline(x) - 0.05 - 0.8 * scatter(tree, downs.seed, 2).powi(3)
    pen.placed(x, y, size, size, () => draw_tree(pen, downs.trees, is_poplar: tree % 3 == 0))
  }
}

fn draw_tree(pen: Pen, color: Str, is_poplar: Bool = false) {
  pen.box(color, -0.05, 0.0, 0.1, 0.5)
  if is_poplar { return pen.oval(color, 0.0, 0.9, 0.22, 0.72) }
  for (x, y) in [(-0.24, 0.58), (0.24, 0.6), (0.0, 0.85)] { pen.dot(color, x, y, 0.33) }
}
