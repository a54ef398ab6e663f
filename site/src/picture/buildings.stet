// Walls, and the houses that they make. Roofs are of thatch, since they mustn't use up any clay.
import ./paints { fired_paint }
import ./pen { Pen, Point, scatter }
import ../rules/clay { Color }
import ../rules/span { Span, runs }
import ../rules/village { Village }
import ../rules/works { Works }

const unlit = "#2b2226"

pub fn draw(pen: Pen, village: Village) {
  works = village.works
  vacant = village.vacant_houses().map(house => house.plot)

  // Roofs go first, so that their eaves tuck in behind any taller wall.
  for plot in vacant + village.homes.map(home => home.plot) { draw_roofs(pen, works, plot) }
  for column, stack in works.walls {
    for height, block in stack {
      pen.at(F64(column), F64(works.valley.surface(column) + height), () => {
        draw_block(pen, block.color(), block.origin.column * 7 + block.origin.level)
      })
    }
  }

  for plot in vacant { draw_front(pen, works, plot, none) }
  for home in village.homes { draw_front(pen, works, home.plot, home.family) }
}

// A block of brickwork. The `seed` only mottles it, so that no two look stamped from one mold.
pub fn draw_block(pen: Pen, color: Color, seed: Int) {
  paint = fired_paint(color)
  pen.box(paint.css(lighter: if paint.lightness > 50.0 { -9.0 } else { 7.0 }), 0.0, 0.0, 1.01, 1.01)
  for course in 0..4 {
    joints: List<F64> = if course % 2 == 0 { [0.0, 0.5, 1.0] } else { [-0.02, 0.25, 0.75, 1.02] }
    for brick in 1..joints.size {
      tone = paint.css(lighter: 6.0 * scatter(seed, course, brick) - 3.0)
      width = joints[brick] - joints[brick - 1] - 0.03
      pen.box(tone, joints[brick - 1] + 0.015, F64(course) / 4.0 + 0.015, width, 0.22)
    }
  }
}

pub fn chimney_of(works: Works, plot: Span) -> Point {
  (F64(plot.to) - 0.55, F64(works.top_of(plot.to - 1)) + 1.0)
}

fn draw_roofs(pen: Pen, works: Works, plot: Span) {
  (x, y) = chimney_of(works, plot)
  pen.box("#8a8078", x - 0.1, y - 0.8, 0.2, 0.8)
  pen.box("#6b625b", x - 0.13, y - 0.07, 0.26, 0.08)
  for run in runs(List.filled_by(plot.width(), at => some(works.top_of(plot.from + at)))) {
    west = plot.from + run.from
    pen.at(F64(west), F64(works.top_of(west)), () => draw_thatch(pen, run.width()))
  }
}

fn draw_thatch(pen: Pen, columns: Int) {
  (width, hip, ridge) = (F64(columns), 0.36, 0.76)
  pen.shape("#cfa95f", [(-0.14, 0.08), (hip, ridge), (width - hip, ridge), (width + 0.14, 0.08)])
  for straw in 0..columns * 9 {
    along = (F64(straw) + 0.5) / (width * 9.0)
    (foot, head) = ((width + 0.28) * along - 0.14, hip + (width - 2.0 * hip) * along)
    reach = 0.3 + 0.6 * scatter(straw, columns)
    pen.line("#b48d48", 0.022, [(foot, 0.08), (foot + (head - foot) * reach, ridge * reach)])
  }

  pen.box("#a57e3e", -0.17, 0.0, width + 0.34, 0.12, radius: 0.06)
  pen.box("#a57e3e", hip - 0.08, ridge - 0.09, width - 2.0 * hip + 0.16, 0.13, radius: 0.06)
}

// Each family has a color for its door, its shutters and its wagon.
pub fn livery(family: Int) -> Text {
  colors = ["#2f7f86", "#d9a13b", "#3f6fb0", "#4f8a4b", "#c8553d", "#7a5aa0", "#c25f8a", "#4aa39a"]
  colors[family % colors.size]
}

// The middle of each window. Every block has one, apart from the block with the door.
fn windows_of(works: Works, plot: Span) -> List<Point> {
  var windows = List<Point>()
  for column in plot.from..plot.to {
    lowest = works.valley.surface(column) + Int(column == plot.from)
    for level in lowest..works.top_of(column) {
      windows.push((F64(column) + 0.5, F64(level) + 0.5))
    }
  }

  windows
}

fn draw_front(pen: Pen, works: Works, plot: Span, family: Int?) {
  (west, base) = (F64(plot.from), F64(works.valley.surface(plot.from)))
  shadow = "rgb(30 15 10 / 0.22)"
  pen.box(shadow, west, base, 0.07, F64(works.walls[plot.from].size))
  for column in plot.from..plot.to {
    pen.box(shadow, F64(column), F64(works.top_of(column)) - 0.1, 1.0, 0.11)
  }

  for (x, y) in windows_of(works, plot) { pen.at(x, y, () => draw_window(pen, family)) }
  pen.at(west + 0.5, base, () => {
    draw_arch(pen, "#efe2c6", 0.26)
    draw_arch(pen, family.map(livery) else unlit, 0.21)
    if family is not none { pen.dot("#f7e7b0", 0.12, 0.36, 0.03) }
  })
}

fn draw_arch(pen: Pen, color: Str, radius: F64) {
  pen.box(color, -radius, 0.0, 2.0 * radius, 0.56)
  pen.dot(color, 0.0, 0.56, radius)
}

fn draw_window(pen: Pen, family: Int?) {
  if family is some(owner) {
    pen.box(livery(owner), -0.26, -0.17, 0.52, 0.34, radius: 0.02)
  }

  pen.box("#efe2c6", -0.16, -0.19, 0.32, 0.38)
  draw_panes(pen, if family is none { unlit } else { "#53788f" })
}

fn draw_panes(pen: Pen, color: Str) {
  for x in [-0.125, 0.015] {
    for y in [-0.155, 0.015] { pen.box(color, x, y, 0.11, 0.14) }
  }
}

pub fn light_windows(pen: Pen, works: Works, plot: Span) {
  for (x, y) in windows_of(works, plot) {
    pen.glow("255 200 110", 0.35, x, y, 0.6)
    pen.at(x, y, () => draw_panes(pen, "#ffdf8e"))
  }
}
