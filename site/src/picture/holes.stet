// The holes, and what they've become. A hole shows the same bands on its far wall, in shadow.
import ./camera { Camera }
import ./pen { Pen, Point, scatter }
import ../rules/hollows { Cellar, floor }
import ../rules/span { Span }
import ../rules/valley { Spot, column_count, water_level }
import ../rules/works { Works }

const timber = "#7a5433"

// The far bank of an open pit is drawn this much lower than the grass, so that it looks open.
const bank_drop = 0.3

// The skyline of the land, with a notch at each pit, and room for the blades of grass elsewhere. A
// lane is cut right through, so that the daylight shows down to its cobbles.
pub fn land_outline(camera: Camera, works: Works) -> List<Point> {
  var outline: List<Point> = [
    (camera.left(), -1.0), (camera.left(), camera.top()), (0.0, camera.top()),
  ]
  lanes = hollows.lanes(works)
  for column in 0..column_count {
    top = if lanes.any(lane => lane.has(column)) {
      F64(floor(works, column))
    } else {
      F64(works.valley.surface(column)) + (if works.has_turf(column) { 0.5 } else { -bank_drop })
    }

    outline.extend([(F64(column), top), (F64(column + 1), top)])
  }

  outline + [(F64(column_count), 0.0), (camera.right(), 0.0), (camera.right(), -1.0)]
}

pub fn draw(pen: Pen, works: Works) {
  draw_waterline(pen)
  cellars = hollows.cellars(works)
  for spot, _ in works.valley.ground() {
    if works.is_hole(spot) {
      is_in_cellar = cellars.any(it => it.level == spot.level and it.span.has(spot.column))
      pen.at(F64(spot.column), F64(spot.level), () => draw_hole(pen, works, spot, is_in_cellar))
    }
  }
}

pub fn furnish(pen: Pen, works: Works) {
  for pond in hollows.ponds(works) { draw_pond(pen, pond) }
  for lane in hollows.lanes(works) { draw_lane(pen, works, lane) }
  for cellar in hollows.cellars(works) { draw_cellar(pen, cellar) }
  for well in hollows.wells(works) {
    pen.at(F64(well.from), 0.0, () => draw_well(pen, F64(works.valley.surface(well.from))))
  }
}

fn draw_waterline(pen: Pen) {
  for dash in 0..column_count * 2 {
    pen.box("rgb(30 110 160 / 0.7)", F64(dash) / 2.0 + 0.12, F64(water_level) - 0.025, 0.26, 0.05)
  }
}

fn draw_hole(pen: Pen, works: Works, spot: Spot, is_in_cellar: Bool) {
  is_open = spot.level >= floor(works, spot.column)
  pen.box(if is_open { "rgb(48 30 24 / 0.6)" } else { "rgb(36 22 18 / 0.8)" }, 0.0, 0.0, 1.0, 1.0)
  if not is_open and not is_in_cellar { draw_prop(pen, works.ground.has(spot.moved(0, 1))) }
  if spot.level < water_level { draw_water(pen, spot, is_open) }
  if spot == works.valley.turf(spot.column) { pen.box("#7f9f5c", 0.0, 0.9 - bank_drop, 1.0, 0.2) }

  shadow = "rgb(20 10 10 / 0.28)"
  if works.ground.has(spot.moved(1, 0)) { pen.box(shadow, 0.82, 0.0, 0.18, 1.0) }
  if works.ground.has(spot.moved(-1, 0)) { pen.box(shadow, 0.0, 0.0, 0.05, 1.0) }
  if works.ground.has(spot.moved(0, 1)) { pen.box(shadow, 0.0, 0.86, 1.0, 0.14) }
}

// Tunnels never cave in, so they're drawn with props to hold up the clay above them.
fn draw_prop(pen: Pen, is_under_clay: Bool) {
  pen.box(timber, 0.46, 0.0, 0.08, 1.0)
  if not is_under_clay { return }
  pen.box(timber, 0.12, 0.9, 0.76, 0.1)
  pen.line(timber, 0.05, [(0.24, 0.92), (0.5, 0.64), (0.76, 0.92)])
}

fn draw_water(pen: Pen, spot: Spot, is_open: Bool) {
  lightness = 30 + spot.level * 5
  opacity = if is_open { 0.88 } else { 0.55 }
  top = "hsl(194 55% {lightness + 5}% / {opacity})"
  pen.fade(top, "hsl(194 55% {lightness}% / {opacity})", 0.0, 0.0, 1.0, 1.0)
  if spot.level == water_level - 1 {
    pen.box("rgb(217 240 238 / {opacity})", 0.0, 0.95, 1.0, 0.05)
  }
}

fn draw_pond(pen: Pen, pond: Span) {
  water = F64(water_level)
  for (bank, inward) in [(pond.from, 1.0), (pond.to, -1.0)] {
    pen.placed(F64(bank), water, inward, 1.0, () => {
      for (x, height) in [(0.08, 0.7), (0.18, 0.52), (0.29, 0.36)] {
        pen.line("#93b760", 0.035, [(x, 0.0), (x * 1.3, height)])
        pen.oval("#d0a068", x * 1.3, height, 0.035, 0.09)
      }
    })
  }

  for column in pond.from + 1..pond.to {
    pen.oval("#7fb45c", F64(column) + 0.3, water, 0.2, 0.04)
    pen.dot("#f7c6d4", F64(column) + 0.3, water + 0.07, 0.06)
  }
}

fn draw_well(pen: Pen, surface: F64) {
  pen.line("#e6d3a8", 0.025, [(0.5, surface + 0.55), (0.5, F64(water_level) + 0.4)])
  pen.box("#b98a52", 0.38, F64(water_level) + 0.18, 0.24, 0.24, radius: 0.04)
  pen.line(timber, 0.07, [
    (0.1, surface),
    (0.2, surface + 0.6),
    (0.8, surface + 0.6),
    (0.9, surface),
  ])
  pen.dot(timber, 0.5, surface + 0.58, 0.1)
}

fn draw_lane(pen: Pen, works: Works, lane: Span) {
  for column in lane.from..lane.to {
    pen.at(F64(column), F64(floor(works, column)), () => {
      draw_verge(pen, column, F64(works.valley.surface(column) - floor(works, column)))
      for stone in 0..4 {
        color = "hsl(36 22% {62.0 + 16.0 * scatter(column, stone)}%)"
        pen.box(color, F64(stone) / 4.0 + 0.01, -0.04, 0.23, 0.13, radius: 0.05)
      }
    })
  }

  pen.at(F64(lane.from), F64(floor(works, lane.from)), () => {
    for step in 0..4 {
      pen.box("#b3a38c", 0.0, 0.0, 0.8 - 0.2 * F64(step), 0.22 * F64(step + 1))
    }
  })
}

// The lane's far bank is a sunny slope that fades into the downs. Its hedge grows at the foot,
// since anything along the top would look like a roof.
fn draw_verge(pen: Pen, column: Int, depth: F64) {
  pen.fade("rgb(214 222 160 / 0)", "rgb(214 222 160 / 0.95)", 0.0, 0.0, 1.0, depth)
  for third, flower in ["#f2c94c", "#f7efe0", "#e8735a"] {
    x = 0.2 + 0.3 * F64(third)
    size = 0.13 + 0.07 * scatter(column, third)
    pen.dot("#6f9a48", x, size + 0.02, size)
    pen.dot(flower, x + 0.03, 1.5 * size, 0.04)
  }
}

fn draw_cellar(pen: Pen, cellar: Cellar) {
  for column in cellar.span.from..cellar.span.to {
    pen.at(F64(column), F64(cellar.level), () => {
      pen.fade("rgb(255 190 90 / 0.05)", "rgb(255 190 90 / 0.3)", 0.0, 0.0, 1.0, 1.0)
      pen.box(timber, 0.0, 0.9, 1.0, 0.1)
      if column % 2 == 0 { draw_barrel(pen) } else { draw_jars(pen) }
    })
  }

  for x in [F64(cellar.span.from), F64(cellar.span.to) - 0.08] {
    pen.box(timber, x, F64(cellar.level), 0.08, 1.0)
  }
}

fn draw_barrel(pen: Pen) {
  pen.dot("#4a3020", 0.5, 0.32, 0.32)
  pen.dot("#b98a52", 0.5, 0.32, 0.27)
  for x in [0.41, 0.59] { pen.line(timber, 0.02, [(x, 0.08), (x, 0.56)]) }
  pen.dot("#4a3020", 0.5, 0.2, 0.04)
}

fn draw_jars(pen: Pen) {
  pen.box(timber, 0.12, 0.5, 0.76, 0.05)
  for x in [0.32, 0.68] {
    pen.box("#f0cf72", x - 0.14, 0.55, 0.28, 0.15, radius: 0.05)
    pen.oval("#cf7445", x, 0.16, 0.14, 0.16)
    pen.box("#cf7445", x - 0.08, 0.28, 0.16, 0.09, radius: 0.02)
  }
}
