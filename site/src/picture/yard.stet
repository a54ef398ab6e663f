// The potters' yard, west of the village, with its two kilns.
import ./paints { fired_paint, raw_paint }
import ./pen { Pen, Point, scatter }
import ../rules/clay { Firing }
import ../rules/valley { Spot, Valley }
import ../rules/works { Works }

// The middle of a kiln's base.
pub fn site_of(valley: Valley, kiln: Firing) -> Point {
  (if kiln == :open { -3.75 } else { -1.3 }, F64(valley.surface(0)))
}

pub fn kiln_at(valley: Valley, spot: Spot) -> Firing? {
  Firing.all.first_where(kiln => {
    (x, y) = site_of(valley, kiln)
    (F64(spot.column) + 0.5 - x).abs() < 1.0 and y <= F64(spot.level) < y + 2.0
  })
}

pub fn draw(pen: Pen, works: Works) {
  for kiln in Firing.all {
    (x, y) = site_of(works.valley, kiln)
    pen.at(x, y, () => {
      if kiln == :open { draw_open_kiln(pen) } else { draw_sawdust_pit(pen) }
      draw_load(pen, works, kiln)
    })
  }
}

fn draw_open_kiln(pen: Pen) {
  pen.shape("#4d3f38", [(-0.9, 0.0), (-0.8, 1.5), (0.8, 1.5), (0.9, 0.0)])
  for course in 0..6 {
    for side in [-1, 1] {
      color = "hsl(32 12% {54.0 + 16.0 * scatter(course, side)}%)"
      width = 0.4 - 0.03 * F64(course)
      x = F64(side) * (0.68 + width / 2.0) - width / 2.0
      pen.box(color, x, 0.26 * F64(course), width, 0.27, radius: 0.08)
    }
  }

  for log in 0..5 {
    pen.dot("#7a5433", 0.26 * F64(log - 2), 0.15, 0.13)
    pen.dot("#d9b27a", 0.26 * F64(log - 2), 0.15, 0.09)
  }

  pen.box("#9a8f82", -0.72, 0.32, 1.44, 0.08)
}

fn draw_sawdust_pit(pen: Pen) {
  pen.shape("#e3c184", [
    (-1.15, 0.0), (-0.85, 0.85), (0.85, 0.85), (1.15, 0.0), (0.85, -0.25), (-0.85, -0.25),
  ])
  pen.oval("#e3c184", 0.0, 0.68, 0.9, 0.55)
  for speck in 0..24 {
    x = 1.3 * scatter(speck, 5) - 0.65
    pen.dot("#b68d4e", x, 0.96 + (0.24 - 0.4 * x * x) * scatter(speck, 6), 0.018)
  }

  pen.box("#6b543f", -0.72, -0.16, 1.44, 1.08, radius: 0.12)
  for side in [-1.0, 1.0] {
    pen.line("#7a5433", 0.08, [(side * 0.92, -0.2), (side * 1.1, 0.5)])
  }
}

fn draw_load(pen: Pen, works: Works, kiln: Firing) {
  fired = works.fired.filter(block => block.firing == kiln)
  shelf = if kiln == :open { 0.42 } else { -0.1 }
  for at, block in fired + works.raw.filter(block => block.firing == kiln) {
    (x, y) = (0.33 * F64(at % 4) - 0.64, shelf + 0.33 * F64(at / 4))
    if at < fired.size {
      pen.box(fired_paint(block.color()).css(), x, y, 0.29, 0.29)
      pen.frame("rgb(255 255 255 / 0.35)", 0.02, x, y, 0.29, 0.29)
    } else {
      pen.box(raw_paint(block.layer).css(), x, y, 0.29, 0.29, radius: 0.1)
    }
  }
}

// The open kiln blazes, while the sawdust pit only glows and smokes. `heat` is from 0 to 1.
pub fn draw_fire(pen: Pen, valley: Valley, kiln: Firing, heat: F64, seconds: F64) {
  (x, y) = site_of(valley, kiln)
  pen.at(x, y, () => {
    if kiln == :open {
      pen.glow("255 150 50", 0.6 * heat, 0.0, 1.0, 3.2)
      draw_flames(pen, heat, seconds)
    } else {
      pen.glow("255 80 30", (0.7 + 0.1 * (seconds * 5.0).sin()) * heat, 0.0, 0.3, 1.3)
      pen.placed(0.0, 1.1, 2.6, 2.6, () => draw_smoke(pen, "150 145 155", heat, seconds * 2.5))
    }
  })
}

fn draw_flames(pen: Pen, heat: F64, seconds: F64) {
  for flame in 0..28 {
    age = (seconds * (0.9 + 0.5 * scatter(flame)) + scatter(flame, 1)).floor_mod(1.0)
    x = (scatter(flame, 2) - 0.5) * (1.1 - 0.6 * age) + 0.1 * age * (age * 9.0).sin()
    size = 0.26 * (1.0 - age)
    pen.oval(
      "hsl({50.0 - 45.0 * age} 100% 60% / {0.7 * heat})",
      x,
      0.45 + 2.3 * age,
      size,
      size * 1.8,
    )
  }
}

// A plume that rises from the origin. `rgb` is three numbers, as in "255 255 255".
pub fn draw_smoke(pen: Pen, rgb: Str, thickness: F64, seconds: F64) {
  for puff in 0..8 {
    age = (seconds * 0.18 + F64(puff) / 8.0).floor_mod(1.0)
    x = 0.5 * age * age + 0.06 * (age * 7.0 + F64(puff)).sin()
    pen.dot("rgb({rgb} / {0.6 * thickness * (1.0 - age)})", x, 1.4 * age, 0.06 + 0.2 * age)
  }
}
