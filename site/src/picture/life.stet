// All that lives and moves in the valley. It follows from the village and the time alone.
import ./backdrop { horizon, road_level }
import ./buildings { chimney_of, livery }
import ./pen { Pen, scatter }
import ./yard { draw_smoke }
import ../rules/hollows { floor }
import ../rules/span { Span }
import ../rules/valley { water_level }
import ../rules/village { Home, Village }
import ../rules/works { Works }

pub fn draw(pen: Pen, village: Village, seconds: F64) {
  works = village.works
  pen.at(
    26.8 + 0.3 * (seconds * 0.1).sin(),
    horizon - 0.75 + 0.02 * seconds.sin(),
    () => draw_boat(pen),
  )
  pen.at(-2.6, F64(works.valley.surface(0)), () => draw_potter(pen))
  for place, family in village.waiting() {
    pen.placed(-0.9 - 1.55 * F64(place), road_level, 0.8, 0.8, () => draw_wagon(pen, family))
  }

  for pond in hollows.ponds(works) { draw_pond_life(pen, pond, seconds) }
  for home in village.homes { draw_household(pen, works, home, seconds) }
  if village.is_complete() {
    for home in village.homes {
      (x, y) = chimney_of(works, home.plot)
      pen.at(x, y, () => draw_kite(pen, home.family, seconds))
    }
  }

  for at, lane in hollows.lanes(works) {
    walker = village.homes.get(at) else break
    draw_walker(pen, works, lane, walker.family, 2, seconds)
  }
}

// Where something that paces up and down a span has got to, and whether it faces east (1) or west
// (-1).
fn pace(span: Span, seed: Int, seconds: F64) -> (F64, F64) {
  length = F64(span.width()) - 0.7
  speed = 0.16 + 0.14 * scatter(seed)
  from_east_end = (seconds * speed + 40.0 * scatter(seed, 1)).floor_mod(2.0 * length) - length
  (F64(span.to) - 0.35 - from_east_end.abs(), if from_east_end < 0.0 { 1.0 } else { -1.0 })
}

fn draw_household(pen: Pen, works: Works, home: Home, seconds: F64) {
  (x, y) = chimney_of(works, home.plot)
  pen.placed(x, y, 0.8, 0.8, () => draw_smoke(pen, "255 255 255", 1.0, seconds + F64(home.family)))
  for member in 0..2 {
    draw_walker(pen, works, home.plot, home.family, member, seconds)
  }
}

// Member 1 of each family is its child.
fn draw_walker(pen: Pen, works: Works, span: Span, family: Int, member: Int, seconds: F64) {
  (x, facing) = pace(span, family * 3 + member, seconds)
  size = if member == 1 { 0.7 } else { 1.0 }
  pen.placed(x, F64(floor(works, x.to_int_clamped())) + 0.04, facing * size, size, () => {
    draw_person(pen, livery(family + member + 1), family, stride: 0.06 * (x * 22.0).sin())
  })
}

fn draw_person(pen: Pen, clothes: Str, seed: Int, stride: F64 = 0.04) {
  skin = ["#f0c9a4", "#8a5a3c", "#f4d4b8", "#c68e62"][seed % 4]
  for leg in [stride, -stride] { pen.line("#3b2a20", 0.045, [(0.0, 0.2), (leg, 0.02)]) }
  pen.box("#fff6e0", -0.115, 0.135, 0.23, 0.33, radius: 0.08)
  pen.box(clothes, -0.1, 0.15, 0.2, 0.3, radius: 0.07)
  pen.dot("#3b2a20", -0.015, 0.55, 0.092)
  pen.dot(skin, 0.015, 0.525, 0.078)
}

fn draw_potter(pen: Pen) {
  draw_person(pen, "#b0482a", 3)
  pen.box("#f4ead8", -0.03, 0.15, 0.12, 0.22)
  pen.oval("#e3c184", 0.0, 0.6, 0.17, 0.03)
  pen.oval("#e3c184", 0.0, 0.64, 0.09, 0.06)
  pen.line("#7a5433", 0.03, [(0.19, 0.5), (0.19, 0.1)])
  pen.box("#77808a", 0.13, 0.0, 0.12, 0.17, radius: 0.03)
}

fn draw_wagon(pen: Pen, family: Int) {
  pen.box("#fbf3df", -0.7, 0.3, 0.95, 0.62, radius: 0.24)
  for x in [-0.4, -0.05] { pen.line("#dccba6", 0.025, [(x, 0.4), (x, 0.9)]) }
  pen.box(livery(family), -0.73, 0.22, 1.01, 0.26)
  pen.line("#7a5433", 0.035, [(0.28, 0.26), (0.6, 0.32)])
  for x in [-0.5, 0.05] {
    pen.dot("#5a3f2a", x, 0.16, 0.16)
    pen.dot("#d9b27a", x, 0.16, 0.11)
    pen.dot("#5a3f2a", x, 0.16, 0.035)
  }

  pen.at(0.62, 0.0, () => draw_person(pen, livery(family), family))
}

fn draw_pond_life(pen: Pen, pond: Span, seconds: F64) {
  for at in 0..pond.width().ceil_div(2) {
    (duck, duck_facing) = pace(pond, 40 + at, seconds * 0.6)
    pen.placed(duck, F64(water_level), duck_facing, 1.0, () => draw_duck(pen))
    (fish, fish_facing) = pace(pond, 80 + at, seconds)
    depth = 0.55 + 0.15 * (seconds + F64(at)).sin()
    pen.placed(fish, F64(water_level) - depth, fish_facing, 1.0, () => draw_fish(pen))
  }
}

fn draw_duck(pen: Pen) {
  pen.shape("#f0a030", [(0.16, 0.25), (0.28, 0.2), (0.16, 0.17)])
  pen.shape("#fffdf5", [(-0.24, 0.18), (0.0, 0.1), (-0.12, 0.0)])
  pen.oval("#fffdf5", 0.0, 0.06, 0.17, 0.09)
  pen.dot("#fffdf5", 0.12, 0.21, 0.075)
  pen.dot("#3b2a20", 0.14, 0.23, 0.014)
}

fn draw_fish(pen: Pen) {
  pen.oval("#f29a4a", 0.0, 0.0, 0.13, 0.06)
  pen.shape("#f29a4a", [(-0.09, 0.0), (-0.22, 0.07), (-0.22, -0.07)])
}

fn draw_boat(pen: Pen) {
  pen.shape("#6b4a38", [(-0.34, 0.12), (0.36, 0.12), (0.22, 0.0), (-0.24, 0.0)])
  pen.shape("#fffdf5", [(0.0, 0.16), (0.0, 0.7), (-0.3, 0.16)])
  pen.shape("#d9704e", [(0.04, 0.16), (0.04, 0.58), (0.28, 0.16)])
}

// Once everyone has a home, each family flies a kite from its roof.
fn draw_kite(pen: Pen, family: Int, seconds: F64) {
  sway = (seconds * 0.7 + F64(family) * 2.0).sin()
  (x, y) = (0.9 + 0.2 * sway, 1.1 + 0.5 * scatter(family) - 0.1 * sway)
  pen.line("#fffdf5", 0.018, [(0.0, 0.0), (0.6 * x, 0.4 * y), (x, y)])
  pen.at(x, y, () => {
    pen.shape(livery(family), [(0.0, 0.3), (0.24, 0.06), (0.04, -0.36), (-0.24, 0.02)])
    pen.shape("#fff6e0", [(0.0, 0.3), (0.24, 0.06), (0.01, 0.04)])
    for bow in 1..=4 {
      along = F64(bow)
      pen.dot(
        livery(family),
        0.12 * along,
        -0.4 - 0.06 * along + 0.04 * (seconds * 3.0 + along).sin(),
        0.04,
      )
    }
  })
}
