// A block that flies to its kiln, or the dust from one that's been laid.
import ./paints { Paint, fired_paint, raw_paint }
import ./pen { Pen, Point, scatter }
import ./yard { site_of }
import ../rules/clay { Firing }
import ../rules/valley { Spot }
import ../rules/village { Move }
import ../rules/works { Works }

pub const seconds_in_air = 0.65

// `progress` runs from 0 to 1.
pub data Toss { spot: Spot, paint: Paint, kiln: Firing?, progress: F64 = 0.0 }

// `works` is as it was before the move.
pub fn toss_for(works: Works, move: Move) -> Toss? {
  match move {
    :dig(spot, kiln) => Toss { spot, paint: raw_paint(try works.ground.get(spot)), kiln }
    :put_back(spot) => Toss {
      spot,
      paint: raw_paint(try works.valley.ground().get(spot)),
      kiln: none,
    }
    :lay(column, color) => {
      spot = Spot { column, level: works.top_of(column) }
      Toss { spot, paint: fired_paint(color), kiln: none }
    }
    :take_down(column, height) => {
      block = try works.walls[column].get(height)
      spot = works.wall_spot(column, height)
      Toss { spot, paint: fired_paint(block.color()), kiln: block.firing }
    }
  }
}

pub fn draw(pen: Pen, works: Works, toss: Toss) {
  start = (F64(toss.spot.column) + 0.5, F64(toss.spot.level) + 0.5)
  pen.at(start.0, start.1, () => draw_crumbs(pen, toss))
  if toss.kiln is some(kiln) { draw_flight(pen, toss, start, site_of(works.valley, kiln)) }
}

fn draw_crumbs(pen: Pen, toss: Toss) {
  along = toss.progress
  for crumb in 0..9 {
    x = (scatter(crumb, toss.spot.column) - 0.5) * (0.8 + 1.6 * along)
    y = (0.6 + 2.2 * scatter(crumb, toss.spot.level, 1)) * along - 2.2 * along * along
    pen.dot(toss.paint.css(lighter: 6.0), x, y, 0.1 * (1.0 - along))
  }
}

fn draw_flight(pen: Pen, toss: Toss, from: Point, to: Point) {
  along = toss.progress
  size = 0.8 - 0.5 * along
  x = from.0 + (to.0 - from.0) * along
  y = from.1 + (to.1 + 0.7 - from.1) * along + 11.0 * along * (1.0 - along)
  pen.box(toss.paint.css(), x - size / 2.0, y - size / 2.0, size, size, radius: size / 5.0)
}
