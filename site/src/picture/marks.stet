// What's drawn over the picture to show what a press would do, and what blocks a view.
import ./buildings { draw_block }
import ./pen { Pen }
import ../rules/clay { fired_color }
import ../rules/valley { Spot }
import ../rules/village { Move }
import ../rules/works { Works }

pub data Mark { spot: Spot, move: Move, is_refused: Bool }

const chalk = "#fffdf5"

pub fn draw(pen: Pen, works: Works, mark: Mark) {
  if mark.is_refused { outline(pen, mark.spot, "#8c1d0c") } else { outline(pen, mark.spot, chalk) }
  match mark.move {
    :dig(spot, kiln) => {
      layer = works.ground.get(spot) else return
      pen.placed(F64(spot.column) + 0.25, F64(spot.level) + 0.25, 0.5, 0.5, () => {
        draw_block(pen, fired_color(layer, kiln), 0)
        pen.frame(chalk, 0.08, 0.0, 0.0, 1.0, 1.0)
      })
    }
    :lay(column, color) => if not mark.is_refused {
      pen.at(
        F64(column),
        F64(works.top_of(column)),
        () => pen.faintly(0.6, () => draw_block(pen, color, 0)),
      )
    }
    :put_back(_) | :take_down(_, _) => draw_threads(pen, works, mark.spot)
  }
}

// A red wash over the whole column, hill and wall, with a cross above it.
pub fn draw_obstacle(pen: Pen, works: Works, column: Int) {
  top = F64(works.top_of(column))
  pen.at(F64(column), 0.0, () => {
    pen.fade("rgb(200 30 20 / 0.55)", "rgb(200 30 20 / 0.2)", 0.06, 0.0, 0.88, top)
    pen.frame(chalk, 0.04, 0.08, 0.02, 0.84, top - 0.04)
    pen.dot(chalk, 0.5, top + 0.45, 0.36)
    pen.dot("#c81e14", 0.5, top + 0.45, 0.31)
    for slant in [-0.13, 0.13] {
      pen.line(chalk, 0.07, [(0.5 - slant, top + 0.32), (0.5 + slant, top + 0.58)])
    }
  })
}

fn outline(pen: Pen, spot: Spot, color: Str) {
  pen.frame("rgb(40 20 10 / 0.25)", 0.11, F64(spot.column), F64(spot.level), 1.0, 1.0)
  pen.frame(color, 0.05, F64(spot.column), F64(spot.level), 1.0, 1.0)
}

// Joins a block in a wall to the hole that it left, if either of them is at this spot.
fn draw_threads(pen: Pen, works: Works, spot: Spot) {
  for column, stack in works.walls {
    for height, block in stack {
      laid = works.wall_spot(column, height)
      if spot == laid { draw_thread(pen, laid, block.origin) }
      if spot == block.origin { draw_thread(pen, block.origin, laid) }
    }
  }
}

fn draw_thread(pen: Pen, from: Spot, to: Spot) {
  (east, up) = (F64(to.column - from.column), F64(to.level - from.level))
  beads = (east.hypot(up) * 4.0).to_int_clamped()
  for bead in 0..=beads {
    along = F64(bead) / F64(beads)
    pen.dot(chalk, F64(from.column) + 0.5 + east * along, F64(from.level) + 0.5 + up * along, 0.05)
  }

  outline(pen, to, chalk)
}
