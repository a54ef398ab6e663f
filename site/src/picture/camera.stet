// Fits the valley to a canvas of any shape. Spare room is filled with more sky, hill and sea.
import ../rules/valley { Spot }

const west_edge = -5.0
const east_edge = 27.5
const bottom_edge = -0.25
const top_edge = 13.0

// The size of the canvas, in pixels.
pub data Camera { width: F64, height: F64 }

// Pixels to a block.
pub fn Camera.scale(self) -> F64 {
  min(@width / (east_edge - west_edge), @height / (top_edge - bottom_edge))
}

// The edges of what shows, in blocks.
pub fn Camera.left(self) -> F64 { (west_edge + east_edge - @across()) / 2.0 }
pub fn Camera.right(self) -> F64 { @left() + @across() }
pub fn Camera.top(self) -> F64 { bottom_edge + @height / @scale() }
pub fn Camera.across(self) -> F64 { @width / @scale() }

pub fn Camera.spot_at(self, x: F64, y: F64) -> Spot {
  Spot {
    column: (@left() + x / @scale()).floor().to_int_clamped(),
    level: (@top() - y / @scale()).floor().to_int_clamped(),
  }
}

// How many pixels the middle of a column is from the canvas's left edge.
pub fn Camera.x_of(self, column: Int) -> F64 { (F64(column) + 0.5 - @left()) * @scale() }

test "the valley is centered, and rests on the bottom of the canvas" {
  wide = Camera { width: 1500.0, height: 530.0 }
  expect wide.spot_at(301.0, 519.0) == Spot { column: 0, level: 0 }
  expect wide.spot_at(299.0, 521.0) == Spot { column: -1, level: -1 }
  tall = Camera { width: 650.0, height: 900.0 }
  expect tall.spot_at(619.0, 874.0) == Spot { column: 25, level: 1 }
}
