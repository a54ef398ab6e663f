// The few shapes that the whole picture is made of. Lengths are in blocks, and y points up.
import browser
import math { tau }

pub type Point = (F64, F64)

pub data Pen { context: CanvasRenderingContext2D }

pub fn Pen.box(self, color: Str, x: F64, y: F64, width: F64, height: F64, radius: F64 = 0.0) {
  @context.begin_path()
  @context.round_rect(x, y, width, height, radius)
  @fill(color)
}

pub fn Pen.frame(self, color: Str, thickness: F64, x: F64, y: F64, width: F64, height: F64) {
  @context.begin_path()
  @context.rect(x, y, width, height)
  @stroke(color, thickness)
}

// A box whose color runs from `top` to `bottom`.
pub fn Pen.fade(self, top: Str, bottom: Str, x: F64, y: F64, width: F64, height: F64) {
  gradient = @context.create_linear_gradient(0, y + height, 0, y)
  gradient.add_color_stop(0, top)
  gradient.add_color_stop(1, bottom)
  @context.fill_style = gradient
  @context.fill_rect(x, y, width, height)
}

pub fn Pen.oval(self, color: Str, x: F64, y: F64, across: F64, up: F64) {
  @context.begin_path()
  @context.ellipse(x, y, across, up, 0, 0, tau)
  @fill(color)
}

pub fn Pen.dot(self, color: Str, x: F64, y: F64, radius: F64) { @oval(color, x, y, radius, radius) }

// A light that fades away from its middle. `rgb` is three numbers, as in "255 150 50".
pub fn Pen.glow(self, rgb: Str, opacity: F64, x: F64, y: F64, radius: F64) {
  gradient = @context.create_radial_gradient(x, y, 0, x, y, radius)
  gradient.add_color_stop(0, "rgb({rgb} / {opacity})")
  gradient.add_color_stop(1, "rgb({rgb} / 0)")
  @context.fill_style = gradient
  @context.fill_rect(x - radius, y - radius, 2.0 * radius, 2.0 * radius)
}

pub fn Pen.shape(self, color: Str, points: [Point]) {
  @trace(points)
  @fill(color)
}

pub fn Pen.line(self, color: Str, thickness: F64, points: [Point]) {
  @trace(points)
  @stroke(color, thickness)
}

// The sliver between a sharp corner and the curve that rounds it off.
pub fn Pen.wedge(self, color: Str, from: Point, corner: Point, to: Point) {
  @trace([to, corner, from])
  @context.quadratic_curve_to(corner.0, corner.1, to.0, to.1)
  @fill(color)
}

// Text that's centered on a point. Browsers round tiny fonts, so this shrinks a large one.
pub fn Pen.write(self, color: Str, words: Str, x: F64, y: F64, size: F64) {
  @placed(x, y, size / 20.0, -size / 20.0, () => {
    @context.font = "600 20px Georgia, 'Liberation Serif', serif"
    @context.text_align = :center
    @context.text_baseline = :middle
    @context.fill_style = color
    @context.fill_text(words, 0, 0)
  })
}

// Draws with the origin moved to (x, y), and stretched `across` and `up`.
pub fn Pen.placed(self, x: F64, y: F64, across: F64, up: F64, draw: fn()) {
  @context.save()
  @context.transform(across, 0, 0, up, x, y)
  draw()
  @context.restore()
}

pub fn Pen.at(self, x: F64, y: F64, draw: fn()) { @placed(x, y, 1.0, 1.0, draw) }

pub fn Pen.faintly(self, opacity: F64, draw: fn()) {
  @context.save()
  @context.global_alpha = opacity.clamp(0.0, 1.0)
  draw()
  @context.restore()
}

pub fn Pen.inside(self, outline: [Point], draw: fn()) {
  @context.save()
  @trace(outline)
  @context.clip()
  draw()
  @context.restore()
}

fn Pen.trace(self, points: [Point]) {
  @context.begin_path()
  for (x, y) in points { @context.line_to(x, y) }
}

fn Pen.fill(self, color: Str) {
  @context.fill_style = color
  @context.fill()
}

fn Pen.stroke(self, color: Str, thickness: F64) {
  @context.stroke_style = color
  @context.line_width = thickness
  @context.line_cap = :round
  @context.line_join = :round
  @context.stroke()
}

// A number from 0 to 1 that looks random, but is the same in every frame.
pub fn scatter(a: Int, b: Int = 0, c: Int = 0) -> F64 {
  ((F64(a) * 12.9898 + F64(b) * 78.233 + F64(c) * 37.719 + 1.0).sin() * 43758.5453).floor_mod(1.0)
}
