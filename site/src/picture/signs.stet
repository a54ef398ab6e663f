// The nameplate under each house, with a heart for each of its family's wishes.
import ./pen { Pen }
import ../rules/houses { survey }
import ../rules/span { Span }
import ../rules/village { Village }
import ../rules/wishes { count_met }
import ../wish_words { address }

const ink = "#3b2a20"

pub fn draw(pen: Pen, village: Village) {
  for house in village.vacant_houses() {
    on_plate(
      pen,
      village,
      house.plot,
      address(house.plot),
      () => pen.write("#7a6450", "empty", 0.0, 0.0, 0.27),
    )
  }

  for home in village.homes {
    family = village.families()[home.family]
    met = count_met(family.wishes, survey(village.works, home.plot))
    on_plate(pen, village, home.plot, family.name, () => draw_hearts(pen, met, family.wishes.size))
  }
}

fn on_plate(pen: Pen, village: Village, plot: Span, name: Str, draw_below_name: fn()) {
  pen.at(F64(plot.from + plot.to) / 2.0, F64(village.works.valley.surface(plot.from)), () => {
    pen.box("rgb(40 20 10 / 0.3)", -0.68, -0.93, 1.36, 0.73, radius: 0.1)
    pen.box("#fffaf0", -0.66, -0.88, 1.32, 0.67, radius: 0.09)
    pen.write(ink, name, 0.0, -0.42, 0.33)
    pen.at(0.0, -0.7, draw_below_name)
  })
}

fn draw_hearts(pen: Pen, met: Int, count: Int) {
  for heart in 0..count {
    color = if heart < met { "#c8372d" } else { "#d5c8b4" }
    x = 0.27 * (F64(heart) - F64(count - 1) / 2.0)
    for side in [-0.052, 0.052] { pen.dot(color, x + side, 0.03, 0.062) }
    pen.shape(color, [(x - 0.105, 0.0), (x, 0.04), (x + 0.105, 0.0), (x, -0.12)])
  }
}
