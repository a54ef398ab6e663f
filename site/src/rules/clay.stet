// The clays, the two ways to fire them, and the colors that come out.

pub table Layer | label: Str {
  ochre         | "ochre clay"
  iron          | "iron clay"
  chalk         | "chalk clay"
  blue          | "blue clay"
  green         | "green clay"
}

// There is one kiln for each way of firing, so a Firing also names a kiln.
pub table Firing | label: Str {
  open           | "open kiln"
  sawdust        | "sawdust pit"
}

pub type Color = red | orange | yellow | rose | white | gray | slate | brown | black

pub table fired_color(layer: Layer, firing: Firing) -> Color {
  :ochre | :open    => :orange
  :ochre | :sawdust => :brown
  :iron  | :open    => :red
  :iron  | :sawdust => :black
  :chalk | :open    => :white
  :chalk | :sawdust => :gray
  :blue  | :open    => :rose
  :blue  | :sawdust => :slate
  :green | :open    => :yellow
  :green | :sawdust => :black
}

// Only smoke blackens a clay, and only an open fire reddens one.
claim every layer: Layer {
  fired_color(layer, :open) != :black and fired_color(layer, :sawdust) != :red
}

// One way to make a color. There always is one, so nobody can wish for a color that can't be made.
pub fn recipe(color: Color) -> (Layer, Firing) {
  claim fired_color(result.0, result.1) == color

  match color {
    :red => (:iron, :open)
    :orange => (:ochre, :open)
    :yellow => (:green, :open)
    :rose => (:blue, :open)
    :white => (:chalk, :open)
    :gray => (:chalk, :sawdust)
    :slate => (:blue, :sawdust)
    :brown => (:ochre, :sawdust)
    :black => (:iron, :sawdust)
  }
}
