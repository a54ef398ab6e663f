// How each clay looks in the ground, and how each color looks in a wall.
import ../rules/clay { Color, Layer }

pub data Paint { hue: F64, saturation: F64, lightness: F64 }

fn hsl(hue: F64, saturation: F64, lightness: F64) -> Paint { Paint { hue, saturation, lightness } }

pub fn Paint.css(self, lighter: F64 = 0.0) -> Text {
  "hsl({@hue} {@saturation}% {@lightness + lighter}%)"
}

pub table raw_paint(layer: Layer) -> Paint {
  :ochre => hsl(37.0, 58.0, 58.0)
  :iron  => hsl(14.0, 40.0, 50.0)
  :chalk => hsl(40.0, 42.0, 81.0)
  :blue  => hsl(215.0, 17.0, 59.0)
  :green => hsl(78.0, 19.0, 56.0)
}

pub table fired_paint(color: Color) -> Paint {
  :red    => hsl(6.0, 66.0, 46.0)
  :orange => hsl(24.0, 80.0, 55.0)
  :yellow => hsl(47.0, 82.0, 62.0)
  :rose   => hsl(352.0, 60.0, 73.0)
  :white  => hsl(40.0, 55.0, 93.0)
  :gray   => hsl(30.0, 5.0, 60.0)
  :slate  => hsl(216.0, 27.0, 40.0)
  :brown  => hsl(25.0, 42.0, 33.0)
  :black  => hsl(270.0, 7.0, 17.0)
}
