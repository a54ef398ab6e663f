// Samples of color, to go beside their names.
import ./picture/paints { Paint, fired_paint, raw_paint }
import ./rules/clay { Color, Layer }

pub view Lump(layer: Layer) { <Swatch paint={raw_paint(layer)} is_raw={true}/> }
pub view Brick(color: Color) { <Swatch paint={fired_paint(color)} is_raw={false}/> }

view Swatch(paint: Paint, is_raw: Bool) {
  <span
    class="swatch"
    class.raw={is_raw}
    style.background-color="hsl({paint.hue} {paint.saturation}% {paint.lightness}%)"
  ></span>
}
