// The pieces that show a color. Each is used beside the color's name, which is what counts in
// bright sun, or for someone who's color-blind.
import ../rules/color { Color }

pub view Swatch(color: Color) {
  <span class="swatch ink-{color.name}" class.ringed={color.is_ringed}></span>
}

// A tube or a strand, in an SVG. Its casing keeps white and black visible on any background.
pub view Fiber(path: Str, color: Color, width: Int) {
  <g class="fiber ink-{color.name}">
    <path class="casing" d={path} stroke-width="{width + 1}.5"/>
    <path class="coat" d={path} stroke-width={width}/>
    if color.is_ringed { <path class="rings" d={path} stroke-width={width}/> }
  </g>
}

// An SVG curve that leaves one point level, and arrives at the other level.
pub fn bend(from_x: Int, from_y: Int, to_x: Int, to_y: Int) -> Text {
  middle = (from_x + to_x) / 2
  "C{middle} {from_y} {middle} {to_y} {to_x} {to_y}"
}
