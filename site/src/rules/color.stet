// The colors that tubes and strands come in, and the orders that makers put them in.
import json { Json }

// Past the twelfth, makers use the same colors again with a printed ring.
pub table Color | label: Str      | is_ringed: Bool {
  blue          | "Blue"          | false
  orange        | "Orange"        | false
  green         | "Green"         | false
  brown         | "Brown"         | false
  slate         | "Slate"         | false
  white         | "White"         | false
  red           | "Red"           | false
  black         | "Black"         | false
  yellow        | "Yellow"        | false
  violet        | "Violet"        | false
  rose          | "Rose"          | false
  aqua          | "Aqua"          | false
  ringed_blue   | "Ringed blue"   | true
  ringed_orange | "Ringed orange" | true
  ringed_green  | "Ringed green"  | true
  ringed_brown  | "Ringed brown"  | true
  ringed_slate  | "Ringed slate"  | true
  ringed_white  | "Ringed white"  | true
  ringed_red    | "Ringed red"    | true
  ringed_black  | "Ringed black"  | true
  ringed_yellow | "Ringed yellow" | true
  ringed_violet | "Ringed violet" | true
  ringed_rose   | "Ringed rose"   | true
  ringed_aqua   | "Ringed aqua"   | true
}

pub Color is Json

// Colors in the order that they're counted. None comes twice, or it couldn't name a strand.
pub type ColorOrder { pub readonly colors: List<Color> } where 1 <= colors.size <= 24
  claim every later in 0..@colors.size {
    every earlier in 0..later { @colors[earlier] != @colors[later] }
  }

pub ColorOrder is Json

pub fn ColorOrder.from(colors: [Color]) -> ColorOrder? {
  claim (result is not none) == (1 <= colors.size <= 24 and colors.all_distinct(color => color))
  claim if result is some(order) { order.colors == colors }

  if not (1 <= colors.size <= 24) { return none }
  for at, color in colors {
    if colors[..at].has(color) { return none }
  }

  ColorOrder { colors }
}

pub table Standard | label: Str {
  tia              | "TIA-598"
  din              | "DIN VDE 0888"
  s12              | "S12"
  abnt             | "ABNT"
}

table plain_colors(standard: Standard) -> List<Color> {
  :tia  => [:blue, :orange, :green, :brown, :slate, :white, :red, :black, :yellow, :violet, :rose, :aqua]
  :din  => [:red, :green, :blue, :yellow, :white, :slate, :brown, :violet, :aqua, :black, :orange, :rose]
  :s12  => [:red, :blue, :white, :green, :yellow, :slate, :brown, :black, :violet, :orange, :aqua, :rose]
  :abnt => [:green, :yellow, :white, :blue, :red, :violet, :brown, :rose, :black, :slate, :orange, :aqua]
}

// All 24 colors: the standard's twelve, and then the same twelve with a ring.
pub fn Standard.colors(self) -> List<Color> {
  plain = plain_colors(self)
  plain + plain.map(color => Color.all[Int(color) + 12])
}
