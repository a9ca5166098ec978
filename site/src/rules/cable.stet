// The cables that come into the joint.
import json { Json }
import ./color_code { ColorCode }

pub type Centimeters = Int where 0 <= it <= 9999, "Enter from 0 to 9999 cm."

// `slack` is how long each strand is before anything is cut off it.
pub data Cable { name: Text, code: ColorCode, slack: Centimeters }
pub Cable is Json

// One strand of one cable, where it ends in the joint.
pub data End { cable: Int, number: Int }
pub End is Json

pub fn End.plus(self, steps: Int) -> End { End { cable: @cable, number: @number + steps } }
