// One splice, and its place in a tray.
import json { Json }
import ./cable { End }

pub type TrayNumber = Int where 1 <= it <= 999, "Enter a tray from 1 to 999."
pub type TraySize = Int where 1 <= it <= 144, "Enter from 1 to 144."

pub data Slot { tray: TrayNumber, position: TraySize }
pub Slot is Json, Ordered

pub data Splice { route: Int, left: End, right: End }
pub Splice is Json

pub fn Splice.has_end(self, end: End) -> Bool { @left == end or @right == end }
