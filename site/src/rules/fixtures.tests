// A small joint for the rules' tests.
import ./cable { Cable, Centimeters, End }
import ./color { Standard }
import ./color_code { ColorCode }
import ./guide { Status, status_of }
import ./joint { ExistingRun, Joint }
import ./route { Route }
import ./splice { Slot, TrayNumber, TraySize }

pub const trunk = 1
pub const ring = 2

pub fn west(number: Int) -> End { End { cable: 1, number } }
pub fn east(number: Int) -> End { End { cable: 2, number } }
pub fn slot_at(position: TraySize) -> Slot { Slot { tray: 1, position } }

pub fn in_tray(tray: TrayNumber, position: TraySize) -> Slot { Slot { tray, position } }

pub fn run_of(left: End, right: End, first: Slot, count: Size = 1) -> ExistingRun {
  ExistingRun { left, right, count, first }
}

pub fn cable_of(count: Size, tube_size: Size, slack: Centimeters = 72) -> Cable {
  colors = Standard.tia.colors()
  code = ColorCode.from(count, tube_size, colors, colors) else panic("it fits")
  Cable { name: "{count} by {tube_size}", code, slack }
}

// West has two tubes of six, and East has three of four. West's last strand is live.
pub fn small_joint() -> Joint {
  var joint = Joint()
  joint.add_cable(cable_of(12, 6))
  joint.add_cable(cable_of(12, 4))
  joint.add_route(Route { name: "Trunk", allowance: 0.15, layout: :parallel })
  joint.add_route(Route { name: "Ring", allowance: 0.3, layout: :series })
  joint.mark_live(west(12)) catch _ { panic("it's there") }
  joint
}

pub fn statuses(joint: Joint) -> List<Status> { joint.slots().map(slot => status_of(joint, slot)) }
