// The joint that a first visit opens on, part of the way through its first tray.
import ./rules/cable { Cable, Centimeters, End }
import ./rules/color { Standard }
import ./rules/color_code { ColorCode }
import ./rules/joint { Joint, Run, Settings }
import ./rules/route { Route }
import ./rules/splice { Slot, TraySize }

pub fn example_joint() -> Joint {
  var joint = Joint()
  {
    joint.change_settings(Settings { name: "Nakuru–Njoro road, joint 14" })
    add_cables(edit joint)
    add_plan(edit joint)
    begin_work(edit joint)
  } catch _ {
    panic("the example breaks a rule")
  }

  joint
}

fn feeder(number: Int) -> End { End { cable: 1, number } }
fn trunk(number: Int) -> End { End { cable: 2, number } }
fn spur(number: Int) -> End { End { cable: 3, number } }
fn in_first_tray(position: TraySize) -> Slot { Slot { tray: 1, position } }

fn standard_cable(
  name: Str,
  standard: Standard,
  count: Size,
  tube_size: Size,
  slack: Centimeters,
) -> Cable {
  code = ColorCode.from(count, tube_size, standard.colors(), standard.colors())
    else panic("the example's cables fit their colors")
  Cable { name, code, slack }
}

fn add_cables(edit joint: Joint) {
  joint.add_cable(standard_cable("Nakuru feeder", :tia, 48, 12, 72))
  joint.add_cable(standard_cable("Njoro trunk", :din, 48, 8, 96))
  joint.add_cable(standard_cable("Ngata spur", :tia, 12, 6, 120))
  for number in [1, 2, 3, 4, 21, 22] {
    joint.mark_live(feeder(number))
    joint.mark_live(trunk(number))
  }
}

fn add_plan(edit joint: Joint) {
  exchange = joint.add_route(Route { name: "Njoro exchange", allowance: 0.15, layout: :parallel })
  ring = joint.add_route(Route { name: "Egerton ring", allowance: 0.2, layout: :series })
  cabinet = joint.add_route(Route { name: "Ngata cabinet", allowance: 0.1, layout: :parallel })
  joint.plan_run(Run { route: exchange, left: feeder(5), right: trunk(5), count: 12 })
  joint.plan_run(Run { route: ring, left: feeder(17), right: spur(1), tray: 2 })
  joint.plan_run(Run { route: ring, left: spur(2), right: trunk(17), tray: 2 })
  joint.plan_run(Run { route: cabinet, left: feeder(25), right: spur(7), count: 4, tray: 2 })
}

fn begin_work(edit joint: Joint) {
  joint.fuse(in_first_tray(1), 0.02)
  joint.fuse(in_first_tray(2), 0.06)
  joint.fuse(in_first_tray(3), 0.31)
  joint.snap(in_first_tray(3), :left, 41)
  joint.move_to_spare(in_first_tray(3), :left, feeder(18))
  joint.fuse(in_first_tray(3), 0.04)
  joint.fuse(in_first_tray(4), 0.03)
}
