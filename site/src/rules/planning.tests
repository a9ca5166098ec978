import json
import ./fixtures { cable_of, east, ring, slot_at, small_joint, trunk, west }
import ./joint { Joint, Run, Settings }
import ./splice { Slot }

test "a run counts up on both sides, and spills into the next tray" {
  var joint = small_joint()
  joint.change_settings(Settings { tray_size: 2 })
  slots = joint.plan_run(Run { route: trunk, left: west(2), right: east(7), count: 3 })
  expect slots == [slot_at(1), slot_at(2), Slot { tray: 2, position: 1 }]
  expect joint.splices[slots[2]].left == west(4) and joint.splices[slots[2]].right == east(9)
  expect joint.change_settings(Settings { tray_size: 1 }) fails :no_room
}

test "a run that meets a live, taken or missing strand plans nothing" {
  var joint = small_joint()
  _ = joint.plan(trunk, west(1), east(3), 1)
  run = Run { route: trunk, left: west(2), right: east(4), count: 3 }
  expect joint.plan_run(Run { ..run, left: west(10) }) fails :is_live(_)
  expect joint.plan_run(Run { ..run, left: east(1) }) fails :is_taken(_, _)
  expect joint.plan_run(Run { ..run, right: west(3) }) fails :is_taken(_, _)
  expect joint.plan_run(Run { ..run, right: west(2) }) fails :joins_itself(_)
  expect joint.plan_run(Run { ..run, right: east(11) }) fails :no_such_strand(_)
  expect joint.splices.size == 1
}

test "removing a splice frees its slot and its strands, and moves no other" {
  var joint = small_joint()
  joint.plan_run(Run { route: trunk, left: west(1), right: east(1), count: 3 })
  joint.unplan(slot_at(1))
  expect joint.slots() == [slot_at(2), slot_at(3)]
  expect joint.plan(ring, west(1), east(1), 1) == slot_at(1)
}

test "a cable can be corrected, unless that recolors a live strand or drops a planned one" {
  var joint = small_joint()
  _ = joint.plan(trunk, west(1), east(12), 1)
  expect joint.change_cable(1, cable_of(12, 4)) fails :would_recolor(_)
  expect joint.change_cable(1, cable_of(6, 6)) fails :would_recolor(_)
  expect joint.change_cable(2, cable_of(8, 4)) fails :is_taken(_, _)
  joint.change_cable(1, cable_of(24, 6))
  joint.change_cable(2, cable_of(12, 12))
}

test "a cable or a route stays for as long as it's needed" {
  var joint = small_joint()
  slot = joint.plan(trunk, east(1), east(2), 1)
  expect joint.remove_cable(1) fails :still_needed
  expect joint.remove_cable(2) fails :still_needed
  expect joint.remove_route(trunk) fails :still_needed
  joint.unplan(slot)
  joint.remove_cable(2)
  joint.remove_route(trunk)
  expect joint.cables.keys() == [1] and joint.routes.keys() == [ring]
}

test "a saved joint reads back, unless it has an end in two splices" {
  var joint = small_joint()
  joint.plan_run(Run { route: trunk, left: west(7), right: east(1), count: 2 })
  saved = json.encode(joint)
  expect json.try_decode<Joint>(saved) == joint
  expect json.try_decode<Joint>(saved.replace(`"number":8`, `"number":9`)) is not none
  expect json.try_decode<Joint>(saved.replace(`"number":8`, `"number":7`)) is none
}
