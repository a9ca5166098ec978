import json
import ./budget { budget_of }
import ./fixtures { east, ring, run_of, slot_at, small_joint, trunk, west }
import ./guide { Status, status_of }
import ./joint { Joint, Run }
import ./joint_file { read_joint }
import ./route { Route }
import ./splice { Event, Slot }

const loop_route = 3

// Slots 1 to 3 are the ring's, and 4 to 6 the trunk's. Loop is an empty series like the ring.
fn planned_joint() -> Joint {
  var joint = small_joint()
  joint.add_route(Route { name: "Loop", allowance: 0.3, layout: :series })
  joint.plan_run(Run { route: ring, left: west(1), right: east(1), count: 3 })
  joint.plan_run(Run { route: trunk, left: west(4), right: east(4), count: 3 })
  joint
}

// Slot 1 is in service only by way of slot 3's live strand.
fn lit_joint() -> Joint {
  var joint = planned_joint()
  joint.fuse(slot_at(1), 0.02)
  joint.mark_live(east(3))
  joint
}

fn slots_at(positions: [Int]) -> List<Slot> { positions.map(position => slot_at(position)) }

fn status_at(joint: Joint, position: Int) -> Status { status_of(joint, slot_at(position)) }

test "a begun splice logs its change of route once, and one that isn't begun logs nothing" {
  var joint = planned_joint()
  joint.fuse(slot_at(4), 0.1)
  joint.snap(slot_at(5), :left, 70)
  earlier = copy joint
  joint.reroute(slots_at([6, 4, 5, 4, 1]), ring)
  change = Event.rerouted("Trunk", "Ring")
  expect joint.splices[slot_at(4)].log == [:fused(0.1), change]
  expect joint.splices[slot_at(5)].log == [:broke(west(5), 70), change]
  expect not joint.splices[slot_at(6)].is_begun() and joint.wear == earlier.wear
  expect budget_of(joint, slot_at(1)).losses == [none, none, none, 0.1, none, none]
}

test "nothing is changed if a slot is empty or holds an existing splice, or the route is gone" {
  var joint = planned_joint()
  joint.enter_existing(run_of(west(9), east(9), slot_at(9)))
  earlier = copy joint
  expect joint.reroute(slots_at([4, 9]), ring) fails :has_no_route(Slot { position: 9, .. })
  expect joint.reroute(slots_at([4, 8]), ring) fails :gone
  expect joint.reroute(slots_at([4]), 4) fails :gone
  joint.reroute([], ring)
  expect joint == earlier
}

test "a splice in service can't be parted from its ring's light, whichever of them is moved" {
  var joint = lit_joint()
  (positions, route) = each(
    ([1, 2], trunk),
    ([1, 2], loop_route),
    ([2, 3], trunk),
    ([2, 3], loop_route),
    ([1, 3], trunk),
  )

  expect joint.reroute(slots_at(positions), route) fails :would_end_service(Slot {
    position: 1,
    ..,
  })

  expect joint == lit_joint()
}

test "a splice in service can go along with its light, to other light, or anywhere with its own" {
  var joint = lit_joint()
  joint.reroute(slots_at(each([1, 3], [3, 1])), loop_route)
  expect status_at(joint, 1) == :in_service and joint.light_in_series(slot_at(2)) is none
  joint.mark_live(east(2))
  joint.reroute(slots_at([1]), ring)
  expect status_at(joint, 1) == :in_service
  joint.mark_live(west(1))
  joint.reroute(slots_at([1]), trunk)
  expect status_at(joint, 1) == :in_service
}

test "a joined splice goes into service when a change of route puts light on its ring" {
  var joint = planned_joint()
  joint.fuse(slot_at(1), 0.9)
  joint.mark_live(east(4))
  joint.reroute(slots_at([4]), loop_route)
  expect status_at(joint, 1) == :redo
  if each(true, false) {
    joint.reroute(slots_at([4]), ring)
  } else {
    joint.reroute(slots_at([1]), loop_route)
  }

  expect joint.fuse(slot_at(1), 0.01, is_tested: true) fails :cannot_cut
}

test "a provisional splice keeps its redo, after a test for light, while its route is threatened" {
  var joint = lit_joint()
  joint.fuse(slot_at(2), 0.25, is_tested: true)
  expect status_at(joint, 2) == :redo
  joint.mark_live(west(4))
  joint.reroute(slots_at([4]), ring)
  expect status_at(joint, 2) == :redo
  expect joint.fuse(slot_at(2), 0.01) fails :needs_light_test(_)
  joint.reroute(slots_at([1, 2, 3]), loop_route)
  expect status_at(joint, 2) == :redo
}

test "a provisional splice goes into service if another's leaving ends the threat, and stays so" {
  var joint = lit_joint()
  joint.reroute(slots_at([4]), ring)
  joint.fuse(slot_at(2), 0.2, is_tested: true)
  expect status_at(joint, 2) == :redo
  for route in [trunk, ring] {
    joint.reroute(slots_at([4]), route)
    expect status_at(joint, 2) == :in_service
  }
}

test "a provisional splice can go to a parallel route, but isn't one after that" {
  var joint = lit_joint()
  joint.fuse(slot_at(2), 0.9, is_tested: true)
  joint.reroute(slots_at([2]), trunk)
  expect status_at(joint, 2) == :redo and read_joint(json.encode(joint)) == joint
  joint.reroute(slots_at([2]), ring)
  expect status_at(joint, 2) == :in_service
}
