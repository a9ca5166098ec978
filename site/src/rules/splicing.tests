import ./fixtures { cable_of, east, ring, slot_at, small_joint, trunk, west }
import ./joint { Run }
import ./route { Route }
import ./splice { Move, Side }

test "72 cm is enough for three tries, and no more" {
  var joint = small_joint()
  slot = joint.plan(trunk, west(1), east(1), 1)
  for _ in 0..3 { joint.fuse(slot, 0.4) }
  expect joint.length_of(west(1)) == 60 and joint.length_of(east(1)) == 60
  expect joint.fuse(slot, 0.02) fails :cannot_cut

  joint.correct(slot, 0.04)
  expect joint.splices[slot].loss == 0.04 and joint.splices[slot].tries() == 3
  expect joint.length_of(west(1)) == 60
}

test "a strand that's found live after it was planned isn't cut" {
  var joint = small_joint()
  slot = joint.plan(trunk, west(1), east(1), 1)
  joint.mark_live(east(1))
  expect joint.fuse(slot, 0.02) fails :cannot_cut
  expect joint.snap(slot, :right, 10) fails :is_live(_)

  joint.move_to_spare(slot, :right, east(2))
  joint.fuse(slot, 0.02)
  expect joint.splices[slot].moves()
    == [Move { side: :right, from: east(1), to: east(2), reason: :is_live }]
  expect joint.length_of(east(1)) == 72
}

test "one live strand protects every joined splice in series with it, and none in parallel" {
  route = each(trunk, ring)
  var joint = small_joint()
  for slot in joint.plan_run(Run { route, left: west(1), right: east(1), count: 2 }) {
    joint.fuse(slot, 0.02)
  }

  joint.mark_live(west(1))
  expect joint.move_to_spare(slot_at(1), :left, west(5)) fails :cannot_cut
  expect joint.can_cut(slot_at(2)) == (route == trunk)
}

test "spares are dark, unused and long enough, and the same tube's come first" {
  var joint = small_joint()
  joint.plan_run(Run { route: trunk, left: west(3), right: east(1), count: 7 })
  slot = slot_at(7)
  expect joint.move_to_spare(slot, :left, west(10)) fails :needs_no_spare(_)

  joint.snap(slot, :left, 63)
  expect joint.spares_for(west(9)) == [west(10), west(11), west(1), west(2)]
  expect joint.move_to_spare(slot, :left, west(12)) fails :is_live(_)
  expect joint.move_to_spare(slot, :left, west(3)) fails :is_taken(_, _)
  expect joint.move_to_spare(slot, :left, east(12)) fails :not_a_spare(_)

  joint.move_to_spare(slot, :left, west(10))
  expect joint.spares_for(west(10)) == [west(11), west(1), west(2)]
  expect joint.plan(trunk, west(9), east(12), 1) fails :too_short(_)
}

test "a break undoes a splice, but not the record that it was begun" {
  var joint = small_joint()
  slot = joint.plan(trunk, west(1), east(5), 1)
  joint.fuse(slot, 0.02)
  expect joint.snap(slot, :left, 69) fails :would_grow(_)
  joint.snap(slot, :left, 66)
  expect joint.correct(slot, 0.01) fails :not_joined
  expect joint.unplan(slot) fails :already_begun
  expect joint.change_cable(2, cable_of(12, 6)) fails :would_recolor(_)
}

test "correcting the slack changes a cut strand's length, but not one that was measured" {
  var joint = small_joint()
  slot = joint.plan(trunk, east(1), east(2), 1)
  joint.fuse(slot, 0.4)
  joint.snap(slot, :right, 65)
  joint.fuse(slot, 0.4)
  joint.change_cable(2, cable_of(12, 4, slack: 120))
  expect joint.length_of(east(1)) == 112 and joint.length_of(east(2)) == 61
}

test "light at a ring's open end protects the splice that it came through" {
  var joint = small_joint()
  joint.plan_run(Run { route: ring, left: west(1), right: east(1), count: 2 })
  joint.fuse(slot_at(1), 0.9)
  joint.mark_live(east(2))
  expect not joint.can_cut(slot_at(1))
}

test "a lit ring can be edited, and made parallel once each joined splice has a live strand" {
  var joint = small_joint()
  joint.plan_run(Run { route: ring, left: west(1), right: east(1), count: 3 })
  for position in [1, 2] { joint.fuse(slot_at(position), 0.9) }
  joint.mark_live(west(1))
  parallel = Route { ..joint.routes[ring], layout: :parallel }
  expect joint.edit_route(ring, parallel) fails :would_end_service(_)

  joint.edit_route(ring, Route { name: "Loop", allowance: 0.1, layout: :series })
  joint.edit_route(trunk, Route { name: "Main", allowance: 0.1, layout: :parallel })
  joint.mark_live(east(2))
  joint.edit_route(ring, parallel)
  expect joint.routes[ring] == parallel and not joint.can_cut(slot_at(2))
}

test "a parallel route can be edited while only some of its splices are in service" {
  var joint = small_joint()
  for slot in joint.plan_run(Run { route: trunk, left: west(1), right: east(1), count: 2 }) {
    joint.fuse(slot, 0.02)
  }

  joint.mark_live(west(1))
  expect joint.edit_route(trunk, Route { ..joint.routes[trunk], allowance: 0.1 }) succeeds
}

test "neither a splice in service nor the last one that shows it to be lit can be removed" {
  var joint = small_joint()
  joint.plan_run(Run { route: ring, left: west(1), right: east(1), count: 3 })
  joint.fuse(slot_at(1), 0.9)
  for number in [2, 3] { joint.mark_live(east(number)) }
  expect joint.unplan(slot_at(1)) fails :already_begun
  joint.unplan(slot_at(3))
  expect joint.unplan(slot_at(2)) fails :would_end_service(_)
}

test "a splice that was planned onto a live strand can be removed, if no other rests on it" {
  route = each(trunk, ring)
  var joint = small_joint()
  joint.plan_run(Run { route, left: west(1), right: east(1), count: 2 })
  if route == trunk { joint.fuse(slot_at(1), 0.02) }
  joint.mark_live(east(2))
  joint.unplan(slot_at(2))
  expect joint.slots() == [slot_at(1)] and joint.live_ends.has(east(2))
}

test "a move off a live strand marks no other, in parallel or before the ring has a joined splice" {
  route = each(trunk, ring)
  var joint = small_joint()
  joint.plan_run(Run { route, left: west(1), right: east(1), count: 2 })
  if route == trunk { joint.fuse(slot_at(1), 0.02) }
  joint.mark_live(east(2))
  joint.move_to_spare(slot_at(2), :right, east(3))
  expect joint.live_ends == Set.of([west(12), east(2)])
}

test "neither end can move to the other's cable" {
  (side, spare) = each((Side.left, east(2)), (Side.right, west(2)))
  var joint = small_joint()
  slot = joint.plan(trunk, west(1), east(1), 1)
  joint.snap(slot, side, 10)
  expect joint.move_to_spare(slot, side, spare) fails :not_a_spare(_)
}

test "a try needs a test for light on a lit ring, and not on a dark one or in parallel" {
  route = each(trunk, ring)
  var joint = small_joint()
  joint.plan_run(Run { route, left: west(1), right: east(1), count: 3 })
  joint.fuse(slot_at(1), 0.02)
  joint.mark_live(east(3))
  if route == ring {
    expect joint.light_in_series(slot_at(2)) == east(3)
    expect joint.fuse(slot_at(2), 0.02) fails :needs_light_test(_)
  }

  expect joint.fuse(slot_at(2), 0.02, is_tested: route == ring) succeeds
}
