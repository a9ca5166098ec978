import ./fixtures { east, ring, slot_at, small_joint, statuses, trunk, west }
import ./guide { status_of }
import ./joint { Joint, Run, Settings }
import ./route { Loss, Route }

// A ring of four that's allowed 0.3 dB, with light at its last splice and these tries before it.
fn lit_ring(losses: [Loss]) -> Joint {
  var joint = small_joint()
  slots = joint.plan_run(Run { route: ring, left: west(1), right: east(1), count: 4 })
  joint.mark_live(east(4))
  for at, loss in losses { joint.fuse(slots[at], loss, is_tested: true) }
  joint
}

test "a try goes into service at once if it passes, or is within the reserve" {
  expect statuses(lit_ring([0.15])) == [:in_service, :to_splice, :to_splice, :needs_spare]
  expect statuses(lit_ring([0.151, 0.05, 0.051])) == [:redo, :in_service, :done, :needs_spare]
}

test "the redo goes to the worst splice that isn't in service, and then to the next" {
  var joint = lit_ring([0.15, 0.1, 0.12])
  expect statuses(joint) == [:in_service, :done, :redo, :needs_spare]
  joint.fuse(slot_at(3), 0.04, is_tested: true)
  expect statuses(joint) == [:in_service, :redo, :in_service, :needs_spare]
  expect joint.fuse(slot_at(2), 0.01) fails :needs_light_test(_)
}

test "a redo that ends the threat puts the route's other splices in service too" {
  var joint = lit_ring([0.2, 0.12, 0.12])
  expect statuses(joint) == [:redo, :done, :done, :needs_spare]
  joint.fuse(slot_at(1), 0.01, is_tested: true)
  expect statuses(joint) == [:in_service, :in_service, :in_service, :needs_spare]
}

type Relief = correction | usual_loss | removal | snap

test "whatever ends the threat puts a splice in service, and it stays when the threat returns" {
  var joint = lit_ring([0.16, 0.06])
  expect statuses(joint) == [:redo, :done, :to_splice, :needs_spare]
  match each(Relief.all) {
    :correction => joint.correct(slot_at(1), 0.14)
    :usual_loss => joint.change_settings(Settings { usual_loss: 0.04 })
    :removal => joint.unplan(slot_at(3))
    :snap => joint.snap(slot_at(1), :left, 66)
  }

  expect joint.is_in_service(slot_at(2))
  joint.correct(slot_at(2), 0.9)
  expect joint.fuse(slot_at(2), 0.01, is_tested: true) fails :cannot_cut
}

test "only a new mark on its own route puts a splice in service" {
  var joint = lit_ring([0.9])
  joint.plan_run(Run { route: trunk, left: west(7), right: east(7) })
  for end in [east(4), east(7), east(8)] { joint.mark_live(end) }
  expect status_of(joint, slot_at(1)) == :redo
  joint.mark_live(west(4))
  joint.mark_dark([west(4)])
  expect status_of(joint, slot_at(1)) == :in_service
}

test "moving a ring off its live strand puts a provisional splice in service, with no redo" {
  var joint = lit_ring([0.9])
  joint.move_to_spare(slot_at(4), :right, east(5))
  expect joint.live_ends.has(west(1)) and joint.live_ends.has(east(1))
  joint.mark_dark([west(1)])
  joint.mark_live(east(5))
  joint.mark_dark([east(1)])
  expect status_of(joint, slot_at(1)) == :in_service
}

test "a strand that its redos use up is moved to a spare, which is tested too" {
  var joint = lit_ring([])
  for _ in 0..3 { joint.fuse(slot_at(1), 0.9, is_tested: true) }
  expect status_of(joint, slot_at(1)) == :needs_spare
  joint.move_to_spare(slot_at(1), :left, west(5))
  joint.move_to_spare(slot_at(1), :right, east(5))
  expect joint.fuse(slot_at(1), 0.01) fails :needs_light_test(_)
}

test "a provisional splice doesn't stop its route being made parallel, but isn't one after that" {
  var joint = lit_ring([0.9])
  series = copy joint.routes[ring]
  joint.edit_route(ring, Route { ..series, layout: :parallel })
  expect status_of(joint, slot_at(1)) == :redo
  joint.edit_route(ring, series)
  expect status_of(joint, slot_at(1)) == :in_service
}
