import ./budget { budget_of, highest_passing }
import ./fixtures { east, ring, slot_at, small_joint, statuses, trunk, west }
import ./joint { Run }

fn planned(route: Int, count: Size) -> Joint {
  var joint = small_joint()
  joint.plan_run(Run { route, left: west(1), right: east(1), count })
  joint
}

test "each parallel strand has the whole allowance, to the last thousandth" {
  var joint = planned(trunk, 3)
  joint.fuse(slot_at(1), 0.15)
  joint.fuse(slot_at(2), 0.151)
  expect statuses(joint) == [:done, :redo, :to_splice]
  expect next_slot(joint, slot_at(3)) == slot_at(2)
}

test "a series is threatened before it's over, if too little is left for the rest" {
  var joint = planned(ring, 3)
  expect highest_passing(joint, slot_at(1)) == 0.2
  joint.fuse(slot_at(1), 0.21)
  expect budget_of(joint, slot_at(1)).forecast() == 0.31
  expect statuses(joint) == [:redo, :to_splice, :to_splice]
}

test "the redo goes to the worst splice of a series, and then to the next if that one's kept" {
  var joint = planned(ring, 3)
  joint.fuse(slot_at(1), 0.19)
  joint.fuse(slot_at(2), 0.04)
  joint.fuse(slot_at(3), 0.08)
  expect statuses(joint) == [:redo, :done, :done]
  joint.keep(slot_at(1))
  expect statuses(joint) == [:kept, :done, :redo]
  joint.keep(slot_at(3))
  expect next_slot(joint, slot_at(1)) is none

  joint.correct(slot_at(1), 0.5)
  expect statuses(joint) == [:redo, :done, :kept]
}

test "a tight allowance is shared out, so it isn't threatened before anything's measured" {
  budget = budget_of(planned(ring, 7), slot_at(1))
  expect budget.reserve == 0.042 and not budget.is_threatened()
}

test "a splice that's in service isn't called for a redo" {
  var joint = planned(trunk, 1)
  joint.fuse(slot_at(1), 0.9)
  joint.mark_live(east(1))
  expect statuses(joint) == [:in_service]
}

test "the work goes on from where it is, and then returns for what was skipped" {
  var joint = planned(trunk, 3)
  joint.fuse(slot_at(2), 0.01)
  expect next_slot(joint, slot_at(2)) == slot_at(3)
  joint.fuse(slot_at(3), 0.01)
  expect next_slot(joint, slot_at(3)) == slot_at(1)
}

test "a splice is passed over when either of its short ends has no spare" {
  var joint = planned(trunk, 11)
  joint.snap(slot_at(1), :right, 10)
  expect status_of(joint, slot_at(1)) == :needs_spare
  joint.snap(slot_at(1), :left, 10)
  expect status_of(joint, slot_at(1)) == :no_spare
  expect next_slot(joint, slot_at(1)) == slot_at(2)
}

test "a good third try is done, though it leaves too little for a fourth" {
  var joint = planned(trunk, 1)
  for _ in 0..2 { joint.fuse(slot_at(1), 0.4) }
  joint.fuse(slot_at(1), 0.02)
  expect statuses(joint) == [:done] and next_slot(joint, slot_at(1)) is none
}

test "when a series' worst splices tie, one of them is redone" {
  var joint = planned(ring, 2)
  for slot in joint.slots() { joint.fuse(slot, 0.2) }
  expect statuses(joint).count(status => status == :redo) == 1
}

test "two short ends in one cable need two spares between them" {
  var joint = planned(trunk, 8)
  slot = joint.plan(trunk, east(9), east(10), 1)
  for side in Side.all { joint.snap(slot, side, 10) }
  expect status_of(joint, slot) == :needs_spare
  joint.mark_live(east(12))
  expect status_of(joint, slot) == :no_spare
}
