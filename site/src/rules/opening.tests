// Planned splices that wait for existing ones.
import ./fixtures { east, in_tray, ring, run_of, slot_at, small_joint, trunk, west }
import ./guide { Status, next_slot, status_of }
import ./joint { Joint, Run }

fn statuses(joint: Joint) -> List<Status> { joint.slots().map(slot => status_of(joint, slot)) }

// The second of three planned splices has west #2, which is joined to east #9 in tray 2, slot 1.
fn waiting_joint(route: Int = trunk, is_planned_first: Bool = true) -> Joint {
  var joint = small_joint()
  run = Run { route, left: west(1), right: east(1), count: 3 }
  if is_planned_first { joint.plan_run(run) }
  joint.enter_existing(run_of(west(2), east(9), in_tray(2, 1)))
  if not is_planned_first { joint.plan_run(run) }
  joint
}

test "a splice on an existing one's strand waits in its turn, whichever was entered first" {
  var joint = waiting_joint(is_planned_first: each(true, false))
  expect statuses(joint) == [:to_splice, :open_first, :to_splice]
  joint.fuse(slot_at(1), 0.01)
  expect next_slot(joint, slot_at(1)) == slot_at(2)
  expect joint.fuse(slot_at(2), 0.01, is_tested: true) fails :cannot_cut
  expect joint.snap(slot_at(2), :left, 70) fails :in_existing(_, _)
  expect joint.plan(trunk, west(2), east(5), 1) fails :is_taken(_, _)
  joint.remove_existing(in_tray(2, 1))
  expect statuses(joint) == [:done, :to_splice, :to_splice]
}

test "a waiting splice's live or short strand is moved first" {
  var joint = waiting_joint()
  joint.snap(slot_at(2), :right, 10)
  expect status_of(joint, slot_at(2)) == :needs_spare
  joint.move_to_spare(slot_at(2), :right, east(4))
  expect status_of(joint, slot_at(2)) == :open_first
  joint.mark_live(east(9))
  expect status_of(joint, slot_at(2)) == :needs_spare
  joint.move_to_spare(slot_at(2), :left, west(4))
  expect status_of(joint, slot_at(2)) == :to_splice
  expect joint.plan(trunk, west(2), east(5), 1) fails :is_live(_)
}

test "a mark that comes through an existing splice puts a provisional splice in service" {
  var joint = waiting_joint(route: ring)
  is_marked_by_entering = each(false, true)
  joint.mark_live(east(3))
  joint.fuse(slot_at(1), 0.9, is_tested: true)
  expect status_of(joint, slot_at(1)) == :redo
  if is_marked_by_entering {
    joint.enter_existing(run_of(west(12), east(2), in_tray(2, 2)))
  } else {
    joint.mark_live(east(9))
  }

  expect status_of(joint, slot_at(1)) == :in_service
}

test "a provisional splice stays so when its ring's live splice gives way" {
  var joint = waiting_joint(route: ring)
  joint.mark_live(east(3))
  joint.fuse(slot_at(1), 0.9, is_tested: true)
  joint.enter_existing(run_of(west(12), east(12), slot_at(3)))
  expect joint.slot_of(east(3)) == slot_at(4) and status_of(joint, slot_at(1)) == :redo
}
