// Planned splices that wait for existing ones.
import ./fixtures {
  cable_of, east, in_tray, ring, run_of, slot_at, small_joint, statuses, trunk, west,
}
import ./guide { next_slot, status_of }
import ./joint { Joint, Run, Settings }

// The second of three planned splices has west #2, which is joined to east #9 in tray 2, slot 1.
fn waiting_joint(route: Int = trunk, is_planned_first: Bool = true) -> Joint {
  var joint = small_joint()
  run = Run { route, left: west(1), right: east(1), count: 3 }
  if is_planned_first { joint.plan_run(run) }
  joint.enter_existing(run_of(west(2), east(9), in_tray(2, 1)))
  if not is_planned_first { joint.plan_run(run) }
  joint
}

test "a splice on an existing one's strand waits in its turn, whichever was entered first" {
  var joint = waiting_joint(is_planned_first: each(true, false))
  expect statuses(joint) == [:to_splice, :open_first, :to_splice]
  joint.fuse(slot_at(1), 0.01)
  expect next_slot(joint, slot_at(1)) == slot_at(2)
  expect joint.fuse(slot_at(2), 0.01, is_tested: true) fails :cannot_cut
  expect joint.snap(slot_at(2), :left, 70) fails :in_existing(_, _)
  expect joint.plan(trunk, west(2), east(5), 1) fails :is_taken(_, _)
  joint.remove_existing(in_tray(2, 1))
  expect statuses(joint) == [:done, :to_splice, :to_splice]
}

test "a waiting splice's live or short strand is moved first" {
  var joint = waiting_joint()
  joint.snap(slot_at(2), :right, 10)
  expect status_of(joint, slot_at(2)) == :needs_spare
  joint.move_to_spare(slot_at(2), :right, east(4))
  expect status_of(joint, slot_at(2)) == :open_first
  joint.mark_live(east(9))
  expect status_of(joint, slot_at(2)) == :needs_spare
  joint.move_to_spare(slot_at(2), :left, west(4))
  expect status_of(joint, slot_at(2)) == :to_splice
  expect joint.plan(trunk, west(2), east(5), 1) fails :is_live(_)
}

test "a mark that comes through an existing splice puts a provisional splice in service" {
  var joint = waiting_joint(route: ring)
  is_marked_by_entering = each(false, true)
  joint.mark_live(east(3))
  joint.fuse(slot_at(1), 0.9, is_tested: true)
  expect status_of(joint, slot_at(1)) == :redo
  if is_marked_by_entering {
    joint.enter_existing(run_of(west(12), east(2), in_tray(2, 2)))
  } else {
    joint.mark_live(east(9))
  }

  expect status_of(joint, slot_at(1)) == :in_service
}

test "a provisional splice stays so when its ring's live splice gives way" {
  var joint = waiting_joint(route: ring)
  joint.mark_live(east(3))
  joint.fuse(slot_at(1), 0.9, is_tested: true)
  joint.enter_existing(run_of(west(12), east(12), slot_at(3)))
  expect joint.slot_of(east(3)) == slot_at(4) and status_of(joint, slot_at(1)) == :redo
}

test "opening frees the slot and both strands, which lose no length but count as cut" {
  var joint = waiting_joint()
  expect joint.open_existing(in_tray(2, 1), false) fails :is_untested(_)
  joint.open_existing(in_tray(2, 1), true)
  expect statuses(joint) == [:to_splice, :to_splice, :to_splice]
  expect joint.length_of(west(2)) == 72 and joint.length_of(east(9)) == 72
  expect joint.spares_for(east(1)).has(east(9))
  expect joint.enter_existing(run_of(west(8), east(9), in_tray(2, 1))) fails :is_cut(_)
  expect joint.change_cable(2, cable_of(12, 6)) fails :would_recolor(_)
  expect joint.plan(trunk, west(8), east(8), 2) == in_tray(2, 1)
}

test "only a dark splice is opened, and only for one that's ready" {
  var joint = waiting_joint()
  joint.enter_existing(run_of(west(8), east(8), in_tray(2, 2)))
  expect joint.open_existing(in_tray(2, 2), true) fails :not_awaited(_)
  joint.mark_live(east(2))
  expect joint.open_existing(in_tray(2, 1), true) fails :not_awaited(_)
  joint.mark_live(east(9))
  expect joint.open_existing(in_tray(2, 1), true) fails :is_in_service(_)
}

test "a splice that waits for two begins with its From strand's" {
  var joint = waiting_joint()
  joint.enter_existing(run_of(east(2), west(8), slot_at(9)))
  for slot in [in_tray(2, 1), slot_at(9)] {
    expect status_of(joint, slot_at(2)) == :open_first
    expect joint.awaited_by(joint.splices[slot_at(2)]) == slot
    joint.open_existing(slot, true)
  }

  expect status_of(joint, slot_at(2)) == :to_splice
}

test "an opened splice stays on the record, with its slot and its cables" {
  var joint = small_joint()
  joint.enter_existing(run_of(west(1), east(1), slot_at(7)))
  planned = joint.plan(trunk, west(1), west(2), 1)
  joint.open_existing(slot_at(7), true)
  joint.unplan(planned)
  expect joint.remove_existing(slot_at(7)) fails :gone
  expect joint.remove_cable(2) fails :still_needed
  expect joint.change_settings(Settings { tray_size: 6 }) fails :would_lose_slot(_)
}
