// Entering the splices that a joint already holds.
import ./cable { End }
import ./fixtures { cable_of, east, in_tray, run_of, slot_at, small_joint, trunk, west }
import ./joint { Run, Settings }
import ./refusal { Refusal }
import ./splice { Existing, Slot }

test "a run of existing splices fills consecutive slots, going on into the next tray" {
  var joint = small_joint()
  slots = joint.enter_existing(run_of(west(2), east(7), slot_at(11), count: 3))
  expect slots == [slot_at(11), slot_at(12), in_tray(2, 1)]
  expect joint.existing[in_tray(2, 1)] == Existing { left: west(4), right: east(9) }
}

test "a run is refused whole for any one slot or strand that it can't have" {
  var joint = small_joint()
  joint.plan_run(Run { route: trunk, left: west(3), right: east(3), count: 2, tray: 2 })
  joint.fuse(in_tray(2, 1), 0.01)
  joint.snap(in_tray(2, 2), :right, 70)
  joint.enter_existing(run_of(west(6), east(6), slot_at(6)))
  earlier = copy joint
  (left, right, first, refusal) = each(
    (west(8), east(8), slot_at(13), Refusal.no_such_slot(slot_at(13))),
    (west(8), east(8), in_tray(999, 12), Refusal.no_room),
    (west(8), east(8), slot_at(5), Refusal.is_filled(slot_at(6))),
    (west(8), east(8), slot_at(12), Refusal.is_filled(in_tray(2, 1))),
    (west(8), east(8), in_tray(2, 2), Refusal.is_filled(in_tray(2, 2))),
    (west(8), east(12), slot_at(1), Refusal.no_such_strand(east(13))),
    (west(2), east(8), slot_at(1), Refusal.is_cut(west(3))),
    (west(8), east(4), slot_at(1), Refusal.is_cut(east(4))),
    (west(5), east(8), slot_at(1), Refusal.in_existing(west(6), slot_at(6))),
    (west(8), west(9), slot_at(1), Refusal.in_existing(west(9), slot_at(1))),
    (west(8), west(8), slot_at(1), Refusal.joins_itself(west(8))),
  )

  expect refusal_of(() => { joint.enter_existing(run_of(left, right, first, count: 2)) }) == refusal
  expect joint == earlier
}

fn refusal_of(change: fn() fails Refusal) -> Refusal? {
  change() catch refusal { return refusal }
  none
}

test "a short strand can be in an existing splice" {
  var joint = small_joint()
  joint.change_cable(2, cable_of(12, 4, slack: 20))
  expect joint.enter_existing(run_of(west(1), east(1), slot_at(1))) == [slot_at(1)]
}

test "an existing splice's slot is passed over, and its strands aren't spares, until it's removed" {
  var joint = small_joint()
  joint.enter_existing(run_of(west(1), east(2), slot_at(2)))
  slots = joint.plan_run(Run { route: trunk, left: west(3), right: east(3), count: 2 })
  expect slots == [slot_at(1), slot_at(3)] and joint.spares_for(east(3))[..2] == [east(1), east(5)]
  joint.snap(slot_at(1), :left, 10)
  expect joint.move_to_spare(slot_at(1), :left, west(1)) fails :in_existing(_, _)

  joint.remove_existing(slot_at(2))
  joint.move_to_spare(slot_at(1), :left, west(1))
  expect joint.plan(trunk, west(2), east(2), 1) == slot_at(2)
}

test "no edit of a cable or the settings loses an existing splice's strands or its slot" {
  var joint = small_joint()
  joint.enter_existing(run_of(each(east(1), east(11)), east(10), slot_at(7)))
  expect joint.change_cable(2, cable_of(9, 4)) fails :in_existing(_, _)
  expect joint.remove_cable(2) fails :still_needed
  expect joint.change_settings(Settings { tray_size: 6 }) fails :would_lose_slot(_)
  joint.change_cable(2, cable_of(11, 6))
  joint.change_settings(Settings { tray_size: 7 })
}

test "an existing splice's strands are live or dark together, and it stays while it's in service" {
  var joint = small_joint()
  joint.enter_existing(run_of(west(11), east(1), slot_at(1), count: 2))
  expect joint.live_ends.keys() == [west(12), east(2)]
  expect joint.remove_existing(slot_at(2)) fails :is_in_service(_)

  end = each(west(11), east(1))
  dark = copy joint
  joint.mark_live(end)
  expect joint.live_ends == Set.of([west(11), west(12), east(1), east(2)])
  expect joint.leaving_service(dark) == [slot_at(1)]
  expect joint.mark_dark([end]) fails :is_live(_)
  joint.mark_dark(joint.with_partners([end]).keys())
  expect joint == dark
}

test "a run is refused if a splice that has to give way has nowhere to go" {
  var joint = small_joint()
  joint.change_settings(Settings { tray_size: 2 })
  joint.plan_run(Run { route: trunk, left: west(1), right: east(1), count: 2, tray: 999 })
  earlier = copy joint
  expect joint.enter_existing(run_of(west(5), east(5), in_tray(999, 1))) fails :no_room
  expect joint == earlier
}

type Place = Int where 0 <= it < 9
type Count = Int where 1 <= it <= 5

fn in_trays_of_three(place: Int) -> Slot { in_tray(place / 3 + 1, place % 3 + 1) }

// The model is one row of places, three to a tray, each with the number of its splice's strands.
test "planned splices give way in slot order, each to the first free slot from its own tray on" (
  gaps: List<Place>,
  first: Place,
  count: Count,
) {
  var joint = small_joint()
  var row = List.filled_by(30, place => if place < 9 { place + 1 } else { 0 })
  joint.change_settings(Settings { tray_size: 3 })
  joint.plan_run(Run { route: trunk, left: west(1), right: east(1), count: 9 })
  for gap in Set.of(gaps) {
    joint.unplan(in_trays_of_three(gap))
    row[gap] = 0
  }

  spur = joint.add_cable(cable_of(12, 6))
  (left, right) = (End { cable: spur, number: 1 }, End { cable: spur, number: 7 })
  joint.enter_existing(run_of(left, right, in_trays_of_three(first), count: count))
  for place in first..first + count {
    if row[place] == 0 { continue }
    var free = place - place % 3
    while row[free] != 0 or first <= free < first + count { free += 1 }
    row.swap(place, free)
  }

  for place, number in row {
    expect (joint.splices.get(in_trays_of_three(place))?.left.number else 0) == number
    expect joint.existing.has(in_trays_of_three(place)) == (first <= place < first + count)
  }
}
