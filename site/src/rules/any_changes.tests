// Every kind of change, in any order, to a joint that's small enough for them to collide.
import json
import ./cable { Cable, End }
import ./fixtures { cable_of, east, ring, run_of, slot_at, trunk, west }
import ./guide { status_of }
import ./joint { Joint, Run, Settings }
import ./joint_file { read_joint }
import ./route { Decibels, Layout, Route }
import ./splice { Side }

type Id = Int where 1 <= it <= 3
type Number = Int where 1 <= it <= 6

type Change =
  | set_tray_size(Number)
  | add_cable
  | change_cable(Id, count: Number, tube_size: Id)
  | remove_cable(Id)
  | mark_live(Id, Number)
  | mark_dark(Id, Number)
  | add_route(Layout)
  | edit_route(Id, Layout)
  | remove_route(Id)
  | plan(route: Id, left: Number, cable: Id, right: Number)
  | unplan(Id)
  | reroute(List<Id>, route: Id)
  | fuse(Id, thousandths: u8, is_tested: Bool)
  | correct(Id, thousandths: u8)
  | keep(Id)
  | snap(Id, Side, length: u8)
  | move(Id, Side)
  | enter(left: Number, cable: Id, right: Number, position: Number, count: Id)
  | remove_existing(Number)
  | open(Number, is_tested: Bool)

fn make(edit joint: Joint, change: Change, name: Str) {
  match change {
    :set_tray_size(tray_size) => joint.change_settings(Settings { tray_size })
    :add_cable => joint.add_cable(Cable { ..cable_of(6, 3), name })
    :change_cable(id, count, tube_size) =>
      joint.change_cable(id, Cable { ..cable_of(count, tube_size), name })
    :remove_cable(id) => joint.remove_cable(id)
    :mark_live(cable, number) => joint.mark_live(End { cable, number })
    :mark_dark(cable, number) =>
      joint.mark_dark(joint.with_partners([End { cable, number }]).keys())
    :add_route(layout) => joint.add_route(Route { name, allowance: 0.1, layout })
    :edit_route(id, layout) => joint.edit_route(id, Route { name, allowance: 0.1, layout })
    :remove_route(id) => joint.remove_route(id)
    :plan(route, left, cable, number) =>
      joint.plan_run(Run { route, left: west(left), right: End { cable, number } })
    :unplan(at) => joint.unplan(slot_at(at))
    :reroute(positions, route) => joint.reroute(positions.map(at => slot_at(at)), route)
    :fuse(at, thousandths, is_tested) =>
      joint.fuse(slot_at(at), Decibels.units(thousandths), is_tested: is_tested)
    :correct(at, thousandths) => joint.correct(slot_at(at), Decibels.units(thousandths))
    :keep(at) => joint.keep(slot_at(at))
    :snap(at, side, length) => joint.snap(slot_at(at), side, length)
    :enter(left, cable, number, at, count) =>
      joint.enter_existing(run_of(west(left), End { cable, number }, slot_at(at), count: count))
    :remove_existing(at) => joint.remove_existing(slot_at(at))
    :open(at, is_tested) => joint.open_existing(slot_at(at), is_tested)
    :move(at, side) => {
      end = (joint.splices.get(slot_at(at)) else return).end(side)
      joint.move_to_spare(
        slot_at(at),
        side,
        joint.spares_for(end).min_by(it => it.number) else return,
      )
    }
  }
}

// The splices are on the highest strands, which a shorter cable would lose.
fn half_lit_ring() -> Joint {
  var joint = Joint()
  for name in ["West", "East"] { make(edit joint, :add_cable, name) }
  make(edit joint, :add_route(:parallel), "Trunk")
  make(edit joint, :add_route(:series), "Ring")
  joint.plan_run(Run { route: trunk, left: west(4), right: east(4) })
  joint.plan_run(Run { route: ring, left: west(5), right: east(5), count: 2 })
  joint.fuse(slot_at(2), 0.9)
  joint.mark_live(east(6))
  joint
}

// Both of its joined splices were made after a test for light, and need a redo.
fn provisional_ring() -> Joint {
  var joint = Joint()
  for name in ["West", "East"] { make(edit joint, :add_cable, name) }
  route = joint.add_route(Route { name: "Ring", allowance: 0.2, layout: :series })
  joint.plan_run(Run { route, left: west(4), right: east(4), count: 3 })
  joint.mark_live(east(6))
  for at in [1, 2] { joint.fuse(slot_at(at), 0.16, is_tested: true) }
  joint
}

test "after any changes the file opens again, and only marking dark frees a splice in service" (
  changes: List<Change>,
) {
  var joint = if each(false, true) { provisional_ring() } else { half_lit_ring() }
  for at, change in changes {
    earlier = copy joint
    make(edit joint, change, "Name {at}") catch _ { expect joint == earlier }
    expect read_joint(json.encode(joint)) == joint
    if change is :mark_dark(_, _) { continue }
    for slot, splice in earlier.splices {
      if earlier.is_in_service(slot) {
        expect not joint.can_cut(slot)
        expect joint.carries_light(splice.left) and joint.carries_light(splice.right)
      }
    }
  }
}

// Its unmade splice of the trunk waits for two existing ones, and a third is in service.
fn ring_among_existing() -> Joint {
  var joint = half_lit_ring()
  joint.enter_existing(run_of(west(4), east(1), slot_at(4)))
  joint.enter_existing(run_of(west(1), east(4), slot_at(5)))
  joint.enter_existing(run_of(west(2), east(6), slot_at(6)))
  joint
}

test "whatever is changed, no strand is joined twice and no live existing splice is lost" (
  changes: List<Change>,
) {
  var joint = ring_among_existing()
  for at, change in changes {
    earlier = copy joint
    make(edit joint, change, "Name {at}") catch _ { expect joint == earlier }
    expect read_joint(json.encode(joint)) == joint
    var joined = List<End>()
    for _, splice in joint.existing { joined.extend([splice.left, splice.right]) }
    for slot, splice in joint.splices {
      is_offered = splice.is_joined() or status_of(joint, slot) == :to_splice
      if is_offered { joined.extend([splice.left, splice.right]) }
      expect not joint.existing.has(slot)
    }

    expect Set.of(joined).size == joined.size
    for slot, splice in earlier.existing {
      if earlier.live_ends.has(splice.right) { expect joint.existing.get(slot) == splice }
    }
  }
}

const saved: Str = embed "saved_joint.json"

// The same file with a third cable and a third route, whose ids nothing else names.
fn with_unused_rows() -> Text {
  var joint = read_joint(saved)
  make(edit joint, :add_cable, "Spur")
  make(edit joint, :add_route(:series), "Spur")
  json.encode(joint)
}

test "a file that opens can be worked on, whichever of its numbers is extreme" {
  extreme = each(Int.min_value(), -1, 0, 9999, Int.max_value())
  text = with_unused_rows()
  digits = ascii_set("0123456789.")
  for at in 1..text.size {
    if not digits.has(text[at]) or digits.has(text[at - 1]) { continue }
    spoiled = "{text[..at]}{extreme}{text[text.bytes.skip(at, digits)..]}"
    var joint = read_joint(spoiled) catch _ { continue }
    for change in [
      Change.add_cable,
      :add_route(:parallel),
      :fuse(1, 200, true),
      :fuse(2, 200, true),
      :snap(2, :left, 0),
      :move(2, :left),
      :plan(1, 6, 2, 6),
      :reroute([1, 2], 2),
    ] {
      make(edit joint, change, "Added") catch _ { continue }
      for slot in joint.slots() { expect status_of(joint, slot) returns _ }
    }
  }
}
