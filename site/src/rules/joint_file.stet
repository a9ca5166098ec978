// Reads a joint from a file, which is trusted no more than the forms are.
import json
import ./cable { End }
import ./joint { Joint, fits_its_trays, is_settled, records_real_strands }
import ./names { Names }
import ./splice { Event, Side, Slot, Splice }

pub type Flaw =
  | damaged
  | unnamed
  | same_name(Text)
  | past_its_tray(Slot)
  | no_such_strand(End)
  | wrong_history(Slot)
  | not_provisional(Slot)

spec fn stays_broken(joint: Joint, splice: Splice) -> Bool {
  every event in splice.log {
    if event is :broke(end, length) { joint.length_of(end) <= length }
  }
}

pub fn read_joint(text: Str) -> Joint fails Flaw {
  claim if succeeds {
    fits_its_trays(result) and records_real_strands(result) and is_settled(result)
  }

  claim if succeeds {
    every _, splice in result.splices { stays_broken(result, splice) }
  }

  joint = json.decode_strict<Joint>(text) catch _ { fail Flaw.damaged }
  if joint.cables.is_empty() or not is_written_in_full(text, joint) { fail Flaw.damaged }
  check_names(joint.cables.map((_, cable) => cable.name))
  check_names(joint.routes.map((_, route) => route.name))
  for slot, splice in joint.splices {
    if slot.position > joint.settings.tray_size { fail Flaw.past_its_tray(slot) }
    if not logs_real_strands(joint, splice) or not follows_its_log(joint, splice) {
      fail Flaw.wrong_history(slot)
    }
  }

  for slot, _ in joint.existing {
    if slot.position > joint.settings.tray_size { fail Flaw.past_its_tray(slot) }
  }

  for record in joint.opened {
    if record.slot.position > joint.settings.tray_size { fail Flaw.past_its_tray(record.slot) }
  }

  for end, _ in joint.wear {
    if joint.colors_of(end) is none { fail Flaw.no_such_strand(end) }
  }

  prove records_real_strands(joint)
  for slot in joint.provisional {
    if not joint.may_stay_provisional(slot) { fail Flaw.not_provisional(slot) }
  }

  joint
}

// Earlier files lack these fields. Without `provisional`, a splice is in service, and the other two
// came in together.
const later_fields: List<Text> = ["provisional", "existing", "opened"]

// A field that's left out would be read as its default, such as that no strand is live.
fn is_written_in_full(text: Str, joint: Joint) -> Bool {
  {
    given = json.parse(text)
    full = json.parse(json.encode(joint))
    has_same_parts(given.root(), full.root())
      and given.at("existing").has_value() == given.at("opened").has_value()
  } catch _ {
    false
  }
}

fn has_same_parts(given: json.Node, full: json.Node) -> Bool {
  if full.as_object() is some(members) {
    return members.list().all(
      member => later_fields.has(member.name) or has_same_parts(given.at(member.name), member.value)
    )
  }

  wanted = (full.as_list() else return given.has_value()).list()
  items = (given.as_list() else return false).list()
  if items.size != wanted.size { return false }
  for at, item in items {
    if not has_same_parts(item, wanted[at]) { return false }
  }

  true
}

fn check_names(given: [Text]) {
  var seen = Names()
  for name in given {
    fault = seen.add(name) else continue
    fail if fault == :blank { Flaw.unnamed } else { Flaw.same_name(name) }
  }
}

fn logs_real_strands(joint: Joint, splice: Splice) -> Bool {
  claim if result {
    every event in splice.log {
      every end in event.strands() {
        joint.cables.get(end.cable) is some(cable)
          and 1 <= end.number <= cable.code.count
          and (end.cable == splice.left.cable or end.cable == splice.right.cable)
      }
    }
  }

  cables = [splice.left.cable, splice.right.cable]
  splice.log.all(
    event => event.strands().all(end => joint.colors_of(end) is not none and cables.has(end.cable))
  )
}

// Whether doing all that's logged, to the splice as it was planned, gives this one.
fn follows_its_log(joint: Joint, splice: Splice) -> Bool {
  claim if result { stays_broken(joint, splice) }

  var replayed = Splice {
    route: splice.route,
    left: planned_end(splice, :left),
    right: planned_end(splice, :right),
  }

  for event in splice.log {
    if not could_happen(joint, replayed, event) { return false }
    replayed.record(event)
  }

  replayed == splice
}

fn planned_end(splice: Splice, side: Side) -> End {
  splice.moves().first_where(move => move.side == side)?.from else splice.end(side)
}

fn could_happen(joint: Joint, splice: Splice, event: Event) -> Bool {
  match event {
    :fused(_) => joint.wear.has(splice.left) and joint.wear.has(splice.right)
    :corrected(_) | :kept => splice.is_joined()
    :broke(end, length) =>
      splice.has_end(end) and joint.wear.get(end)?.broke_at is some(latest) and latest <= length
    :moved(move) => move.from == splice.end(move.side)
      and move.to != move.from
      and move.to.cable == move.from.cable
    :rerouted(from, to) => splice.is_begun() and could_be_two_routes(from, to)
  }
}

// The routes themselves may have been renamed or removed since.
fn could_be_two_routes(one: Text, other: Text) -> Bool {
  check_names([one, other]) catch _ { return false }
  true
}
