// How the page names strands, slots and losses.
import locale
import ./rules/cable { End }
import ./rules/color_code { Pair }
import ./rules/joint { Joint }
import ./rules/joint_file { Flaw }
import ./rules/ranges
import ./rules/refusal { Refusal }
import ./rules/route { Decibels }
import ./rules/splice { Event, Obstacle, Slot }

// Splicers show two places, so the third is written only if it's needed.
pub fn figure(loss: Decibels) -> Text {
  text = loss.text()
  text.strip_suffix("0") else text
}

expect figure(0.1) == "0.10" and figure(0.042) == "0.042" and figure(0) == "0.00"

pub fn decibels(loss: Decibels) -> Text { "{figure(loss)} dB" }

pub fn title(joint: Joint) -> Text {
  if joint.settings.name.is_empty() { "New joint" } else { joint.settings.name }
}

pub fn place(slot: Slot) -> Text { "tray {slot.tray}, slot {slot.position}" }

pub fn colors(pair: Pair) -> Text {
  "{pair.tube.label} tube, {pair.strand.label} strand".lower_ascii()
}

pub fn numbered(joint: Joint, end: End) -> Text {
  "{joint.cables.get(end.cable)?.name else "Strand"} #{end.number}"
}

pub fn strand(joint: Joint, end: End) -> Text {
  pair = joint.colors_of(end) else return numbered(joint, end)
  "{numbered(joint, end)} ({colors(pair)})"
}

// Strands by cable, as in "Feeder #1–4 and Trunk #9".
pub fn by_cable(joint: Joint, ends: [End]) -> Text {
  locale.list(joint.cables.filter_map((id, cable) => {
    numbers = ends.filter(end => end.cable == id).map(end => end.number)
    if numbers.is_empty() { none } else { "{cable.name} #{ranges.write(numbers)}" }
  }))
}

pub table obstacle(reason: Obstacle) -> Str {
  :is_live   => "live"
  :too_short => "too short"
}

pub fn event(joint: Joint, happened: Event) -> Text {
  match happened {
    :fused(loss) => "Spliced at {decibels(loss)}"
    :corrected(loss) => "Reading corrected to {decibels(loss)}"
    :broke(end, length) => "{numbered(joint, end)} broke, with {length} cm left"
    :moved(move) =>
      "Moved to {numbered(joint, move.to)}, as #{move.from.number} was {obstacle(move.reason)}"
    :kept => "Kept in spite of a call for a redo"
    :rerouted(from, to) => "Route changed from {from} to {to}"
  }
}

pub fn refusal(joint: Joint, reason: Refusal) -> Text {
  match reason {
    :is_live(end) => "{strand(joint, end)} is live."
    :too_short(end) => "{strand(joint, end)} is too short to splice."
    :is_taken(end, slot) => if joint.splices.has(slot) {
      "{numbered(joint, end)} already belongs to {place(slot)}."
    } else {
      "{numbered(joint, end)} would be in two splices."
    }
    :in_existing(end, slot) => if joint.existing.has(slot) {
      "{numbered(joint, end)} belongs to the existing splice in {place(slot)}."
    } else {
      "{numbered(joint, end)} would be in two existing splices."
    }
    :is_cut(end) => "{numbered(joint, end)} has been cut, so it can't be in an existing splice."
    :is_filled(slot) => if joint.existing.has(slot) {
      "There's already an existing splice in {place(slot)}."
    } else {
      "Work on the splice in {place(slot)} has begun, so it keeps its slot."
    }
    :no_such_slot(slot) => "There's no slot {slot.position}, since a tray has {joint.settings.tray_size.with_noun("slot", "slots")}."
    :would_lose_slot(slot) =>
      "That would lose {place(slot)}, where an existing splice is on record."
    :joins_itself(end) => "{numbered(joint, end)} can't be joined to itself."
    :no_such_strand(end) => "There's no {numbered(joint, end)}."
    :would_recolor(end) =>
      "{strand(joint, end)} is live or has been cut, so it has to keep its colors."
    :is_logged(end, slot) =>
      "{numbered(joint, end)} is in the history of {place(slot)}, so it has to stay in its cable."
    :would_grow(end) => "{numbered(joint, end)} had only {joint.length_of(end)} cm before it broke."
    :not_a_spare(end) => "{numbered(joint, end)} is in another cable."
    :needs_no_spare(end) => "{numbered(joint, end)} can still be spliced."
    :cannot_cut => "That splice has a strand that's live or too short, so it can't be cut."
    :needs_light_test(end) => "{strand(joint, end)} is live, so test both strands for light first."
    :would_end_service(slot) => "That would take {place(slot)} out of service. If its route has no light, mark the route's strands dark first."
    :is_in_service(slot) => "The splice in {place(slot)} is in service, so it stays as it is."
    :has_no_route(slot) =>
      "The splice in {place(slot)} is an existing one, so it has no route to change."
    :not_awaited(slot) => "No splice is ready for {place(slot)} to be opened."
    :is_untested(slot) => "Test both strands of {place(slot)} for light first."
    :already_begun => "Work on that splice has begun, so it stays on the record."
    :not_joined => "That splice hasn't been made."
    :no_room => "The splices wouldn't fit in their trays."
    :still_needed => "That can't be removed while it has splices or live strands."
    :gone => "That has been removed."
  }
}

pub fn flaw(found: Flaw) -> Text {
  match found {
    :damaged => "it's been damaged"
    :unnamed => "a cable or a route has no name"
    :same_name(name) => "the name {name} is used twice"
    :past_its_tray(slot) => "{place(slot)} is past the end of its tray"
    :no_such_strand(end) => "it records a cut of a strand #{end.number} that isn't there"
    :wrong_history(slot) => "the history of {place(slot)} doesn't fit its strands or its reading"
    :not_provisional(slot) => "it keeps {place(slot)} out of service for a redo that isn't due"
  }
}

pub fn unopened(found: Flaw) -> Text {
  if found == :damaged {
    return "That file isn't a saved joint, or it's been damaged."
  }

  "That file wasn't opened, since {flaw(found)}."
}

pub const changed_elsewhere =
  "Another tab has changed the joint, so that wasn't done. Check it, and try again."
