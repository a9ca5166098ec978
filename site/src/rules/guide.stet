// Says what each splice needs, and which one to turn to next.
import ./budget { budget_of, path_of, redo_for }
import ./cable { End }
import ./joint { Joint, is_awaited, is_cuttable, is_spare, is_waiting }
import ./splice { Side, Slot, Splice }

part guide/lemmas

pub table Status | label: Str      | is_finished: Bool {
  to_splice      | "To splice"     | false
  redo           | "Redo"          | false
  open_first     | "Open first"    | false
  needs_spare    | "Needs a spare" | false
  no_spare       | "No spare left" | false
  done           | "Done"          | true
  kept           | "Kept anyway"   | true
  in_service     | "In service"    | true
}

// The sides whose strand is live, or too short for another try.
pub fn blocked_sides(joint: Joint, splice: Splice) -> List<Side> {
  claim every side: Side { result.has(side) == not is_cuttable(joint, splice.end(side)) }

  Side.all.filter(side => joint.obstacle(splice.end(side)) is not none)
}

// A strand that can be cut stays, and any other gives way to a spare of its own cable.
spec fn can_stand_for(joint: Joint, strand: End, end: End) -> Bool {
  if is_cuttable(joint, end) {
    strand == end
  } else {
    strand.cable == end.cable and is_spare(joint, strand)
  }
}

spec fn can_be_made(joint: Joint, splice: Splice) -> Bool {
  any left: End {
    any right: End {
      left != right
        and can_stand_for(joint, left, splice.left)
        and can_stand_for(joint, right, splice.right)
    }
  }
}

// Moving one end breaks the splice, which is pointless unless the other can be cut or moved too.
fn has_spares(joint: Joint, splice: Splice) -> Bool {
  proved require any _, planned in joint.splices { planned == splice }
  claim result == can_be_made(joint, splice)

  proof counting_spares_is_enough(joint, splice)
  ends = blocked_sides(joint, splice).map(side => splice.end(side))
  ends.all(end => joint.spares_for(end).size >= ends.count(other => other.cable == end.cable))
}

pub fn status_of(joint: Joint, slot: Slot) -> Status {
  require joint.splices.has(slot)

  // The guide never asks for a live strand to be cut.
  claim if result is :to_splice | :redo {
    joint.can_cut(slot) and every end in joint.live_ends { not joint.splices[slot].has_end(end) }
  }

  // When each status is shown.
  spec is_joined = joint.splices[slot].loss is not none
  spec is_called = redo_for(joint, slot) == slot
  claim result.is_finished == (is_joined and not is_called)
  claim (result == :in_service) == joint.is_in_service(slot)
  claim (result == :to_splice) == (not is_joined and joint.can_cut(slot))
  claim (result == :redo) == (is_called and joint.can_cut(slot))
  claim if result is :done | :kept { (result == :kept) == joint.splices[slot].is_kept() }
  spec is_blocked = not is_cuttable(joint, joint.splices[slot].left)
    or not is_cuttable(joint, joint.splices[slot].right)
  claim (result is :needs_spare | :no_spare) == (not result.is_finished and is_blocked)
  claim (result == :open_first) == (is_waiting(joint, joint.splices[slot]) and not is_blocked)
  claim if result == :open_first {
    joint.awaited_by(joint.splices[slot]) is some(held) and is_awaited(joint, held)
  }

  claim if not result.is_finished {
    (result != :no_spare) == can_be_made(joint, joint.splices[slot])
  }

  splice = joint.splices[slot]
  if joint.is_in_service(slot) { return :in_service }
  if splice.is_joined() and redo_for(joint, slot) != slot {
    return if splice.is_kept() { :kept } else { :done }
  }

  if not joint.can_cut(slot) {
    if blocked_sides(joint, splice).is_empty() { return :open_first }
    return if has_spares(joint, splice) { :needs_spare } else { :no_spare }
  }

  if splice.is_joined() { :redo } else { :to_splice }
}

spec fn awaits_redo(joint: Joint, slot: Slot) -> Bool {
  joint.splices.has(slot) and redo_for(joint, slot) == slot
}

spec fn awaits_splicing(joint: Joint, slot: Slot) -> Bool {
  joint.splices.get(slot) is some(splice) and splice.loss is none and can_be_made(joint, splice)
}

// A call for a redo comes first. Otherwise the work goes on from `start`, tray by tray, and then
// returns for what was skipped. A splice that can't be made for want of a spare is left out.
pub fn next_slot(joint: Joint, start: Slot) -> Slot? {
  claim if result is some(next) { awaits_redo(joint, next) or awaits_splicing(joint, next) }
  claim every slot, _ in joint.splices {
    if awaits_redo(joint, slot) { result is some(next) and awaits_redo(joint, next) }
  }

  claim every slot, _ in joint.splices {
    if awaits_splicing(joint, slot) {
      result is some(next)
        and (awaits_redo(joint, next) or (next < start, next) <= (slot < start, slot))
    }
  }

  slots = joint.splices.keys().sorted_by(slot => (slot < start, slot))
  prove every slot: Slot { slots.has(slot) == joint.splices.has(slot) }
  prove every later in 0..slots.size {
    every earlier in 0..=later {
      (slots[earlier] < start, slots[earlier]) <= (slots[later] < start, slots[later])
    }
  }

  redo = slots.first_where(
    slot => joint.splices[slot].is_joined() and not status_of(joint, slot).is_finished
  )
  if redo is not none { return redo }
  slots.first_where(slot => status_of(joint, slot) is :to_splice | :open_first | :needs_spare)
}

// The guide never ends on a route that loses too much, unless a splice of it is kept or in service.
pub proof fn no_overrun_is_left_unasked(joint: Joint, start: Slot, slot: Slot) {
  require joint.splices.has(slot)
  require next_slot(joint, start) returns _
  require every other, _ in joint.splices { redo_for(joint, other) returns _ }
  claim if next_slot(joint, start) is none and budget_of(joint, slot).is_over() {
    any other in path_of(joint, slot) {
      joint.splices[other].is_kept() or joint.is_in_service(other)
    }
  }

  if redo_for(joint, slot) is some(worst) { budget.the_worst_names_itself(joint, slot) }
}
