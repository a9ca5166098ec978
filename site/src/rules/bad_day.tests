// A technician follows the guide through whatever goes wrong, and then has a run of good luck.
import ./budget { budget_of, highest_passing }
import ./fixtures { east, ring, slot_at, small_joint, trunk, west }
import ./guide { blocked_sides, next_slot, status_of }
import ./joint { Joint, Run }
import ./route { Decibels, Loss }
import ./splice { Side, Slot }

type Luck = reading(thousandths: u8) | snap(Side) | light(Side)

// Does what the guide asks for at this slot. The joint must never refuse that.
fn follow(edit joint: Joint, slot: Slot, luck: Luck) {
  splice = joint.splices[slot]
  match (status_of(joint, slot), luck) {
    (:no_spare, _) => joint.keep(slot)
    (:needs_spare, _) => {
      side = blocked_sides(joint, splice)[0]
      joint.move_to_spare(slot, side, joint.spares_for(splice.end(side))[0])
    }
    (_, :reading(thousandths)) => measure(edit joint, slot, Decibels.units(thousandths))
    (_, :snap(side)) => joint.snap(slot, side, 30)
    (_, :light(side)) => joint.mark_live(splice.end(side))
  }
}

fn measure(edit joint: Joint, slot: Slot, loss: Loss) {
  promised = highest_passing(joint, slot)
  joint.fuse(slot, loss, is_tested: true)
  expect budget_of(joint, slot).is_threatened() == (loss > promised)
}

test "the guide ends with each dark route in its allowance, unless the spares ran out" (
  day: List<Luck>,
) {
  var joint = small_joint()
  parallel = joint.plan_run(Run { route: trunk, left: west(1), right: east(1), count: 4 })
  series = joint.plan_run(Run { route: ring, left: west(5), right: east(5), count: 3 })
  for luck in day + List.filled(40, Luck.reading(10)) {
    follow(edit joint, next_slot(joint, slot_at(4)) else break, luck)
  }

  expect next_slot(joint, slot_at(1)) is none
  if joint.spares_for(west(1)).is_empty() or joint.spares_for(east(1)).is_empty() { return }

  expect joint.splices.all((_, splice) => splice.is_joined())
  expect parallel.all(slot => is_settled(joint, [slot], 0.15)) and is_settled(joint, series, 0.3)
}

// A splice that goes live before its redo has to be left as it is.
fn is_settled(joint: Joint, slots: [Slot], allowance: Loss) -> Bool {
  is_live = slots.any(slot => joint.live_ends.any(end => joint.splices[slot].has_end(end)))
  is_live or slots.sum(slot => joint.splices[slot].loss else 0) <= allowance
}

test "a ring that goes live before its redo is left over its allowance, and isn't cut" {
  var joint = small_joint()
  joint.plan_run(Run { route: ring, left: west(1), right: east(1), count: 3 })
  for luck in [Luck.reading(201), :light(:left), :reading(90), :reading(50), :reading(50)] {
    follow(edit joint, next_slot(joint, slot_at(1)) else break, luck)
  }

  expect next_slot(joint, slot_at(1)) is none and budget_of(joint, slot_at(1)).is_over()
  expect joint.slots().map(slot => joint.splices[slot].tries()) == [1, 2, 1]
}
