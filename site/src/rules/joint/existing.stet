part of joint

// Entering the splices that the joint already holds.

pub spec fn is_in_existing(joint: Joint, end: End) -> Bool {
  any _, splice in joint.existing { splice.left == end or splice.right == end }
}

pub fn Joint.existing_slot_of(self, end: End) -> Slot? { slot_holding(@existing, end) }

fn slot_holding(existing: Map<Slot, Existing>, end: End) -> Slot? {
  claim (result is none) == every _, splice in existing { not splice.has_end(end) }
  claim if result is some(slot) { existing.get(slot) is some(splice) and splice.has_end(end) }

  for slot, splice in existing {
    if splice.has_end(end) { return slot }
  }

  none
}

// Strands that are joined one for one, counting up from `left` and `right`, in the slots from
// `first` on.
pub data ExistingRun { left: End, right: End, count: Size = 1, first: Slot }

// These are the run's slots, in order, and none of them held a begun or an existing splice.
spec fn are_slots_of(joint: Joint, run: ExistingRun, slots: [Slot]) -> Bool {
  every step, slot in slots {
    (if step == 0 {
      slot == run.first
    } else {
      slots[step - 1].next(joint.settings.tray_size) == slot
    })
      and slot.position <= joint.settings.tray_size
      and not joint.existing.has(slot)
      and not (joint.splices.get(slot) is some(splice) and splice.is_begun())
  }
}

spec fn are_in_order(slots: [Slot]) -> Bool {
  every later in 0..slots.size {
    every earlier in 0..later { slots[earlier] < slots[later] }
  }
}

// These slots now hold the start of the run, and no other has changed.
spec fn has_entered(
  earlier: Map<Slot, Existing>,
  later: Map<Slot, Existing>,
  run: ExistingRun,
  slots: [Slot],
) -> Bool {
  is_filled = every step, slot in slots {
    later.get(slot) is some(splice)
      and splice.left.cable == run.left.cable
      and splice.left.number == run.left.number + step
      and splice.right.cable == run.right.cable
      and splice.right.number == run.right.number + step
  }

  is_filled and every slot: Slot { slots.has(slot) or later.get(slot) == earlier.get(slot) }
}

// Enters the whole run, or none of it, and returns its slots.
pub fn Joint.enter_existing(edit self, run: ExistingRun) -> ignorable List<Slot> {
  claim if fails { identical(self, old self) }
  claim if succeeds {
    result.size == run.count
      and are_slots_of(old self, run, result)
      and has_entered(old @existing, @existing, run, result)
      and has_given_way(old self, @splices, @existing, result)
  }

  // It marks only the strands that are joined to live ones.
  claim every end in @live_ends {
    (old @live_ends).has(end) or any _, splice in @existing {
      splice.has_end(end)
        and ((old @live_ends).has(splice.left) or (old @live_ends).has(splice.right))
    }
  }

  slots = @slots_for(run)
  existing = @existing_with(run, slots)
  @splices = @splices_clear_of(existing, slots)
  @add_marks(live_pairs(existing, @live_ends))
  @existing = existing
  @settle()
  slots
}

fn Joint.slots_for(self, run: ExistingRun) -> List<Slot> {
  claim if succeeds {
    result.size == run.count and are_slots_of(self, run, result) and are_in_order(result)
  }

  if run.first.position > @settings.tray_size { fail Refusal.no_such_slot(run.first) }
  var slots = List<Slot>(), next: Slot? = run.first
  for step in 0..run.count {
    invariant slots.size == step and are_slots_of(self, run, slots) and are_in_order(slots)
    invariant next
      == if step == 0 { some(run.first) } else { slots[step - 1].next(@settings.tray_size) }

    slot = next else fail Refusal.no_room
    if @existing.has(slot) or @splices.get(slot)?.is_begun() == true {
      fail Refusal.is_filled(slot)
    }

    slots.push(slot)
    next = slot.next(@settings.tray_size)
  }

  slots
}

spec fn is_uncut(joint: Joint, end: End) -> Bool {
  has_strand(joint.cables, end)
    and not joint.wear.has(end)
    and every _, splice in joint.splices { splice.loss is none or not splice.has_end(end) }
}

// Each has two uncut strands of its own.
spec fn are_sound(joint: Joint, existing: Map<Slot, Existing>) -> Bool {
  every slot, one in existing {
    one.left != one.right
      and is_uncut(joint, one.left)
      and is_uncut(joint, one.right)
      and every other_slot, other in existing { slot == other_slot or not one.shares_an_end(other) }
  }
}

fn Joint.existing_with(self, run: ExistingRun, slots: [Slot]) -> Map<Slot, Existing> {
  proved require are_in_order(slots)
  claim if succeeds {
    are_sound(self, result) and has_entered(@existing, result, run, slots)
  }

  var existing = copy @existing
  for step, slot in slots {
    invariant are_sound(self, existing) and has_entered(@existing, existing, run, slots[..step])

    (left, right) = (run.left.plus(step), run.right.plus(step))
    @check_enterable(left, existing)
    @check_enterable(right, existing)
    if left == right { fail Refusal.joins_itself(left) }
    existing[slot] = Existing { left, right }
  }

  existing
}

fn Joint.check_enterable(self, end: End, existing: Map<Slot, Existing>) {
  claim succeeds
    == (is_uncut(self, end) and every _, splice in existing { not splice.has_end(end) })

  if not has_strand(@cables, end) { fail Refusal.no_such_strand(end) }
  is_joined = @slot_of(end) is some(at) and @splices[at].is_joined()
  if is_joined or @wear.has(end) { fail Refusal.is_cut(end) }
  if slot_holding(existing, end) is some(slot) { fail Refusal.in_existing(end, slot) }
}

// The splices that were in these slots have each gone to another, from their own tray on, and left
// no free one before it. No other has moved, and none is new or lost.
spec fn has_given_way(
  joint: Joint,
  splices: Map<Slot, Splice>,
  existing: Map<Slot, Existing>,
  slots: [Slot],
) -> Bool {
  is_none_lost = every from, was in joint.splices {
    if not slots.has(from) {
      splices.get(from) == was
    } else {
      any to, now in splices {
        now == was and to.tray >= from.tray and not existing.has(to) and every other: Slot {
          other.tray < from.tray
            or other >= to
            or other.position > joint.settings.tray_size
            or splices.has(other)
            or existing.has(other)
        }
      }
    }
  }

  is_none_lost and every to, now in splices {
    not slots.has(to)
      and (joint.splices.get(to) == now
        or (to.position <= joint.settings.tray_size
          and not existing.has(to)
          and any from in slots { joint.splices.get(from) == now }))
  }
}

spec fn share_no_end(splices: Map<Slot, Splice>) -> Bool {
  every slot, one in splices {
    every other_slot, other in splices {
      slot == other_slot or not (other.has_end(one.left) or other.has_end(one.right))
    }
  }
}

// Each splice that's in one of these slots goes to the first free one from its own tray on.
fn Joint.splices_clear_of(self, existing: Map<Slot, Existing>, slots: [Slot]) -> Map<Slot, Splice> {
  proved require every slot in slots { existing.has(slot) }
  claim if succeeds {
    has_given_way(self, result, existing, slots) and share_no_end(result)
  }

  var splices = copy @splices
  for step, slot in slots {
    invariant has_given_way(self, splices, existing, slots[..step]) and share_no_end(splices)

    splice = splices.swap_remove(slot) else continue
    free =
      first_free_slot(splices, existing, @settings.tray_size, slot.tray) else fail Refusal.no_room
    splices[free] = splice
  }

  splices
}

// Both strands of each splice that has a live one.
fn live_pairs(existing: Map<Slot, Existing>, live_ends: Set<End>) -> Set<End> {
  claim every end: End {
    result.has(end) == any _, splice in existing {
      splice.has_end(end) and (live_ends.has(splice.left) or live_ends.has(splice.right))
    }
  }

  var ends = Set<End>()
  for _, splice in existing {
    if live_ends.has(splice.left) or live_ends.has(splice.right) {
      ends.add(splice.left)
      ends.add(splice.right)
    }
  }

  ends
}

pub fn Joint.remove_existing(edit self, slot: Slot) {
  claim succeeds == ((old @existing).has(slot) and not (old self).is_existing_in_service(slot))
  claim identical(self, Joint { ..old self, existing: @existing })
  claim every other: Slot {
    @existing.get(other)
      == if succeeds and other == slot { none } else { (old @existing).get(other) }
  }

  if not @existing.has(slot) { fail Refusal.gone }
  if @is_existing_in_service(slot) { fail Refusal.is_in_service(slot) }
  @existing.swap_remove(slot)
}
