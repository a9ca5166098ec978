part of joint

// Entering the splices that the joint already holds.

pub spec fn is_in_existing(joint: Joint, end: End) -> Bool {
  any _, splice in joint.existing { splice.left == end or splice.right == end }
}

pub fn Joint.existing_slot_of(self, end: End) -> Slot? { slot_holding(@existing, end) }

fn slot_holding(existing: Map<Slot, Existing>, end: End) -> Slot? {
  claim (result is none) == every _, splice in existing { not splice.has_end(end) }
  claim if result is some(slot) { existing.get(slot) is some(splice) and splice.has_end(end) }

  for slot, splice in existing {
    if splice.has_end(end) { return slot }
  }

  none
}

pub fn Joint.is_existing_in_service(self, slot: Slot) -> Bool {
  claim result
    == (@existing.get(slot) is some(it) and (@live_ends.has(it.left) or @live_ends.has(it.right)))

  @existing.get(slot) is some(splice) and @live_ends.has(splice.left)
}

// Strands that are joined one for one, counting up from `left` and `right`, in the slots from
// `first` on.
pub data ExistingRun { left: End, right: End, count: Size = 1, first: Slot }

// Enters the whole run, or none of it, and returns its slots.
pub fn Joint.enter_existing(edit self, run: ExistingRun) -> ignorable List<Slot> {
  claim if fails { identical(self, old self) }

  slots = @slots_for(run)
  existing = @existing_with(run, slots)
  @splices = @splices_clear_of(existing, slots)
  @add_marks(lit_ends(existing, @live_ends))
  @existing = existing
  @settle()
  slots
}

fn Joint.slots_for(self, run: ExistingRun) -> List<Slot> {
  if run.first.position > @settings.tray_size { fail Refusal.no_such_slot(run.first) }
  var slots = List<Slot>(), next: Slot? = run.first
  for _ in 0..run.count {
    slot = next else fail Refusal.no_room
    if @existing.has(slot) or @splices.get(slot)?.is_begun() == true {
      fail Refusal.is_filled(slot)
    }

    slots.push(slot)
    next = slot.next(@settings.tray_size)
  }

  slots
}

fn Joint.existing_with(self, run: ExistingRun, slots: [Slot]) -> Map<Slot, Existing> {
  var existing = copy @existing
  for step, slot in slots {
    (left, right) = (run.left.plus(step), run.right.plus(step))
    @check_enterable(left, existing)
    @check_enterable(right, existing)
    if left == right { fail Refusal.joins_itself(left) }
    existing[slot] = Existing { left, right }
  }

  existing
}

fn Joint.check_enterable(self, end: End, existing: Map<Slot, Existing>) {
  if not has_strand(@cables, end) { fail Refusal.no_such_strand(end) }
  is_joined = @slot_of(end) is some(at) and @splices[at].is_joined()
  if is_joined or @wear.has(end) { fail Refusal.is_cut(end) }
  if slot_holding(existing, end) is some(slot) { fail Refusal.in_existing(end, slot) }
}

// Each splice that's in one of these slots goes to the first free one from its own tray on.
fn Joint.splices_clear_of(self, existing: Map<Slot, Existing>, slots: [Slot]) -> Map<Slot, Splice> {
  var splices = copy @splices
  for slot in slots {
    splice = splices.swap_remove(slot) else continue
    free =
      first_free_slot(splices, existing, @settings.tray_size, slot.tray) else fail Refusal.no_room
    splices[free] = splice
  }

  splices
}

// Both strands of each splice that has a live one.
fn lit_ends(existing: Map<Slot, Existing>, live_ends: Set<End>) -> Set<End> {
  claim every end: End {
    result.has(end) == any _, splice in existing {
      splice.has_end(end) and (live_ends.has(splice.left) or live_ends.has(splice.right))
    }
  }

  var ends = Set<End>()
  for _, splice in existing {
    if live_ends.has(splice.left) or live_ends.has(splice.right) {
      ends.add(splice.left)
      ends.add(splice.right)
    }
  }

  ends
}

pub fn Joint.remove_existing(edit self, slot: Slot) {
  claim succeeds == ((old @existing).has(slot) and not (old self).is_existing_in_service(slot))
  claim identical(self, Joint { ..old self, existing: @existing })
  claim every other: Slot {
    @existing.get(other)
      == if succeeds and other == slot { none } else { (old @existing).get(other) }
  }

  if not @existing.has(slot) { fail Refusal.gone }
  if @is_existing_in_service(slot) { fail Refusal.is_in_service(slot) }
  @existing.swap_remove(slot)
}
