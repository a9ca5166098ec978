part of joint

// A planned splice may have a strand of an existing one, and then waits for that to be opened.

pub spec fn is_waiting(joint: Joint, splice: Splice) -> Bool {
  is_in_existing(joint, splice.left) or is_in_existing(joint, splice.right)
}

// The existing splice that this one waits for. If there are two, it's the From strand's.
pub fn Joint.awaited_by(self, splice: Splice) -> Slot? {
  claim (result is not none) == is_waiting(self, splice)
  claim if result is some(slot) {
    @existing.get(slot) is some(it)
      and it.has_end(if is_in_existing(self, splice.left) { splice.left } else { splice.right })
  }

  if @existing_slot_of(splice.left) is some(slot) { return slot }
  @existing_slot_of(splice.right)
}

// A splice that has a strand of this one could be made, if only it didn't have to wait.
pub spec fn is_awaited(joint: Joint, slot: Slot) -> Bool {
  joint.existing.get(slot) is some(held) and any _, splice in joint.splices {
    (held.has_end(splice.left) or held.has_end(splice.right))
      and is_cuttable(joint, splice.left)
      and is_cuttable(joint, splice.right)
  }
}

// Records that an existing splice has been cut out. `is_tested` says that both of its strands have
// just been tested for light, and found dark.
pub fn Joint.open_existing(edit self, slot: Slot, is_tested: Bool) {
  claim succeeds == (is_tested and is_awaited(old self, slot))
  claim if fails { identical(self, old self) }
  claim if succeeds {
    spec was = (old @existing)[slot]
    not @live_ends.has(was.left)
      and not @live_ends.has(was.right)
      and @opened == old @opened + [Opened { slot, splice: was }]
      and not @existing.has(slot)
      and not is_in_existing(self, was.left)
      and not is_in_existing(self, was.right)
  }

  claim every other: Slot {
    other == slot or @existing.get(other) == (old @existing).get(other)
  }

  claim every end: End { @length_of(end) == (old self).length_of(end) }
  claim identical(self, Joint { ..old self, existing: @existing, opened: @opened, wear: @wear })

  held = @existing.get(slot) else fail Refusal.gone
  if @is_existing_in_service(slot) { fail Refusal.is_in_service(slot) }
  if not @splices.any((_, splice) => @is_ready_for(splice, held)) { fail Refusal.not_awaited(slot) }
  if not is_tested { fail Refusal.is_untested(slot) }
  @existing.swap_remove(slot)
  @opened.push(Opened { slot, splice: held })
  @wear[held.left] = Wear {}
  @wear[held.right] = Wear {}
}

fn Joint.is_ready_for(self, splice: Splice, held: Existing) -> Bool {
  (held.has_end(splice.left) or held.has_end(splice.right))
    and @obstacle(splice.left) is none
    and @obstacle(splice.right) is none
}
