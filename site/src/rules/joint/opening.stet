part of joint

// A planned splice may have a strand of an existing one, and then waits for that to be opened.

pub spec fn is_waiting(joint: Joint, splice: Splice) -> Bool {
  is_in_existing(joint, splice.left) or is_in_existing(joint, splice.right)
}

// The existing splice that this one waits for. If there are two, it's the From strand's.
pub fn Joint.awaited_by(self, splice: Splice) -> Slot? {
  claim (result is not none) == is_waiting(self, splice)
  claim if result is some(slot) {
    @existing.get(slot) is some(it)
      and it.has_end(if is_in_existing(self, splice.left) { splice.left } else { splice.right })
  }

  if @existing_slot_of(splice.left) is some(slot) { return slot }
  @existing_slot_of(splice.right)
}
