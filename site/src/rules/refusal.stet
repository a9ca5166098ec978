import ./cable { End }
import ./splice { Slot }

// Why a change to the joint wasn't made.
pub type Refusal =
  | is_live(End)
  | too_short(End)
  | cannot_cut
  | needs_light_test(End)
  | would_end_service(Slot)
  | is_in_service(Slot)
  | has_no_route(Slot)
  | not_awaited(Slot)
  | is_untested(Slot)
  | would_grow(End)
  | not_a_spare(End)
  | needs_no_spare(End)
  | already_begun
  | not_joined
  | is_taken(End, Slot)
  | in_existing(End, Slot)
  | is_cut(End)
  | is_filled(Slot)
  | no_such_slot(Slot)
  | would_lose_slot(Slot)
  | no_such_strand(End)
  | joins_itself(End)
  | would_recolor(End)
  | is_logged(End, Slot)
  | no_room
  | still_needed
  // The cable, route or splice isn't there, as when another tab has just removed it.
  | gone
