part of joint

// Recording what happens at the splicer: a try, a corrected reading, a kept one, and a break.

// This splice has logged the event and has this loss, and no other splice has changed.
spec fn has_logged(earlier: Joint, later: Joint, slot: Slot, event: Event, loss: Loss?) -> Bool {
  was = earlier.splices.get(slot) else return false
  now = later.splices.get(slot) else return false
  now.log == was.log + [event]
    and now == Splice { ..was, loss, log: now.log }
    and keeps_other_splices(earlier, later, slot)
}

// Records a first try or a redo, which cuts both ends back. `is_tested` says that both have just
// been tested for light, and found dark.
pub fn Joint.fuse(edit self, slot: Slot, loss: Loss, is_tested: Bool = false) {
  claim protects_customers(old self, self)
  claim succeeds == ((old self).can_cut(slot) and (is_tested or not is_on_lit_ring(old self, slot)))
  claim if fails { identical(self, old self) } else { @splices[slot].loss == loss }
  claim if succeeds {
    every end in [@splices[slot].left, @splices[slot].right] {
      @length_of(end) == (old self).length_of(end) - @settings.cut_length
        and @length_of(end) >= @settings.least_length
    }
  }

  claim if succeeds { has_logged(old self, self, slot, :fused(loss), loss) }
  claim if succeeds {
    every end: End {
      @splices[slot].has_end(end) or @length_of(end) == (old self).length_of(end)
    }
  }

  claim if succeeds {
    every other: Slot {
      @provisional.has(other)
        == (((old @provisional).has(other) or (other == slot and is_on_lit_ring(old self, slot)))
          and @may_stay_provisional(other))
    }
  }

  if not @can_cut(slot) { fail Refusal.cannot_cut }
  light = @light_in_series(slot)
  if not is_tested and light is some(end) { fail Refusal.needs_light_test(end) }
  splice = @splices[slot]
  @wear.get_or_insert(splice.left, Wear {}).cut += @settings.cut_length
  @wear.get_or_insert(splice.right, Wear {}).cut += @settings.cut_length
  @splices[slot].record(:fused(loss))
  if light is not none { @provisional.add(slot) }
  @settle()
}

// Replaces a reading that was mistyped or taken again. Nothing is cut.
pub fn Joint.correct(edit self, slot: Slot, loss: Loss) {
  claim succeeds == ((old @splices).get(slot)?.loss is not none)
  claim if succeeds { has_logged(old self, self, slot, :corrected(loss), loss) }
  claim identical(self, Joint { ..old self, splices: @splices, provisional: @provisional })

  splice = @splices.get(slot) else fail Refusal.gone
  if not splice.is_joined() { fail Refusal.not_joined }
  @splices[slot].record(:corrected(loss))
  @settle()
}

pub fn Joint.keep(edit self, slot: Slot) {
  spec loss = (old @splices).get(slot)?.loss
  claim succeeds == (loss is not none)
  claim if succeeds {
    has_logged(old self, self, slot, :kept, loss) and @splices[slot].is_kept()
  }

  claim identical(self, Joint { ..old self, splices: @splices, provisional: @provisional })

  splice = @splices.get(slot) else fail Refusal.gone
  if not splice.is_joined() { fail Refusal.not_joined }
  @splices[slot].record(:kept)
  @settle()
}

// Records that an end has snapped, with `length` left. The splice then has to be made again.
pub fn Joint.snap(edit self, slot: Slot, side: Side, length: Centimeters) {
  claim protects_customers(old self, self)
  claim if fails { identical(self, old self) }
  claim if succeeds {
    spec broken = if side == :left { @splices[slot].left } else { @splices[slot].right }
    has_logged(old self, self, slot, :broke(broken, length), none)
      and length <= (old self).length_of(broken)
      and every end: End {
        @length_of(end) == if end == broken { length } else { (old self).length_of(end) }
      }
  }

  splice = @splices.get(slot) else fail Refusal.gone
  end = splice.end(side)
  if @live_ends.has(end) { fail Refusal.is_live(end) }
  if @is_in_service(slot) { fail Refusal.cannot_cut }
  if @existing_slot_of(end) is some(held) { fail Refusal.in_existing(end, held) }
  if length > @length_of(end) { fail Refusal.would_grow(end) }
  @wear[end] = Wear { broke_at: length }
  @splices[slot].record(:broke(end, length))
  @settle()
}
