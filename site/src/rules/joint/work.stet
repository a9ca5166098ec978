part of joint

// Cutting and fusing: which ends may be cut, and what each try costs them.

pub fn Joint.length_of(self, end: End) -> Centimeters {
  cable = @cables.get(end.cable) else return 0
  wear = @wear.get(end) else return cable.slack

  // The slack may have been corrected to less than what's been cut.
  max(0, (wear.broke_at else cable.slack) - wear.cut)
}

// Whether one more try would leave less than the least length.
pub fn Joint.is_short(self, end: End) -> Bool {
  @length_of(end) - @settings.cut_length < @settings.least_length
}

pub fn Joint.obstacle(self, end: End) -> Obstacle? {
  if @live_ends.has(end) { :is_live } else if @is_short(end) { :too_short } else { none }
}

pub fn Joint.is_in_series(self, splice: Splice) -> Bool {
  @routes.get(splice.route)?.layout == :series
}

fn Joint.has_live_end(self, splice: Splice) -> Bool {
  @live_ends.has(splice.left) or @live_ends.has(splice.right)
}

fn Joint.is_route_lit(self, route: Int) -> Bool {
  @splices.any((_, splice) => splice.route == route and @has_live_end(splice))
}

// A strand that's marked live on this splice's route, if that's in series. Its light may be in any
// of the route's other strands.
pub fn Joint.light_in_series(self, slot: Slot) -> End? {
  claim (result is not none) == is_on_lit_ring(self, slot)
  claim if result is some(end) {
    @live_ends.has(end)
      and any _, other in @splices { other.route == @splices[slot].route and other.has_end(end) }
  }

  splice = try @splices.get(slot)
  if not @is_in_series(splice) { return none }
  for _, other in @splices {
    if other.route == splice.route and @has_live_end(other) {
      return if @live_ends.has(other.left) { other.left } else { other.right }
    }
  }

  none
}

pub spec fn is_on_lit_ring(joint: Joint, slot: Slot) -> Bool {
  splice = joint.splices.get(slot) else return false
  joint.routes.get(splice.route)?.layout == :series and any _, other in joint.splices {
    other.route == splice.route
      and (joint.live_ends.has(other.left) or joint.live_ends.has(other.right))
  }
}

// Whether breaking this splice could cut off a customer. In series, light that's found in one
// strand may have come through the route's other splices, though nobody has marked theirs.
pub fn Joint.is_in_service(self, slot: Slot) -> Bool {
  claim result
    == (@splices.get(slot) is some(it)
      and it.loss is not none
      and (@live_ends.has(it.left)
        or @live_ends.has(it.right)
        or (is_on_lit_ring(self, slot) and not @provisional.has(slot))))

  @splices.get(slot)?.loss is not none and @serves(slot, @light_in_series(slot) is not none)
}

// The same for a joined splice, so that one search of a route can do for all of its splices.
pub fn Joint.serves(self, slot: Slot, is_ring_lit: Bool) -> Bool {
  @has_live_end(@splices[slot]) or (is_ring_lit and not @provisional.has(slot))
}

// The splices that are in service here, and wouldn't be in another version of the joint.
pub fn Joint.leaving_service(self, other: Joint) -> List<Slot> {
  claim every slot, _ in @splices {
    result.has(slot) == (@is_in_service(slot) and not other.is_in_service(slot))
  }

  claim every slot, _ in @existing {
    result.has(slot) == (@is_existing_in_service(slot) and not other.is_existing_in_service(slot))
  }

  existing = @existing.keys()
    .filter(slot => @is_existing_in_service(slot) and not other.is_existing_in_service(slot))
  @slots().filter(slot => @is_in_service(slot) and not other.is_in_service(slot)) + existing
}

// Whether a strand is marked live, or is joined to one that is.
pub fn Joint.carries_light(self, end: End) -> Bool {
  claim result
    == (@live_ends.has(end) or any slot, splice in @splices {
      (splice.left == end or splice.right == end) and @is_in_service(slot)
    })

  @live_ends.has(end) or (@slot_of(end) is some(slot) and @is_in_service(slot))
}

// The page offers a cut only where this is true, and on a lit ring only after a test for light.
pub fn Joint.can_cut(self, slot: Slot) -> Bool {
  claim if result {
    every end in @live_ends { @splices[slot].left != end and @splices[slot].right != end }
  }

  claim if result
      and @splices[slot].loss is not none
      and not @provisional.has(slot)
      and @routes[@splices[slot].route].layout == :series {
    every _, other in @splices {
      if other.route == @splices[slot].route {
        not @live_ends.has(other.left) and not @live_ends.has(other.right)
      }
    }
  }

  claim result
    == (@splices.get(slot) is some(it)
      and is_cuttable(self, it.left)
      and is_cuttable(self, it.right)
      and not is_waiting(self, it)
      and not @is_in_service(slot))

  splice = @splices.get(slot) else return false
  @obstacle(splice.left) is none
    and @obstacle(splice.right) is none
    and not @is_in_service(slot)
    and @awaited_by(splice) is none
}

// What a customer relies on: a live strand stays marked, gets no shorter, and stays joined to
// whatever it was joined to.
spec fn protects_customers(earlier: Joint, later: Joint) -> Bool {
  every end in earlier.live_ends {
    later.live_ends.has(end)
      and later.length_of(end) == earlier.length_of(end)
      and every slot, splice in earlier.splices {
        if splice.has_end(end) and splice.loss is not none { later.splices.get(slot) == splice }
      }
  }
}

// This splice has logged the event and has this loss, and no other splice has changed.
spec fn has_logged(earlier: Joint, later: Joint, slot: Slot, event: Event, loss: Loss?) -> Bool {
  was = earlier.splices.get(slot) else return false
  now = later.splices.get(slot) else return false
  now.log == was.log + [event]
    and now == Splice { ..was, loss, log: now.log }
    and keeps_other_splices(earlier, later, slot)
}

// Records a first try or a redo, which cuts both ends back. `is_tested` says that both have just
// been tested for light, and found dark.
pub fn Joint.fuse(edit self, slot: Slot, loss: Loss, is_tested: Bool = false) {
  claim protects_customers(old self, self)
  claim succeeds == ((old self).can_cut(slot) and (is_tested or not is_on_lit_ring(old self, slot)))
  claim if fails { identical(self, old self) } else { @splices[slot].loss == loss }
  claim if succeeds {
    every end in [@splices[slot].left, @splices[slot].right] {
      @length_of(end) == (old self).length_of(end) - @settings.cut_length
        and @length_of(end) >= @settings.least_length
    }
  }

  claim if succeeds { has_logged(old self, self, slot, :fused(loss), loss) }
  claim if succeeds {
    every end: End {
      @splices[slot].has_end(end) or @length_of(end) == (old self).length_of(end)
    }
  }

  claim if succeeds {
    every other: Slot {
      @provisional.has(other)
        == (((old @provisional).has(other) or (other == slot and is_on_lit_ring(old self, slot)))
          and @may_stay_provisional(other))
    }
  }

  if not @can_cut(slot) { fail Refusal.cannot_cut }
  light = @light_in_series(slot)
  if not is_tested and light is some(end) { fail Refusal.needs_light_test(end) }
  splice = @splices[slot]
  @wear.get_or_insert(splice.left, Wear {}).cut += @settings.cut_length
  @wear.get_or_insert(splice.right, Wear {}).cut += @settings.cut_length
  @splices[slot].record(:fused(loss))
  if light is not none { @provisional.add(slot) }
  @settle()
}

// Replaces a reading that was mistyped or taken again. Nothing is cut.
pub fn Joint.correct(edit self, slot: Slot, loss: Loss) {
  claim succeeds == ((old @splices).get(slot)?.loss is not none)
  claim if succeeds { has_logged(old self, self, slot, :corrected(loss), loss) }
  claim identical(self, Joint { ..old self, splices: @splices, provisional: @provisional })

  splice = @splices.get(slot) else fail Refusal.gone
  if not splice.is_joined() { fail Refusal.not_joined }
  @splices[slot].record(:corrected(loss))
  @settle()
}

pub fn Joint.keep(edit self, slot: Slot) {
  spec loss = (old @splices).get(slot)?.loss
  claim succeeds == (loss is not none)
  claim if succeeds {
    has_logged(old self, self, slot, :kept, loss) and @splices[slot].is_kept()
  }

  claim identical(self, Joint { ..old self, splices: @splices, provisional: @provisional })

  splice = @splices.get(slot) else fail Refusal.gone
  if not splice.is_joined() { fail Refusal.not_joined }
  @splices[slot].record(:kept)
  @settle()
}

// Records that an end has snapped, with `length` left. The splice then has to be made again.
pub fn Joint.snap(edit self, slot: Slot, side: Side, length: Centimeters) {
  claim protects_customers(old self, self)
  claim if fails { identical(self, old self) }
  claim if succeeds {
    spec broken = if side == :left { @splices[slot].left } else { @splices[slot].right }
    has_logged(old self, self, slot, :broke(broken, length), none)
      and length <= (old self).length_of(broken)
      and every end: End {
        @length_of(end) == if end == broken { length } else { (old self).length_of(end) }
      }
  }

  splice = @splices.get(slot) else fail Refusal.gone
  end = splice.end(side)
  if @live_ends.has(end) { fail Refusal.is_live(end) }
  if @is_in_service(slot) { fail Refusal.cannot_cut }
  if @existing_slot_of(end) is some(held) { fail Refusal.in_existing(end, held) }
  if length > @length_of(end) { fail Refusal.would_grow(end) }
  @wear[end] = Wear { broke_at: length }
  @splices[slot].record(:broke(end, length))
  @settle()
}
