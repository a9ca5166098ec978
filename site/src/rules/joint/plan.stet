part of joint

// The routes, and the splices that are planned for them.

pub fn Joint.add_route(edit self, route: Route) -> ignorable Int {
  id = unused_id(@routes)
  @routes[id] = route
  id
}

// Saves a route's name, allowance and layout. It's `reroute` that gives splices another route.
// In parallel, only a live strand of its own keeps a splice in service.
pub fn Joint.edit_route(edit self, id: Int, route: Route) {
  claim if fails { identical(self, old self) } else { @routes.get(id) == route }
  claim if fails and @routes.has(id) {
    route.layout == :parallel and any slot, splice in @splices {
      splice.route == id and @is_in_service(slot) and not @has_live_end(splice)
    }
  }

  was = @routes.get(id) else fail Refusal.gone
  leaves_series = was.layout == :series and route.layout == :parallel
  if leaves_series and @is_route_lit(id) { @check_none_relies_on_ring(id) }
  @routes[id] = route
  @settle()
}

pub fn Joint.remove_route(edit self, id: Int) {
  if @splices.any((_, splice) => splice.route == id) { fail Refusal.still_needed }
  @routes.retain((other, _) => other != id)
}

spec fn is_free(joint: Joint, slot: Slot, from_tray: TrayNumber) -> Bool {
  slot.tray >= from_tray
    and slot.position <= joint.settings.tray_size
    and not joint.splices.has(slot)
    and not joint.existing.has(slot)
}

fn first_free_slot(
  splices: Map<Slot, Splice>,
  existing: Map<Slot, Existing>,
  tray_size: TraySize,
  from_tray: TrayNumber,
) -> Slot? {
  claim if result is some(slot) {
    slot.tray >= from_tray
      and slot.position <= tray_size
      and not splices.has(slot)
      and not existing.has(slot)
  }

  claim every other: Slot {
    if other.tray >= from_tray
        and other.position <= tray_size
        and not splices.has(other)
        and not existing.has(other) {
      result is some(slot) and slot <= other
    }
  }

  for tray in from_tray..=999 {
    for position in 1..=tray_size {
      slot = Slot { tray, position }
      if not splices.has(slot) and not existing.has(slot) { return slot }
    }
  }

  none
}

// Plans a splice in the first free slot of this tray, or of a later one if it's full. It leaves
// `plan_run` to settle the joint, since the budget that counts is the whole run's.
pub fn Joint.plan(edit self, route: Int, left: End, right: End, tray: TrayNumber) -> Slot {
  claim if succeeds {
    is_plannable(old self, left) and is_plannable(old self, right)
  }

  claim if fails {
    identical(self, old self)
  } else {
    @splices.get(result) == Splice { route, left, right }
  }

  claim every slot, splice in old @splices { @splices.get(slot) == splice }
  claim if succeeds {
    is_free(old self, result, tray) and keeps_other_splices(old self, self, result)
  }

  claim identical(self, Joint { ..old self, splices: @splices })

  // Two such strands are refused only if every tray from this one on is full.
  claim if fails
      and @routes.has(route)
      and left != right
      and is_plannable(self, left)
      and is_plannable(self, right) {
    every slot: Slot { not is_free(self, slot, tray) }
  }

  if not @routes.has(route) { fail Refusal.gone }
  if @why_unplannable(left) is some(refusal) { fail refusal }
  if @why_unplannable(right) is some(refusal) { fail refusal }
  if left == right { fail Refusal.joins_itself(left) }
  slot = first_free_slot(@splices, @existing, @settings.tray_size, tray) else fail Refusal.no_room
  @splices[slot] = Splice { route, left, right }
  slot
}

// Strands that are joined one for one, counting up from `left` and `right`.
pub data Run { route: Int, left: End, right: End, count: Size = 1, tray: TrayNumber = 1 }

// These slots were free, and now hold the start of the run, on strands that could be planned.
// Nothing else has changed, though a provisional splice may have gone into service.
spec fn has_planned(earlier: Joint, later: Joint, run: Run, slots: [Slot]) -> Bool {
  is_filled = every step, slot in slots {
    later.splices.get(slot) is some(splice)
      and is_free(earlier, slot, run.tray)
      and splice.route == run.route
      and not splice.is_begun()
      and splice.left.cable == run.left.cable
      and splice.left.number == run.left.number + step
      and splice.right.cable == run.right.cable
      and splice.right.number == run.right.number + step
      and is_plannable(earlier, splice.left)
      and is_plannable(earlier, splice.right)
  }

  is_filled
    and identical(later, Joint {
      ..earlier,
      splices: later.splices,
      provisional: later.provisional,
    })
    and every slot: Slot {
      slots.has(slot) or later.splices.get(slot) == earlier.splices.get(slot)
    }
}

// Plans the whole run, or none of it.
pub fn Joint.plan_run(edit self, run: Run) -> ignorable List<Slot> {
  claim if fails { identical(self, old self) }
  claim if succeeds {
    result.size == run.count and has_planned(old self, self, run, result)
  }

  var planned = self, slots = List<Slot>()
  for step in 0..run.count {
    invariant slots.size == step and has_planned(self, planned, run, slots)
    invariant identical(planned.provisional, @provisional)

    slots.push(planned.plan(run.route, run.left.plus(step), run.right.plus(step), run.tray))
  }

  self = planned
  @settle()
  slots
}

// The other splices keep their slots, since some may already be lying in them.
pub fn Joint.unplan(edit self, slot: Slot) {
  spec planned = (old @splices).get(slot)
  spec is_untouched = planned is some(it) and it.loss is none and it.log.is_empty()
  claim if fails { identical(self, old self) } else { is_untouched and not @splices.has(slot) }
  claim if is_untouched and planned is some(it) and not (old self).has_live_end(it) { succeeds }
  claim keeps_other_splices(old self, self, slot)

  splice = @splices.get(slot) else fail Refusal.gone
  if splice.is_begun() { fail Refusal.already_begun }
  if @is_in_series(splice) and @is_only_light(slot, splice) {
    @check_none_relies_on_ring(splice.route)
  }

  @splices.swap_remove(slot)
  prove every at, other in old @splices {
    if at != slot and @has_live_end(other) {
      @splices.get(at) == other and @is_route_lit(other.route)
    }
  }

  @settle()
}
