part of joint

// Giving splices another route, as when a run was added under the wrong one.

// The splice has the new route. If it's begun it has logged both names, and nothing else is new.
spec fn is_rerouted(joint: Joint, was: Splice, now: Splice, route: Int) -> Bool {
  change = Event.rerouted(joint.routes[was.route].name, joint.routes[route].name)
  now == Splice { ..was, route, log: now.log }
    and if was.loss is none and was.log.is_empty() {
      now.log.is_empty()
    } else {
      now.log == was.log + [change]
    }
}

// Just these splices have changed, apart from any that were on the route already.
spec fn has_rerouted(joint: Joint, splices: Map<Slot, Splice>, slots: [Slot], route: Int) -> Bool {
  is_none_new = every slot, _ in splices { joint.splices.has(slot) }
  is_none_new and every slot, was in joint.splices {
    splices.get(slot) is some(now)
      and if slots.has(slot) and was.route != route {
        is_rerouted(joint, was, now, route)
      } else {
        now == was
      }
  }
}

// Whether this splice would then be in a series that has a live strand.
spec fn would_be_on_lit_ring(joint: Joint, slot: Slot, slots: [Slot], route: Int) -> Bool {
  its_route = if slots.has(slot) { route } else { joint.splices[slot].route }
  joint.routes.get(its_route)?.layout == :series and any at, other in joint.splices {
    (if slots.has(at) { route } else { other.route }) == its_route and joint.has_live_end(other)
  }
}

// Changes all of these splices, or none. Service is judged on the outcome, so that a whole lit ring
// can go to another series, though its splices couldn't one at a time.
pub fn Joint.reroute(edit self, slots: [Slot], route: Int) {
  spec are_planned = every slot in slots { (old @splices).has(slot) }
  claim succeeds
    == (are_planned and @routes.has(route) and every slot, was in old @splices {
      if (old self).is_in_service(slot) {
        @has_live_end(was) or would_be_on_lit_ring(old self, slot, slots, route)
      }
    })

  claim if fails {
    identical(self, old self)
  } else {
    has_rerouted(old self, @splices, slots, route)
  }

  claim identical(self, Joint { ..old self, splices: @splices, provisional: @provisional })

  // Nothing is cut, no reading or history is lost, and no redo or move is added to the record.
  claim every end: End { @length_of(end) == (old self).length_of(end) }
  claim every slot, was in old @splices {
    @splices.get(slot) is some(now)
      and now.loss == was.loss
      and was.log.is_prefix_of(now.log)
      and now.tries() == was.tries()
      and now.is_begun() == was.is_begun()
      and every move: Move {
        now.log.count(it => it == :moved(move)) == was.log.count(it => it == :moved(move))
      }
  }

  // A splice is never excused its new route's allowance by an answer that was given for the old.
  claim every slot, now in @splices {
    if now.is_kept() { now.route == (old @splices)[slot].route }
  }

  for slot in slots {
    if @existing.has(slot) { fail Refusal.has_no_route(slot) }
    if not @splices.has(slot) { fail Refusal.gone }
  }

  if not @routes.has(route) { fail Refusal.gone }
  var changed = Joint { ..self, splices: @splices_rerouted(slots, route) }
  changed.settle()
  prove every slot, was in @splices {
    changed.splices.get(slot) is some(now)
      and now.route == (if slots.has(slot) { route } else { was.route })
      and changed.has_live_end(now) == @has_live_end(was)
  }

  prove every slot, _ in @splices {
    is_on_lit_ring(changed, slot) == would_be_on_lit_ring(self, slot, slots, route)
  }

  if @leaving_service(changed).first() is some(slot) { fail Refusal.would_end_service(slot) }
  self = changed
}

fn Joint.splices_rerouted(self, slots: [Slot], route: Int) -> Map<Slot, Splice> {
  proved require @routes.has(route) and every slot in slots { @splices.has(slot) }
  claim has_rerouted(self, result, slots, route)

  var splices = copy @splices
  for step, slot in slots {
    invariant has_rerouted(self, splices, slots[..step], route)

    edit splice = splices[slot]
    if splice.route == route { continue }
    if splice.is_begun() {
      splice.record(:rerouted(@routes[splice.route].name, @routes[route].name))
    }

    splice.route = route
  }

  splices
}
