part of joint

// Giving splices another route, as when a run was added under the wrong one.

// Changes all of these splices, or none. Service is judged on the outcome, so that a whole lit ring
// can go to another series, though its splices couldn't one at a time.
pub fn Joint.reroute(edit self, slots: [Slot], route: Int) {
  for slot in slots {
    if @existing.has(slot) { fail Refusal.has_no_route(slot) }
    if not @splices.has(slot) { fail Refusal.gone }
  }

  if not @routes.has(route) { fail Refusal.gone }
  var changed = Joint { ..self, splices: @splices_rerouted(slots, route) }
  changed.settle()
  if @leaving_service(changed).first() is some(slot) { fail Refusal.would_end_service(slot) }
  self = changed
}

fn Joint.splices_rerouted(self, slots: [Slot], route: Int) -> Map<Slot, Splice> {
  var splices = copy @splices
  for slot in slots {
    edit splice = splices[slot]
    if splice.route == route { continue }
    if splice.is_begun() {
      splice.record(:rerouted(@routes[splice.route].name, @routes[route].name))
    }

    splice.route = route
  }

  splices
}
