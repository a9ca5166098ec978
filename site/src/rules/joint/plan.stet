part of joint

// The routes, and the splices that are planned for them.

pub fn Joint.add_route(edit self, route: Route) -> ignorable Int {
  id = unused_id(@routes)
  @routes[id] = route
  id
}

// In parallel, only a live strand of its own keeps a splice in service.
pub fn Joint.change_route(edit self, id: Int, route: Route) {
  claim every _, splice in @splices {
    if (old self).is_in_service(splice) { @is_in_service(splice) }
  }

  if not @routes.has(id) { fail Refusal.gone }
  if route.layout == :parallel and @is_route_lit(id) {
    for slot, splice in @splices {
      if splice.route == id and splice.is_joined() and not @has_live_end(splice) {
        fail Refusal.would_end_service(slot)
      }
    }
  }

  @routes[id] = route
}

pub fn Joint.remove_route(edit self, id: Int) {
  if @splices.any((_, splice) => splice.route == id) { fail Refusal.still_needed }
  @routes.retain((other, _) => other != id)
}

// Why a strand can't go into a splice, whether as planned or as a spare.
pub fn Joint.why_unusable(self, end: End) -> Refusal? {
  if not has_strand(@cables, end) { return :no_such_strand(end) }
  if @live_ends.has(end) { return :is_live(end) }
  if @slot_of(end) is some(slot) { return :is_taken(end, slot) }
  if @is_short(end) { return :too_short(end) }
  none
}

fn Joint.first_free_slot(self, from_tray: TrayNumber) -> Slot? {
  claim if result is some(slot) { not @splices.has(slot) }

  for tray in from_tray..=999 {
    for position in 1..=@settings.tray_size {
      slot = Slot { tray, position }
      if not @splices.has(slot) { return slot }
    }
  }

  none
}

// Plans a splice in the first free slot of this tray, or of a later one if it's full.
pub fn Joint.plan(edit self, route: Int, left: End, right: End, tray: TrayNumber) -> Slot {
  claim if succeeds { is_spare(old self, left) and is_spare(old self, right) }
  claim if fails {
    identical(self, old self)
  } else {
    @splices.get(result) == Splice { route, left, right }
  }

  claim every slot, splice in old @splices { @splices.get(slot) == splice }

  if not @routes.has(route) { fail Refusal.gone }
  if @why_unusable(left) is some(refusal) { fail refusal }
  if @why_unusable(right) is some(refusal) { fail refusal }
  if left == right { fail Refusal.joins_itself(left) }
  slot = @first_free_slot(tray) else fail Refusal.no_room
  @splices[slot] = Splice { route, left, right }
  slot
}

// Strands that are joined one for one, counting up from `left` and `right`.
pub data Run { route: Int, left: End, right: End, count: Size = 1, tray: TrayNumber = 1 }

// Plans the whole run, or none of it.
pub fn Joint.plan_run(edit self, run: Run) -> ignorable List<Slot> {
  claim if fails { identical(self, old self) }

  var planned = self, slots = List<Slot>()
  for step in 0..run.count {
    slots.push(planned.plan(run.route, run.left.plus(step), run.right.plus(step), run.tray))
  }

  self = planned
  slots
}

// The other splices keep their slots, since some may already be lying in them.
pub fn Joint.unplan(edit self, slot: Slot) {
  splice = @splices.get(slot) else fail Refusal.gone
  if splice.is_begun() { fail Refusal.already_begun }
  @splices.swap_remove(slot)
}
