part of joint

// Where customers' light may be: which rings are lit, which splices are in service, and the checks
// that keep an edit from ending that. provisional.stet has the one exception on a lit ring.

pub fn Joint.is_in_series(self, splice: Splice) -> Bool {
  @routes.get(splice.route)?.layout == :series
}

fn Joint.has_live_end(self, splice: Splice) -> Bool {
  @live_ends.has(splice.left) or @live_ends.has(splice.right)
}

fn Joint.is_route_lit(self, route: Int) -> Bool {
  @splices.any((_, splice) => splice.route == route and @has_live_end(splice))
}

// A strand that's marked live on this splice's route, if that's in series. Its light may be in any
// of the route's other strands.
pub fn Joint.light_in_series(self, slot: Slot) -> End? {
  claim (result is not none) == is_on_lit_ring(self, slot)
  claim if result is some(end) {
    @live_ends.has(end)
      and any _, other in @splices { other.route == @splices[slot].route and other.has_end(end) }
  }

  splice = try @splices.get(slot)
  if not @is_in_series(splice) { return none }
  for _, other in @splices {
    if other.route == splice.route and @has_live_end(other) {
      return if @live_ends.has(other.left) { other.left } else { other.right }
    }
  }

  none
}

pub spec fn is_on_lit_ring(joint: Joint, slot: Slot) -> Bool {
  splice = joint.splices.get(slot) else return false
  joint.routes.get(splice.route)?.layout == :series and any _, other in joint.splices {
    other.route == splice.route
      and (joint.live_ends.has(other.left) or joint.live_ends.has(other.right))
  }
}

// Whether breaking this splice could cut off a customer. In series, light that's found in one
// strand may have come through the route's other splices, though nobody has marked theirs.
pub fn Joint.is_in_service(self, slot: Slot) -> Bool {
  claim result
    == (@splices.get(slot) is some(it)
      and it.loss is not none
      and (@live_ends.has(it.left)
        or @live_ends.has(it.right)
        or (is_on_lit_ring(self, slot) and not @provisional.has(slot))))

  @splices.get(slot)?.loss is not none and @serves(slot, @light_in_series(slot) is not none)
}

// The same for a joined splice, so that one search of a route can do for all of its splices.
pub fn Joint.serves(self, slot: Slot, is_ring_lit: Bool) -> Bool {
  @has_live_end(@splices[slot]) or (is_ring_lit and not @provisional.has(slot))
}

pub fn Joint.is_existing_in_service(self, slot: Slot) -> Bool {
  claim result
    == (@existing.get(slot) is some(it) and (@live_ends.has(it.left) or @live_ends.has(it.right)))

  @existing.get(slot) is some(splice) and @live_ends.has(splice.left)
}

// Whether a strand is marked live, or is in a splice that's in service. That may be through the
// splice's other strand, or through its lit ring.
pub fn Joint.carries_light(self, end: End) -> Bool {
  claim result
    == (@live_ends.has(end) or any slot, splice in @splices {
      (splice.left == end or splice.right == end) and @is_in_service(slot)
    })

  @live_ends.has(end) or (@slot_of(end) is some(slot) and @is_in_service(slot))
}

// The colors of the live strands in this strand's tube.
pub fn Joint.live_colors_beside(self, end: End) -> List<Color> {
  code = (@cables.get(end.cable) else return []).code
  code.numbers_in(code.tube_of(end.number))
    .filter(number => @carries_light(End { ..end, number }))
    .filter_map(number => code.pair_of(number)?.strand)
}

// The strands of a cable that mustn't be cut, whether they're marked or only in service.
pub fn Joint.numbers_carrying_light(self, cable: Int) -> List<Int> {
  claim every number: Int { result.has(number) == @carries_light(End { cable, number }) }

  code = (@cables.get(cable) else return []).code
  var numbers = List<Int>()
  for next in 1..=code.count {
    invariant every number: Int {
      numbers.has(number) == (1 <= number < next and @carries_light(End { cable, number }))
    }

    if @carries_light(End { cable, number: next }) { numbers.push(next) }
  }

  numbers
}

// The splices that are in service here, and wouldn't be in another version of the joint.
pub fn Joint.leaving_service(self, other: Joint) -> List<Slot> {
  claim every slot, _ in @splices {
    result.has(slot) == (@is_in_service(slot) and not other.is_in_service(slot))
  }

  claim every slot, _ in @existing {
    result.has(slot) == (@is_existing_in_service(slot) and not other.is_existing_in_service(slot))
  }

  existing = @existing.keys()
    .filter(slot => @is_existing_in_service(slot) and not other.is_existing_in_service(slot))
  @slots().filter(slot => @is_in_service(slot) and not other.is_in_service(slot)) + existing
}

// Whether this is the one splice of its route that has a live strand.
fn Joint.is_only_light(self, slot: Slot, splice: Splice) -> Bool {
  @has_live_end(splice)
    and @splices.all(
      (at, other) => at == slot or other.route != splice.route or not @has_live_end(other)
    )
}

// Refuses unless each of the route's joined splices is provisional, or has a live strand of its
// own.
fn Joint.check_none_relies_on_ring(self, route: Int) {
  claim succeeds == every slot, splice in @splices {
    if splice.route == route and splice.is_joined() {
      @has_live_end(splice) or @provisional.has(slot)
    }
  }

  for slot, splice in @splices {
    if splice.route == route
        and splice.is_joined()
        and not @has_live_end(splice)
        and not @provisional.has(slot) {
      fail Refusal.would_end_service(slot)
    }
  }
}
