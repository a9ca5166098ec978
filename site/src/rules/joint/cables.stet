part of joint

// The joint's cables, and which of their strands are live.

pub fn Joint.add_cable(edit self, cable: Cable) -> ignorable Int {
  id = unused_id(@cables)
  @cables[id] = cable
  id
}

// Strands are kept by number, so another color order could move a live mark, or the record of a
// cut, onto the wrong glass.
pub fn Joint.change_cable(edit self, id: Int, cable: Cable) {
  if not @cables.has(id) { fail Refusal.gone }
  for end in @live_ends {
    if end.cable == id { @check_same_colors(end, cable) }
  }

  for end, _ in @wear {
    if end.cable == id { @check_same_colors(end, cable) }
  }

  for slot, splice in @splices {
    if splice.left.cable == id and splice.left.number > cable.code.count {
      fail Refusal.is_taken(splice.left, slot)
    }

    if splice.right.cable == id and splice.right.number > cable.code.count {
      fail Refusal.is_taken(splice.right, slot)
    }

    if splice.is_joined() and splice.left.cable == id { @check_same_colors(splice.left, cable) }
    if splice.is_joined() and splice.right.cable == id { @check_same_colors(splice.right, cable) }
    if logged_past(splice, id, cable.code.count) is some(end) { fail Refusal.is_logged(end, slot) }
  }

  for slot, splice in @existing {
    for end in [splice.left, splice.right] {
      if end.cable == id and end.number > cable.code.count { fail Refusal.in_existing(end, slot) }
    }
  }

  prove every end, _ in @wear {
    if end.cable == id and has_strand(@cables, end) { end.number <= cable.code.count }
  }

  prove every _, splice in @splices { logs_none_past(splice, id, cable.code.count) }
  @cables[id] = cable
}

spec fn logs_none_past(splice: Splice, cable: Int, count: Int) -> Bool {
  every event in splice.log {
    every end in event.strands() { end.cable != cable or end.number <= count }
  }
}

// A strand of this cable that the splice's log names, and whose number is over `count`.
fn logged_past(splice: Splice, cable: Int, count: Int) -> End? {
  claim (result is none) == logs_none_past(splice, cable, count)

  for event in splice.log {
    for end in event.strands() {
      if end.cable == cable and end.number > count { return end }
    }
  }

  none
}

fn Joint.check_same_colors(self, end: End, cable: Cable) {
  claim if succeeds and has_strand(@cables, end) { end.number <= cable.code.count }

  if cable.code.pair_of(end.number) != @colors_of(end) { fail Refusal.would_recolor(end) }
}

pub fn Joint.remove_cable(edit self, id: Int) {
  is_spliced = @splices.any((_, splice) => splice.left.cable == id or splice.right.cable == id)
    or @existing.any((_, splice) => splice.has_cable(id))
    or @opened.any(record => record.splice.has_cable(id))
  if is_spliced or @live_ends.any(end => end.cable == id) { fail Refusal.still_needed }
  @cables.retain((other, _) => other != id)
  @wear.retain((end, _) => end.cable != id)
  prove every end: End { end.cable == id or is_left_alone(old self, self, end) }
  prove every route: Int { @is_route_lit(route) == (old self).is_route_lit(route) }
}

// These strands, and then those that existing splices join them to.
pub fn Joint.with_partners(self, ends: [End]) -> Set<End> {
  claim every end: End {
    result.has(end) == (ends.has(end) or is_partner(self, end, ends))
  }

  given = Set.of(ends)
  var all = copy given
  for _, splice in @existing {
    invariant every end in all { ends.has(end) or is_partner(self, end, ends) }
    invariant every end in ends { all.has(end) }
    invariant every slot, done in @existing {
      _rest.has(slot)
        or ((not ends.has(done.left) or all.has(done.right))
          and (not ends.has(done.right) or all.has(done.left)))
    }

    if given.has(splice.left) { all.add(splice.right) }
    if given.has(splice.right) { all.add(splice.left) }
  }

  all
}

// Those of these strands that an existing splice joins to another of them.
pub fn Joint.paired_among(self, ends: [End]) -> List<End> {
  given = Set.of(ends)
  var paired = List<End>()
  for _, splice in @existing {
    if given.has(splice.left) and given.has(splice.right) {
      paired.extend([splice.left, splice.right])
    }
  }

  paired
}

spec fn is_partner(joint: Joint, end: End, ends: [End]) -> Bool {
  any _, splice in joint.existing {
    (splice.left == end and ends.has(splice.right))
      or (splice.right == end and ends.has(splice.left))
  }
}

// Any strand can be marked, even one that the plan says to cut, since plans are sometimes wrong.
pub fn Joint.mark_live(edit self, end: End) {
  claim succeeds == has_strand(@cables, end)
  claim if succeeds {
    every other: End {
      @live_ends.has(other)
        == ((old @live_ends).has(other) or other == end or is_partner(self, other, [end]))
    }
  }

  if not has_strand(@cables, end) { fail Refusal.no_such_strand(end) }
  @add_marks(@with_partners([end]))
}

// A new mark puts its route's provisional splices in service.
fn Joint.add_marks(edit self, ends: Set<End>) {
  proved require every end in ends { has_strand(@cables, end) }
  proved require every _, splice in @existing { ends.has(splice.left) == ends.has(splice.right) }
  claim identical(self, Joint { ..old self, live_ends: @live_ends, provisional: @provisional })
  claim every end: End {
    @live_ends.has(end) == ((old @live_ends).has(end) or ends.has(end))
  }

  claim every slot: Slot {
    @provisional.has(slot)
      == ((old @provisional).has(slot)
        and not (@splices.get(slot) is some(it) and gains_light(old self, self, it.route)))
  }

  fresh = ends.difference(@live_ends)
  routes = routes_with(@splices, fresh)
  @live_ends.add_all(fresh)
  @provisional =
    @provisional.filter(slot => not (@splices.get(slot) is some(it) and routes.has(it.route)))
  prove every route: Int { gains_light(old self, self, route) == routes.has(route) }
  prove every slot in @provisional {
    (old self).may_stay_provisional(slot) == @may_stay_provisional(slot)
  }
}

fn routes_with(splices: Map<Slot, Splice>, ends: Set<End>) -> Set<Int> {
  claim every route: Int {
    result.has(route) == any _, splice in splices {
      splice.route == route and (ends.has(splice.left) or ends.has(splice.right))
    }
  }

  var routes = Set<Int>()
  for _, splice in splices {
    if ends.has(splice.left) or ends.has(splice.right) { routes.add(splice.route) }
  }

  routes
}

// It has to be given both strands of an existing splice, so that neither goes dark unasked.
pub fn Joint.mark_dark(edit self, ends: [End]) {
  claim succeeds == every _, splice in @existing {
    not (old @live_ends).has(splice.left) or ends.has(splice.left) == ends.has(splice.right)
  }

  claim every end: End {
    @live_ends.has(end) == ((old @live_ends).has(end) and (fails or not ends.has(end)))
  }

  claim identical(self, Joint { ..old self, live_ends: @live_ends })

  left_live = @live_ends.difference(Set.of(ends))
  for _, splice in @existing {
    if left_live.has(splice.left) != left_live.has(splice.right) {
      fail Refusal.is_live(if left_live.has(splice.left) { splice.left } else { splice.right })
    }
  }

  @live_ends = left_live
}

pub fn Joint.marked_numbers(self, cable: Int) -> List<Int> {
  @live_ends.keys().filter(end => end.cable == cable).map(end => end.number)
}
