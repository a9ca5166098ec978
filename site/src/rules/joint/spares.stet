part of joint

// What a spare is, and moving a splice onto one from a strand that can't be cut.

spec fn is_plannable(joint: Joint, end: End) -> Bool {
  has_strand(joint.cables, end)
    and is_cuttable(joint, end)
    and every _, splice in joint.splices { splice.left != end and splice.right != end }
}

pub spec fn is_spare(joint: Joint, end: End) -> Bool {
  is_plannable(joint, end) and not is_in_existing(joint, end)
}

// Why a strand isn't a spare.
pub fn Joint.why_unusable(self, end: End) -> Refusal? {
  claim (result is none) == is_spare(self, end)
  claim (result is some(:is_live(_))) == @live_ends.has(end)

  if not @live_ends.has(end) and @existing_slot_of(end) is some(slot) {
    return :in_existing(end, slot)
  }

  @why_unplannable(end)
}

// Why no splice can be planned on a strand. One can on a dark strand of an existing splice.
fn Joint.why_unplannable(self, end: End) -> Refusal? {
  claim (result is none) == is_plannable(self, end)
  claim (result is some(:is_live(_))) == @live_ends.has(end)

  if not has_strand(@cables, end) { return :no_such_strand(end) }
  if @live_ends.has(end) { return :is_live(end) }
  if @slot_of(end) is some(slot) { return :is_taken(end, slot) }
  if @is_short(end) { return :too_short(end) }
  none
}

// The strands of the same cable that could take this one's place. Those in its own tube come first,
// since that's already open and in the right tray.
pub fn Joint.spares_for(self, end: End) -> List<End> {
  claim every spare in result { spare.cable == end.cable and is_spare(self, spare) }
  claim every spare: End {
    if spare.cable == end.cable and is_spare(self, spare) { result.has(spare) }
  }

  claim result.all_distinct(spare => spare)

  code = (@cables.get(end.cable) else return []).code
  taken = @spliced_ends()
  var spares = List<End>()
  for number in 1..=code.count {
    invariant every earlier in 1..number {
      spec strand = End { cable: end.cable, number: earlier }
      if is_spare(self, strand) { spares.has(strand) }
    }

    invariant spares.all_distinct(spare => spare)
      and every spare in spares { spare.number < number }

    spare = End { cable: end.cable, number }
    if @obstacle(spare) is none and not taken.has(spare) { spares.push(spare) }
  }

  spares.sort_by(spare => code.tube_of(spare.number) != code.tube_of(end.number))
  spares
}

fn Joint.spliced_ends(self) -> Set<End> {
  claim every end: End {
    result.has(end)
      == (is_in_existing(self, end) or any _, splice in @splices { splice.has_end(end) })
  }

  var ends = Set<End>()
  for _, splice in @splices {
    ends.add(splice.left)
    ends.add(splice.right)
  }

  for _, splice in @existing {
    ends.add(splice.left)
    ends.add(splice.right)
  }

  ends
}

// The dark strands that moving this end would mark live. A live strand's light may have come
// through the splices in series with it, which are all in service once it leaves their route.
pub fn Joint.marked_by_move(self, splice: Splice, side: Side) -> Set<End> {
  claim every end in result {
    @live_ends.has(splice.end(side)) and @is_in_series(splice) and any _, other in @splices {
      other.has_end(end) and other.route == splice.route and other.is_joined()
    }
  }

  claim if @live_ends.has(splice.end(side)) and @is_in_series(splice) {
    every _, other in @splices {
      if other.route == splice.route and other.is_joined() {
        (@live_ends.has(other.left) or result.has(other.left))
          and (@live_ends.has(other.right) or result.has(other.right))
      }
    }
  }

  var ends = Set<End>()
  if not (@live_ends.has(splice.end(side)) and @is_in_series(splice)) { return ends }
  for _, other in @splices {
    invariant every slot, done in @splices {
      if not _rest.has(slot) and done.route == splice.route and done.is_joined() {
        ends.has(done.left) and ends.has(done.right)
      }
    }

    if other.route == splice.route and other.is_joined() {
      ends.add(other.left)
      ends.add(other.right)
    }
  }

  ends.difference(@live_ends)
}

pub fn Joint.move_to_spare(edit self, slot: Slot, side: Side, spare: End) {
  claim protects_customers(old self, self)
  claim succeeds == may_move(old self, slot, side, spare)
  claim if fails { identical(self, old self) } else { is_spare(old self, spare) }
  claim if succeeds {
    spec was = (old @splices)[slot]
    spec reason = if (old @live_ends).has(was.end(side)) { Obstacle.is_live } else { :too_short }
    is_moved(was, @splices[slot], Move { side, from: was.end(side), to: spare, reason })
  }

  claim keeps_other_splices(old self, self, slot) and identical(@wear, old @wear)

  // No strand is marked live but those that were in service already, or provisional.
  claim every end in @live_ends {
    (old @live_ends).has(end) or any at, other in old @splices {
      other.has_end(end) and ((old self).is_in_service(at) or (old @provisional).has(at))
    }
  }

  splice = @splices.get(slot) else fail Refusal.gone
  from = splice.end(side)
  if @is_in_service(slot) { fail Refusal.cannot_cut }
  if @why_unusable(spare) is some(refusal) { fail refusal }
  if spare.cable != from.cable { fail Refusal.not_a_spare(spare) }
  reason = @obstacle(from) else fail Refusal.needs_no_spare(from)

  marked = @marked_by_move(splice, side)
  prove every end in marked {
    any at, other in @splices {
      other.has_end(end) and (@is_in_service(at) or @provisional.has(at))
    }
  }

  @splices[slot].record(:moved(Move { side, from, to: spare, reason }))
  @live_ends.add_all(marked)
  prove every at, other in old @splices {
    if (old self).has_live_end(other) and (at != slot or reason != :is_live) {
      @splices.get(at) is some(now)
        and now.route == other.route
        and @has_live_end(now)
        and @is_route_lit(other.route)
    }
  }

  // A move that marks any strand marks all of its route's joined splices, and no other route's.
  prove every _, other in @splices {
    if gains_light(old self, self, other.route) {
      other.route == @splices[slot].route and (@has_live_end(other) or not other.is_joined())
    }
  }

  @settle()
}

// Only a strand that can't be cut is moved, and only to a spare of its own cable.
spec fn may_move(joint: Joint, slot: Slot, side: Side, spare: End) -> Bool {
  splice = joint.splices.get(slot) else return false
  from = if side == :left { splice.left } else { splice.right }
  not joint.is_in_service(slot)
    and not is_cuttable(joint, from)
    and spare.cable == from.cable
    and is_spare(joint, spare)
}

// The splice keeps its route, its other end and its log, and has to be made again.
spec fn is_moved(was: Splice, now: Splice, move: Move) -> Bool {
  now.route == was.route
    and now.left == (if move.side == :left { move.to } else { was.left })
    and now.right == (if move.side == :right { move.to } else { was.right })
    and now.loss is none
    and now.log == was.log + [Event.moved(move)]
}
