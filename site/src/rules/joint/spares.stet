part of joint

// Moving a splice off a strand that can't be cut, and onto a spare.

spec fn is_spare(joint: Joint, end: End) -> Bool {
  has_strand(joint.cables, end)
    and not joint.live_ends.has(end)
    and joint.length_of(end) >= joint.settings.least_length + joint.settings.cut_length
    and every _, splice in joint.splices { splice.left != end and splice.right != end }
}

// The strands of the same cable that could take this one's place. Those in its own tube come first,
// since that's already open and in the right tray.
pub fn Joint.spares_for(self, end: End) -> List<End> {
  claim every spare in result { spare.cable == end.cable and is_spare(self, spare) }
  claim every spare: End {
    if spare.cable == end.cable and is_spare(self, spare) { result.has(spare) }
  }

  code = (@cables.get(end.cable) else return []).code
  var spares = List<End>()
  for number in 1..=code.count {
    invariant every earlier in 1..number {
      spec strand = End { cable: end.cable, number: earlier }
      if is_spare(self, strand) { spares.has(strand) }
    }

    spare = End { cable: end.cable, number }

    // The search of every splice comes last, or a cable that's all too short would take seconds.
    if @obstacle(spare) is none and @slot_of(spare) is none { spares.push(spare) }
  }

  spares.sort_by(spare => code.tube_of(spare.number) != code.tube_of(end.number))
  spares
}

pub fn Joint.move_to_spare(edit self, slot: Slot, side: Side, spare: End) {
  claim protects_customers(old self, self)
  claim if fails { identical(self, old self) } else { is_spare(old self, spare) }
  claim if succeeds {
    @splices[slot].end(side) == spare
      and @splices[slot].log.last() is some(:moved(move))
      and move.from == (old self).splices[slot].end(side)
      and move.to == spare
  }

  splice = @splices.get(slot) else fail Refusal.gone
  from = splice.end(side)
  if @is_in_service(splice) { fail Refusal.cannot_cut }
  if @why_unusable(spare) is some(refusal) { fail refusal }
  if spare.cable != from.cable { fail Refusal.not_a_spare(spare) }
  reason = @obstacle(from) else fail Refusal.needs_no_spare(from)

  @splices[slot].record(:moved(Move { side, from, to: spare, reason }))
}
