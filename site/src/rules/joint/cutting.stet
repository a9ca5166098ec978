part of joint

// How long each end is, and which may be cut.

pub fn Joint.length_of(self, end: End) -> Centimeters {
  cable = @cables.get(end.cable) else return 0
  wear = @wear.get(end) else return cable.slack

  // The slack may have been corrected to less than what's been cut.
  max(0, (wear.broke_at else cable.slack) - wear.cut)
}

// Whether one more try would leave less than the least length.
pub fn Joint.is_short(self, end: End) -> Bool {
  @length_of(end) - @settings.cut_length < @settings.least_length
}

pub spec fn is_cuttable(joint: Joint, end: End) -> Bool {
  not joint.live_ends.has(end)
    and joint.length_of(end) >= joint.settings.least_length + joint.settings.cut_length
}

pub fn Joint.obstacle(self, end: End) -> Obstacle? {
  if @live_ends.has(end) { :is_live } else if @is_short(end) { :too_short } else { none }
}

// The page offers a cut only where this is true, and on a lit ring only after a test for light.
pub fn Joint.can_cut(self, slot: Slot) -> Bool {
  claim result
    == (@splices.get(slot) is some(it)
      and is_cuttable(self, it.left)
      and is_cuttable(self, it.right)
      and not is_waiting(self, it)
      and not @is_in_service(slot))

  splice = @splices.get(slot) else return false
  @obstacle(splice.left) is none
    and @obstacle(splice.right) is none
    and not @is_in_service(slot)
    and @awaited_by(splice) is none
}
