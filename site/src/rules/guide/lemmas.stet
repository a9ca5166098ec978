part of guide

// Two ends that move within one cable need two spares between them, and otherwise one each will do.
proof fn counting_spares_is_enough(joint: Joint, splice: Splice) {
  require any _, planned in joint.splices { planned == splice }

  spec moves_left = not is_cuttable(joint, splice.left)
  spec moves_right = not is_cuttable(joint, splice.right)
  spec lefts = joint.spares_for(splice.left)
  spec rights = joint.spares_for(splice.right)
  spec needed = if moves_left and moves_right and splice.left.cable == splice.right.cable {
    2
  } else {
    1
  }

  spec has_enough =
    (not moves_left or lefts.size >= needed) and (not moves_right or rights.size >= needed)
  claim has_enough == can_be_made(joint, splice)

  // Each end has a line of its own too, since a caller stops at the first that's short of spares.
  claim if moves_left and can_be_made(joint, splice) { lefts.size >= needed }
  claim if moves_right and can_be_made(joint, splice) { rights.size >= needed }

  if has_enough {
    left = if moves_left { lefts[0] } else { splice.left }
    right = if not moves_right {
      splice.right
    } else if rights[0] == left {
      rights[1]
    } else {
      rights[0]
    }

    prove left != right
      and can_stand_for(joint, left, splice.left)
      and can_stand_for(joint, right, splice.right)
  }
}
