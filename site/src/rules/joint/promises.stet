part of joint

// What a change to a joint has to keep. Most of these are claimed of every method, below the type.

spec fn is_left_alone(earlier: Joint, later: Joint, end: End) -> Bool {
  later.wear.get(end) == earlier.wear.get(end) and later.colors_of(end) == earlier.colors_of(end)
}

// A live strand stays marked, isn't cut, and keeps its colors.
spec fn keeps_live_strands(earlier: Joint, later: Joint) -> Bool {
  every end in earlier.live_ends {
    later.live_ends.has(end) and is_left_alone(earlier, later, end)
  }
}

// A splice in service stays in service between the same two strands, marked or not.
spec fn keeps_in_service(earlier: Joint, later: Joint) -> Bool {
  are_existing_kept = every slot, was in earlier.existing {
    if earlier.is_existing_in_service(slot) {
      later.existing.get(slot) == was and later.is_existing_in_service(slot)
    }
  }

  are_existing_kept and every slot, was in earlier.splices {
    if earlier.is_in_service(slot) {
      later.splices.get(slot) is some(now)
        and now.left == was.left
        and now.right == was.right
        and later.is_in_service(slot)
        and is_left_alone(earlier, later, was.left)
        and is_left_alone(earlier, later, was.right)
    }
  }
}

// What a customer relies on: a live strand stays marked, gets no shorter, and stays joined to
// whatever it was joined to.
spec fn protects_customers(earlier: Joint, later: Joint) -> Bool {
  every end in earlier.live_ends {
    later.live_ends.has(end)
      and later.length_of(end) == earlier.length_of(end)
      and every slot, splice in earlier.splices {
        if splice.has_end(end) and splice.loss is not none { later.splices.get(slot) == splice }
      }
  }
}

// Nothing that's been logged is changed or lost.
spec fn keeps_the_logs(earlier: Joint, later: Joint) -> Bool {
  every slot, was in earlier.splices {
    was.log.is_empty() or (later.splices.get(slot) is some(now) and was.log.is_prefix_of(now.log))
  }
}

// Once a splice has a log, nothing about it changes unless the log grows.
spec fn logs_each_change(earlier: Joint, later: Joint) -> Bool {
  every slot, was in earlier.splices {
    was.log.is_empty()
      or (later.splices.get(slot) is some(now) and (now == was or now.log.size > was.log.size))
  }
}

// A strand that's been cut or has broken keeps that record, and its colors, while its cable stays.
spec fn keeps_worn_strands(earlier: Joint, later: Joint) -> Bool {
  every end, _ in earlier.wear {
    if has_strand(earlier.cables, end) and later.cables.has(end.cable) {
      is_left_alone(earlier, later, end)
    }
  }
}

// An existing splice stays in its slot, between the same two strands.
spec fn keeps_existing(earlier: Joint, later: Joint) -> Bool {
  every slot, was in earlier.existing { later.existing.get(slot) == was }
}

// A splice counts as kept only until its next try, correction, break, move or change of route.
spec fn overrules_no_redo(earlier: Joint, later: Joint) -> Bool {
  every slot, now in later.splices {
    if now.is_kept() { earlier.splices.get(slot) == now }
  }
}

// A file has to pass these two. They aren't claimed of every Joint, since a browser may hold one
// from before they were checked, which would then be unreadable.
pub spec fn fits_its_trays(joint: Joint) -> Bool {
  size = joint.settings.tray_size
  do_existing_fit = every slot, _ in joint.existing { slot.position <= size }
  do_opened_fit = every record in joint.opened { record.slot.position <= size }
  do_existing_fit and do_opened_fit and every slot, _ in joint.splices { slot.position <= size }
}

pub spec fn records_real_strands(joint: Joint) -> Bool {
  is_wear_real = every end, _ in joint.wear { has_strand(joint.cables, end) }
  is_wear_real and every _, splice in joint.splices {
    every event in splice.log {
      every end in event.strands() {
        has_strand(joint.cables, end)
          and (end.cable == splice.left.cable or end.cable == splice.right.cable)
      }
    }
  }
}
