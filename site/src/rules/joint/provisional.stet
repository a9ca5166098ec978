part of joint

// A splice that's made on a lit ring is kept out of service for as long as it may need a redo.
// That's saved and not worked out, since nothing may take it out of service again afterward.

pub fn Joint.may_stay_provisional(self, slot: Slot) -> Bool {
  claim result
    == (@splices.get(slot) is some(it)
      and @routes[it.route].layout == :series
      and budget_of(self, slot).is_threatened()
      and it.loss is some(loss)
      and loss > budget_of(self, slot).reserve
      and not it.is_kept()
      and not @live_ends.has(it.left)
      and not @live_ends.has(it.right))

  splice = @splices.get(slot) else return false
  budget = budget_of(self, slot)
  @is_in_series(splice)
    and not @has_live_end(splice)
    and budget.is_threatened()
    and budget.could_gain_from(splice)
}

// Every change that bears on a budget ends with this.
fn Joint.settle(edit self) {
  claim identical(self, Joint { ..old self, provisional: @provisional })
  claim every slot: Slot {
    @provisional.has(slot) == ((old @provisional).has(slot) and @may_stay_provisional(slot))
  }

  @provisional = @provisional.filter(slot => @may_stay_provisional(slot))
}

pub spec fn is_settled(joint: Joint) -> Bool {
  every slot in joint.provisional { joint.may_stay_provisional(slot) }
}

// No splice becomes provisional, and just those stay so that may, and whose route has no new live
// mark.
spec fn carries_over(earlier: Joint, later: Joint) -> Bool {
  every slot: Slot {
    later.provisional.has(slot)
      == (earlier.provisional.has(slot)
        and later.may_stay_provisional(slot)
        and not gains_light(earlier, later, later.splices[slot].route))
  }
}

spec fn gains_light(earlier: Joint, later: Joint, route: Int) -> Bool {
  any _, splice in later.splices {
    splice.route == route and any end in [splice.left, splice.right] {
      later.live_ends.has(end) and not earlier.live_ends.has(end)
    }
  }
}
