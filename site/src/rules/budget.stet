// Adds up the light that a route loses, and decides which splice has to be made again.
import ./joint { Joint, is_on_lit_ring }
import ./route { Decibels, Loss }
import ./splice { Slot, Splice }

// The splices that share one allowance. `reserve` is set aside for each that isn't joined yet.
pub data Budget { allowance: Loss, reserve: Loss, losses: List<Loss?> }

// The reserve is never more than a fair share, so only a measured loss can threaten the allowance.
pub fn Budget.new(allowance: Loss, usual_loss: Loss, losses: [Loss?]) -> Budget {
  claim result.reserve <= usual_loss and result.reserve * losses.size <= allowance
  claim result.allowance == allowance and result.losses == losses
  claim if result.reserve < usual_loss and not losses.is_empty() {
    (result.reserve + 0.001) * losses.size > allowance
  }

  share = allowance.div(max(1, losses.size), :down)
  Budget { allowance, reserve: min(usual_loss, share), losses }
}

pub fn Budget.waiting(self) -> Int { @losses.count(loss => loss is none) }

pub fn Budget.measured(self) -> Decibels { @losses.sum(loss => loss else 0) }

pub fn Budget.forecast(self) -> Decibels { @losses.sum(loss => loss else @reserve) }

pub fn Budget.is_over(self) -> Bool { @measured() > @allowance }

pub fn Budget.is_threatened(self) -> Bool { @forecast() > @allowance }

pub fn Budget.could_gain_from(self, splice: Splice) -> Bool {
  (splice.loss else 0) > @reserve and not splice.is_kept()
}

pub proof fn an_overrun_is_always_a_threat(budget: Budget) {
  claim if budget.measured() > budget.allowance { budget.is_threatened() }
}

proof fn a_threat_has_a_cause(budget: Budget) {
  require budget.is_threatened() and budget.reserve * budget.losses.size <= budget.allowance
  claim any at in 0..budget.losses.size { (budget.losses[at] else 0) > budget.reserve }
}

// The slots whose splices the same light crosses, including this one.
pub fn path_of(joint: Joint, slot: Slot) -> List<Slot> {
  require joint.splices.has(slot)
  spec route = joint.splices[slot].route
  claim every other: Slot {
    result.has(other)
      == (other == slot
        or (joint.routes[route].layout == :series and joint.splices.get(other)?.route == route))
  }

  splice = joint.splices[slot]
  if not joint.is_in_series(splice) { return [slot] }
  joint.splices.keys().filter(other => joint.splices[other].route == splice.route)
}

// What this splice's light loses in the joint, in thousandths of a dB, if each splice that isn't
// joined yet loses `unmade`.
spec fn total_loss(joint: Joint, slot: Slot, unmade: Loss) -> Int {
  splice = joint.splices.get(slot) else return 0
  if joint.routes[splice.route].layout == :parallel { return (splice.loss else unmade).units }
  joint.splices.values()
    .sum(other => if other.route == splice.route { (other.loss else unmade).units } else { 0 })
}

// How many splices share this one's allowance.
spec fn sharers(joint: Joint, slot: Slot) -> Int {
  splice = joint.splices.get(slot) else return 0
  if joint.routes[splice.route].layout == :parallel { return 1 }
  joint.splices.values().count(other => other.route == splice.route)
}

pub fn budget_of(joint: Joint, slot: Slot) -> Budget {
  require joint.splices.has(slot)
  spec allowance = joint.routes[joint.splices[slot].route].allowance.units
  claim result.allowance.units == allowance and result.losses.size == sharers(joint, slot)
  claim result.reserve.units
    == min(joint.settings.usual_loss.units, allowance / max(1, result.losses.size))
  claim result.measured().units == total_loss(joint, slot, 0)
  claim result.forecast().units == total_loss(joint, slot, result.reserve)
  claim result.is_over() == (total_loss(joint, slot, 0) > allowance)
  claim result.is_threatened() == (total_loss(joint, slot, result.reserve) > allowance)
  claim every loss in result.losses {
    any other in path_of(joint, slot) { joint.splices[other].loss == loss }
  }

  splice = joint.splices[slot]
  losses = if joint.is_in_series(splice) { losses_on(joint, splice.route) } else { [splice.loss] }
  Budget(joint.routes[splice.route].allowance, joint.settings.usual_loss, losses)
}

fn losses_on(joint: Joint, route: Int) -> List<Loss?> {
  claim result == joint.splices.values().filter(it => it.route == route).map(it => it.loss)

  var losses = List<Loss?>()
  for _, splice in joint.splices {
    if splice.route == route { losses.push(splice.loss) }
  }

  losses
}

// A route's budget, or its worst strand's if they're parallel. It's none if it has no splices.
pub fn route_budget(joint: Joint, route: Int) -> Budget? {
  claim (result is none) == every _, splice in joint.splices { splice.route != route }
  claim if result is some(budget) {
    any slot, splice in joint.splices { splice.route == route and budget == budget_of(joint, slot) }
  }

  claim if result is some(budget) {
    every slot, splice in joint.splices {
      if splice.route == route { total_loss(joint, slot, 0) <= budget.measured().units }
    }
  }

  slots = joint.splices.keys().filter(slot => joint.splices[slot].route == route)
  budget_of(joint, try slots.max_by(slot => joint.splices[slot].loss else 0))
}

// The highest reading for this splice that leaves its route unthreatened. It's negative if the
// route's other splices have taken too much already.
pub fn highest_passing(joint: Joint, slot: Slot) -> Decibels {
  budget = budget_of(joint, slot)
  budget.allowance - budget.forecast() + (joint.splices[slot].loss else budget.reserve)
}

// The figure in "Up to 0.15 dB passes" is exact. Nothing calls this, which is here for its claim.
pub fn passes_as_promised(joint: Joint, slot: Slot, reading: Loss) -> Bool {
  require joint.splices.has(slot)
  claim result

  var tried = copy joint
  tried.fuse(slot, reading, is_tested: true) catch _ { return true }
  budget_of(tried, slot).is_threatened() == (reading > highest_passing(joint, slot))
}

// The guide never moves on from a try that's over its share and threatens its route, lit or dark.
// This too is here for its claim.
pub fn calls_back_a_bad_try(joint: Joint, slot: Slot, reading: Loss) -> Bool {
  require joint.splices.has(slot)
  claim result

  var tried = copy joint
  tried.fuse(slot, reading, is_tested: true) catch _ { return true }
  budget = budget_of(tried, slot)
  prove if budget.is_threatened() and reading > budget.reserve { not tried.is_in_service(slot) }
  not budget.is_threatened() or reading <= budget.reserve or redo_for(tried, slot) is not none
}

// The splice to make again for the sake of this one's route. That's the worst, which may not be the
// latest.
pub fn redo_for(joint: Joint, slot: Slot) -> Slot? {
  require joint.splices.has(slot)
  claim if result is some(worst) {
    budget_of(joint, slot).is_threatened()
      and path_of(joint, slot).has(worst)
      and not joint.is_in_service(worst)
      and not joint.splices[worst].is_kept()
      and joint.splices[worst].loss is some(loss)
      and loss > budget_of(joint, slot).reserve
  }

  claim if result is some(worst) {
    every other in path_of(joint, slot) {
      (joint.splices[other].loss else 0) <= (joint.splices[worst].loss else 0)
        or joint.splices[other].is_kept()
        or joint.is_in_service(other)
    }
  }

  // A threat is passed over only if a splice of its route is kept or in service.
  claim if result is none and budget_of(joint, slot).is_threatened() {
    any other in path_of(joint, slot) {
      joint.splices[other].is_kept() or joint.is_in_service(other)
    }
  }

  // Nor does one such splice let off the others.
  claim if result is none and budget_of(joint, slot).is_threatened() {
    every other in path_of(joint, slot) {
      (joint.splices[other].loss else 0) <= budget_of(joint, slot).reserve
        or joint.splices[other].is_kept()
        or joint.is_in_service(other)
    }
  }

  budget = budget_of(joint, slot)
  if not budget.is_threatened() { return none }
  proof a_threat_has_a_cause(budget)
  prove any other in path_of(joint, slot) { (joint.splices[other].loss else 0) > budget.reserve }
  is_ring_lit = joint.light_in_series(slot) is not none
  prove every other in path_of(joint, slot) { is_on_lit_ring(joint, other) == is_ring_lit }
  candidates = path_of(joint, slot).filter(other => may_improve(joint, other, budget, is_ring_lit))
  candidates.max_by(other => joint.splices[other].loss else 0)
}

fn may_improve(joint: Joint, slot: Slot, budget: Budget, is_ring_lit: Bool) -> Bool {
  budget.could_gain_from(joint.splices[slot]) and not joint.serves(slot, is_ring_lit)
}

// A splice shows a call for a redo only if it names itself, so two that tie mustn't name each
// other.
pub proof fn the_worst_names_itself(joint: Joint, slot: Slot) {
  require joint.splices.has(slot)
  claim if redo_for(joint, slot) is some(worst) { redo_for(joint, worst) == worst }
}
