// Adds up the light that a route loses, and decides which splice has to be made again.
import ./joint { Joint }
import ./route { Decibels, Loss }
import ./splice { Slot }

// The splices that share one allowance. `reserve` is set aside for each that isn't joined yet.
pub data Budget { allowance: Loss, reserve: Loss, losses: List<Loss?> }

// The reserve is never more than a fair share, so only a measured loss can threaten the allowance.
pub fn Budget.new(allowance: Loss, usual_loss: Loss, losses: [Loss?]) -> Budget {
  claim result.reserve <= usual_loss and result.reserve * losses.size <= allowance

  share = allowance.div(max(1, losses.size), :down)
  Budget { allowance, reserve: min(usual_loss, share), losses }
}

pub fn Budget.waiting(self) -> Int { @losses.count(loss => loss is none) }

pub fn Budget.measured(self) -> Decibels { @losses.sum(loss => loss else 0) }

pub fn Budget.forecast(self) -> Decibels { @losses.sum(loss => loss else @reserve) }

pub fn Budget.is_over(self) -> Bool { @measured() > @allowance }

pub fn Budget.is_threatened(self) -> Bool { @forecast() > @allowance }

pub proof fn an_overrun_is_always_a_threat(budget: Budget) {
  claim if budget.measured() > budget.allowance { budget.is_threatened() }
}

proof fn a_threat_has_a_cause(budget: Budget) {
  require budget.is_threatened() and budget.reserve * budget.losses.size <= budget.allowance
  claim any at in 0..budget.losses.size { (budget.losses[at] else 0) > budget.reserve }
}

// The slots whose splices the same light crosses, including this one.
pub fn path_of(joint: Joint, slot: Slot) -> List<Slot> {
  require joint.splices.has(slot)
  spec route = joint.splices[slot].route
  claim every other: Slot {
    result.has(other)
      == (other == slot
        or (joint.routes[route].layout == :series and joint.splices.get(other)?.route == route))
  }

  splice = joint.splices[slot]
  if not joint.is_in_series(splice) { return [slot] }
  joint.splices.keys().filter(other => joint.splices[other].route == splice.route)
}

pub fn budget_of(joint: Joint, slot: Slot) -> Budget {
  losses = path_of(joint, slot).map(other => joint.splices[other].loss)
  Budget(joint.routes[joint.splices[slot].route].allowance, joint.settings.usual_loss, losses)
}

// A route's budget, or its worst strand's if they're parallel. It's none if it has no splices.
pub fn route_budget(joint: Joint, route: Int) -> Budget? {
  slots = joint.splices.keys().filter(slot => joint.splices[slot].route == route)
  budget_of(joint, try slots.max_by(slot => joint.splices[slot].loss else 0))
}

// The highest reading for this splice that leaves its route unthreatened. It's negative if the
// route's other splices have taken too much already.
pub fn highest_passing(joint: Joint, slot: Slot) -> Decibels {
  budget = budget_of(joint, slot)
  budget.allowance - budget.forecast() + (joint.splices[slot].loss else budget.reserve)
}

fn may_improve(joint: Joint, slot: Slot, reserve: Loss) -> Bool {
  splice = joint.splices[slot]
  (splice.loss else 0) > reserve and not splice.is_kept() and not joint.is_in_service(splice)
}

// The splice to make again for the sake of this one's route. That's the worst, which may not be the
// latest.
pub fn redo_for(joint: Joint, slot: Slot) -> Slot? {
  require joint.splices.has(slot)
  claim if result is some(worst) {
    budget_of(joint, slot).is_threatened()
      and path_of(joint, slot).has(worst)
      and not joint.is_in_service(joint.splices[worst])
  }

  claim if result is some(worst) {
    every other in path_of(joint, slot) {
      (joint.splices[other].loss else 0) <= (joint.splices[worst].loss else 0)
        or joint.splices[other].is_kept()
        or joint.is_in_service(joint.splices[other])
    }
  }

  // A threat is never passed over in silence.
  claim if result is none and budget_of(joint, slot).is_threatened() {
    any other in path_of(joint, slot) {
      joint.splices[other].is_kept() or joint.is_in_service(joint.splices[other])
    }
  }

  budget = budget_of(joint, slot)
  if not budget.is_threatened() { return none }
  proof a_threat_has_a_cause(budget)
  prove any other in path_of(joint, slot) { (joint.splices[other].loss else 0) > budget.reserve }
  candidates = path_of(joint, slot).filter(other => may_improve(joint, other, budget.reserve))
  candidates.max_by(other => joint.splices[other].loss else 0)
}
