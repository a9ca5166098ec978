// How much of its route's allowance a splice, and any in series with it, have used.
import ../job
import ../rules/budget { Budget, budget_of, highest_passing }
import ../rules/route { Decibels }
import ../rules/splice { Slot }
import ../words { decibels, figure }

pub view Allowance(slot: Slot) {
  status = job.statuses.get(slot) else return
  budget = budget_of(job.joint, slot)
  highest = highest_passing(job.joint, slot)

  <div class="allowance">
    <Meter budget={budget}/>
    <p class="used">{usage(budget)}</p>
    if status is :to_splice | :redo {
      <p class="target">
        if highest >= 0 {
          "Up to {decibels(highest)} passes"
        } else {
          "The route's other splices leave nothing for this one"
        }
      </p>
    }
  </div>
}

fn usage(budget: Budget) -> Text {
  used = "{figure(budget.measured())} of {decibels(budget.allowance)} used"
  if budget.losses.size == 1 { return used }
  shared = "{used} by {budget.losses.size} splices in series"
  if budget.waiting() == 0 { shared } else { "{shared}, {budget.waiting()} still to make" }
}

pub view Meter(budget: Budget) {
  whole = max(budget.forecast(), budget.allowance)

  <div class="meter" class.threatened={budget.is_threatened()}>
    <span class="forecast" style.width="{percent(budget.forecast(), whole)}%"></span>
    <span class="measured" style.width="{percent(budget.measured(), whole)}%"></span>
    <span class="limit" style.width="{percent(budget.allowance, whole)}%"></span>
  </div>
}

fn percent(part: Decibels, whole: Decibels) -> Int {
  if whole == 0 { 0 } else { part.units * 100 / whole.units }
}
