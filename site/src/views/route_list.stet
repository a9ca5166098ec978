// Each route, with how much of its allowance has gone.
import ../job
import ../rules/budget { route_budget }
import ../words { decibels, figure }
import ./allowance { Meter }

pub view RouteList(buttons: view(Int, Text)) {
  <ul class="routes">
    for id, route in job.joint.routes {
      planned = job.joint.splices.count((_, splice) => splice.route == id)
      made = job.joint.splices.count((_, splice) => splice.route == id and splice.is_joined())
      measure = if route.layout == :series { "Total in series" } else { "Worst strand" }

      <li class="route">
        <div><strong>{route.name}</strong><small>"{made} of {planned} spliced"</small></div>
        <div class="gauge">
          if route_budget(job.joint, id) is some(budget) and made > 0 {
            <p class.danger={budget.is_over()}>
              "{measure}: {figure(budget.measured())} of {decibels(route.allowance)}"
            </p>
            <Meter budget={budget}/>
          } else {
            <p>"{measure}: up to {decibels(route.allowance)}"</p>
          }
        </div>
        <span class="buttons">buttons(id, route.name)</span>
      </li>
    }
  </ul>
}
