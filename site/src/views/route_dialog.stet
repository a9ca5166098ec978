// Adds a route, or changes one.
import unicode
import ../changes
import ../job
import ../rules/route { Layout, Route }
import ../typed_loss { loss_in, what_is_accepted }
import ../words { figure }
import ./form_dialog { FormDialog, name_problem, save_unless_changed }

pub view RouteDialog(id: Int?, on.close) {
  live saved: Route? = if id is some(known) { job.joint.routes.get(known) } else { none }
  var opened = @saved
  var name: Text = @saved?.name else ""
  var allowance = figure(@saved?.allowance else 0.1)
  var layout = @saved?.layout else Layout.parallel
  var problem: Text? = none

  fn show(route: Route) {
    @opened = route
    (@name, @allowance, @layout) = (route.name, figure(route.allowance), route.layout)
  }

  fn save() {
    loss = loss_in(@allowance) else {
      @problem = what_is_accepted
      return
    }

    route = Route { name: unicode.trim(@name), allowance: loss, layout: @layout }
    @problem = save_unless_changed(
      copy @opened,
      () => @saved,
      () => save_route(id, route),
      newer => show(newer),
    )
    if @problem is none { on.close() }
  }

  <FormDialog
    title={if id is none { "New route" } else { "Edit the route" }}
    problem={@problem}
    on.save={save()}
    on.close={on.close()}
  >
    <label>"Name" <input required value={edit @name}/></label>
    <label>
      "Allowance, in dB"
      <input aria-label="Allowance, in dB" inputmode="decimal" required value={edit @allowance}/>
      <small>"The most light that the route may lose in this joint."</small>
    </label>
    <label>
      "Its splices are"
      <select aria-label="Its splices are" value={edit @layout}>
        <option value="parallel">"Parallel: each has the whole allowance"</option>
        <option value="series">"In series: their losses add up"</option>
      </select>
      <small>
        "Choose series if the same light crosses them all, as on a ring that goes down a spur and back."
      </small>
    </label>
  </FormDialog>
}

fn save_route(id: Int?, route: Route) -> Text? {
  others = job.joint.routes.filter_map((at, other) => if id == at { none } else { other.name })
  if name_problem("route", route.name, others) is some(problem) { return problem }
  changes.make("Saved {route.name}", joint => {
    if id is some(known) { joint.edit_route(known, route) } else { joint.add_route(route) }
  })
}
