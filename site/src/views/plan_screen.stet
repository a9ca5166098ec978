// What's to be joined, and what each route may lose.
import icons { Icon }
import ../changes
import ../job
import ./existing_dialog { ExistingDialog }
import ./route_dialog { RouteDialog }
import ./route_list { RouteList }
import ./run_dialog { RunDialog }
import ./settings_dialog { SettingsDialog }
import ./splice_table { SpliceTable }

type Editing = nothing | settings | route(Int?) | run | existing

pub view PlanScreen() {
  var editing = Editing.nothing
  live can_plan = not job.joint.cables.is_empty() and not job.joint.routes.is_empty()
  live settings = job.joint.settings

  <div class="stack">
    <header class="row">
      <p class="lede">
        "A tray holds {@settings.tray_size.with_noun("splice", "splices")}. "
        "Each try takes {@settings.cut_length} cm off a strand, which has to keep {@settings.least_length} cm."
      </p>
      <button on.click={@editing = :settings}><Icon name={icons.settings}/>"Joint settings"</button>
    </header>
    <section class="card stack">
      <header class="row">
        <h2>"Routes"</h2>
        <button class="end" on.click={@editing = :route(none)}>
          <Icon name={icons.plus}/>"Add a route"
        </button>
      </header>
      if job.joint.routes.is_empty() {
        <p class="empty">
          "A route is where some strands lead, and how much light they may lose here."
        </p>
      }
      <RouteList>
        view buttons(id, name) {
          <button aria-label="Edit {name}" on.click={@editing = :route(id)}>"Edit"</button>
          <button
            class="ghost icon"
            aria-label="Remove {name}"
            on.click={changes.make_or_warn("Removed {name}", it => it.remove_route(id))}
          >
            <Icon name={icons.trash_2}/>
          </button>
        }
      </RouteList>
    </section>
    <section class="card stack">
      <header class="row">
        <h2>"Splices"</h2>
        <button class="end" disabled={job.joint.cables.is_empty()} on.click={@editing = :existing}>
          <Icon name={icons.plus}/>"Add existing splices"
        </button>
        <button class="primary" disabled={not @can_plan} on.click={@editing = :run}>
          <Icon name={icons.plus}/>"Add splices"
        </button>
      </header>
      if not @can_plan {
        <p class="empty">"Add a cable and a route first."</p>
      } else if job.joint.splices.is_empty() {
        <p class="empty">"Nothing is planned yet. A whole run of strands can be added at once."</p>
      }
      if not job.joint.filled_slots().is_empty() { <SpliceTable/> }
    </section>
    match @editing {
      :nothing => {}
      :settings => <SettingsDialog on.close={@editing = :nothing}/>
      :run => <RunDialog on.close={@editing = :nothing}/>
      :existing => <ExistingDialog on.close={@editing = :nothing}/>
      :route(id) => <RouteDialog id={id} on.close={@editing = :nothing}/>
    }
  </div>
}
