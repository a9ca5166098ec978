// What's to be joined, and what each route may lose.
import icons { Icon }
import ../job
import ./route_dialog { RouteDialog }
import ./route_list { RouteList }
import ./settings_dialog { SettingsDialog }

type Editing = nothing | settings | route(Int?)

pub view PlanScreen() {
  var editing = Editing.nothing
  live settings = job.joint.settings

  <div class="stack">
    <header class="row">
      <p class="lede">
        "A tray holds {@settings.tray_size.with_noun("splice", "splices")}. "
        "Each try takes {@settings.cut_length} cm off a strand, which has to keep {@settings.least_length} cm."
      </p>
      <button on.click={@editing = :settings}><Icon name={icons.settings}/>"Joint settings"</button>
    </header>
    <section class="card stack">
      <header class="row">
        <h2>"Routes"</h2>
        <button class="end" on.click={@editing = :route(none)}>
          <Icon name={icons.plus}/>"Add a route"
        </button>
      </header>
      if job.joint.routes.is_empty() {
        <p class="empty">
          "A route is where some strands lead, and how much light they may lose here."
        </p>
      }
      <RouteList>
        view buttons(id, name) {
          <button aria-label="Edit {name}" on.click={@editing = :route(id)}>"Edit"</button>
          <button
            class="ghost icon"
            aria-label="Remove {name}"
            on.click={job.change_or_warn("Removed {name}", it => it.remove_route(id))}
          >
            <Icon name={icons.trash_2}/>
          </button>
        }
      </RouteList>
    </section>
    match @editing {
      :nothing => {}
      :settings => <SettingsDialog on.close={@editing = :nothing}/>
      :route(id) => <RouteDialog id={id} on.close={@editing = :nothing}/>
    }
  </div>
}
