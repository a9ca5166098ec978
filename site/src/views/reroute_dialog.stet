// Gives the splices that were selected another route.
import locale
import ../changes
import ../job
import ../rules/splice { Slot }
import ./form_dialog { FormDialog, save_unless_changed }

pub view RerouteDialog(slots: [Slot], on.change, on.close) {
  live splices = slots.map(slot => job.joint.splices.get(slot))
  live present_routes = Set.of(@splices.filter_map(splice => splice?.route)).keys()
  var opened = @splices
  var route = @present_routes.first() else job.joint.routes.keys().first() else 0
  var problem: Text? = none

  fn save() {
    name = job.joint.routes.get(@route)?.name else "another route"
    summary = "Put {slots.size.with_noun("splice", "splices")} on {name}"
    @problem = save_unless_changed(
      copy @opened,
      () => @splices,
      () => changes.make(summary, it => it.reroute(slots, @route)),
      newer => @opened = newer,
    )
    if @problem is none { on.change() }
  }

  <FormDialog title="Change the route" problem={@problem} on.save={save()} on.close={on.close()}>
    <p class="selection">
      "{slots.size.with_noun("splice is", "splices are")} selected"
      if not @present_routes.is_empty() {
        ", now on {locale.list(@present_routes.map(id => job.joint.routes[id].name))}"
      }
      "."
    </p>
    <label>
      "New route"
      <select value={edit @route}>
        for id, choice in job.joint.routes { <option value={id}>{choice.name}</option> }
      </select>
    </label>
  </FormDialog>
}
