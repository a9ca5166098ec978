// Plans a run of splices, and says first how many of them would wait for an opening.
import ../job
import ../rules/joint { Run }
import ../rules/splice { TrayNumber }
import ./run_form { CountField, RunForm, StrandFields, TypedStrands }

pub view RunDialog(on.close) {
  var route = job.joint.routes.keys().last() else 0
  var strands = TypedStrands()
  var tray: TrayNumber? = job.joint.slots().last()?.tray else 1

  fn entered() -> Run? {
    (left, right) = (try @strands.left.end(), try @strands.right.end())
    Run { route: @route, left, right, count: try @strands.count, tray: try @tray }
  }

  <RunForm
    title="New splices"
    verb="Add to the plan"
    entered={() => entered()}
    add={(joint, run) => joint.plan_run(run)}
    summary={run => "Planned {run.count.with_noun("splice", "splices")}"}
    on.close={on.close()}
  >
    view fields() {
      <label>
        "For the route"
        <select value={edit @route}>
          for id, choice in job.joint.routes { <option value={id}>{choice.name}</option> }
        </select>
      </label>
      <StrandFields strands={edit @strands}/>
      <div class="fields">
        <CountField count={edit @strands.count}/>
        <label>"Starting in tray" <input inputmode="numeric" required value={edit @tray}/></label>
      </div>
    }

    view remarks(joint, slots) {
      waiting = slots.count(slot => joint.awaited_by(joint.splices[slot]) is not none)
      if waiting > 0 {
        <p class="waiting">
          "{waiting.with_noun("splice", "splices")} will wait for an existing one to be opened."
        </p>
      }
    }
  </RunForm>
}
