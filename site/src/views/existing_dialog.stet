// Enters a run of splices that the joint already holds, and shows first what would give way.
import ../job
import ../rules/joint { ExistingRun, Joint }
import ../rules/splice { Slot, TrayNumber, TraySize }
import ../words
import ./run_form { CountField, RunForm, StrandFields, TypedStrands }

pub view ExistingDialog(on.close) {
  var strands = TypedStrands()
  var tray: TrayNumber? = none
  var position: TraySize? = none

  fn entered() -> ExistingRun? {
    (left, right) = (try @strands.left.end(), try @strands.right.end())
    first = Slot { tray: try @tray, position: try @position }
    ExistingRun { left, right, count: try @strands.count, first }
  }

  <RunForm
    title="Existing splices"
    entered={() => entered()}
    add={(joint, run) => joint.enter_existing(run)}
    summary={run => "Entered {run.count.with_noun("existing splice", "existing splices")}"}
    on.close={on.close()}
  >
    view fields() {
      <StrandFields strands={edit @strands}/>
      <div class="fields">
        <label>"Tray" <input inputmode="numeric" required value={edit @tray}/></label>
        <label>"First slot" <input inputmode="numeric" required value={edit @position}/></label>
        <CountField count={edit @strands.count}/>
      </div>
    }

    view remarks(joint, slots) {
      shifts = shifts_in(joint, slots)
      if not shifts.is_empty() { <Shifts shifts={shifts}/> }
    }
  </RunForm>
}

// A planned splice, named by its strands, that would give way.
data Shift { name: Text, from: Slot, to: Slot }

// `tried` is the joint as it would be with the run in these slots.
fn shifts_in(tried: Joint, slots: [Slot]) -> List<Shift> {
  slots.filter_map(from => {
    splice = try job.joint.splices.get(from)
    name = "{words.numbered(tried, splice.left)} to {words.numbered(tried, splice.right)}"
    to = tried.slot_of(splice.left) else panic("a splice that gives way is kept")
    Shift { name, from, to }
  })
}

view Shifts(shifts: [Shift]) {
  <div class="shifts call tone-warning" role="status">
    <p>
      <strong>
        "{shifts.size.with_noun("planned splice gives", "planned splices give")} way."
      </strong>
    </p>
    for shift in shifts key shift.from {
      <p>"{shift.name} goes from {words.place(shift.from)} to {words.place(shift.to)}."</p>
    }
  </div>
}
