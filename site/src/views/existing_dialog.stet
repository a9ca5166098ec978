// Enters a run of splices that the joint already holds, and shows first what would give way.
import ../changes
import ../job
import ../rules/cable { End }
import ../rules/color_code { StrandCount }
import ../rules/joint { ExistingRun }
import ../rules/splice { Slot, TrayNumber, TraySize }
import ../words
import ./form_dialog { FormDialog }
import ./run_dialog { EndFields, Preview }

pub view ExistingDialog(on.close) {
  var left_cable = job.joint.cables.keys().first() else 0
  var right_cable = job.joint.cables.keys().get(1) else @left_cable
  var left_number: StrandCount? = none
  var right_number: StrandCount? = none
  var count: StrandCount? = 1
  var tray: TrayNumber? = none
  var position: TraySize? = none
  var unsaved: Text? = none

  live run = entered()
  live trial = @run.map(run => try_out(run))
  live problem: Text? = if @trial is some(:refused(why)) { why } else { @unsaved }

  fn entered() -> ExistingRun? {
    left = End { cable: @left_cable, number: try @left_number }
    right = End { cable: @right_cable, number: try @right_number }
    first = Slot { tray: try @tray, position: try @position }
    ExistingRun { left, right, count: try @count, first }
  }

  fn save() {
    wanted = @run else return
    summary = "Entered {wanted.count.with_noun("existing splice", "existing splices")}"
    if @trial is some(:refused(_)) { return }
    @unsaved = changes.make(summary, it => { it.enter_existing(wanted) })
    if @unsaved is none { on.close() }
  }

  <FormDialog title="Existing splices" problem={@problem} on.save={save()} on.close={on.close()}>
    <EndFields word="From" cable={edit @left_cable} number={edit @left_number}/>
    <EndFields word="To" cable={edit @right_cable} number={edit @right_number}/>
    <div class="fields">
      <label>"Tray" <input inputmode="numeric" required value={edit @tray}/></label>
      <label>"First slot" <input inputmode="numeric" required value={edit @position}/></label>
      <label>
        "How many, counting up" <input inputmode="numeric" required value={edit @count}/>
      </label>
    </div>
    if @run is some(run) and @trial is some(:fits(slots, shifts)) {
      <Preview left={run.left} right={run.right} slots={slots}/>
      if not shifts.is_empty() { <Shifts shifts={shifts}/> }
    }
  </FormDialog>
}

// A planned splice, named by its strands, that would give way.
data Shift { name: Text, from: Slot, to: Slot }

type Trial = fits(List<Slot>, List<Shift>) | refused(Text)

fn try_out(run: ExistingRun) -> Trial {
  var joint = copy job.joint
  slots = joint.enter_existing(run) catch refusal {
    return :refused(words.refusal(job.joint, refusal))
  }

  shifts = slots.filter_map(from => {
    splice = try job.joint.splices.get(from)
    name = "{words.numbered(joint, splice.left)} to {words.numbered(joint, splice.right)}"
    Shift {
      name,
      from,
      to: joint.slot_of(splice.left) else panic("a splice that gives way is kept"),
    }
  })

  :fits(slots, shifts)
}

view Shifts(shifts: [Shift]) {
  <div class="shifts call tone-warning" role="status">
    <p>
      <strong>
        "{shifts.size.with_noun("planned splice gives", "planned splices give")} way."
      </strong>
    </p>
    for shift in shifts key shift.from {
      <p>"{shift.name} goes from {words.place(shift.from)} to {words.place(shift.to)}."</p>
    }
  </div>
}
