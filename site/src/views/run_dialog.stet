// Plans a run of splices, and shows where it would begin and end before it's added.
import ../changes
import ../job
import ../rules/cable { End }
import ../rules/color_code { StrandCount }
import ../rules/joint { Run }
import ../rules/splice { Slot, TrayNumber }
import ../words
import ./form_dialog { FormDialog }
import ./strand_name { StrandName }

pub view RunDialog(on.close) {
  var route = job.joint.routes.keys().last() else 0
  var left_cable = job.joint.cables.keys().first() else 0
  var right_cable = job.joint.cables.keys().get(1) else @left_cable
  var left_number: StrandCount? = none
  var right_number: StrandCount? = none
  var count: StrandCount? = 1
  var tray: TrayNumber? = job.joint.slots().last()?.tray else 1
  var unsaved: Text? = none

  live run = entered()
  live trial = @run.map(run => try_out(run))
  live problem: Text? = if @trial is some(:refused(why)) { why } else { @unsaved }

  fn entered() -> Run? {
    left = End { cable: @left_cable, number: try @left_number }
    right = End { cable: @right_cable, number: try @right_number }
    Run { route: @route, left, right, count: try @count, tray: try @tray }
  }

  fn save() {
    wanted = @run else return
    summary = "Planned {wanted.count.with_noun("splice", "splices")}"
    if @trial is some(:refused(_)) { return }
    @unsaved = changes.make(summary, it => { it.plan_run(wanted) })
    if @unsaved is none { on.close() }
  }

  <FormDialog
    title="New splices"
    verb="Add to the plan"
    problem={@problem}
    on.save={save()}
    on.close={on.close()}
  >
    <label>
      "For the route"
      <select value={edit @route}>
        for id, choice in job.joint.routes { <option value={id}>{choice.name}</option> }
      </select>
    </label>
    <EndFields word="From" cable={edit @left_cable} number={edit @left_number}/>
    <EndFields word="To" cable={edit @right_cable} number={edit @right_number}/>
    <div class="fields">
      <label>
        "How many, counting up" <input inputmode="numeric" required value={edit @count}/>
      </label>
      <label>"Starting in tray" <input inputmode="numeric" required value={edit @tray}/></label>
    </div>
    if @run is some(run) and @trial is some(:fits(slots, waiting)) {
      <Preview left={run.left} right={run.right} slots={slots}/>
      if waiting > 0 {
        <p class="waiting">
          "{waiting.with_noun("splice", "splices")} will wait for an existing one to be opened."
        </p>
      }
    }
  </FormDialog>
}

type Trial = fits(List<Slot>, waiting: Int) | refused(Text)

fn try_out(run: Run) -> Trial {
  var joint = copy job.joint
  slots = joint.plan_run(run) catch refusal { return :refused(words.refusal(job.joint, refusal)) }
  :fits(slots, slots.count(slot => joint.awaited_by(joint.splices[slot]) is not none))
}

pub view EndFields(word: Str, edit cable: Int, edit number: StrandCount?) {
  <div class="fields">
    <label>
      "{word} cable"
      <select value={edit @cable}>
        for id, choice in job.joint.cables { <option value={id}>{choice.name}</option> }
      </select>
    </label>
    <label>"{word} strand number" <input inputmode="numeric" required value={edit @number}/></label>
  </div>
}

pub view Preview(left: End, right: End, slots: [Slot]) {
  <ul class="preview list">
    for step, slot in slots key slot {
      if step > 0 and step < slots.size - 1 { continue }
      <li>
        <div>
          <small>"{if step == 0 { "First" } else { "Last" }}, in {words.place(slot)}"</small>
          <StrandName end={left.plus(step)}/>" → "<StrandName end={right.plus(step)}/>
        </div>
      </li>
    }
  </ul>
}
