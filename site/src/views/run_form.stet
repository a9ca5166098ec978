// What the forms for new splices and for existing ones share. Each tries its run on a copy of the
// joint as it's typed, and shows where it would begin and end, or why it would be refused.
import ../changes
import ../job
import ../rules/cable { End }
import ../rules/color_code { StrandCount }
import ../rules/joint { Joint }
import ../rules/refusal { Refusal }
import ../rules/splice { Slot }
import ../words
import ./form_dialog { FormDialog }
import ./strand_name { StrandName }

pub data TypedEnd { cable: Int, number: StrandCount? = none }

pub fn TypedEnd.end(self) -> End? { End { cable: @cable, number: try @number } }

// A run's strands, as far as they've been typed.
pub data TypedStrands { left: TypedEnd, right: TypedEnd, count: StrandCount? = 1 }

// A form opens with a run from the joint's first cable to its second.
pub fn TypedStrands.new() -> TypedStrands {
  cables = job.joint.cables.keys()
  left = TypedEnd { cable: cables.first() else 0 }
  TypedStrands { left, right: TypedEnd { cable: cables.get(1) else left.cable } }
}

// If the run fits, this has the joint as it would then be, and the run's slots.
type Trial = fits(Joint, List<Slot>) | refused(Text)

// `entered` gives the run once the `fields` are all filled in. `add` puts it in a joint, and
// returns its slots. `remarks` says what else would follow from that.
pub view RunForm<R: Copy + Equal + Owned>(
  title: Str,
  verb: Str = "Save",
  entered: fn() -> R?,
  add: fn(edit Joint, R) -> List<Slot> fails Refusal,
  summary: fn(R) -> Text,
  fields: view(),
  remarks: view(Joint, [Slot]),
  on.close,
) {
  var why_not_saved: Text? = none
  live run = entered()
  live trial = @run.map(wanted => try_out(wanted))
  live problem: Text? = if @trial is some(:refused(why)) { why } else { @why_not_saved }

  fn try_out(wanted: R) -> Trial {
    var joint = copy job.joint
    slots = add(edit joint, wanted) catch refusal {
      return :refused(words.refusal(job.joint, refusal))
    }

    :fits(joint, slots)
  }

  fn save() {
    wanted = @run else return
    if @trial is some(:refused(_)) { return }
    @why_not_saved = changes.make(summary(wanted), it => { _ = add(edit it, wanted) })
    if @why_not_saved is none { on.close() }
  }

  <FormDialog title={title} verb={verb} problem={@problem} on.save={save()} on.close={on.close()}>
    fields()
    if @trial is some(:fits(joint, slots)) {
      <Preview joint={joint} slots={slots}/>
      remarks(joint, slots)
    }
  </FormDialog>
}

pub view StrandFields(edit strands: TypedStrands) {
  <EndFields word="From" end={edit @strands.left}/>
  <EndFields word="To" end={edit @strands.right}/>
}

view EndFields(word: Str, edit end: TypedEnd) {
  <div class="fields">
    <label>
      "{word} cable"
      <select value={edit @end.cable}>
        for id, choice in job.joint.cables { <option value={id}>{choice.name}</option> }
      </select>
    </label>
    <label>
      "{word} strand number" <input inputmode="numeric" required value={edit @end.number}/>
    </label>
  </div>
}

pub view CountField(edit count: StrandCount?) {
  <label>"How many, counting up" <input inputmode="numeric" required value={edit @count}/></label>
}

view Preview(joint: Joint, slots: [Slot]) {
  <ul class="preview list">
    for step, slot in slots key slot {
      if step > 0 and step < slots.size - 1 { continue }
      (left, right) = joint.ends_in(slot) else continue
      <li>
        <div>
          <small>"{if step == 0 { "First" } else { "Last" }}, in {words.place(slot)}"</small>
          <StrandName end={left}/>" → "<StrandName end={right}/>
        </div>
      </li>
    }
  </ul>
}
